// Finds the word that hides across the wall between two houses.
import ./lexicon

// What a cellar asks of the word that runs through it.
pub type Demand = anything | length(letters: Int) | watery

pub fn Demand.accepts(self, word: Str) -> Bool {
  claim if self == :anything { result }
  claim if self is :length(letters) { result == (word.size == letters) }
  claim if self == :watery { result == lexicon.watery_words.has(word) }

  match self {
    :anything => true
    :length(letters) => word.size == letters
    :watery => lexicon.is_watery(word)
  }
}

pub fn Demand.label(self) -> Text {
  match self {
    :anything => "any word"
    :length(letters) => "{letters} letters"
    :watery => "watery"
  }
}

// A word made of the last `before` letters of one house and the first `after` of the next.
pub data Hidden { word: Text, before: Size, after: Size }

// Returns the longest hidden word that meets the demand. Of two as long, the leftmost wins.
pub fn hidden_word(left: Str, right: Str, demand: Demand) -> Hidden? {
  claim never panics
  claim if result is some(found) { fits(found, left, right, demand) }

  // No word that fits is overlooked, or passed over for a shorter one.
  claim every other: Hidden {
    if fits(other, left, right, demand) { 0 < other.word.size <= length_of(result) }
  }

  // Of two as long, the one that starts further left wins.
  claim every other: Hidden {
    if fits(other, left, right, demand) and result is some(found) {
      other.word.size < found.word.size or other.before <= found.before
    }
  }

  var best: Hidden? = none
  for before in 1..=left.size {
    for after in 1..=right.size {
      // The best word so far is as good as any that has been tried.
      invariant every other: Hidden {
        if (other.before, other.after) < (before, after) and fits(other, left, right, demand) {
          best is some(found) and (other.word.size, other.before) <= (found.word.size, found.before)
        }
      }

      letters = left.bytes[left.size - before..] + right.bytes[..after]
      word = letters.utf8() else continue
      if word.size >= length_of(best) and lexicon.is_word(word) and demand.accepts(word) {
        best = Hidden { word, before, after }
      }
    }
  }

  best
}

pub fn length_of(hidden: Hidden?) -> Int { hidden?.word.size else 0 }

// The rule of the game: a hidden word uses consecutive letters, and at least one from each house.
pub spec fn fits(hidden: Hidden, left: Str, right: Str, demand: Demand) -> Bool {
  1 <= hidden.before <= left.size
    and 1 <= hidden.after <= right.size
    and hidden.word.bytes == left.bytes[left.size - hidden.before..] + right.bytes[..hidden.after]
    and lexicon.is_word(hidden.word)
    and demand.accepts(hidden.word)
}
