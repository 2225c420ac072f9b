// What choosing a word in the tray does to the street.
import ./dowsing { Hint }
import ./street { Street }

pub type Outcome = built(lot: Int) | cleared(lot: Int) | crowded

// While a hint shows, any word goes to its lot. Otherwise a word that's built already comes down,
// and any other goes on the first empty lot from `marked_from` on.
pub fn choose(edit street: Street, word: Text, marked_from: Int, hint: Hint?) -> Outcome {
  require street.puzzle.tray.has(word)

  // Dowsing clears the hint's lot.
  require if hint is some(given) {
    0 <= given.lot < street.lots.size and street.lots[given.lot] is none
  }

  claim if hint is some(given) {
    result == :built(given.lot)
  } else if old street.lot_of(word) is some(lot) {
    result == :cleared(lot)
  } else if old street.next_empty(marked_from) is some(lot) {
    result == :built(lot)
  } else {
    result == :crowded
  }

  // The word stands where it's said to be built, and nowhere else. Every other house stays put.
  claim identical(street.puzzle, old street.puzzle)
  claim every lot, was in old street.lots {
    if result == :built(lot) {
      was is none and street.lots[lot] == word
    } else if was == word {
      street.lots[lot] is none
    } else {
      street.lots[lot] == was
    }
  }

  if hint is none and street.lot_of(word) is some(lot) {
    street.take_down(lot)
    return :cleared(lot)
  }

  lot = hint?.lot else street.next_empty(marked_from) else return :crowded
  street.build(word, lot)
  :built(lot)
}
