// Where the water goes. Cellar n lies under the wall between lots n and n + 1.
import ./puzzle { depth_of, is_solution }
import ./street { Street }
import ./wall { Hidden, fits, hidden_word, length_of }

// Water that's cut off from the spring lies still.
pub type Water = dry | still | flowing

// Each cellar has the word that runs through it, or none if it's dry.
pub data River { hidden_words: List<Hidden?> }

pub fn River.under(street: Street) -> River {
  claim result.hidden_words.size == street.puzzle.demands.size
  claim every cellar in 0..result.hidden_words.size {
    (result.hidden_words[cellar] is not none)
      == (any hidden: Hidden { crosses(hidden, street, cellar) })
  }

  // The longest word is credited, and of two as long, the one that starts further left.
  claim every cellar in 0..result.hidden_words.size {
    if result.hidden_words[cellar] is some(credited) {
      crosses(credited, street, cellar) and every other: Hidden {
        if crosses(other, street, cellar) {
          (other.word.size, other.before) <= (credited.word.size, credited.before)
        }
      }
    }
  }

  River {
    hidden_words: List.filled_by(street.puzzle.demands.size, cellar => word_in(street, cellar)),
  }
}

fn word_in(street: Street, cellar: Int) -> Hidden? {
  hidden_word(try street.lots[cellar], try street.lots[cellar + 1], street.puzzle.demands[cellar])
}

spec fn crosses(hidden: Hidden, street: Street, cellar: Int) -> Bool {
  street.lots[cellar] is some(left)
    and street.lots[cellar + 1] is some(right)
    and fits(hidden, left, right, street.puzzle.demands[cellar])
}

// The number of cellars that the spring's water gets through.
pub fn River.reach(self) -> Int {
  claim 0 <= result <= @hidden_words.size
    and every cellar in 0..result { @hidden_words[cellar] is not none }
  claim result == @hidden_words.size or @hidden_words[result] is none

  @hidden_words.find_where(hidden => hidden is none) else @hidden_words.size
}

pub fn River.is_complete(self) -> Bool {
  claim result == (every hidden in @hidden_words { hidden is not none })

  @reach() == @hidden_words.size
}

// No player is stuck with a tray that can't be won: building any of its solutions wins.
pub proof fn a_solution_wins(street: Street, row: [Text]) {
  require is_solution(row, street.puzzle.tray, street.puzzle.demands)
  require street.is_built_as(row)
  claim River.under(street).is_complete()
}

pub proof fn only_a_solution_wins(street: Street) {
  require River.under(street).is_complete()
  claim any row in street.puzzle.solutions { street.is_built_as(row) }

  row = street.lots.map(house => house else "")
  prove street.is_built_as(row)
}

// The number of letters in all the hidden words.
pub fn River.depth(self) -> Int { @hidden_words.sum(length_of) }

// The river under a street is as deep as the search reckons that street to be.
pub proof fn depths_agree(street: Street, row: [Text]) {
  require street.is_built_as(row)
  claim River.under(street).depth() == depth_of(row, street.puzzle.demands)
}

pub fn River.in_cellar(self, cellar: Int) -> Water {
  // A cellar with a word holds water, which flows unless there's a dry one nearer the spring.
  claim (result != :dry) == (@hidden_words.get(cellar) is some(some(_)))
  claim if result != :dry {
    (result == :flowing) == (every earlier in 0..cellar { @hidden_words[earlier] is not none })
  }

  if not @has_word(cellar) { :dry } else if cellar < @reach() { :flowing } else { :still }
}

pub fn River.in_basement(self, lot: Size) -> Water {
  // A join floods the two basements beside it, and nothing else floods one.
  claim (result != :dry) == (any cellar in 0..@hidden_words.size {
    @hidden_words[cellar] is not none and (lot == cellar or lot == cellar + 1)
  })

  // The stream never jumps a dry cellar.
  claim if result == :flowing {
    every cellar in 0..lot { @hidden_words[cellar] is not none }
  }

  claim if result == :still {
    any cellar in 0..lot { @hidden_words[cellar] is none }
  }

  if not @has_word(lot - 1) and not @has_word(lot) { return :dry }
  if lot <= @reach() { :flowing } else { :still }
}

fn River.has_word(self, cellar: Int) -> Bool {
  0 <= cellar < @hidden_words.size and @hidden_words[cellar] is not none
}

// Tells whether a house's letter is part of a hidden word.
pub fn River.lights(self, lot: Int, letter: Int, letter_count: Int) -> Bool {
  from_left = if @hidden_words.get(lot - 1) is some(some(hidden)) { hidden.after } else { 0 }
  from_right = if @hidden_words.get(lot) is some(some(hidden)) { hidden.before } else { 0 }
  letter < from_left or letter >= letter_count - from_right
}

// A letter is lit just when a credited word covers it, reading across either wall of its house.
pub proof fn hidden_letters_are_lit(street: Street, lot: Int, house: Str, letter: Int) {
  require 0 <= lot < street.lots.size and street.lots[lot] == house and 0 <= letter < house.size
  claim River.under(street).lights(lot, letter, house.size)
    == (covers(street, lot, letter)
      or (street.lots.get(lot - 1) is some(some(left))
        and covers(street, lot - 1, left.size + letter)))
}

// Whether a cellar's word covers a place in its two houses, when they're written with no gap.
spec fn covers(street: Street, cellar: Int, place: Int) -> Bool {
  some(some(hidden)) = River.under(street).hidden_words.get(cellar) else return false
  left = street.lots[cellar] else return false
  right = street.lots[cellar + 1] else return false
  start = left.size - hidden.before
  end = start + hidden.word.size
  start <= place < end and (left.bytes + right.bytes)[start..end] == hidden.word.bytes
}
