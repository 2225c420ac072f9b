// What the player has built so far.
import ./puzzle { Puzzle, Row }

pub type Street { pub readonly puzzle: Puzzle, pub readonly lots: List<Text?> }
  claim @lots.size == @puzzle.lot_count()
  // Every house comes from the tray, and none stands in two places.
  claim every lot in @lots {
    if lot is some(word) { @puzzle.tray.has(word) }
  }
  claim every later in 0..@lots.size {
    every earlier in 0..later { @lots[earlier] is none or @lots[earlier] != @lots[later] }
  }

// A street starts with its first house built, to give the player something to work from.
pub fn Street.new(puzzle: Puzzle) -> Street {
  claim identical(result.puzzle, puzzle) and result.lots[0] == puzzle.solutions[0][0]
  claim every lot in 1..result.lots.size { result.lots[lot] is none }

  Street.restored(puzzle, [some(puzzle.solutions[0][0])])
}

// Builds what it can of a saved street, which may have been made from another tray.
pub fn Street.restored(puzzle: Puzzle, saved: [Text?]) -> Street {
  // A save from this tray and these cellars loses no house, whatever solved them at the time.
  spec is_same_layout = any earlier: Street {
    earlier.lots == saved
      and earlier.puzzle.tray == puzzle.tray
      and earlier.puzzle.demands == puzzle.demands
  }

  claim if is_same_layout { result.lots == saved }
  claim identical(result.puzzle, puzzle)

  var street = Street { puzzle, lots: List.filled(puzzle.lot_count(), none) }
  for lot, house in saved {
    invariant if is_same_layout {
      every at in 0..saved.size {
        street.lots[at] == if at < lot { saved[at] } else { none }
      }
    }

    if house is some(word) { street.build(word, lot) }
  }

  street
}

pub fn Street.built_as(puzzle: Puzzle, row: Row) -> Street {
  require puzzle.solutions.has(row)
  claim identical(result.puzzle, puzzle) and result.is_built_as(row)

  Street { puzzle, lots: row.map(word => some(word)) }
}

// Every lot has a house, and they're the words of this row.
pub spec fn Street.is_built_as(self, row: [Text]) -> Bool {
  row.size == @lots.size and every lot in 0..row.size { @lots[lot] == row[lot] }
}

pub fn Street.lot_of(self, word: Str) -> Int? { @lots.find_where(house => house == word) }

// Puts a word on a lot. A house that was there goes to where the word came from, which is another
// lot or the tray. Nothing happens unless the tray has the word and the street has the lot.
pub fn Street.build(edit self, word: Text, lot: Int) {
  spec is_allowed = old @puzzle.tray.has(word) and 0 <= lot < old @lots.size
  claim identical(@puzzle, old @puzzle)
  claim if is_allowed { @lots[lot] == word } else { identical(self, old self) }
  claim every other in 0..@lots.size {
    if is_allowed and other != lot {
      @lots[other] == (old @lots)[if (old @lots)[other] == word { lot } else { other }]
    }
  }

  if not @puzzle.tray.has(word) or not 0 <= lot < @lots.size { return }
  if @lot_of(word) is some(from) { @lots.swap(from, lot) } else { @lots[lot] = word }
}

pub fn Street.take_down(edit self, lot: Int) {
  require 0 <= lot < @lots.size
  claim identical(@puzzle, old @puzzle) and @lots[lot] is none
  claim every other in 0..@lots.size { other == lot or @lots[other] == (old @lots)[other] }

  // Its word is back in the tray.
  claim if (old @lots)[lot] is some(word) { @lot_of(word) is none }

  @lots[lot] = none
}

// Returns the first empty lot from this one on, going round to the spring if need be.
pub fn Street.next_empty(self, from: Int) -> Int? {
  claim if result is some(lot) { @lots[lot] is none } else { @lots.all(it => it is not none) }
  claim every other, house in @lots {
    if house is none and result is some(lot) { (lot < from, lot) <= (other < from, other) }
  }

  for lot, house in @lots {
    if lot >= from and house is none { return lot }
  }

  @lots.find_where(house => house is none)
}
