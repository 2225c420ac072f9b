// What the notebook knows about building a word on the marked lot.
import ./pairs { Pair }
import ./river { River }
import ./street { Street }
import ./wall { hidden_word }

// The tag on a word in the tray.
pub type WordMark = dry | floods

// What's known of one of the two walls that a new house would have.
type Side = no_neighbor | untried | dry | floods

pub fn word_mark(street: Street, noted: [Pair], word: Text, lot: Int) -> WordMark? {
  require 0 <= lot < street.lots.size

  if street.lot_of(word) is not none { return none }
  left = side(street, noted, lot - 1, house_on(street, lot - 1), word)
  right = side(street, noted, lot, word, house_on(street, lot + 1))
  mark_for(left, right)
}

table mark_for(left: Side, right: Side) -> WordMark? {
  :dry         | _                       => :dry
  _            | :dry                    => :dry
  :floods      | :floods or :no_neighbor => :floods
  :no_neighbor | :floods                 => :floods
  _            | _                       => none
}

fn side(street: Street, noted: [Pair], cellar: Int, left: Text?, right: Text?) -> Side {
  (some(first), some(second)) = (left, right) else return :no_neighbor
  if not noted.has((first, second)) { return :untried }
  if hidden_word(first, second, street.puzzle.demands[cellar]) is none { :dry } else { :floods }
}

// There's no house beyond either end of the street.
fn house_on(street: Street, lot: Int) -> Text? { try street.lots.get(lot) }

// A mark says what the river would do if the word were built, as far as the noted pairs tell.
pub proof fn marks_foretell_the_river(
  was: Street,
  built: Street,
  river: River,
  noted: [Pair],
  word: Text,
  lot: Int,
) {
  require 0 <= lot < was.lots.size and was.lot_of(word) is none
  require identical(built.puzzle, was.puzzle) and built.lots[lot] == word
  require every other in 0..was.lots.size { other == lot or built.lots[other] == was.lots[other] }
  require river == River.under(built)

  claim (word_mark(was, noted, word, lot) == :dry) == (any cellar in lot - 1..=lot {
    pair_over(built, cellar) is some(pair) and noted.has(pair) and river.in_cellar(cellar) == :dry
  })

  spec has_neighbor = pair_over(built, lot - 1) is not none or pair_over(built, lot) is not none
  claim (word_mark(was, noted, word, lot) == :floods)
    == (has_neighbor and every cellar in lot - 1..=lot {
      if pair_over(built, cellar) is some(pair) {
        noted.has(pair) and river.in_cellar(cellar) != :dry
      }
    })
}

// A neighbor that the word hasn't stood beside could be swapped for any other such, and the mark
// would be the same. So it tells nothing of what hides between them.
pub proof fn marks_give_nothing_away(
  one: Street,
  other: Street,
  noted: [Pair],
  word: Text,
  lot: Int,
) {
  require identical(one.puzzle, other.puzzle) and 0 <= lot < one.lots.size
  require one.lot_of(word) is none and other.lot_of(word) is none
  require every at in 0..one.lots.size {
    one.lots[at] == other.lots[at] or every house in [one.lots[at], other.lots[at]] {
      house is some(neighbor)
        and not noted.has(if at < lot { (neighbor, word) } else { (word, neighbor) })
    }
  }

  claim word_mark(one, noted, word, lot) == word_mark(other, noted, word, lot)
}

spec fn pair_over(street: Street, cellar: Int) -> Pair? {
  if not 0 <= cellar < street.puzzle.demands.size { return none }
  (try street.lots[cellar], try street.lots[cellar + 1])
}
