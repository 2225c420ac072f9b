// Makes up a puzzle, by laying out a complete street and then adding spare words to its tray.
import random { Rng }
import ./lexicon
import ./puzzle { Puzzle }
import ./wall { Demand, Hidden, hidden_word }

const house_text: Str = embed "words/houses.txt"
const house_words = lexicon.word_list(house_text)

// Each house is the best of this many words. Trying them all would give the same pairs too often.
const candidate_count = 90

// A tray with more complete streets than this can be solved without looking.
const most_solutions = 8

data Join { house: Text, hidden: Hidden }

// The same arguments always give the same puzzle.
pub fn new_puzzle(seed: Int, lot_count: Size, spare_count: Size) -> Puzzle {
  var rng = random.new(seed)
  loop {
    puzzle = attempt(edit rng, lot_count, spare_count) else continue
    if puzzle.solutions.size <= most_solutions { return puzzle }
  }
}

// Returns none if the street comes to a house that nothing can follow.
fn attempt(edit rng: Rng, lot_count: Size, spare_count: Size) -> Puzzle? {
  var row = rng.sample(house_words, 1), hidden_words = List<Text>()
  while row.size < lot_count {
    joins = joins_after(row[row.size - 1], rng.sample(house_words, candidate_count))
    fresh = joins.filter(join => not row.has(join.house) and not hidden_words.has(join.hidden.word))
    best = try fresh.max_by(join => charm(join.hidden))
    row.push(best.house)
    hidden_words.push(best.hidden.word)
  }

  spares = rng.sample(house_words.filter(word => not row.has(word)), spare_count)
  demands = hidden_words.map(word => demand_for(edit rng, word))
  Puzzle.of((row + spares).sorted(), demands)
}

// Short words and plurals count in play, but they're too dull to plan a street around.
fn joins_after(left: Str, candidates: [Text]) -> List<Join> {
  joins = candidates.filter_map(house => some(Join {
    house,
    hidden: try hidden_word(left, house, :anything),
  }))

  joins.filter(join => join.hidden.word.size >= 4 and not join.hidden.word.ends_with("s"))
}

// A hidden word is more fun to find if it's long, well split or watery.
fn charm(hidden: Hidden) -> Int {
  watery_bonus = if lexicon.is_watery(hidden.word) { 2 } else { 0 }
  hidden.word.size + min(hidden.before, hidden.after) + watery_bonus
}

fn demand_for(edit rng: Rng, word: Str) -> Demand {
  if lexicon.is_watery(word) { return :watery }
  if rng.below(2) == 0 { :length(word.size) } else { :anything }
}
