import ./levels

test "a tray's complete streets are listed, deepest first" {
  puzzle = Puzzle.of(["ink", "opera", "extra"], [:anything]) else panic("it has a street")
  expect puzzle.solutions[0] == ["extra", "ink"]  // TRAIN
  expect puzzle.solutions[1] == ["opera", "ink"]  // RAIN
  expect puzzle.solutions.size == 2 and puzzle.greatest_depth() == 5
}

test "a tray with no complete street isn't a puzzle" {
  expect Puzzle.of(["ink", "opera", "extra"], [:length(6)]) is none
  expect Puzzle.of([], [:anything]) is none
  expect Puzzle.of(["ink"], []) is none
}

test "a word can't be built twice to finish a street" {
  expect hidden_word("tempo", "olive", :watery) is not none
  expect hidden_word("olive", "tempo", :anything) is not none
  expect Puzzle.of(["tempo", "olive"], [:watery, :anything]) is none
}

// Tries every word on each lot in turn, and returns each complete street with its depth.
fn every_street(begun: Row, letters: Int, tray: [Text], demands: [Demand]) -> List<(Int, Row)> {
  if begun.size > demands.size { return [(letters, begun)] }
  var found = List<(Int, Row)>()
  for word in tray {
    if begun.has(word) { continue }
    var gained = 0
    if begun.last() is some(left) {
      hidden = hidden_word(left, word, demands[begun.size - 1]) else continue
      gained = hidden.word.size
    }

    found.append(every_street(begun + [word], letters + gained, tray, demands))
  }

  found
}

test "the search finds what trying every order does" {
  tray: List<Text> = ["paste", "amber", "art", "era", "stone", "eel"]
  demands = [each(Demand.anything, :watery, :length(4)), each(Demand.anything, :length(3))]
  expected = every_street([], 0, tray, demands).map(((_, row)) => row)
  expect not expected.is_empty()
  expect search(tray, demands) == expected
}

test "every tray of the game has the streets that trying every order finds, deepest first" {
  puzzle = levels.puzzle_for(each(1..=levels.count))
  expected = every_street([], 0, puzzle.tray, puzzle.demands).sorted_by(((letters, _)) => -letters)
  expect puzzle.solutions == expected.map(((_, row)) => row)
  expect puzzle.greatest_depth() == expected[0].0
}
