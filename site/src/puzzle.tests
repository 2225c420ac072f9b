test "a tray's complete streets are listed, deepest first" {
  puzzle = Puzzle.of(["ink", "opera", "extra"], [:anything]) else panic("it has a street")
  expect puzzle.solutions[0] == ["extra", "ink"]  // TRAIN
  expect puzzle.solutions[1] == ["opera", "ink"]  // RAIN
  expect puzzle.solutions.size == 2 and puzzle.greatest_depth() == 5
}

test "a tray with no complete street isn't a puzzle" {
  expect Puzzle.of(["ink", "opera", "extra"], [:length(6)]) is none
  expect Puzzle.of([], [:anything]) is none
  expect Puzzle.of(["ink"], []) is none
}

test "a word can't be built twice to finish a street" {
  expect hidden_word("tempo", "olive", :watery) is not none
  expect hidden_word("olive", "tempo", :anything) is not none
  expect Puzzle.of(["tempo", "olive"], [:watery, :anything]) is none
}

test "the search finds what trying every order does" {
  tray: List<Text> = ["paste", "amber", "art", "era", "stone", "eel"]
  demands = [each(Demand.anything, :watery, :length(4)), each(Demand.anything, :length(3))]
  var expected = List<Row>()
  for first in tray {
    for second in tray {
      for third in tray {
        if is_solution([first, second, third], tray, demands) {
          expected.push([first, second, third])
        }
      }
    }
  }

  expect not expected.is_empty()
  expect search(tray, demands) == expected
}
