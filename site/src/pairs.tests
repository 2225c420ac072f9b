import ./levels

expect pairs_of(["ink", "in"]) == [("in", "ink"), ("ink", "in")]
expect pairs_of([]).is_empty()
expect pairs_of(levels.layout(12).0).size == 132

test "a tray's joins are the pairs that would flood one of its street's cellars" {
  (number, joins) = each((1, 10), (2, 12), (3, 17), (12, 9))
  expect joins_of(levels.puzzle_for(number)).size == joins
}

expect is_join(("salami", "lava"), [:watery, :anything])
expect not is_join(("salami", "lava"), [:watery, :watery])

test "each word is named once, with its demands in their order from the spring" {
  demands: List<Demand> = [:length(6), :length(4), :anything, :watery, :length(4), :length(5)]
  expect credits(("extra", "ink"), demands) == [
    Credit { word: "rain", demands: [:length(4), :watery] },
    Credit { word: "train", demands: [:anything, :length(5)] },
  ]

  expect credits(("ink", "pony"), demands).is_empty()
}
