fn with_house(word: Str) -> Position {
  Position { lots: [some(Text(word)), none], marked_from: 1, message: "Built {word}.", hint: none }
}

test "marking another lot isn't a move, but getting or ending a hint is" {
  start = with_house("extra")
  marked = Position { ..start, marked_from: 0, message: "Marked." }
  hinted = Position { ..marked, hint: Hint { lot: 1, house: "ink", cellar: 0, hidden: "rain" } }
  var history = History()
  history.record(start, marked)
  expect not history.can_undo()

  history.record(marked, hinted)
  history.record(hinted, start)
  expect history.undo() == hinted
  expect history.undo() == marked
  expect history.undo() is none
}

test "a long game is undone all the way, latest move first" {
  var history = History()
  for move in 0..5000 {
    history.record(with_house("{move}"), with_house("{move + 1}"))
  }

  for move in reverse 0..5000 { expect history.undo() == with_house("{move}") }
  expect not history.can_undo()
}
