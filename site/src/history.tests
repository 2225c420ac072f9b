fn with_house(word: Str) -> Position {
  Position { lots: [some(Text(word)), none], cursor: 1, message: "Built {word}.", hint: none }
}

test "marking another lot isn't a move, but getting or ending a hint is" {
  start = with_house("extra")
  marked = Position { ..start, cursor: 0, message: "Marked." }
  hinted = Position { ..marked, hint: Hint { lot: 1, house: "ink", cellar: 0, hidden: "rain" } }
  var history = History()
  history.record(start, marked)
  expect not history.can_undo()

  history.record(marked, hinted)
  history.record(hinted, start)
  expect history.undo() == hinted
  expect history.undo() == marked
  expect history.undo() is none
}

test "a move that goes on is one step, which never reaches back past a cleared history" {
  (start, middle, end) = (with_house("extra"), with_house("ink"), with_house("item"))
  var history = History()
  expect history.reopen(start, middle) == middle

  history.record(start, middle)
  from = history.reopen(start, middle)
  history.record(from, end)
  expect history.earlier == [start]
  expect history.reopen(end, Position { ..end, cursor: 0 }) == end and history.earlier == [start]
}

test "a long game is undone all the way, latest move first" {
  var history = History()
  for move in 0..5000 {
    history.record(with_house("{move}"), with_house("{move + 1}"))
  }

  for move in reverse 0..5000 { expect history.undo() == with_house("{move}") }
  expect not history.can_undo()
}
