test "a charted tray has different words, which begin with its deepest street" {
  level = charted[each(0..charted.size)]
  puzzle = level.puzzle()
  expect Set.of(puzzle.tray).size == puzzle.tray.size
  expect puzzle.tray.size > puzzle.lot_count()
  expect level.words.starts_with(puzzle.solutions[0].join(" "))
}
