import ./river { River }
import ./street { Street }

test "every tray of the game has spare words, and a street that carries the river to the harbor" {
  puzzle = puzzle_for(each(1..=count))
  expect Set.of(puzzle.tray).size == puzzle.tray.size
  expect puzzle.tray.size > puzzle.lot_count()

  // The house that the player is given is left where it stands.
  var street = Street(puzzle)
  for lot in 1..puzzle.lot_count() { street.build(puzzle.solutions[0][lot], lot) }
  river = River.under(street)
  expect river.is_complete() and river.depth() == puzzle.greatest_depth()
}

test "a chart's words begin with its deepest street" {
  at = each(0..charts.all.size)
  expect charts.all[at].words.starts_with(puzzle_for(at + 1).solutions[0].join(" "))
}

test "no two rivers share a name" {
  expect Set.of(List.filled_by(count, at => place(at + 1).river)).size == count
}
