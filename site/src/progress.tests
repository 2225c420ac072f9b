import ./helpers { lots_of, spelled }

// The streets that players have built on. Each line has a number, a name, a tray, the cellars, and
// houses that have won the star. Saves rely on all of these, so a line is never changed.
const published: Str = embed "golden/streets.txt"

test "every street is as it was published, and keeps the houses and the star that were won on it" {
  number = each(1..=levels.count)
  line = published.lines()[number - 1]
  [_, name, tray, cellars, houses] = line.split_text(" | ").list() else panic("it has five parts")

  var progress = Progress {}
  progress.record_current_street(number, lots_of(houses), :deepest)
  street = progress.street(number)
  expect levels.place(number).river == name
  expect street.puzzle.tray.join(" ") == tray
  expect street.puzzle.demands.map(demand => demand.label()).join(", ") == cellars
  expect spelled(street) == houses and River.under(street).is_complete()

  progress.record_current_street(number, street.lots, Standing.of(street))
  expect progress.best(number) == :deepest
}

fn played(moves: [(levels.Number, Str, Standing)]) -> Progress {
  var progress = Progress()
  for (number, houses, standing) in moves {
    progress.record_current_street(number, lots_of(houses), standing)
  }

  progress
}

test "unsaved houses give way to another tab's changes, but not to its only opening the street" {
  ours = played([(1, "extra ink item pony", :deepest), (2, "model taco - -", :buried)])
  saved = played([(1, "extra pony - -", :buried), (2, "model - - -", :buried)])
  merged = merge_progress(ours, none, saved)
  expect spelled(merged.street(1)) == "extra pony - -" and merged.best(1) == :deepest
  expect spelled(merged.street(2)) == "model taco - -"
  expect spelled(merge_progress(ours, saved, saved).street(1)) == "extra ink item pony"
}
