import ./helpers { pair_list }
import ./levels
import ./lexicon { word_list }

test "joins and dead ends are listed apart, once each and in alphabetical order" {
  saved = pair_list("pony item, pony ink, extra item, ink pony, extra ink, pony ink")
  notebook = Notebook.of(levels.puzzle_for(1), saved, [])
  expect notebook.joins() == pair_list("extra ink, extra item, pony ink")
  expect notebook.dead_ends() == pair_list("ink pony, pony item")
}

test "rivers are listed once each, deepest first and then alphabetically" {
  saved = ["yarn", "poem", "talent", "yarn"].map(last => word_list("model taco veto {last}"))
  notebook = Notebook.of(levels.puzzle_for(2), [], saved)
  expect notebook.rivers.map(row => row[3]) == ["talent", "poem", "yarn"]
  expect notebook.pairs == pair_list("model taco, taco veto, veto poem, veto talent, veto yarn")
}

test "a bad entry is dropped, and the rest are kept" {
  river = each("extra item pony ink", "extra ink item", "extra ink item pony wolf", "ink ink", "")
  saved = pair_list("ink ink, extra ink, extra taco, EXTRA WOLF")
  notebook = Notebook.of(levels.puzzle_for(1), saved, [word_list(river)])
  expect notebook.pairs == pair_list("extra ink") and notebook.rivers.is_empty()
}

test "a full notebook has each of its tray's rivers once, in order" {
  full = levels.puzzle_for(each(1..=levels.count))
  rivers = Notebook.of(full, [], full.solutions.reversed()).rivers
  ranks = rivers.map(row => (-puzzle.depth(row, full.demands), row))
  expect rivers.size == full.solutions.size
  expect every at in 1..ranks.size { ranks[at - 1] < ranks[at] }
}
