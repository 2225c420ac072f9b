import json
import test_tabs { css, open_tab }
import ./helpers {
  choose, extra_ink, extra_wolf, go_to_street, houses, open_save, read_notebook, save_of,
  saved_street, tally,
}
import ./levels
import ./notes { Notes, PairEntry, RiverEntry }

with test_tabs

test "dowsing notes nothing, a hint outlasts the notebook, and what it builds is noted" {
  set_time_limit(120s)
  tab = open_tab("/")
  blank = read_notebook(tab)
  expect blank == ["Rivers found: 0 of 2", "Joins found: 0 of 10", "Dead ends"]
  tab.click("Dowse for a hint")
  before = (tab.screen(), tab.stored(:local, "progress"))
  expect read_notebook(tab) == blank
  expect (tab.screen(), tab.stored(:local, "progress")) == before
  tab.click("Build it for me")
  expect read_notebook(tab, part: ".leaf li") == [extra_ink]

  go_to_street(tab, 3)
  choose(tab, "AMBER")
  expect read_notebook(tab)[1..]
    == ["Joins found: 1 of 17", "PASTE AMBER: STEAM (5 letters, any word, watery)", "Dead ends"]
  go_to_street(tab, 1)
  expect read_notebook(tab, part: ".leaf li") == [extra_ink]
}

test "pairs outlast their houses, starting over and a reload" {
  tab = open_tab("/")
  choose(tab, "PONY PONY INK INK")
  noted = read_notebook(tab)
  expect noted[1..]
    == ["Joins found: 2 of 10", extra_ink, "EXTRA PONY: TRAP (any word)", "Dead ends"]
  tab.click("Start over")
  tab.reload()
  expect read_notebook(tab) == noted
}

test "a swap notes each pair that it makes" {
  tab = open_tab("/")
  choose(tab, "ITEM PONY INK")
  tab.drag("Lot 4: INK", "Lot 2: ITEM")
  expect houses(tab) == "EXTRA INK PONY ITEM"
  tab.click("Notebook")
  expect tab.is_visible("Joins found: 4 of 10")
  expect tab.texts(css(".joins b")) == ["EXTRA INK", "EXTRA ITEM", "ITEM PONY", "PONY INK"]
  expect tab.texts(css(".dead-ends li")) == ["INK PONY", "PONY ITEM"]
}

test "a pair whose word suits no cellar is a dead end" {
  tab = open_tab("/")
  go_to_street(tab, 12)
  choose(tab, "LAVA")
  expect read_notebook(tab)
    == ["Rivers found: 0 of 1", "Joins found: 0 of 9", "Dead ends", "SALAMI LAVA"]
}

test "each river is kept, and choosing one puts its houses back" {
  set_time_limit(120s)
  tab = open_tab("/")
  tab.set_reduced_motion(true)
  go_to_street(tab, 2)
  for won, last in ["YARN", "POEM", "TALENT"] {
    if won > 0 { tab.click("Dig deeper") }
    choose(tab, "TACO VETO {last}")
    expect tab.texts(css(".ending .found")) == ["Rivers found: {won + 1} of 3"]
  }

  noted = read_notebook(tab)
  expect noted[..5] == [
    "Rivers found: 3 of 3",
    "MODEL TACO VETO TALENT 14 letters deep",
    "MODEL TACO VETO POEM 12 letters deep",
    "MODEL TACO VETO YARN 12 letters deep",
    "Joins found: 5 of 12",
  ]

  expect noted.has("TACO VETO: COVET (any word), COVE (4 letters)")

  for control in ["Build it again", "Dowse for a hint", "Notebook"] { tab.click(control) }
  tab.click(noted[3])
  expect houses(tab) == "MODEL TACO VETO YARN" and tab.count(css(".leaf, .whisper")) == 0
  expect tab.texts(css(".depth")) == ["Your river is 12 letters deep. This tray hides one of 14."]
  tab.reload()
  expect houses(tab) == "MODEL TACO VETO YARN" and read_notebook(tab) == noted
  tab.click("Rivers")
  expect tab.is_visible("Street 2, The Fleet, at its deepest")
}

test "a river that the hints built counts, and replaces any houses when it's chosen" {
  set_time_limit(120s)
  is_by_keyboard = each(false, true)
  tab = open_tab("/")
  tab.set_reduced_motion(true)
  for _ in 0..3 {
    tab.click("Dowse for a hint")
    tab.click("Build it for me")
  }

  tab.click("Build it again")
  choose(tab, "EXTRA PONY WOLF")
  tab.click("Notebook")
  river = "EXTRA INK ITEM PONY 13 letters deep"
  if is_by_keyboard { tab.press_in(river, "enter") } else { tab.double_click(river) }
  expect houses(tab) == "EXTRA INK ITEM PONY" and tab.is_visible("Rivers found: 1 of 2")
  tab.click("Rivers")
  expect tab.is_visible("Street 1, The Walbrook, at its deepest")
}

test "an older save's notebooks start from its houses, and its stars stay" {
  set_time_limit(120s)
  tab = open_save(
    `{"current":1,"visits":[[1,{"lots":["wolf","ink","item","pony"],"best":"deepest"}],`
      + `[2,{"lots":["model",null,null,null],"best":"deepest"}],`
      + `[3,{"lots":[null,null,"paste","amber"],"best":"buried"}]]}`
  )

  // The first move clears the street, before the notebook has ever been opened.
  if each(false, true) {
    tab.click("Dig deeper")
    tab.reload()
  }

  expect read_notebook(tab) == [
    "Rivers found: 1 of 2",
    "WOLF INK ITEM PONY 12 letters deep",
    "Joins found: 3 of 10",
    "INK ITEM: KITE (any word)",
    "ITEM PONY: TEMPO (any word)",
    "WOLF INK: FIN (watery), FINK (any word)",
    "Dead ends",
  ]

  go_to_street(tab, 2)
  expect read_notebook(tab) == ["Rivers found: 0 of 3", "Joins found: 0 of 12", "Dead ends"]
  go_to_street(tab, 3)
  tab.click("Start over")
  expect read_notebook(tab, part: ".joins b") == ["PASTE AMBER"]
  expect tally(tab) == ["2 of 100 flowing", "2 at full depth"]
}

const starred = save_of([saved_street(1, "extra - - -", :deepest)], current: 1)

test "bad entries in a save cost nothing else" {
  entries = [`"extra","ink"`, `"ink","ink"`, `"extra","taco"`, each(`"ink","ink"`, `"wo`)]
  saved_pairs = entries.map(words => `{"street":1,"pair":[` + words + `]}`).join(",")
  river = `{"street":1,"river":["extra","item","pony","ink"]}`
  tab = open_save(starred, notebooks: `{"pairs":[` + saved_pairs + `],"rivers":[` + river + `]}`)
  expect read_notebook(tab)
    == ["Rivers found: 0 of 2", "Joins found: 1 of 10", extra_ink, "Dead ends"]
  expect houses(tab) == "EXTRA - - -" and tally(tab)[1] == "1 at full depth"
}

test "a wholly bad notebook costs no houses or results, and starts again" {
  set_time_limit(120s)
  save = save_of([saved_street(1, "extra ink - -", :deepest)], current: 1)
  tab = open_save(save, notebooks: each("nonsense", `{"pairs":7,"rivers":[`))
  expect houses(tab) == "EXTRA INK - -"
  choose(tab, "INK WOLF WOLF")
  tab.reload()
  expect read_notebook(tab, part: ".leaf li") == [extra_ink, extra_wolf]
  expect tally(tab)[1] == "1 at full depth"
}

test "entries from before the game knew VERGED are judged by today's words" {
  river = `{"street":23,"river":["edge","dent","easel","verge","niece","dingo","ring"]}`
  pair = `{"street":23,"pair":["verge","dingo"]}`
  tab = open_save(starred, notebooks: `{"pairs":[` + pair + `],"rivers":[` + river + `]}`)
  go_to_street(tab, 23)
  noted = read_notebook(tab)
  expect noted[..2]
    == ["Rivers found: 1 of 18", "EDGE DENT EASEL VERGE NIECE DINGO RING 33 letters deep"]
  expect noted.any(line => line.starts_with("VERGE DINGO: ") and line.contains("VERGED ("))
}

// The largest save that play can make, with every pair and river of every street.
fn full_notes() -> Notes {
  var all_pairs = List<PairEntry>(), all_rivers = List<RiverEntry>()
  for street in 1..=levels.count {
    full = levels.puzzle_for(street)
    all_pairs += pairs.pairs_of(full.tray).map(pair => PairEntry { street, pair })
    all_rivers += full.solutions.map(river => RiverEntry { street, river })
  }

  Notes(pairs: all_pairs, rivers: all_rivers)
}

test "on a phone, all 132 pairs of street 12 can be read without scrolling sideways" {
  set_time_limit(120s)
  tab = open_save(starred, notebooks: json.encode(full_notes()))
  tab.resize(390, 760)
  go_to_street(tab, 12)
  tab.click("Notebook")
  expect tab.is_visible("Joins found: 9 of 9") and tab.is_visible("Rivers found: 1 of 1")
  expect tab.count(css(".joins li")) == 9 and tab.count(css(".dead-ends li")) == 123
  expect not tab.overflows_horizontally(css("html, dialog, .leaf, .leaf ul, .leaf li, .river"))
  expect tab.bounding_boxes(css(".leaf li")).all(box => 0.0 <= box.x <= 390.0 - box.width)
}
