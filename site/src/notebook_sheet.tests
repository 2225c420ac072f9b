import test_tabs { BrowserTab, css, open_tab }
import ./helpers { choose, go_to_street, houses }

with test_tabs

// Opens the notebook, reads its headings and entries, and closes it.
fn look(tab: BrowserTab, part: Str = ".leaf h3, .leaf li") -> List<Text> {
  tab.click("Notebook")
  lines = tab.texts(css(part))
  tab.click("Close")
  lines
}

const extra_ink = "EXTRA INK: RAIN (watery), TRAIN (any word)"

test "dowsing notes nothing, a hint outlasts the notebook, and what it builds is noted" {
  set_time_limit(120s)
  tab = open_tab("/")
  blank = look(tab)
  expect blank == ["Rivers found: 0 of 2", "Joins found: 0 of 10", "Dead ends"]
  tab.click("Dowse for a hint")
  before = (tab.screen(), tab.stored(:local, "progress"))
  expect look(tab) == blank
  expect (tab.screen(), tab.stored(:local, "progress")) == before
  tab.click("Build it for me")
  expect look(tab, part: ".leaf li") == [extra_ink]

  go_to_street(tab, 3)
  choose(tab, "AMBER")
  expect look(tab)[1..]
    == ["Joins found: 1 of 17", "PASTE AMBER: STEAM (5 letters, any word, watery)", "Dead ends"]
  go_to_street(tab, 1)
  expect look(tab, part: ".leaf li") == [extra_ink]
}

test "pairs outlast their houses, starting over and a reload" {
  tab = open_tab("/")
  choose(tab, "PONY PONY INK INK")
  noted = look(tab)
  expect noted[1..]
    == ["Joins found: 2 of 10", extra_ink, "EXTRA PONY: TRAP (any word)", "Dead ends"]
  tab.click("Start over")
  tab.reload()
  expect look(tab) == noted
}

test "a swap notes each pair that it makes" {
  tab = open_tab("/")
  choose(tab, "ITEM PONY INK")
  tab.drag("Lot 4: INK", "Lot 2: ITEM")
  expect houses(tab) == "EXTRA INK PONY ITEM"
  tab.click("Notebook")
  expect tab.is_visible("Joins found: 4 of 10")
  expect tab.texts(css(".joins b")) == ["EXTRA INK", "EXTRA ITEM", "ITEM PONY", "PONY INK"]
  expect tab.texts(css(".dead-ends li")) == ["INK PONY", "PONY ITEM"]
}

test "a pair whose word suits no cellar is a dead end" {
  tab = open_tab("/")
  go_to_street(tab, 12)
  choose(tab, "LAVA")
  expect look(tab) == ["Rivers found: 0 of 1", "Joins found: 0 of 9", "Dead ends", "SALAMI LAVA"]
}

test "each river is kept, and choosing one puts its houses back" {
  set_time_limit(120s)
  tab = open_tab("/")
  tab.set_reduced_motion(true)
  go_to_street(tab, 2)
  for won, last in ["YARN", "POEM", "TALENT"] {
    if won > 0 { tab.click("Dig deeper") }
    choose(tab, "TACO VETO {last}")
    expect tab.texts(css(".ending .found")) == ["Rivers found: {won + 1} of 3"]
  }

  noted = look(tab)
  expect noted[..5] == [
    "Rivers found: 3 of 3",
    "MODEL TACO VETO TALENT 14 letters deep",
    "MODEL TACO VETO POEM 12 letters deep",
    "MODEL TACO VETO YARN 12 letters deep",
    "Joins found: 5 of 12",
  ]

  expect noted.has("TACO VETO: COVET (any word), COVE (4 letters)")

  for control in ["Build it again", "Dowse for a hint", "Notebook"] { tab.click(control) }
  tab.click(noted[3])
  expect houses(tab) == "MODEL TACO VETO YARN" and tab.count(css(".leaf, .whisper")) == 0
  expect tab.texts(css(".depth")) == ["Your river is 12 letters deep. This tray hides one of 14."]
  tab.reload()
  expect houses(tab) == "MODEL TACO VETO YARN" and look(tab) == noted
  tab.click("Rivers")
  expect tab.is_visible("Street 2, The Fleet, at its deepest")
}

test "a river that the hints built counts, and replaces any houses when it's chosen" {
  set_time_limit(120s)
  is_by_keyboard = each(false, true)
  tab = open_tab("/")
  tab.set_reduced_motion(true)
  for _ in 0..3 {
    tab.click("Dowse for a hint")
    tab.click("Build it for me")
  }

  tab.click("Build it again")
  choose(tab, "EXTRA PONY WOLF")
  tab.click("Notebook")
  river = "EXTRA INK ITEM PONY 13 letters deep"
  if is_by_keyboard { tab.press_in(river, "enter") } else { tab.double_click(river) }
  expect houses(tab) == "EXTRA INK ITEM PONY" and tab.is_visible("Rivers found: 1 of 2")
  tab.click("Rivers")
  expect tab.is_visible("Street 1, The Walbrook, at its deepest")
}
