import test_tabs { BrowserTab, css, open_tab }
import ./helpers { choose, go_to_street, houses }

with test_tabs

// Opens the notebook, reads its headings and entries, and closes it.
fn look(tab: BrowserTab, part: Str = ".leaf h3, .leaf li") -> List<Text> {
  tab.click("Notebook")
  lines = tab.texts(css(part))
  tab.click("Close")
  lines
}

const extra_ink = "EXTRA INK: RAIN (watery), TRAIN (any word)"

test "dowsing notes nothing, a hint outlasts the notebook, and what it builds is noted" {
  set_time_limit(120s)
  tab = open_tab("/")
  blank = look(tab)
  expect blank == ["Joins found: 0 of 10", "Dead ends"]
  tab.click("Dowse for a hint")
  before = (tab.screen(), tab.stored(:local, "progress"))
  expect look(tab) == blank
  expect (tab.screen(), tab.stored(:local, "progress")) == before
  tab.click("Build it for me")
  expect look(tab, part: ".leaf li") == [extra_ink]

  go_to_street(tab, 3)
  choose(tab, "AMBER")
  expect look(tab)
    == ["Joins found: 1 of 17", "PASTE AMBER: STEAM (5 letters, any word, watery)", "Dead ends"]
  go_to_street(tab, 1)
  expect look(tab, part: ".leaf li") == [extra_ink]
}

test "pairs outlast their houses, starting over and a reload" {
  tab = open_tab("/")
  choose(tab, "PONY PONY INK INK")
  noted = look(tab)
  expect noted == ["Joins found: 2 of 10", extra_ink, "EXTRA PONY: TRAP (any word)", "Dead ends"]
  tab.click("Start over")
  tab.reload()
  expect look(tab) == noted
}

test "a swap notes each pair that it makes" {
  tab = open_tab("/")
  choose(tab, "ITEM PONY INK")
  tab.drag("Lot 4: INK", "Lot 2: ITEM")
  expect houses(tab) == "EXTRA INK PONY ITEM"
  tab.click("Notebook")
  expect tab.is_visible("Joins found: 4 of 10")
  expect tab.texts(css(".joins b")) == ["EXTRA INK", "EXTRA ITEM", "ITEM PONY", "PONY INK"]
  expect tab.texts(css(".dead-ends li")) == ["INK PONY", "PONY ITEM"]
}

test "a pair whose word suits no cellar is a dead end" {
  tab = open_tab("/")
  go_to_street(tab, 12)
  choose(tab, "LAVA")
  expect look(tab) == ["Joins found: 0 of 9", "Dead ends", "SALAMI LAVA"]
}
