// What Undo takes back, and its keys. tools.tests has where its button is.
import json
import random
import test_tabs { BrowserTab, css, open_tab }
import ./helpers { choose, go_to_street, houses, marked_lot, message, read_notebook, spelled }
import ./progress { Progress }

with test_tabs

test "Undo takes back a drag and a house, and passes over marking a lot" {
  set_time_limit(120s)
  tab = open_tab("/")
  expect tab.is_disabled("Undo")
  tab.click("Lot 4: empty")
  expect tab.is_disabled("Undo")
  choose(tab, "PONY")
  tab.drag("Lot 4: PONY", "Lot 1: EXTRA")
  expect houses(tab) == "PONY - - EXTRA"
  tab.click("Undo")
  expect houses(tab) == "EXTRA - - PONY"
  tab.click("Undo")
  expect houses(tab) == "EXTRA - - -" and marked_lot(tab) == "Lot 4: empty"
  expect message(tab) == "Choose a word for lot 4." and tab.is_disabled("Undo")
}

test "Undo takes back starting over, and a reload keeps its houses" {
  set_time_limit(120s)
  tab = open_tab("/")
  go_to_street(tab, 12)
  choose(tab, "STAMP UMPIRE EFFORT")
  tab.click("Start over")
  tab.click("Undo")
  expect houses(tab) == "SALAMI STAMP UMPIRE EFFORT - - -" and marked_lot(tab) == "Lot 5: empty"
  expect tab.texts(css(".hidden-word")) == ["MIST", "PUMP", "REEF"]
  expect message(tab) == "REEF runs through UMPIRE EFFORT."
  tab.reload()
  expect houses(tab) == "SALAMI STAMP UMPIRE EFFORT - - -" and tab.is_disabled("Undo")
}

test "Undo brings back a hint, and then the house that the hint cleared" {
  set_time_limit(120s)
  tab = open_tab("/")
  choose(tab, "ITEM PONY INK")
  tab.click("Dowse for a hint")
  tab.click("Lot 1: EXTRA")
  expect houses(tab) == "- - PONY INK" and tab.is_visible("Dowse for a hint")
  tab.click("Undo")
  expect houses(tab) == "EXTRA - PONY INK" and tab.is_visible("Build it for me")
  expect message(tab) == "The dowsing rod dips. The right word on lot 2 would help to hide RAIN."
  expect tab.texts(css(".whisper")) == ["RAIN"]
  tab.click("Undo")
  expect houses(tab) == "EXTRA ITEM PONY INK" and message(tab) == "YIN runs through PONY INK."
  expect tab.is_visible("Dowse for a hint") and tab.count(css(".whisper")) == 0
}

test "choosing a word for a full street isn't a move" {
  tab = open_tab("/")
  choose(tab, "WOLF PONY INK ITEM")
  expect message(tab) == "Every lot is taken. Choose a house to take it down."
  tab.click("Undo")
  expect houses(tab) == "EXTRA WOLF PONY -"
  expect message(tab) == "The river finds no word across WOLF PONY."
}

test "starting over on a new street is a move only if it ends a hint" {
  tab = open_tab("/")
  tab.click("Start over")
  expect tab.is_disabled("Undo")
  tab.click("Dowse for a hint")
  tab.click("Start over")
  expect tab.is_visible("Dowse for a hint") and tab.count(css(".whisper")) == 0
  tab.click("Undo")
  expect_first_hint(tab)
}

test "a drag ends a hint, and one Undo brings it back" {
  tab = open_tab("/")
  tab.click("Dowse for a hint")
  tab.drag("INK", "Lot 4: empty")
  expect houses(tab) == "EXTRA - - INK" and message(tab) == "That house needs a neighbor."
  expect tab.is_visible("Dowse for a hint") and tab.count(css(".whisper")) == 0
  tab.click("Undo")
  expect_first_hint(tab)
}

fn expect_first_hint(tab: BrowserTab) {
  expect houses(tab) == "EXTRA - - -" and marked_lot(tab) == "Lot 2: empty"
  expect message(tab) == "The dowsing rod dips. The right word on lot 2 would help to hide RAIN."
  expect tab.texts(css(".whisper")) == ["RAIN"] and tab.is_visible("Build it for me")
}

test "choosing the river that's already built isn't a move" {
  tab = open_tab("/")
  choose(tab, "INK ITEM PONY")
  tab.click("Notebook")
  tab.click(css(".river"))
  tab.click("Undo")
  expect houses(tab) == "EXTRA INK ITEM -" and message(tab) == "KITE runs through INK ITEM."
}

fn won_street_2() -> BrowserTab {
  tab = open_tab("/")
  go_to_street(tab, 2)
  choose(tab, "TACO VETO YARN")
  tab
}

test "Undo takes back digging deeper" {
  set_time_limit(120s)
  tab = won_street_2()
  tab.click("Dig deeper")
  tab.click("Undo")
  expect houses(tab) == "MODEL TACO VETO YARN"
  expect tab.texts(css(".depth")) == ["Your river is 12 letters deep. This tray hides one of 14."]
}

test "Undo under the win's panel takes back choosing a river" {
  set_time_limit(120s)
  tab = won_street_2()
  tab.click("Dig deeper")
  tab.click("Lot 4: empty")
  choose(tab, "POEM")
  tab.click("Notebook")
  tab.click(css(".river"))
  tab.click("Undo")
  expect houses(tab) == "MODEL - - POEM" and marked_lot(tab) == "Lot 2: empty"
  expect tab.is_visible(css(".tray"))
}

test "undoing a win keeps its star and its river" {
  set_time_limit(120s)
  tab = open_tab("/")
  choose(tab, "INK ITEM PONY")
  tab.click("Undo")
  tab.reload()
  expect houses(tab) == "EXTRA INK ITEM -"
  expect read_notebook(tab, part: ".river b") == ["EXTRA INK ITEM PONY"]
  tab.click("Rivers")
  expect tab.is_visible("Street 1, The Walbrook, at its deepest")
}

test "opening a street leaves nothing to undo, there or on the one before" {
  set_time_limit(120s)
  tab = open_tab("/")
  tab.click("Lot 1: EXTRA")
  go_to_street(tab, 2)
  tab.press("ctrl+z")
  expect houses(tab) == "MODEL - - -" and tab.is_disabled("Undo")
  go_to_street(tab, 1)
  expect houses(tab) == "- - - -" and tab.is_disabled("Undo")
}

test "opening the same street again leaves nothing to undo, even if that ends a hint" {
  set_time_limit(120s)
  tab = open_tab("/")
  tab.click("Dowse for a hint")
  expect tab.is_enabled("Undo")
  go_to_street(tab, 1)
  expect tab.is_disabled("Undo")
}

test "both clicks of a double click count, and Ctrl+Z waits for How to play to close" {
  set_time_limit(120s)
  tab = open_tab("/")
  choose(tab, "INK ITEM")
  for lot in ["Lot 3: ITEM", "Lot 2: INK", "Lot 1: EXTRA", "Lot 4: empty"] { tab.click(lot) }
  tab.double_click("Undo")
  expect houses(tab) == "EXTRA INK - -"
  tab.click("How to play")
  tab.press("ctrl+z")
  expect houses(tab) == "EXTRA INK - -"
  tab.click("Close")
  tab.press("ctrl+z")
  expect houses(tab) == "EXTRA INK ITEM -"
}

test "Ctrl+Z and Cmd+Z undo, even a win, and keys that are like them don't" {
  set_time_limit(120s)
  tab = open_tab("/")
  choose(tab, "INK ITEM PONY")
  for key in ["z", "ctrl+shift+z", "meta+shift+z", "ctrl+alt+z", "ctrl+y"] { tab.press(key) }
  expect houses(tab) == "EXTRA INK ITEM PONY"
  tab.press("ctrl+z")
  expect houses(tab) == "EXTRA INK ITEM -"
  tab.press("meta+z")
  expect houses(tab) == "EXTRA INK - -"
}

test "the keys undo nothing under a sheet, wherever the focus is" {
  set_time_limit(120s)
  tab = open_tab("/")
  choose(tab, "INK")
  for sheet in ["Notebook", "Rivers", "How to play"] {
    tab.click(sheet)
    for step in ["shift+tab", "shift+tab", "tab"] {
      tab.press("ctrl+z")
      tab.press(step)
    }

    tab.click(css("dialog h2"))
    tab.press("meta+z")
    tab.press("escape")
    expect houses(tab) == "EXTRA INK - -"
  }
}

// Undo leaves the notebook alone, so this leaves out the tray's marks and the count of rivers.
data Sight { houses: Text, whispers: List<Text>, marked_lot: Text, message: Text }

fn sight(tab: BrowserTab) -> Sight {
  Sight {
    houses: houses(tab),
    whispers: tab.texts(css(".whisper")),
    marked_lot: if tab.count(css(".plus")) == 1 { marked_lot(tab) } else { "" },
    message: message(tab),
  }
}

fn saved_houses(tab: BrowserTab) -> Text {
  save = json.try_decode<Progress>(tab.stored(:local, "progress") else panic("a move was saved"))
  spelled((save else panic("the save is sound")).street(1)).upper_ascii()
}

test "in random play, each Undo shows and saves what was seen before the latest move" {
  set_time_limit(120s)
  var dice = random.new(u64(each(1..=3)))
  tab = open_tab("/")
  tab.set_reduced_motion(true)
  var seen = List<Sight>()
  for _ in 0..40 {
    if dice.below(4) == 0 and seen.pop() is some(earlier) {
      tab.press_in("Undo", "enter")
      expect sight(tab) == earlier and saved_houses(tab) == earlier.houses
      continue
    }

    before = sight(tab)
    control = match dice.below(if tab.count(css(".ending")) == 1 { 2 } else { 8 }) {
      0 => css("#lot-{dice.below(4)}")
      1 => css("#undo + button")  // Start over, Dig deeper or Build it again.
      2..=4 => css(".dowse")
      else => css(".tile:nth-child({dice.between(1, 5)})")
    }

    tab.press_in(control, "enter")
    after = sight(tab)
    if (after.houses, after.whispers) != (before.houses, before.whispers) { seen.push(before) }
    expect tab.is_disabled("Undo") == seen.is_empty()
  }

  expect seen.size > 5
  for earlier in reverse seen {
    tab.press("ctrl+z")
    expect sight(tab) == earlier and saved_houses(tab) == earlier.houses
  }

  expect tab.is_disabled("Undo")
}
