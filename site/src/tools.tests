import json
import random
import test_tabs { BoundingBox, BrowserTab, becomes_true, css, open_tab, wait }
import ./helpers {
  Spot, choose, go_to_street, houses, marked_lot, message, open_phone, press_mouse, read_notebook,
  spelled, spot_in_window, touch,
}
import ./levels
import ./progress { Progress }

with test_tabs

test "Undo takes back a drag and a house, and passes over marking a lot" {
  set_time_limit(120s)
  tab = open_tab("/")
  expect tab.is_disabled("Undo")
  tab.click("Lot 4: empty")
  expect tab.is_disabled("Undo")
  choose(tab, "PONY")
  tab.drag("Lot 4: PONY", "Lot 1: EXTRA")
  expect houses(tab) == "PONY - - EXTRA"
  tab.click("Undo")
  expect houses(tab) == "EXTRA - - PONY"
  tab.click("Undo")
  expect houses(tab) == "EXTRA - - -" and marked_lot(tab) == "Lot 4: empty"
  expect message(tab) == "Choose a word for lot 4." and tab.is_disabled("Undo")
}

test "Undo takes back starting over, and a reload keeps its houses" {
  set_time_limit(120s)
  tab = open_tab("/")
  go_to_street(tab, 12)
  choose(tab, "STAMP UMPIRE EFFORT")
  tab.click("Start over")
  tab.click("Undo")
  expect houses(tab) == "SALAMI STAMP UMPIRE EFFORT - - -" and marked_lot(tab) == "Lot 5: empty"
  expect tab.texts(css(".hidden-word")) == ["MIST", "PUMP", "REEF"]
  expect message(tab) == "REEF runs through UMPIRE EFFORT."
  tab.reload()
  expect houses(tab) == "SALAMI STAMP UMPIRE EFFORT - - -" and tab.is_disabled("Undo")
}

test "Undo brings back a hint, and then the house that the hint cleared" {
  set_time_limit(120s)
  tab = open_tab("/")
  choose(tab, "ITEM PONY INK")
  tab.click("Dowse for a hint")
  tab.click("Lot 1: EXTRA")
  expect houses(tab) == "- - PONY INK" and tab.is_visible("Dowse for a hint")
  tab.click("Undo")
  expect houses(tab) == "EXTRA - PONY INK" and tab.is_visible("Build it for me")
  expect message(tab) == "The dowsing rod dips. The right word on lot 2 would help to hide RAIN."
  expect tab.texts(css(".whisper")) == ["RAIN"]
  tab.click("Undo")
  expect houses(tab) == "EXTRA ITEM PONY INK" and message(tab) == "YIN runs through PONY INK."
  expect tab.is_visible("Dowse for a hint") and tab.count(css(".whisper")) == 0
}

fn won_street_2() -> BrowserTab {
  tab = open_tab("/")
  go_to_street(tab, 2)
  choose(tab, "TACO VETO YARN")
  tab
}

test "Undo takes back digging deeper" {
  set_time_limit(120s)
  tab = won_street_2()
  tab.click("Dig deeper")
  tab.click("Undo")
  expect houses(tab) == "MODEL TACO VETO YARN"
  expect tab.texts(css(".depth")) == ["Your river is 12 letters deep. This tray hides one of 14."]
}

test "Undo under the win's panel takes back choosing a river" {
  set_time_limit(120s)
  tab = won_street_2()
  tab.click("Dig deeper")
  tab.click("Lot 4: empty")
  choose(tab, "POEM")
  tab.click("Notebook")
  tab.click(css(".river"))
  tab.click("Undo")
  expect houses(tab) == "MODEL - - POEM" and marked_lot(tab) == "Lot 2: empty"
  expect tab.is_visible(css(".tray"))
}

test "both clicks of a double click count, and Ctrl+Z waits for How to play to close" {
  set_time_limit(120s)
  tab = open_tab("/")
  choose(tab, "INK ITEM")
  for lot in ["Lot 3: ITEM", "Lot 2: INK", "Lot 1: EXTRA", "Lot 4: empty"] { tab.click(lot) }
  tab.double_click("Undo")
  expect houses(tab) == "EXTRA INK - -"
  tab.click("How to play")
  tab.press("ctrl+z")
  expect houses(tab) == "EXTRA INK - -"
  tab.click("Close")
  tab.press("ctrl+z")
  expect houses(tab) == "EXTRA INK ITEM -"
}

type Twice = double_click | two_enters

test "two quick presses undo two moves, even as the win's panel goes or comes" {
  set_time_limit(120s)
  (width, twice) =
    each((1280, Twice.double_click), (320, Twice.double_click), (1280, Twice.two_enters))
  tab = open_tab("/")
  tab.resize(width, 900)
  choose(tab, "INK ITEM PONY")
  press_twice(tab, twice)
  expect houses(tab) == "EXTRA INK - -"

  wait(1s)
  choose(tab, "ITEM PONY")
  tab.click("Build it again")
  press_twice(tab, twice)
  expect houses(tab) == "EXTRA INK ITEM -"
}

fn press_twice(tab: BrowserTab, twice: Twice) {
  match twice {
    :double_click => tab.double_click("Undo")
    :two_enters => {
      tab.press_in("Undo", "enter")
      tab.press("enter")
    }
  }
}

fn middle_of(tab: BrowserTab, box: BoundingBox) -> Spot {
  spot_in_window(tab, box.x + box.width / 2.0, box.y + box.height / 2.0)
}

test "a second press in Undo's spot undoes, however late it comes" {
  set_time_limit(120s)
  (width, height) = each((390, 844), (320, 568), (375, 667), (1280, 800))
  is_mouse = width == 1280
  tab = if is_mouse { open_tab("/") } else { open_phone(width: width, height: height) }
  go_to_street(tab, 2)
  for (is_dug_deeper, left) in [(false, "MODEL TACO - -"), (true, "MODEL TACO VETO -")] {
    for pause in [700ms, 3s] {
      tab.click("Start over")
      choose(tab, "TACO VETO YARN")
      if is_dug_deeper { tab.click("Dig deeper") }
      wait(1s)
      tab.focus("Undo")
      undo = tab.bounding_box("Undo")
      for _ in 0..2 {
        spot = middle_of(tab, undo)
        if is_mouse { press_mouse(tab, spot) } else { touch(tab, spot) }
        wait(pause)
      }

      expect houses(tab) == left and tab.is_visible("Dowse for a hint")
    }
  }
}

// Pointing fails if anything covers the point, and a disabled button can't be pointed at.
fn expect_undo_to_show(tab: BrowserTab, place: BoundingBox) {
  expect tab.bounding_box("Undo") == place
  if tab.is_disabled("Undo") { return }
  for (x, y) in [(3.0, 3.0), (place.width - 3.0, 3.0), (place.width / 2.0, place.height - 1.0)] {
    tab.point_at("Undo", x, y)
  }
}

test "on any screen, nothing that Undo brings back or takes away moves it or covers it" {
  set_time_limit(240s)
  var dice = random.new(u64(each(1..=6)))
  (width, height) = (dice.between(320, [420, 1400][dice.below(2)]), dice.between(320, 900))
  tab = open_phone(width: width, height: height)
  go_to_street(tab, levels.Number(dice.between(1, levels.count)))
  var moves = 0
  while tab.count(css(".ending")) == 0 {
    tab.press_in(css(".dowse"), "enter")
    moves += 1
  }

  tab.press_in(css("#undo + button"), "enter")  // Dig deeper or Build it again.
  tab.scroll_by(css("h1"), 0.0, F64(dice.below(600)))
  tab.focus("Undo")
  place = tab.bounding_box("Undo")
  expect is_on_screen(place, width, height)
  for undone in 0..=moves {
    // This brings up the notice of a failed save.
    if undone == 2 { tab.set_storage_full(true) }
    touch(tab, middle_of(tab, place))
    wait(1s)
    expect_undo_to_show(tab, place)
  }

  expect tab.is_disabled("Undo") and tab.is_visible("Dismiss")
}

fn is_on_screen(box: BoundingBox, width: Int, height: Int) -> Bool {
  0.0 <= box.x <= F64(width) - box.width and 0.0 <= box.y <= F64(height) - box.height
}

test "a double click on the button beside Undo counts once" {
  set_time_limit(120s)
  tab = open_tab("/")
  tab.set_reduced_motion(true)
  tab.resize(430, 900)
  choose(tab, "INK ITEM PONY")
  tab.double_click("Build it again")
  expect houses(tab) == "EXTRA - - -"
}

test "a hint doesn't move the buttons" {
  set_time_limit(120s)
  tab = open_tab("/")
  tab.set_reduced_motion(true)
  tab.resize(390, 900)
  expect becomes_true(1s, () => tab.is_visible(css(".strip")))
  before = tab.bounding_boxes(css(".tools button"))
  tab.click("Dowse for a hint")
  expect tab.bounding_boxes(css(".tools button")) == before
}

test "opening a street leaves nothing to undo, there or on the one before" {
  set_time_limit(120s)
  tab = open_tab("/")
  tab.click("Lot 1: EXTRA")
  go_to_street(tab, 2)
  tab.press("ctrl+z")
  expect houses(tab) == "MODEL - - -" and tab.is_disabled("Undo")
  go_to_street(tab, 1)
  expect houses(tab) == "- - - -" and tab.is_disabled("Undo")
}

test "Ctrl+Z and Cmd+Z undo, even a win, and keys that are like them don't" {
  set_time_limit(120s)
  tab = open_tab("/")
  choose(tab, "INK ITEM PONY")
  for key in ["z", "ctrl+shift+z", "meta+shift+z", "ctrl+alt+z", "ctrl+y"] { tab.press(key) }
  expect houses(tab) == "EXTRA INK ITEM PONY"
  tab.press("ctrl+z")
  expect houses(tab) == "EXTRA INK ITEM -"
  tab.press("meta+z")
  expect houses(tab) == "EXTRA INK - -"
}

test "the keys undo nothing under a sheet, wherever the focus is" {
  set_time_limit(120s)
  tab = open_tab("/")
  choose(tab, "INK")
  for sheet in ["Notebook", "Rivers", "How to play"] {
    tab.click(sheet)
    for step in ["shift+tab", "shift+tab", "tab"] {
      tab.press("ctrl+z")
      tab.press(step)
    }

    tab.click(css("dialog h2"))
    tab.press("meta+z")
    tab.press("escape")
    expect houses(tab) == "EXTRA INK - -"
  }
}

test "undoing a win keeps its star and its river" {
  set_time_limit(120s)
  tab = open_tab("/")
  choose(tab, "INK ITEM PONY")
  tab.click("Undo")
  tab.reload()
  expect houses(tab) == "EXTRA INK ITEM -"
  expect read_notebook(tab, part: ".river b") == ["EXTRA INK ITEM PONY"]
  tab.click("Rivers")
  expect tab.is_visible("Street 1, The Walbrook, at its deepest")
}

test "opening the same street again leaves nothing to undo, even if that ends a hint" {
  set_time_limit(120s)
  tab = open_tab("/")
  tab.click("Dowse for a hint")
  expect tab.is_enabled("Undo")
  go_to_street(tab, 1)
  expect tab.is_disabled("Undo")
}

test "on a small phone, Undo and the buttons beside it fit, and Undo keeps its place" {
  set_time_limit(120s)
  tab = open_tab("/")
  tab.set_reduced_motion(true)
  tab.resize(320, 640)
  expect becomes_true(1s, () => tab.is_visible(css(".strip")))
  expect_buttons_to_fit(tab, ["Dowse for a hint", "Undo", "Start over"])
  while_disabled = tab.bounding_box("Undo")
  expect while_disabled.y == tab.bounding_box("Start over").y
  tab.press_in("INK", "enter")
  expect tab.bounding_box("Undo") == while_disabled

  choose(tab, "ITEM PONY")
  expect_buttons_to_fit(tab, ["Next street", "Undo", "Build it again"])
}

fn expect_buttons_to_fit(tab: BrowserTab, labels: [Str]) {
  buttons = css(".tools button, .ending button")
  boxes = tab.bounding_boxes(buttons)
  expect tab.texts(buttons).join(", ") == labels.join(", ")
  expect not tab.overflows_horizontally(css("html, .workbench button"))
  for box in boxes {
    expect 0.0 <= box.x <= 320.0 - box.width and boxes.count(other => other.overlaps(box)) == 1
  }
}

// Undo leaves the notebook alone, so this leaves out the tray's marks and the count of rivers.
data Sight { houses: Text, whispers: List<Text>, marked_lot: Text, message: Text }

fn sight(tab: BrowserTab) -> Sight {
  Sight {
    houses: houses(tab),
    whispers: tab.texts(css(".whisper")),
    marked_lot: if tab.count(css(".plus")) == 1 { marked_lot(tab) } else { "" },
    message: message(tab),
  }
}

fn saved_houses(tab: BrowserTab) -> Text {
  save = json.try_decode<Progress>(tab.stored(:local, "progress") else panic("a move was saved"))
  spelled((save else panic("the save is sound")).street(1)).upper_ascii()
}

test "in random play, each Undo shows and saves what was seen before the latest move" {
  set_time_limit(120s)
  var dice = random.new(u64(each(1..=3)))
  tab = open_tab("/")
  tab.set_reduced_motion(true)
  var seen = List<Sight>()
  for _ in 0..40 {
    if dice.below(4) == 0 and seen.pop() is some(earlier) {
      tab.press_in("Undo", "enter")
      expect sight(tab) == earlier and saved_houses(tab) == earlier.houses
      continue
    }

    before = sight(tab)
    control = match dice.below(if tab.count(css(".ending")) == 1 { 2 } else { 8 }) {
      0 => css("#lot-{dice.below(4)}")
      1 => css("#undo + button")  // Start over, Dig deeper or Build it again.
      2..=4 => css(".dowse")
      else => css(".tile:nth-child({dice.between(1, 5)})")
    }

    tab.press_in(control, "enter")
    after = sight(tab)
    if (after.houses, after.whispers) != (before.houses, before.whispers) { seen.push(before) }
    expect tab.is_disabled("Undo") == seen.is_empty()
  }

  expect seen.size > 5
  for earlier in reverse seen {
    tab.press("ctrl+z")
    expect sight(tab) == earlier and saved_houses(tab) == earlier.houses
  }

  expect tab.is_disabled("Undo")
}
