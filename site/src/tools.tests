// The row of buttons at the foot of the window.
import random
import test_tabs { BoundingBox, BrowserTab, becomes_true, css, open_tab, wait }
import ./helpers { choose, go_to_street, houses, middle_of, open_phone, press_mouse, touch }
import ./levels

with test_tabs

type Twice = double_click | two_enters

test "two quick presses undo two moves, even as the win's panel goes or comes" {
  set_time_limit(120s)
  (width, twice) =
    each((1280, Twice.double_click), (320, Twice.double_click), (1280, Twice.two_enters))
  tab = open_tab("/")
  tab.resize(width, 900)
  choose(tab, "INK ITEM PONY")
  press_twice(tab, twice)
  expect houses(tab) == "EXTRA INK - -"

  wait(1s)
  choose(tab, "ITEM PONY")
  tab.click("Build it again")
  press_twice(tab, twice)
  expect houses(tab) == "EXTRA INK ITEM -"
}

fn press_twice(tab: BrowserTab, twice: Twice) {
  match twice {
    :double_click => tab.double_click("Undo")
    :two_enters => {
      tab.press_in("Undo", "enter")
      tab.press("enter")
    }
  }
}

test "a second press in Undo's spot undoes, however late it comes" {
  set_time_limit(120s)
  (width, height) = each((390, 844), (320, 568), (375, 667), (1280, 800))
  is_mouse = width == 1280
  tab = if is_mouse { open_tab("/") } else { open_phone(width: width, height: height) }
  go_to_street(tab, 2)
  for (is_dug_deeper, left) in [(false, "MODEL TACO - -"), (true, "MODEL TACO VETO -")] {
    for pause in [700ms, 3s] {
      tab.click("Start over")
      choose(tab, "TACO VETO YARN")
      if is_dug_deeper { tab.click("Dig deeper") }
      wait(1s)
      tab.focus("Undo")
      undo = tab.bounding_box("Undo")
      for _ in 0..2 {
        spot = middle_of(tab, undo)
        if is_mouse { press_mouse(tab, spot) } else { touch(tab, spot) }
        wait(pause)
      }

      expect houses(tab) == left and tab.is_visible("Dowse for a hint")
    }
  }
}

// Pointing fails if anything covers the point, and a disabled button can't be pointed at.
fn expect_undo_to_show(tab: BrowserTab, place: BoundingBox) {
  expect tab.bounding_box("Undo") == place
  if tab.is_disabled("Undo") { return }
  for (x, y) in [(3.0, 3.0), (place.width - 3.0, 3.0), (place.width / 2.0, place.height - 1.0)] {
    tab.point_at("Undo", x, y)
  }
}

test "on any screen, nothing that Undo brings back or takes away moves it or covers it" {
  set_time_limit(240s)
  var dice = random.new(u64(each(1..=6)))
  (width, height) = (dice.between(320, [420, 1400][dice.below(2)]), dice.between(320, 900))
  tab = open_phone(width: width, height: height)
  go_to_street(tab, levels.Number(dice.between(1, levels.count)))
  var moves = 0
  while tab.count(css(".ending")) == 0 {
    tab.press_in(css(".dowse"), "enter")
    moves += 1
  }

  tab.press_in(css("#undo + button"), "enter")  // Dig deeper or Build it again.
  tab.scroll_by(css("h1"), 0.0, F64(dice.below(600)))
  tab.focus("Undo")
  place = tab.bounding_box("Undo")
  expect is_on_screen(place, width, height)
  for undone in 0..=moves {
    // This brings up the notice of a failed save.
    if undone == 2 { tab.set_storage_full(true) }
    touch(tab, middle_of(tab, place))
    wait(1s)
    expect_undo_to_show(tab, place)
  }

  expect tab.is_disabled("Undo") and tab.is_visible("Dismiss")
}

fn is_on_screen(box: BoundingBox, width: Int, height: Int) -> Bool {
  0.0 <= box.x <= F64(width) - box.width and 0.0 <= box.y <= F64(height) - box.height
}

test "a double click on the button beside Undo counts once" {
  set_time_limit(120s)
  tab = open_tab("/")
  tab.set_reduced_motion(true)
  tab.resize(430, 900)
  choose(tab, "INK ITEM PONY")
  tab.double_click("Build it again")
  expect houses(tab) == "EXTRA - - -"
}

test "a hint doesn't move the buttons" {
  set_time_limit(120s)
  tab = open_tab("/")
  tab.set_reduced_motion(true)
  tab.resize(390, 900)
  expect becomes_true(1s, () => tab.is_visible(css(".strip")))
  before = tab.bounding_boxes(css(".tools button"))
  tab.click("Dowse for a hint")
  expect tab.bounding_boxes(css(".tools button")) == before
}

test "on a small phone, Undo and the buttons beside it fit, and Undo keeps its place" {
  set_time_limit(120s)
  tab = open_tab("/")
  tab.set_reduced_motion(true)
  tab.resize(320, 640)
  expect becomes_true(1s, () => tab.is_visible(css(".strip")))
  expect_buttons_to_fit(tab, ["Dowse for a hint", "Undo", "Start over"])
  while_disabled = tab.bounding_box("Undo")
  expect while_disabled.y == tab.bounding_box("Start over").y
  tab.press_in("INK", "enter")
  expect tab.bounding_box("Undo") == while_disabled

  choose(tab, "ITEM PONY")
  expect_buttons_to_fit(tab, ["Next street", "Undo", "Build it again"])
}

fn expect_buttons_to_fit(tab: BrowserTab, labels: [Str]) {
  buttons = css(".tools button, .ending button")
  boxes = tab.bounding_boxes(buttons)
  expect tab.texts(buttons).join(", ") == labels.join(", ")
  expect not tab.overflows_horizontally(css("html, .workbench button"))
  for box in boxes {
    expect 0.0 <= box.x <= 320.0 - box.width and boxes.count(other => other.overlaps(box)) == 1
  }
}
