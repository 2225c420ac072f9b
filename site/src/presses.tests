// Whether a press is a click, a tap or a drag. crane.tests has where a dragged word goes.
import random
import test_tabs { BoundingBox, BrowserTab, css, open_tab, wait }
import ./helpers {
  Slide, choose, go_to_street, hold_finger, houses, middle_of, open_phone, open_tablet, press_mouse,
  spot_in_window, spot_on, touch,
}

with test_tabs

test "a double click builds a word, and doesn't take it straight back" {
  tab = open_tab("/")
  tab.double_click("INK")
  expect houses(tab) == "EXTRA INK - -"
}

// A word rises under the mouse, and points are measured from its corner, so it has to settle.
fn press_and_slide(tab: BrowserTab, control: Str, x: F64, y: F64, slide: Slide) {
  tab.hover(control)
  wait(200ms)
  press_mouse(tab, spot_on(control, x, y), slide: slide)
}

test "a click that slides on a word builds it" {
  tab = open_tab("/")
  press_and_slide(tab, "INK", 10.0, 20.0, [(each(5, 12), 0)])
  expect houses(tab) == "EXTRA INK - -" and tab.count(css(".load")) == 0
}

test "a click that slides from a word onto its mark builds it" {
  tab = open_tab("/")
  tab.set_reduced_motion(true)
  choose(tab, "INK INK")
  middle = tab.bounding_box("INK, floods").width / 2.0
  press_mouse(tab, spot_on("INK, floods", middle, 13.0), slide: [(0, -11)])
  expect houses(tab) == "EXTRA INK - -"
}

test "a click that slides on a house takes it down, and a drag within it doesn't" {
  (pixels, left) = each((8, "- - - -"), (60, "EXTRA - - -"))
  tab = open_tab("/")
  press_and_slide(tab, "Lot 1: EXTRA", 20.0, 100.0, [(pixels, 0)])
  expect houses(tab) == left
}

test "a press within a word or a house is a click just when it never strays past 12 pixels" {
  set_time_limit(120s)
  ink = css(".tile", showing: "INK")
  (control, clicked) = each((ink, "EXTRA INK - -"), ("Lot 1: EXTRA", "- - - -"))
  var slides: List<Slide> = [[(0, -12)], [(12, 1)], [(-8, 8)], [(9, 9)], [(-13, 0), (0, 0)]]
  var dice = random.new(u64(control.size))
  for _ in 0..12 {
    moves = dice.between(1, 3)
    slides.push(List.filled_by(moves, _ => (dice.between(-12, 12), dice.between(-12, 12))))
  }

  tab = open_tab("/")
  tab.set_reduced_motion(true)
  for slide in slides {
    press_and_slide(tab, control, 30.0, 22.0, slide)
    is_click = slide.all(((dx, dy)) => dx * dx + dy * dy <= 144)
    expect (slide, houses(tab)) == (slide, if is_click { clicked } else { "EXTRA - - -" })
    expect tab.count(css(".load, .target")) == 0
    if is_click { tab.click("Start over") }
  }
}

// A zoomed page has such positions, and Chromium puts 511.4 and 523.4 a hair over 12 apart.
test "a slide of just 12 pixels is a click when it starts between two pixels" {
  tab = open_tab("/")
  choose(tab, "INK")
  x = 511.4 - tab.bounding_box("Lot 2: INK").x
  press_and_slide(tab, "Lot 2: INK", x, 100.0, [(12, 0)])
  expect houses(tab) == "EXTRA - - -"
}

test "a short slide over a house's wall is a drag, unless it comes back" {
  is_brought_back = each(false, true)
  tab = open_tab("/")
  wall = tab.bounding_box("Lot 1: EXTRA").width
  slide: Slide = if is_brought_back { [(8, 0), (0, 0)] } else { [(8, 0)] }
  press_and_slide(tab, "Lot 1: EXTRA", wall - 4.0, 100.0, slide)
  expect houses(tab) == if is_brought_back { "- - - -" } else { "- EXTRA - -" }
}

test "Escape gives up a press that has slid only a little" {
  tab = open_tab("/")
  tab.point_at("Lot 1: EXTRA", 20.0, 100.0)
  tab.pointer_down()
  tab.point_at("Lot 1: EXTRA", 28.0, 100.0)
  tab.press("escape")
  tab.pointer_up()
  expect houses(tab) == "EXTRA - - -"
}

test "a finger lifts a word without moving, and a slow tap that slides builds it once" {
  tab = open_tablet()
  hold_finger(tab, spot_on("INK", 10.0, 10.0), rest: 600ms)
  expect tab.texts(css(".load")) == ["INK"]
  tab.finger_move("INK", 15.0, 10.0)
  tab.finger_up()
  expect houses(tab) == "EXTRA INK - -"
}

test "Undo takes a slow tap as one move" {
  set_time_limit(120s)
  tab = open_tablet()
  choose(tab, "INK ITEM")
  before = tab.screen()
  touch(tab, spot_on("Lot 2: INK", 10.0, 20.0), rest: 600ms)
  expect houses(tab) == "EXTRA - ITEM -"
  tab.click("Undo")
  expect tab.screen() == before

  touch(tab, spot_on("INK", 10.0, 20.0), rest: 600ms)
  expect houses(tab) == "EXTRA - ITEM -"
  tab.click("Undo")
  expect houses(tab) == "EXTRA INK ITEM -"
}

test "a slow tap that slips at the screen's edge takes down its own house, and no other" {
  set_time_limit(120s)
  tab = open_phone()
  go_to_street(tab, 12)
  choose(tab, "STAMP UMPIRE EFFORT LAVA PORCH YETI")
  y = tab.bounding_box("Lot 3: UMPIRE").y + 100.0
  hold_finger(tab, spot_in_window(tab, 10.0, y), rest: 280ms, slide: [(-1, 0)])
  wait(each(100ms, 200ms, 400ms))
  tab.finger_up()
  expect houses(tab) == "SALAMI STAMP - EFFORT LAVA PORCH YETI"
  tab.click("Undo")
  expect houses(tab) == "SALAMI STAMP UMPIRE EFFORT LAVA PORCH YETI"
}

test "a finger that slips over a wall swaps two houses, and takes none down" {
  set_time_limit(120s)
  tab = open_phone()
  choose(tab, "ITEM PONY")
  touch(tab, spot_on("Lot 3: PONY", 4.0, 100.0), rest: 330ms, slide: [(each(-8, -14), 0)])
  expect houses(tab) == "EXTRA PONY ITEM -"
  tab.click("Undo")
  expect houses(tab) == "EXTRA ITEM PONY -"
}

test "a finger that slides in the tray taps or drags, and Undo brings the hint back" {
  set_time_limit(120s)
  (pixels, left) = each((11, "EXTRA INK PONY -"), (13, "EXTRA - PONY -"))
  tab = open_phone()
  choose(tab, "ITEM PONY INK")
  tab.click("Dowse for a hint")
  touch(tab, spot_on(css(".tile", showing: "INK"), 10.0, 20.0), rest: 330ms, slide: [(pixels, 0)])
  expect houses(tab) == left
  tab.click("Undo")
  expect houses(tab) == "EXTRA - PONY INK" and tab.is_visible("Build it for me")
}

test "a slow tap on a built word in the tray takes it down" {
  set_time_limit(120s)
  tab = open_phone()
  choose(tab, "INK")
  touch(tab, spot_on("INK", 10.0, 20.0), rest: each(280ms, 900ms))
  expect houses(tab) == "EXTRA - - -"
  tab.click("Undo")
  expect houses(tab) == "EXTRA INK - -"
}

fn is_within(box: BoundingBox, x: F64, y: F64) -> Bool {
  box.x <= x < box.x + box.width and box.y <= y < box.y + box.height
}

// The houses once a word has been dragged to a point: it swaps with a house, or leaves the street.
fn after_drag(tab: BrowserTab, word: Str, x: F64, y: F64) -> Text {
  before = houses(tab)
  words = before.words().list()
  lot = tab.bounding_boxes(css(".lot")).find_where(box => is_within(box, x, y))
  displaced = lot.map(it => words[it]) else "-"
  List
    .filled_by(words.size, at => {
      if at == lot { word } else if words[at] == word { displaced } else { words[at] }
    })
    .join(" ")
}

test "a finger that rests does just what a quick tap does, or else drags, and never both" {
  set_time_limit(240s)
  (seed, has_hint) = each((u64(3), false), (u64(2), true))
  var dice = random.new(seed)
  tab = open_phone()
  choose(tab, "INK WOLF")
  if has_hint { tab.click("Dowse for a hint") }
  before = houses(tab)
  var taps = 0, drags = 0
  for _ in 0..12 {
    is_house = dice.below(2) == 0
    word = ["EXTRA", "INK", "PONY"][dice.below(if is_house { 2 } else { 3 })]
    control = if is_house { css(".lot[aria-label$={word}]") } else { css(".tile", showing: word) }
    box = tab.bounding_box(control)
    x = max(box.x + [4.0, box.width / 2.0, box.width - 4.0][dice.below(3)], 16.0).round()
    y = (box.y + box.height / 2.0).round()

    // A drag near the screen's edge scrolls the picture, so its lot would depend on the timing.
    reach = if 80.0 < x < 310.0 { 18 } else { 11 }
    slide = List.filled_by(dice.between(1, 2), _ => (dice.between(-reach, reach), dice.below(4)))
    (end_x, end_y) = (x + F64(slide[slide.size - 1].0), y + F64(slide[slide.size - 1].1))
    var expected = after_drag(tab, word, end_x, end_y)
    picture = tab.bounding_box(css(".stage"))
    if slide.all(((dx, dy)) => dx * dx + dy * dy <= 144) and is_within(box, end_x, end_y) {
      taps += 1
      touch(tab, spot_in_window(tab, x, y), rest: 20ms)
      expected = houses(tab)
      undo_to(tab, before, has_hint)
    } else {
      drags += 1
    }

    rest = Duration.from_ms(dice.between(280, 600))
    hold_finger(tab, spot_in_window(tab, x, y), rest: rest, slide: slide)
    wait(100ms)
    expect tab.bounding_box(css(".stage")) == picture
    tab.finger_up()
    expect (word, slide, houses(tab)) == (word, slide, expected)
    undo_to(tab, before, has_hint)
  }

  expect taps > 2 and drags > 2
}

// Expects one Undo to be enough, and waits so that the next tap isn't the second of two.
fn undo_to(tab: BrowserTab, before: Str, has_hint: Bool) {
  is_back = houses(tab) == before and tab.is_visible("Build it for me") == has_hint
  if not is_back { tab.press("ctrl+z") }
  expect houses(tab) == before and tab.is_visible("Build it for me") == has_hint
  wait(600ms)
}

// A phone may send no click after a long press. Here it takes a second finger to stop the click.
test "a slow tap presses any button, even if the browser sends no click" {
  set_time_limit(120s)
  tab = open_phone()
  choose(tab, "INK")
  for (control, left) in [
    ("Lot 2: INK", "EXTRA - - -"),
    ("Lot 3: empty", "EXTRA - - -"),
    ("ITEM", "EXTRA - ITEM -"),
    ("Start over", "EXTRA - - -"),
    ("Undo", "EXTRA - ITEM -"),
  ] {
    hold_finger(tab, spot_on(control, 10.0, 20.0), rest: 600ms)
    tab.finger_down(css("h1"), 10.0, 10.0, finger: 2)
    tab.finger_up(finger: 2)
    tab.finger_up()
    expect (control, houses(tab)) == (control, left)
  }
}

test "slow taps open and close the sheets, and open a street" {
  set_time_limit(120s)
  tab = open_phone()
  for (control, sheets) in [
    ("Rivers", 1),
    ("Street 2, The Fleet, still buried", 0),
    ("Notebook", 1),
    ("Close", 0),
  ] {
    touch(tab, spot_on(control, 15.0, 15.0), rest: 700ms)
    expect (control, tab.count(css("dialog"))) == (control, sheets)
  }

  expect houses(tab) == "MODEL - - -" and tab.is_disabled("Undo")
}

test "a finger that rests on an empty lot can still swipe the picture" {
  tab = open_phone()
  lot = tab.bounding_box("Lot 2: empty")
  touch(tab, spot_in_window(tab, lot.x + 60.0, lot.y + 100.0), rest: 600ms, slide: [(-90, 0)])
  expect tab.bounding_box("Lot 2: empty").x < lot.x - 50.0
}

type Gesture = sliding_click | double_click | enter | tap | slow_tap | slow_sliding_tap

test "a hint's word goes to the hint's lot, whichever way it's chosen" {
  set_time_limit(120s)
  gesture = Gesture.all[each(0..Gesture.all.size)]
  tab = open_phone(width: 1280, height: 800)
  choose(tab, "ITEM PONY INK")
  tab.click("Dowse for a hint")
  match gesture {
    :sliding_click => press_and_slide(tab, "INK", 10.0, 20.0, [(8, 0)])
    :double_click => tab.double_click("INK")
    :enter => tab.press_in("INK", "enter")
    :tap => tab.tap("INK")
    :slow_tap => touch(tab, spot_on("INK", 10.0, 10.0), rest: 600ms)
    :slow_sliding_tap => touch(tab, spot_on("INK", 10.0, 10.0), rest: 600ms, slide: [(5, 0)])
  }

  expect houses(tab) == "EXTRA INK PONY -"
}
