// Where a dragged word goes.
import test_tabs { css, open_tab }
import ./helpers {
  choose, hold_finger, houses, message, middle_of, open_phone, open_tablet, spot_on,
}

with test_tabs

test "words are dragged onto lots, between them and off the street" {
  tab = open_tab("/")
  tab.drag("INK", "Lot 3: empty")
  expect houses(tab) == "EXTRA - INK -"
  tab.drag("Lot 3: INK", "Lot 1: EXTRA")
  expect houses(tab) == "INK - EXTRA -"
  tab.drag("WOLF", "Lot 1: INK")
  expect houses(tab) == "WOLF - EXTRA -"
  tab.drag("Lot 3: EXTRA", "PONY")
  expect houses(tab) == "WOLF - - -"
  tab.drag("INK", "PONY")
  expect houses(tab) == "WOLF - - -" and tab.count(css(".load")) == 0
}

test "a house that's put back where it stood isn't taken down" {
  tab = open_tab("/")
  tab.point_at("Lot 1: EXTRA", 20.0, 100.0)
  tab.pointer_down()
  tab.point_at("Lot 1: EXTRA", 70.0, 140.0)
  expect tab.texts(css(".load")) == ["EXTRA"]
  tab.pointer_up()
  expect houses(tab) == "EXTRA - - -"
}

test "a word that's dragged away and brought back isn't built" {
  tab = open_tab("/")
  tab.point_at("INK", 10.0, 20.0)
  tab.pointer_down()
  tab.point_at("Lot 3: empty", 40.0, 100.0)
  tab.point_at("INK", 10.0, 20.0)
  tab.pointer_up()
  expect houses(tab) == "EXTRA - - -"
}

test "Escape gives up a drag" {
  tab = open_tab("/")
  tab.point_at("INK", 10.0, 10.0)
  tab.pointer_down()
  tab.point_at("Lot 3: empty", 40.0, 100.0)
  expect tab.name_of(css(".target")) == "Lot 3: empty"
  tab.press("escape")
  tab.pointer_up()
  expect houses(tab) == "EXTRA - - -" and tab.count(css(".load, .target")) == 0
  choose(tab, "INK")
  expect houses(tab) == "EXTRA INK - -"
}

test "a finger rests on a word to lift it, and an interrupted touch builds nothing" {
  is_interrupted = each(false, true)
  tab = open_tablet()
  hold_finger(tab, spot_on("INK", 10.0, 10.0), rest: 600ms)
  tab.finger_move("Lot 3: empty", 40.0, 100.0)
  if is_interrupted { tab.cancel_touch() } else { tab.finger_up() }
  expect houses(tab) == if is_interrupted { "EXTRA - - -" } else { "EXTRA - INK -" }
  expect tab.count(css(".load")) == 0
}

test "a house that's dropped on the strip comes down" {
  set_time_limit(120s)
  tab = open_phone()
  choose(tab, "INK")
  hold_finger(tab, spot_on("Lot 2: INK", 20.0, 100.0), rest: 600ms)
  third_lot = tab.bounding_boxes(css(".plot"))[2]
  spot = middle_of(tab, third_lot)
  tab.finger_move(spot.target, spot.x, spot.y)
  tab.finger_up()
  expect houses(tab) == "EXTRA - - -" and message(tab) == "Choose a word for lot 2."
  tab.click("Undo")
  expect houses(tab) == "EXTRA INK - -"
}
