// When the picture scrolls.
import random
import test_tabs { BrowserTab, becomes_true, css, open_tab, wait }
import ../helpers { choose, go_to_street, message, open_phone, spot_on, touch }
import ../levels

with test_tabs

const phone_width = 390

fn comes_into_view(tab: BrowserTab, target: Str, width: Int = phone_width) -> Bool {
  becomes_true(3s, () => {
    box = tab.bounding_box(target)
    box.x >= 0.0 and box.x + box.width <= F64(width)
  })
}

test "on a phone, the street scrolls to the marked lot, and at last to the harbor" {
  tab = open_tab("/")
  tab.set_reduced_motion(true)
  tab.resize(phone_width, 760)
  expect tab.bounding_box("Lot 4: empty").x > 350.0
  choose(tab, "INK ITEM")
  expect comes_into_view(tab, "Lot 4: empty") and comes_into_view(tab, "Lot 3: ITEM")
  choose(tab, "PONY")
  expect comes_into_view(tab, css(".boat"))
  expect not tab.overflows_horizontally(css("html"))
}

const on_picture = spot_on(css("#scene"), 160.0, 250.0)

test "a hint brings its lot back after a swipe" {
  set_time_limit(120s)
  tab = open_phone()
  go_to_street(tab, 12)
  choose(tab, "STAMP UMPIRE EFFORT")
  for _ in 0..2 { touch(tab, on_picture, slide: [(225, 0)]) }
  expect tab.bounding_box(css(".stage")).x == 0.0
  tab.click("Dowse for a hint")
  expect message(tab).ends_with("TROUT.") and comes_into_view(tab, "Lot 5: empty")
}

test "the marked lot stays in view when the phone is turned upright" {
  set_time_limit(120s)
  tab = open_phone(width: 844, height: 390)
  go_to_street(tab, 12)
  choose(tab, "STAMP UMPIRE EFFORT")
  tab.resize(phone_width, 844)
  expect comes_into_view(tab, "Lot 5: empty")
}

test "with no marked lot, a new width leaves the picture alone" {
  set_time_limit(120s)
  tab = open_phone()
  choose(tab, "WOLF PONY INK")
  for _ in 0..3 { touch(tab, on_picture, slide: [(-150, 0)]) }
  expect comes_into_view(tab, css(".boat"))
  left_edge = tab.bounding_box(css(".stage")).x
  tab.resize(360, 844)
  wait(1s)
  expect tab.bounding_box(css(".stage")).x == left_edge
}

test "a swipe is left alone until a hint or a new width shows the whole marked lot" {
  set_time_limit(240s)
  var dice = random.new(u64(each(1..=3)))
  var width = phone_width
  tab = open_phone()
  go_to_street(tab, levels.Number(dice.between(12, levels.count)))
  marked_lot = css(".lot[aria-current=true]")
  for _ in 0..8 {
    tab.press_in(css("#lot-{dice.below(tab.count(css(".lot")))}"), "enter")
    way = dice.below(3)

    // Marking its lot again ends a hint, and Undo will bring it back.
    if way == 0 {
      tab.click("Dowse for a hint")
      tab.press_in(marked_lot, "enter")
    }

    pixels = if tab.bounding_box(css(".stage")).x < -150.0 { 150 } else { -150 }
    touch(tab, on_picture, slide: [(pixels, 0)])
    swiped = tab.bounding_box(css(".stage")).x
    tab.resize(width, dice.between(700, 900))
    tab.click("Notebook")
    tab.click("Close")
    wait(1s)
    expect tab.bounding_box(css(".stage")).x == swiped

    match way {
      0 => tab.click("Undo")
      1 => tab.click("Dowse for a hint")
      else => {
        width = if width > 400 { dice.between(320, 400) } else { dice.between(401, 500) }
        tab.resize(width, 844)
      }
    }

    expect tab.is_visible("Build it for me") == (way < 2)
    expect comes_into_view(tab, marked_lot, width: width)
  }
}

test "on a phone, the street scrolls under a word that's held at its edge" {
  tab = open_tab("/")
  tab.resize(phone_width, 760)
  tab.point_at("INK", 10.0, 10.0)
  tab.pointer_down()
  tab.point_at(css("#scene"), 385.0, 120.0)
  expect comes_into_view(tab, "Lot 4: empty")
}
