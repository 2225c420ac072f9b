import random
import test_tabs { BrowserTab, becomes_true, css, open_tab, wait }
import ../helpers { choose, go_to_street, message, open_phone, spot_on, touch }
import ../levels

with test_tabs

// Counts the rooms that are dry, still and flowing.
fn waters(tab: BrowserTab, room: Str) -> List<Int> {
  ["dry", "still", "flowing"].map(water => tab.count(css(".{room}.{water}")))
}

test "a join floods two basements, which flow once the spring reaches them" {
  tab = open_tab("/")
  expect tab.texts(css(".demand")) == ["watery", "any word", "any word"]
  expect waters(tab, "basement") == [4, 0, 0]

  choose(tab, "WOLF ITEM PONY")
  tab.click("Lot 2: WOLF")
  expect tab.texts(css(".still .hidden-word")) == ["TEMPO"]
  expect waters(tab, "basement") == [2, 2, 0] and waters(tab, "cellar") == [2, 1, 0]

  choose(tab, "INK")
  expect tab.texts(css(".flowing .hidden-word")) == ["RAIN", "KITE", "TEMPO"]
  expect waters(tab, "basement") == [0, 0, 4]

  tab.click("Lot 3: ITEM")
  expect waters(tab, "basement") == [2, 0, 2] and waters(tab, "cellar") == [2, 0, 1]
}

test "a hidden word is underlined, and its cellar is under the shared wall" {
  tab = open_tab("/")
  choose(tab, "INK ITEM")
  tab.click("Lot 1: EXTRA")
  line = tab.bounding_box(css(".underline"))
  letters = tab.texts(css(".letter"))
  var underlined = ""
  for at, box in tab.bounding_boxes(css(".letter")) {
    if line.x < box.x + box.width / 2.0 < line.x + line.width { underlined.add(letters[at]) }
  }

  expect underlined == "KITE"
  word = tab.bounding_box(css(".hidden-word"))
  expect (word.x + word.width / 2.0 - tab.bounding_box("Lot 3: ITEM").x).abs() < 2.0
}

test "the spring opens with the first cellar, and the harbor fills only with the last" {
  tab = open_tab("/")
  expect tab.count(css(".spring.flowing")) == 0
  choose(tab, "INK ITEM")
  expect tab.count(css(".spring.flowing")) == 1 and tab.count(css(".harbor.flowing")) == 0
  choose(tab, "PONY")
  expect tab.count(css(".harbor.flowing")) == 1
  tab.click("Lot 1: EXTRA")
  expect tab.count(css(".flowing")) == 0
}

const phone_width = 390

fn comes_into_view(tab: BrowserTab, target: Str, width: Int = phone_width) -> Bool {
  becomes_true(3s, () => {
    box = tab.bounding_box(target)
    box.x >= 0.0 and box.x + box.width <= F64(width)
  })
}

test "on a phone, the street scrolls to the open lot, and at last to the harbor" {
  tab = open_tab("/")
  tab.set_reduced_motion(true)
  tab.resize(phone_width, 760)
  expect tab.bounding_box("Lot 4: empty").x > 350.0
  choose(tab, "INK ITEM")
  expect comes_into_view(tab, "Lot 4: empty") and comes_into_view(tab, "Lot 3: ITEM")
  choose(tab, "PONY")
  expect comes_into_view(tab, css(".boat"))
  expect not tab.overflows_horizontally(css("html"))
}

const on_picture = spot_on(css("#scene"), 160.0, 250.0)

test "a hint brings its lot back after a swipe" {
  set_time_limit(120s)
  tab = open_phone()
  go_to_street(tab, 12)
  choose(tab, "STAMP UMPIRE EFFORT")
  for _ in 0..2 { touch(tab, on_picture, slide: [(225, 0)]) }
  expect tab.bounding_box(css(".stage")).x == 0.0
  tab.click("Dowse for a hint")
  expect message(tab).ends_with("TROUT.") and comes_into_view(tab, "Lot 5: empty")
}

test "the marked lot stays in view when the phone is turned upright" {
  set_time_limit(120s)
  tab = open_phone(width: 844, height: 390)
  go_to_street(tab, 12)
  choose(tab, "STAMP UMPIRE EFFORT")
  tab.resize(phone_width, 844)
  expect comes_into_view(tab, "Lot 5: empty")
}

test "a swipe is left alone until a hint or a new width shows the whole marked lot" {
  set_time_limit(240s)
  var dice = random.new(u64(each(1..=3)))
  var width = phone_width
  tab = open_phone()
  go_to_street(tab, levels.Number(dice.between(12, levels.count)))
  marked_lot = css(".lot[aria-current=true]")
  for _ in 0..8 {
    tab.press_in(css("#lot-{dice.below(tab.count(css(".lot")))}"), "enter")
    way = dice.below(3)

    // Marking its lot again ends a hint, and Undo will bring it back.
    if way == 0 {
      tab.click("Dowse for a hint")
      tab.press_in(marked_lot, "enter")
    }

    pixels = if tab.bounding_box(css(".stage")).x < -150.0 { 150 } else { -150 }
    touch(tab, on_picture, slide: [(pixels, 0)])
    swiped = tab.bounding_box(css(".stage")).x
    tab.resize(width, dice.between(700, 900))
    tab.click("Notebook")
    tab.click("Close")
    wait(1s)
    expect tab.bounding_box(css(".stage")).x == swiped

    match way {
      0 => tab.click("Undo")
      1 => tab.click("Dowse for a hint")
      else => {
        width = if width > 400 { dice.between(320, 400) } else { dice.between(401, 500) }
        tab.resize(width, 844)
      }
    }

    expect tab.is_visible("Build it for me") == (way < 2)
    expect comes_into_view(tab, marked_lot, width: width)
  }
}

test "on a phone, the street scrolls under a word that's held at its edge" {
  tab = open_tab("/")
  tab.resize(phone_width, 760)
  tab.point_at("INK", 10.0, 10.0)
  tab.pointer_down()
  tab.point_at(css("#scene"), 385.0, 120.0)
  expect comes_into_view(tab, "Lot 4: empty")
}

test "the plus sign marks the lot that's built on next" {
  tab = open_tab("/")
  tab.click("Lot 3: empty")
  expect tab.count(css(".plus")) == 1
  expect tab.bounding_box(css(".plus")).overlaps(tab.bounding_box("Lot 3: empty"))
}

test "a dry cellar shows a drop for a watery word, and a blank for each letter of a length" {
  tab = open_tab("/")
  go_to_street(tab, 5, listed_as: "The Poddle, still buried")
  expect tab.texts(css(".demand")) == ["watery", "any word", "6 letters", "watery"]
  expect tab.count(css(".drop")) == 2
  expect tab.attribute(css(".blanks"), "d")?.count("h") == 6
}
