import test_tabs { BrowserTab, css, open_tab }
import ../helpers { choose, go_to_street }

with test_tabs

// Counts the rooms that are dry, still and flowing.
fn waters(tab: BrowserTab, room: Str) -> List<Int> {
  ["dry", "still", "flowing"].map(water => tab.count(css(".{room}.{water}")))
}

test "a join floods two basements, which flow once the spring reaches them" {
  tab = open_tab("/")
  expect tab.texts(css(".demand")) == ["watery", "any word", "any word"]
  expect waters(tab, "basement") == [4, 0, 0]

  choose(tab, "WOLF ITEM PONY")
  tab.click("Lot 2: WOLF")
  expect tab.texts(css(".still .hidden-word")) == ["TEMPO"]
  expect waters(tab, "basement") == [2, 2, 0] and waters(tab, "cellar") == [2, 1, 0]

  choose(tab, "INK")
  expect tab.texts(css(".flowing .hidden-word")) == ["RAIN", "KITE", "TEMPO"]
  expect waters(tab, "basement") == [0, 0, 4]

  tab.click("Lot 3: ITEM")
  expect waters(tab, "basement") == [2, 0, 2] and waters(tab, "cellar") == [2, 0, 1]
}

test "a hidden word is underlined, and its cellar is under the shared wall" {
  tab = open_tab("/")
  choose(tab, "INK ITEM")
  tab.click("Lot 1: EXTRA")
  line = tab.bounding_box(css(".underline"))
  letters = tab.texts(css(".letter"))
  var underlined = ""
  for at, box in tab.bounding_boxes(css(".letter")) {
    if line.x < box.x + box.width / 2.0 < line.x + line.width { underlined.add(letters[at]) }
  }

  expect underlined == "KITE"
  word = tab.bounding_box(css(".hidden-word"))
  expect (word.x + word.width / 2.0 - tab.bounding_box("Lot 3: ITEM").x).abs() < 2.0
}

test "the spring opens with the first cellar, and the harbor fills only with the last" {
  tab = open_tab("/")
  expect tab.count(css(".spring.flowing")) == 0
  choose(tab, "INK ITEM")
  expect tab.count(css(".spring.flowing")) == 1 and tab.count(css(".harbor.flowing")) == 0
  choose(tab, "PONY")
  expect tab.count(css(".harbor.flowing")) == 1
  tab.click("Lot 1: EXTRA")
  expect tab.count(css(".flowing")) == 0
}

test "the plus sign marks the lot that's built on next" {
  tab = open_tab("/")
  tab.click("Lot 3: empty")
  expect tab.count(css(".plus")) == 1
  expect tab.bounding_box(css(".plus")).overlaps(tab.bounding_box("Lot 3: empty"))
}

test "a dry cellar shows a drop for a watery word, and a blank for each letter of a length" {
  tab = open_tab("/")
  go_to_street(tab, 5, listed_as: "The Poddle, still buried")
  expect tab.texts(css(".demand")) == ["watery", "any word", "6 letters", "watery"]
  expect tab.count(css(".drop")) == 2
  expect tab.attribute(css(".blanks"), "d")?.count("h") == 6
}
