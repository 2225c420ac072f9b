import test_tabs { css, open_tab }
import ./helpers { build, houses }

with test_tabs

test "words are built from left to right, and the hidden letters light up" {
  tab = open_tab("/")
  expect tab.texts(css(".tile")) == ["EXTRA", "INK", "ITEM", "PONY", "WOLF"]
  expect houses(tab) == "EXTRA - - -" and tab.count(css(".letter.lit")) == 0
  build(tab, "INK WOLF")
  expect houses(tab) == "EXTRA INK WOLF -"
  expect tab.texts(css(".letter")).join("") == "EXTRAINKWOLF"
  expect tab.texts(css(".letter.lit")).join("") == "RAIN"
  expect tab.texts(css(".tile[aria-pressed=true]")) == ["EXTRA", "INK", "WOLF"]
}

test "a house comes down from the street or the tray, and its lot is filled next" {
  tab = open_tab("/")
  build(tab, "WOLF INK")
  tab.click("Lot 2: WOLF")
  expect houses(tab) == "EXTRA - INK -"
  build(tab, "INK PONY")
  expect houses(tab) == "EXTRA - PONY -"
}

test "any lot can be built on first" {
  tab = open_tab("/")
  tab.click("Lot 4: empty")
  build(tab, "PONY INK")
  expect houses(tab) == "EXTRA INK - PONY"
  tab.click("Start over")
  expect houses(tab) == "EXTRA - - -"
}

test "a double click builds a word, and doesn't take it straight back" {
  tab = open_tab("/")
  tab.double_click("INK")
  expect houses(tab) == "EXTRA INK - -"
}
