import test_tabs { css, open_tab }
import ./helpers { choose, houses }

with test_tabs

test "a complete street tells its depth, and leads to the next" {
  tab = open_tab("/")
  choose(tab, "INK ITEM")
  expect not tab.is_visible("The Walbrook reaches the harbor!")
  choose(tab, "PONY")
  expect tab.is_visible("The Walbrook reaches the harbor!")
  expect tab.texts(css(".depth")) == ["Your river is 13 letters deep. None in this tray is deeper."]
  tab.press("enter")
  expect tab.texts(css("h2")) == ["The Fleet Street 2 · London"]
  expect houses(tab) == "MODEL - - -"
  expect tab.texts(css(".demand")) == ["any word", "4 letters", "any word"]
}

test "a shallower street wins too, and can be dug deeper" {
  tab = open_tab("/")
  choose(tab, "EXTRA WOLF INK ITEM PONY")
  expect tab.texts(css(".hidden-word")) == ["FIN", "KITE", "TEMPO"]
  expect tab.texts(css(".depth")) == ["Your river is 12 letters deep. This tray hides one of 13."]
  expect tab.count(css(".gauge span")) == 13 and tab.count(css(".gauge .filled")) == 12
  tab.click("Dig deeper")
  expect houses(tab) == "EXTRA - - -"
}
