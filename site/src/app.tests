import test_tabs { css, open_tab }
import ./helpers { choose, houses, message, street_with }

with test_tabs

test "words are built from left to right, and the hidden letters light up" {
  tab = open_tab("/")
  expect tab.texts(css(".tile")) == ["EXTRA", "INK", "ITEM", "PONY", "WOLF"]
  expect houses(tab) == "EXTRA - - -" and tab.count(css(".letter.lit")) == 0
  choose(tab, "INK WOLF")
  expect houses(tab) == "EXTRA INK WOLF -"
  expect tab.texts(css(".letter")).join("") == "EXTRAINKWOLF"
  expect tab.texts(css(".letter.lit")).join("") == "RAIN"
  expect tab.texts(css(".tile[aria-pressed=true]")) == ["EXTRA", "INK", "WOLF"]
}

test "the game says why a cellar is wet or dry" {
  tab = open_tab("/")
  choose(tab, "WOLF")
  expect message(tab) == "RAW hides in EXTRA WOLF, but that cellar wants a watery word."
  choose(tab, "PONY")
  expect message(tab) == "The river finds no word across WOLF PONY."
  choose(tab, "PONY ITEM WOLF")
  expect message(tab) == "Choose a word for lot 2."
  choose(tab, "INK")
  expect message(tab) == "RAIN runs through EXTRA INK. KITE runs through INK ITEM."
  expect tab.texts(css(".stage .sr-only")) == [
    "The cellar between lots 1 and 2 wants a watery word. RAIN runs through EXTRA INK.",
    "The cellar between lots 2 and 3 wants any word. KITE runs through INK ITEM.",
    "The cellar between lots 3 and 4 wants any word. It’s dry.",
  ]
}

test "KINGDOM runs through KING DOMINO, and floods both basements" {
  tab = street_with(13, 3, "KING DOMINO")
  expect message(tab) == "KINGDOM runs through KING DOMINO."
  expect tab.texts(css(".letter.lit")).join("") == "KINGDOM"
  expect tab.count(css(".basement.still")) == 2 and tab.count(css(".basement.dry")) == 4
  expect tab.texts(css(".tile")).join(" ")
    == "ACORN DOMINO EDITOR GATE KING NICKEL RADAR RENTAL ROOM USHER"
  expect tab.texts(css(".demand")) == ["any word", "any word", "7 letters", "watery", "7 letters"]
}

test "the longest everyday word that suits the cellar is credited" {
  set_time_limit(120s)
  (number, lot, words, verdict) = each(
    (57, 1, "DRAMA KING", "MAKING runs through DRAMA KING."),
    (7, 1, "LLAMA THREAD", "MATH runs through LLAMA THREAD."),
    (35, 3, "MEDIC ALLEY", "MEDICAL runs through MEDIC ALLEY."),
    (35, 6, "MEDIC ALLEY", "CALL runs through MEDIC ALLEY."),
    (90, 2, "MAPLE DRAGON", "PLED runs through MAPLE DRAGON."),
    (11, 5, "HALO AMULET", "LOAM runs through HALO AMULET."),
    (11, 1, "HALO AMULET", "LOAM hides in HALO AMULET, but that cellar wants a watery word."),
  )
  expect message(street_with(number, lot, words)) == verdict
}

test "a watery cellar takes what lives or floats in water" {
  set_time_limit(120s)
  (number, lot, words, verdict) = each(
    (86, 1, "ALE ECHO", "LEECH runs through ALE ECHO."),
    (6, 1, "ALTAR MADAM", "ARMADA runs through ALTAR MADAM."),
    (19, 2, "ETHER UDDER", "RUDDER runs through ETHER UDDER."),
    (50, 2, "ASTER NICKEL", "ASTERN runs through ASTER NICKEL."),
  )
  expect message(street_with(number, lot, words)) == verdict
}

test "street 23 has a river of 34 letters" {
  tab = street_with(23, 1, "IDOL DENT EASEL VERGE DINGO RING EDGE")
  expect tab.is_visible("Tanner’s Creek reaches the harbor!")
  expect tab.texts(css(".hidden-word")).join(" ") == "OLDEN TEASEL ELVER VERGED GORING RINGED"
  expect tab.texts(css(".depth")) == ["Your river is 34 letters deep. None in this tray is deeper."]
}

test "the keyboard builds, and keeps its place in the tray" {
  tab = open_tab("/")
  tab.press_in("INK", "enter")
  tab.press("tab")
  tab.press("space")
  expect houses(tab) == "EXTRA INK ITEM -" and tab.is_focused("ITEM")
  tab.press_in("Lot 2: INK", "enter")
  expect tab.is_focused("Lot 2: empty")
}

test "random clicks and reloads don't break the page" {
  set_time_limit(120s)
  open_tab("/").run_random_steps(60)
}
