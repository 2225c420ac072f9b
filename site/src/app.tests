import test_tabs { BrowserTab, css, open_tab }
import ./helpers { choose, go_to_street, houses, message }
import ./levels

with test_tabs

test "words are built from left to right, and the hidden letters light up" {
  tab = open_tab("/")
  expect tab.texts(css(".tile")) == ["EXTRA", "INK", "ITEM", "PONY", "WOLF"]
  expect houses(tab) == "EXTRA - - -" and tab.count(css(".letter.lit")) == 0
  choose(tab, "INK WOLF")
  expect houses(tab) == "EXTRA INK WOLF -"
  expect tab.texts(css(".letter")).join("") == "EXTRAINKWOLF"
  expect tab.texts(css(".letter.lit")).join("") == "RAIN"
  expect tab.texts(css(".tile[aria-pressed=true]")) == ["EXTRA", "INK", "WOLF"]
}

test "a house comes down from the street or the tray, and its lot is filled next" {
  tab = open_tab("/")
  choose(tab, "WOLF INK")
  tab.click("Lot 2: WOLF")
  expect houses(tab) == "EXTRA - INK -"
  choose(tab, "INK PONY")
  expect houses(tab) == "EXTRA - PONY -"
}

test "any lot can be built on first" {
  tab = open_tab("/")
  tab.click("Lot 4: empty")
  choose(tab, "PONY INK")
  expect houses(tab) == "EXTRA INK - PONY"
  tab.click("Start over")
  expect houses(tab) == "EXTRA - - -"
}

test "the game says why a cellar is wet or dry" {
  tab = open_tab("/")
  choose(tab, "WOLF")
  expect message(tab) == "RAW hides in EXTRA WOLF, but that cellar wants a watery word."
  choose(tab, "PONY")
  expect message(tab) == "The river finds no word across WOLF PONY."
  choose(tab, "PONY ITEM WOLF")
  expect message(tab) == "Choose a word for lot 2."
  choose(tab, "INK")
  expect message(tab) == "RAIN runs through EXTRA INK. KITE runs through INK ITEM."
  expect tab.texts(css(".stage .sr-only")) == [
    "The cellar between lots 1 and 2 wants a watery word. RAIN runs through EXTRA INK.",
    "The cellar between lots 2 and 3 wants any word. KITE runs through INK ITEM.",
    "The cellar between lots 3 and 4 wants any word. It’s dry.",
  ]
}

// Opens a street, takes down the house that's given, and builds the words from a lot on.
fn street_with(number: levels.Number, lot: Int, words: Str) -> BrowserTab {
  tab = open_tab("/")
  go_to_street(tab, number, listed_as: "{levels.place(number).river}, still buried")
  tab.click(css("#lot-0"))
  if lot > 1 { tab.click("Lot {lot}: empty") }
  choose(tab, words)
  tab
}

test "KINGDOM runs through KING DOMINO, and floods both basements" {
  tab = street_with(13, 3, "KING DOMINO")
  expect message(tab) == "KINGDOM runs through KING DOMINO."
  expect tab.texts(css(".letter.lit")).join("") == "KINGDOM"
  expect tab.count(css(".basement.still")) == 2 and tab.count(css(".basement.dry")) == 4
  expect tab.texts(css(".tile")).join(" ")
    == "ACORN DOMINO EDITOR GATE KING NICKEL RADAR RENTAL ROOM USHER"
  expect tab.texts(css(".demand")) == ["any word", "any word", "7 letters", "watery", "7 letters"]
}

test "the longest everyday word that suits the cellar is credited" {
  set_time_limit(120s)
  (number, lot, words, verdict) = each(
    (57, 1, "DRAMA KING", "MAKING runs through DRAMA KING."),
    (7, 1, "LLAMA THREAD", "MATH runs through LLAMA THREAD."),
    (35, 3, "MEDIC ALLEY", "MEDICAL runs through MEDIC ALLEY."),
    (35, 6, "MEDIC ALLEY", "CALL runs through MEDIC ALLEY."),
    (90, 2, "MAPLE DRAGON", "PLED runs through MAPLE DRAGON."),
    (11, 5, "HALO AMULET", "LOAM runs through HALO AMULET."),
    (11, 1, "HALO AMULET", "LOAM hides in HALO AMULET, but that cellar wants a watery word."),
  )
  expect message(street_with(number, lot, words)) == verdict
}

test "a watery cellar takes what lives or floats in water" {
  set_time_limit(120s)
  (number, lot, words, verdict) = each(
    (86, 1, "ALE ECHO", "LEECH runs through ALE ECHO."),
    (6, 1, "ALTAR MADAM", "ARMADA runs through ALTAR MADAM."),
    (19, 2, "ETHER UDDER", "RUDDER runs through ETHER UDDER."),
    (50, 2, "ASTER NICKEL", "ASTERN runs through ASTER NICKEL."),
  )
  expect message(street_with(number, lot, words)) == verdict
}

test "street 23 has a river of 34 letters" {
  tab = street_with(23, 1, "IDOL DENT EASEL VERGE DINGO RING EDGE")
  expect tab.is_visible("Tanner’s Creek reaches the harbor!")
  expect tab.texts(css(".hidden-word")).join(" ") == "OLDEN TEASEL ELVER VERGED GORING RINGED"
  expect tab.texts(css(".depth")) == ["Your river is 34 letters deep. None in this tray is deeper."]
}

test "a full street takes no more words" {
  tab = open_tab("/")
  choose(tab, "WOLF PONY INK ITEM")
  expect houses(tab) == "EXTRA WOLF PONY INK"
  expect message(tab) == "Every lot is taken. Choose a house to take it down."
}

test "a hint clears the lot and gives the hidden word, and then builds the house" {
  tab = open_tab("/")
  choose(tab, "INK WOLF")
  tab.click("Dowse for a hint")
  expect message(tab) == "The dowsing rod dips. The right word on lot 3 would help to hide KITE."
  expect tab.texts(css(".hidden-word, .whisper, .unknown")) == ["RAIN", "KITE", "?"]
  expect houses(tab) == "EXTRA INK - -"
  tab.click("Build it for me")
  expect houses(tab) == "EXTRA INK ITEM -" and tab.count(css(".whisper")) == 0
}

test "the word that's chosen after a hint goes on the hint's lot" {
  tab = open_tab("/")
  tab.click("Lot 3: empty")
  choose(tab, "ITEM")
  expect message(tab) == "That house needs a neighbor."
  tab.click("Dowse for a hint")
  choose(tab, "INK")
  expect houses(tab) == "EXTRA INK ITEM -"
}

// The hint clears lot 2, and its word is INK, which stands on lot 4.
fn hint_for_a_built_word() -> BrowserTab {
  tab = open_tab("/")
  choose(tab, "ITEM PONY INK")
  tab.click("Dowse for a hint")
  tab
}

test "a hint's word moves to the hint's lot when it's chosen in the tray" {
  tab = hint_for_a_built_word()
  choose(tab, "INK")
  expect houses(tab) == "EXTRA INK PONY -"
  expect message(tab) == "RAIN runs through EXTRA INK. The river finds no word across INK PONY."
  expect tab.is_visible("Dowse for a hint")
  tab.reload()
  expect houses(tab) == "EXTRA INK PONY -"
}

test "a wrong word moves to the hint's lot too, and comes down once the hint has ended" {
  tab = hint_for_a_built_word()
  choose(tab, "PONY")
  expect houses(tab) == "EXTRA PONY - INK"
  expect message(tab) == "TRAP hides in EXTRA PONY, but that cellar wants a watery word."
  choose(tab, "PONY")
  expect houses(tab) == "EXTRA - - INK"
}

test "a house that's chosen on the street comes down, even if it's the hint's word" {
  tab = hint_for_a_built_word()
  tab.click("Lot 4: INK")
  expect houses(tab) == "EXTRA - PONY -" and message(tab) == "Choose a word for lot 4."
}

test "the hints finish a long street whose houses are all one lot too far along" {
  tab = street_with(23, 2, "IDOL DENT EASEL VERGE DINGO RING")
  for _ in 0..7 {
    if tab.count(css(".ending")) == 1 { break }
    tab.click("Dowse for a hint")
    tab.click("Build it for me")
  }

  expect tab.is_visible("Tanner’s Creek reaches the harbor!")
}

test "a hint is dropped when the street changes" {
  tab = open_tab("/")
  tab.click("Dowse for a hint")
  tab.click("Lot 1: EXTRA")
  expect tab.is_visible("Dowse for a hint") and tab.count(css(".whisper")) == 0
}

test "the keyboard builds, and keeps its place in the tray" {
  tab = open_tab("/")
  tab.press_in("INK", "enter")
  tab.press("tab")
  tab.press("space")
  expect houses(tab) == "EXTRA INK ITEM -" and tab.is_focused("ITEM")
  tab.press_in("Lot 2: INK", "enter")
  expect tab.is_focused("Lot 2: empty")
}

test "random clicks and reloads don't break the page" {
  set_time_limit(120s)
  open_tab("/").run_random_steps(60)
}
