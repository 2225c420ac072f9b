// The moves, and the hints.
import json
import random
import test_tabs { BrowserTab, css, open_tab }
import ./helpers { choose, houses, message, open_save, street_with }
import ./progress { Progress }

with test_tabs

test "a house comes down from the street or the tray, and its lot is filled next" {
  tab = open_tab("/")
  choose(tab, "WOLF INK")
  tab.click("Lot 2: WOLF")
  expect houses(tab) == "EXTRA - INK -"
  choose(tab, "INK PONY")
  expect houses(tab) == "EXTRA - PONY -"
}

test "any lot can be built on first" {
  tab = open_tab("/")
  tab.click("Lot 4: empty")
  choose(tab, "PONY INK")
  expect houses(tab) == "EXTRA INK - PONY"
  tab.click("Start over")
  expect houses(tab) == "EXTRA - - -"
}

test "a full street takes no more words" {
  tab = open_tab("/")
  choose(tab, "WOLF PONY INK ITEM")
  expect houses(tab) == "EXTRA WOLF PONY INK"
  expect message(tab) == "Every lot is taken. Choose a house to take it down."
}

test "a hint clears the lot and gives the hidden word, and then builds the house" {
  tab = open_tab("/")
  choose(tab, "INK WOLF")
  tab.click("Dowse for a hint")
  expect message(tab) == "The dowsing rod dips. The right word on lot 3 would help to hide KITE."
  expect tab.texts(css(".hidden-word, .whisper, .unknown")) == ["RAIN", "KITE", "?"]
  expect houses(tab) == "EXTRA INK - -"
  tab.click("Build it for me")
  expect houses(tab) == "EXTRA INK ITEM -" and tab.count(css(".whisper")) == 0
}

test "the word that's chosen after a hint goes on the hint's lot" {
  tab = open_tab("/")
  tab.click("Lot 3: empty")
  choose(tab, "ITEM")
  expect message(tab) == "That house needs a neighbor."
  tab.click("Dowse for a hint")
  choose(tab, "INK")
  expect houses(tab) == "EXTRA INK ITEM -"
}

// The hint clears lot 2, and its word is INK, which stands on lot 4.
fn hint_for_a_built_word() -> BrowserTab {
  tab = open_tab("/")
  choose(tab, "ITEM PONY INK")
  tab.click("Dowse for a hint")
  tab
}

test "a hint's word moves to the hint's lot when it's chosen in the tray" {
  tab = hint_for_a_built_word()
  choose(tab, "INK")
  expect houses(tab) == "EXTRA INK PONY -"
  expect message(tab) == "RAIN runs through EXTRA INK. The river finds no word across INK PONY."
  expect tab.is_visible("Dowse for a hint")
  tab.reload()
  expect houses(tab) == "EXTRA INK PONY -"
}

test "a wrong word moves to the hint's lot too, and comes down once the hint has ended" {
  tab = hint_for_a_built_word()
  choose(tab, "PONY")
  expect houses(tab) == "EXTRA PONY - INK"
  expect message(tab) == "TRAP hides in EXTRA PONY, but that cellar wants a watery word."
  choose(tab, "PONY")
  expect houses(tab) == "EXTRA - - INK"
}

test "a house that's chosen on the street comes down, even if it's the hint's word" {
  tab = hint_for_a_built_word()
  tab.click("Lot 4: INK")
  expect houses(tab) == "EXTRA - PONY -" and message(tab) == "Choose a word for lot 4."
}

test "the hints finish a long street whose houses are all one lot too far along" {
  tab = street_with(23, 2, "IDOL DENT EASEL VERGE DINGO RING")
  for _ in 0..7 {
    if tab.count(css(".ending")) == 1 { break }
    tab.click("Dowse for a hint")
    tab.click("Build it for me")
  }

  expect tab.is_visible("Tanner’s Creek reaches the harbor!")
}

test "a hint is dropped when the street changes" {
  tab = open_tab("/")
  tab.click("Dowse for a hint")
  tab.click("Lot 1: EXTRA")
  expect tab.is_visible("Dowse for a hint") and tab.count(css(".whisper")) == 0
}

test "on a jumbled street, choosing a hint's word does just what the button does" {
  set_time_limit(120s)
  var dice = random.new(u64(each(1..=5)))
  drawn = dice.between(1, levels.count)
  puzzle = levels.puzzle_for(drawn)

  // Shuffling a complete street makes it likely that the hint's word is built already.
  var lots = puzzle.solutions[0].map(word => some(word))
  dice.shuffle(edit lots)
  var save = Progress()
  save.record_current_street(drawn, lots, :buried)
  given = dowse(save.street(drawn)) else panic("the shuffle broke the river")

  var results = List<(Text, Text, Text?)>()
  for control in [given.house.upper_ascii(), "Build it for me"] {
    tab = open_save(json.encode(save), browser: control)
    tab.click("Dowse for a hint")
    tab.click(control)
    results.push((houses(tab), tab.screen(), tab.stored(:local, "progress")))
  }

  expect results[0] == results[1]
}
