// Play in two tabs, one of which may sleep through the other's moves. Failed saves have their own
// file.
import random
import test_tabs { css, open_tab }
import ./helpers {
  choose, extra_ink, extra_wolf, go_to_street, houses, message, read_notebook, save_of,
  saved_street, tally,
}

with test_tabs

test "two tabs on different streets keep each other's houses and wins" {
  first = open_tab("/")
  second = open_tab("/")
  go_to_street(second, 2, listed_as: "The Fleet, still buried")
  for (one, other) in [("INK", "TACO"), ("ITEM", "VETO"), ("PONY", "YARN")] {
    choose(first, one)
    choose(second, other)
  }

  first.reload()
  expect houses(first) == "MODEL TACO VETO YARN"
  expect tally(first) == ["2 of 100 flowing", "1 at full depth"]
  first.click("Close")
  go_to_street(first, 1, listed_as: "The Walbrook, at its deepest")
  expect houses(first) == "EXTRA INK ITEM PONY"
}

test "a tab that was left open doesn't knock down what another has built on its street" {
  idle = open_tab("/")
  busy = open_tab("/")
  choose(busy, "INK ITEM")
  idle.click("Lot 4: empty")
  busy.reload()
  expect houses(busy) == "EXTRA INK ITEM -"
}

test "moves that are shared out between two tabs build what they would in one" {
  set_time_limit(120s)
  var dice = random.new(u64(each(1..=2)))
  alone = open_tab("/", browser: "another")
  pair = [open_tab("/"), open_tab("/")]
  for tab in [alone, pair[0], pair[1]] { tab.set_reduced_motion(true) }

  // The marked lot and the hint belong to one tab, so each move picks its own.
  for _ in 0..12 {
    lot = css("#lot-{dice.below(4)}")
    controls: List<Text> = match if alone.count(css(".ending")) == 1 { 0 } else { dice.below(8) } {
      0 => [lot]
      1 => ["Start over"]
      2 | 3 => ["Dowse for a hint", "Build it for me"]
      else => [lot, css(".tile:nth-child({dice.between(1, 5)})")]
    }

    for tab in [alone, pair[dice.below(2)]] {
      for control in controls { tab.press_in(control, "enter") }
    }

    built = houses(alone)
    for tab in pair { expect houses(tab) == built }
  }
}

// A tab that's frozen, or in the back/forward cache, doesn't hear of other tabs' saves.
test "a tab that missed another's moves catches up, whatever is chosen in it" {
  set_time_limit(120s)
  tab = open_tab("/")
  save = save_of([saved_street(1, "extra ink item -", :buried)])
  tab.store(:local, "progress", save, is_heard: false)
  tab.click(each("WOLF", "Lot 2: empty", "Dowse for a hint", "Start over"))
  expect houses(tab) == "EXTRA INK ITEM -" and tab.is_visible("Dowse for a hint")
  expect tab.stored(:local, "progress") == save
}

test "a tab that missed moves on another street goes on with its own, and can visit that one" {
  tab = open_tab("/")
  save = save_of([saved_street(2, "model taco - -", :buried)])
  tab.store(:local, "progress", save, is_heard: false)
  choose(tab, "INK")
  expect houses(tab) == "EXTRA INK - -"

  tab.store(:local, "progress", save.replace("taco", "yarn"), is_heard: false)
  go_to_street(tab, 2, listed_as: "The Fleet, still buried")
  tab.reload()
  expect houses(tab) == "MODEL YARN - -"
}

test "a hint lasts until another tab changes its street" {
  first = open_tab("/")
  second = open_tab("/")
  first.click("Dowse for a hint")
  go_to_street(second, 2, listed_as: "The Fleet, still buried")
  choose(second, "TACO")
  expect first.is_visible("Build it for me") and houses(first) == "EXTRA - - -"

  go_to_street(second, 1, listed_as: "The Walbrook, still buried")
  choose(second, "WOLF")
  expect first.is_visible("Dowse for a hint")
  expect message(first) == "This street was changed in another tab."
}

test "a win stays on record when another tab takes its house down" {
  first = open_tab("/")
  second = open_tab("/")
  choose(first, "INK ITEM PONY")
  second.click("Lot 2: INK")
  second.click("Rivers")
  expect second.is_visible("Street 1, The Walbrook, at its deepest")
}

test "a tab that hasn't yet heard of another's win doesn't erase it" {
  save = save_of([saved_street(1, "extra ink item pony", :deepest)])
  tab = open_tab("/")
  tab.store(:local, "progress", save, is_heard: false)
  choose(tab, "WOLF")
  tab.click("Rivers")
  expect tab.is_visible("Street 1, The Walbrook, at its deepest")
}

test "Undo never erases what another tab has built" {
  set_time_limit(120s)
  is_awake = each(false, true)
  tab = open_tab("/")
  choose(tab, "INK")
  save = save_of([saved_street(1, "extra ink item -", :buried)])
  tab.store(:local, "progress", save, is_heard: is_awake)
  if not is_awake { tab.click("Undo") }
  expect houses(tab) == "EXTRA INK ITEM -" and tab.is_disabled("Undo")
  expect tab.stored(:local, "progress") == save
}

test "another tab sees an Undo, and its play on another street costs none" {
  set_time_limit(120s)
  first = open_tab("/")
  second = open_tab("/")
  choose(first, "INK ITEM")
  first.click("Undo")
  expect houses(second) == "EXTRA INK - -" and second.is_disabled("Undo")
  go_to_street(second, 2)
  choose(second, "TACO")
  first.click("Undo")
  expect houses(first) == "EXTRA - - -" and houses(second) == "MODEL TACO - -"
}

test "two tabs add to one notebook" {
  set_time_limit(120s)
  tabs = [open_tab("/"), open_tab("/")]
  choose(tabs[0], "INK INK")
  choose(tabs[1], "WOLF WOLF")
  for tab in tabs {
    expect read_notebook(tab, part: ".leaf li") == [extra_ink, extra_wolf]
    tab.reload()
    expect read_notebook(tab, part: ".leaf li") == [extra_ink, extra_wolf]
  }
}

test "a tab that slept through another's notes adds to them" {
  set_time_limit(120s)
  awake = open_tab("/", browser: "another")
  asleep = open_tab("/")
  choose(awake, "INK INK")
  for key in awake.stored_keys(:local) {
    asleep.store(:local, key, awake.stored(:local, key), is_heard: false)
  }

  if each(false, true) {
    expect read_notebook(asleep, part: ".leaf li") == [extra_ink]
  }

  choose(asleep, "WOLF WOLF")
  expect read_notebook(asleep, part: ".leaf li") == [extra_ink, extra_wolf]
  asleep.reload()
  expect read_notebook(asleep, part: ".leaf li") == [extra_ink, extra_wolf]
}

test "after random play in two tabs, the notebook has just what was seen standing" {
  set_time_limit(120s)
  var dice = random.new(u64(each(1..=2)))
  tabs = [open_tab("/"), open_tab("/")]
  for tab in tabs { tab.set_reduced_motion(true) }

  var seen_pairs = Set<Text>(), seen_rivers = Set<Text>()
  for _ in 0..30 {
    tab = tabs[dice.below(2)]
    match if tab.count(css(".ending")) == 1 { 0 } else { dice.below(10) } {
      0 | 1 => tab.press_in(css("#lot-{dice.below(4)}"), "enter")
      2 => tab.reload()
      3..=5 => for control in ["Dowse for a hint", "Build it for me"] {
        tab.press_in(control, "enter")
      }
      else => tab.press_in(css(".tile:nth-child({dice.between(1, 5)})"), "enter")
    }

    built = houses(tab)
    words = built.words().list()
    for at in 1..words.size {
      if words[at - 1] != "-" and words[at] != "-" { seen_pairs.add("{words[at - 1]} {words[at]}") }
    }

    if tab.count(css(".ending")) == 1 { seen_rivers.add(built) }
  }

  expect seen_pairs.size > 3 and not seen_rivers.is_empty()
  for tab in tabs {
    expect read_notebook(tab, part: ".joins b, .dead-ends li").sorted()
      == seen_pairs.keys().sorted()
    expect read_notebook(tab, part: ".river b").sorted() == seen_rivers.keys().sorted()
  }
}
