// Play while the storage is full, and after it has room again.
import json
import random
import test_tabs { BrowserTab, css, open_tab }
import ./helpers {
  choose, extra_ink, extra_wolf, go_to_street, houses, read_notebook, save_of, saved_street,
  spelled, tally,
}
import ./levels { Number }
import ./notes { Notes, PairEntry, RiverEntry }
import ./progress { Progress }

with test_tabs

test "the game goes on when nothing can be saved" {
  tab = open_tab("/")
  tab.set_storage_full(true)
  choose(tab, "INK ITEM PONY")
  tab.click("Next street")
  expect houses(tab) == "MODEL - - -"
}

test "houses and stars that couldn't be saved are still there when the tab is shown again" {
  tab = open_tab("/")
  choose(tab, "INK")
  tab.set_storage_full(true)
  choose(tab, "ITEM PONY")
  tab.hide()
  tab.show()
  expect houses(tab) == "EXTRA INK ITEM PONY"
  tab.click("Rivers")
  expect tab.is_visible("Street 1, The Walbrook, at its deepest")
}

test "a tab whose save failed saves again once there's room, and keeps another tab's houses" {
  set_time_limit(120s)
  first = open_tab("/")
  first.set_storage_full(true)
  choose(first, "INK")
  first.set_storage_full(false)
  second = open_tab("/")
  go_to_street(second, 3)
  choose(second, "AMBER")
  second.close()

  choose(first, "ITEM PONY")
  first.click("Next street")
  choose(first, "TACO VETO TALENT")
  first.reload()
  expect houses(first) == "MODEL TACO VETO TALENT"
  expect tally(first) == ["2 of 100 flowing", "2 at full depth"]
  first.click("Close")
  go_to_street(first, 3)
  expect houses(first) == "PASTE AMBER - -"
}

test "saved houses stand over unsaved ones, whose star and river are kept" {
  set_time_limit(120s)
  first = open_tab("/")
  second = open_tab("/")
  first.set_storage_full(true)
  choose(first, "INK ITEM PONY")
  first.set_storage_full(false)
  choose(second, "PONY")
  expect houses(first) == "EXTRA PONY - -" and houses(second) == "EXTRA PONY - -"
  expect first.is_disabled("Undo")

  first.click("Lot 3: empty")
  choose(first, "WOLF")
  first.reload()
  expect houses(first) == "EXTRA PONY WOLF -"
  expect read_notebook(first, part: ".river b") == ["EXTRA INK ITEM PONY"]
  first.click("Rivers")
  expect first.is_visible("Street 1, The Walbrook, at its deepest")
}

test "a move that only brings a sleeping tab up to date still saves its star and its river" {
  set_time_limit(120s)
  tab = open_tab("/")
  tab.set_storage_full(true)
  choose(tab, "INK ITEM PONY")
  tab.set_storage_full(false)
  save = save_of([saved_street(1, "extra pony - -", :buried)], current: 1)
  notebooks = `{"pairs":[{"street":1,"pair":["extra","pony"]}],"rivers":[]}`
  tab.store(:local, "notebooks", notebooks, is_heard: false)
  tab.store(:local, "progress", save, is_heard: false)
  tab.click(each("Lot 1: EXTRA", "Undo"))
  expect houses(tab) == "EXTRA PONY - -"
  expect tab.stored(:local, "progress") == save.replace("buried", "deepest")
  tab.reload()
  expect read_notebook(tab, part: ".river b") == ["EXTRA INK ITEM PONY"]
}

test "undoing a win that couldn't be saved still saves its star and its river" {
  set_time_limit(120s)
  tab = open_tab("/")
  tab.set_storage_full(true)
  choose(tab, "INK ITEM PONY")
  tab.set_storage_full(false)
  tab.click("Undo")
  tab.reload()
  expect houses(tab) == "EXTRA INK ITEM -"
  expect read_notebook(tab, part: ".river b") == ["EXTRA INK ITEM PONY"]
  tab.click("Rivers")
  expect tab.is_visible("Street 1, The Walbrook, at its deepest")
}

test "notes that couldn't be saved are kept, and saved once there's room" {
  tab = open_tab("/")
  tab.set_storage_full(true)
  choose(tab, "INK INK WOLF WOLF")
  expect read_notebook(tab, part: ".leaf li") == [extra_ink, extra_wolf]
  tab.set_storage_full(false)
  tab.click("Start over")
  tab.reload()
  expect read_notebook(tab, part: ".leaf li") == [extra_ink, extra_wolf]
}

// A plain model of what's saved, for the test below. It has the houses of some streets, and lines
// such as "1 star" or "2 pair MODEL TACO" for what's earned.
data Work { houses: Map<Int, Text> = Map(), earned: Set<Text> = Set() }

data Player { tab: BrowserTab, street: Number = 1, unsaved: Work = Work {} }

fn Player.note_what_shows(edit self) {
  built = houses(@tab)
  @unsaved.houses[@street] = built
  words = built.words().list()
  for at in 1..words.size {
    if words[at - 1] != "-" and words[at] != "-" {
      @unsaved.earned.add("{@street} pair {words[at - 1]} {words[at]}")
    }
  }

  for depth in @tab.texts(css(".depth")) {
    @unsaved.earned.extend(["{@street} win", "{@street} river {built}"])
    if depth.ends_with("None in this tray is deeper.") { @unsaved.earned.add("{@street} star") }
  }
}

fn in_storage(tab: BrowserTab) -> (List<Text>, List<Text>) {
  save = tab.stored(:local, "progress").map(text => json.decode<Progress>(text)) else Progress()
  noted = tab.stored(:local, "notebooks").map(text => json.decode<Notes>(text)) else Notes()
  var earned = List<Text>()
  for street, visit in save.visits {
    if visit.best != :buried { earned.push("{street} win") }
    if visit.best == :deepest { earned.push("{street} star") }
  }

  for PairEntry { street, pair } in noted.pairs {
    earned.push("{street} pair " + "{pair.0} {pair.1}".upper_ascii())
  }

  for RiverEntry { street, river } in noted.rivers {
    earned.push("{street} river {river.join(" ").upper_ascii()}")
  }

  ([spelled(save.street(1)).upper_ascii(), spelled(save.street(2)).upper_ascii()], earned.sorted())
}

// Three tabs play while the storage fills and empties.
test "a move with room saves all that its tab has earned, and keeps what other tabs saved" {
  set_time_limit(240s)
  var dice = random.new(u64(each(1..=3)))
  var players = List.filled_by(3, _ => Player { tab: open_tab("/") })
  for player in players { player.tab.set_reduced_motion(true) }
  var saved = Work {}, is_full = false, at = 0, late_saves = 0
  saved.houses[1] = "EXTRA - - -"
  saved.houses[2] = "MODEL - - -"

  for _ in 0..50 {
    if dice.below(3) == 0 { at = dice.below(players.size) }
    if dice.below(4) == 0 { is_full = not is_full }
    tab = players[at].tab
    tab.set_storage_full(is_full)
    is_behind = not players[at].unsaved.houses.is_empty()
    match dice.below(if tab.count(css(".ending")) == 1 { 2 } else { 10 }) {
      0 => {
        players[at].street = if dice.below(2) == 0 { 1 } else { 2 }
        go_to_street(tab, players[at].street)
      }
      1 => tab.press_in(css("#lot-{dice.below(4)}"), "enter")
      else => tab.press_in(css(".dowse"), "enter")
    }

    players[at].note_what_shows()
    if not is_full {
      work = replace(edit players[at].unsaved, Work {})
      saved.earned.extend(work.earned.keys())
      for street, built in work.houses {
        if saved.houses.get(street) == built { continue }
        saved.houses[street] = built
        for edit other in players { _ = other.unsaved.houses.swap_remove(street) }
      }

      if is_behind { late_saves += 1 }
    }

    expect in_storage(tab) == (saved.houses.values(), saved.earned.keys().sorted())
    for Player { tab: shown, street, unsaved } in players {
      expect houses(shown) == (unsaved.houses.get(street) else saved.houses.get(street))
    }
  }

  expect late_saves > 2 and saved.earned.any(line => line.ends_with("win"))
}
