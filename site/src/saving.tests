// Plays in three tabs while the storage fills and empties, beside a plain model of what's saved.
import json
import random
import test_tabs { BrowserTab, css, open_tab }
import ./helpers { go_to_street, houses, spelled }
import ./levels { Number }
import ./notes { Notes, PairEntry, RiverEntry }
import ./progress { Progress }

with test_tabs

// The houses of some streets, and lines such as "1 star" or "2 pair MODEL TACO" for what's earned.
data Work { houses: Map<Int, Text> = Map(), earned: Set<Text> = Set() }

data Player { tab: BrowserTab, street: Number = 1, unsaved: Work = Work {} }

fn Player.note_what_shows(edit self) {
  standing = houses(@tab)
  @unsaved.houses[@street] = standing
  words = standing.words().list()
  for at in 1..words.size {
    if words[at - 1] != "-" and words[at] != "-" {
      @unsaved.earned.add("{@street} pair {words[at - 1]} {words[at]}")
    }
  }

  for depth in @tab.texts(css(".depth")) {
    @unsaved.earned.extend(["{@street} win", "{@street} river {standing}"])
    if depth.ends_with("None in this tray is deeper.") { @unsaved.earned.add("{@street} star") }
  }
}

fn in_storage(tab: BrowserTab) -> (List<Text>, List<Text>) {
  save = tab.stored(:local, "progress").map(text => json.decode<Progress>(text)) else Progress()
  noted = tab.stored(:local, "notebooks").map(text => json.decode<Notes>(text)) else Notes()
  var earned = List<Text>()
  for street, visit in save.visits {
    if visit.best != :buried { earned.push("{street} win") }
    if visit.best == :deepest { earned.push("{street} star") }
  }

  for PairEntry { street, pair } in noted.pairs {
    earned.push("{street} pair " + "{pair.0} {pair.1}".upper_ascii())
  }

  for RiverEntry { street, river } in noted.rivers {
    earned.push("{street} river {river.join(" ").upper_ascii()}")
  }

  ([spelled(save.street(1)).upper_ascii(), spelled(save.street(2)).upper_ascii()], earned.sorted())
}

test "a move with room saves all that its tab has earned, and keeps what other tabs saved" {
  set_time_limit(240s)
  var dice = random.new(u64(each(1..=3)))
  var players = List.filled_by(3, _ => Player { tab: open_tab("/") })
  for player in players { player.tab.set_reduced_motion(true) }
  var saved = Work {}, is_full = false, at = 0, late_saves = 0
  saved.houses[1] = "EXTRA - - -"
  saved.houses[2] = "MODEL - - -"

  for _ in 0..50 {
    if dice.below(3) == 0 { at = dice.below(players.size) }
    if dice.below(4) == 0 { is_full = not is_full }
    tab = players[at].tab
    tab.set_storage_full(is_full)
    is_behind = not players[at].unsaved.houses.is_empty()
    match dice.below(if tab.count(css(".ending")) == 1 { 2 } else { 10 }) {
      0 => {
        players[at].street = if dice.below(2) == 0 { 1 } else { 2 }
        go_to_street(tab, players[at].street)
      }
      1 => tab.press_in(css("#lot-{dice.below(4)}"), "enter")
      else => tab.press_in(css(".dowse"), "enter")
    }

    players[at].note_what_shows()
    if not is_full {
      work = replace(edit players[at].unsaved, Work {})
      saved.earned.extend(work.earned.keys())
      for street, built in work.houses {
        if saved.houses.get(street) == built { continue }
        saved.houses[street] = built
        for edit other in players { _ = other.unsaved.houses.swap_remove(street) }
      }

      if is_behind { late_saves += 1 }
    }

    expect in_storage(tab) == (saved.houses.values(), saved.earned.keys().sorted())
    for Player { tab: shown, street, unsaved } in players {
      expect houses(shown) == (unsaved.houses.get(street) else saved.houses.get(street))
    }
  }

  expect late_saves > 2 and saved.earned.any(line => line.ends_with("win"))
}
