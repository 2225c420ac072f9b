import json
import random
import test_tabs { css, open_tab }
import ./helpers {
  choose, go_to_street, houses, message, open_save, read_notebook, save_of, saved_street, tally,
}

with test_tabs

test "a reload comes back to the same street, as it was left" {
  tab = open_tab("/")
  choose(tab, "INK ITEM PONY")
  tab.click("Next street")
  tab.click("Lot 3: empty")
  choose(tab, "VETO")
  tab.reload()
  expect houses(tab) == "MODEL - VETO -"
}

// This is literal text, since it's what players have stored.
test "a save and its notebooks are written in the form that they've always had" {
  tab = open_tab("/")
  choose(tab, "INK ITEM PONY")
  tab.click("Next street")
  expect tab.stored(:local, "progress")
    == `{"current":2,"visits":[[1,{"lots":["extra","ink","item","pony"],"best":"deepest"}],`
      + `[2,{"lots":["model",null,null,null],"best":"buried"}]]}`
  expect tab.stored(:local, "notebooks")
    == `{"pairs":[{"street":1,"pair":["extra","ink"]},{"street":1,"pair":["ink","item"]},`
      + `{"street":1,"pair":["item","pony"]}],`
      + `"rivers":[{"street":1,"river":["extra","ink","item","pony"]}]}`
}

test "every kind of move is saved" {
  set_time_limit(120s)
  (control, left) = each(
    ("ITEM", "EXTRA WOLF ITEM -"),
    ("WOLF", "EXTRA - - -"),
    ("Lot 1: EXTRA", "- WOLF - -"),
    ("Dowse for a hint", "EXTRA - - -"),
    ("Start over", "EXTRA - - -"),
  )
  tab = open_tab("/")
  choose(tab, "WOLF")
  tab.click(control)
  tab.reload()
  expect houses(tab) == left
}

test "a street that's only been opened is the one that a reload comes back to" {
  tab = open_tab("/")
  go_to_street(tab, 5, listed_as: "The Poddle, still buried")
  tab.reload()
  expect houses(tab) == "TUNDRA - - - -"
}

test "two tabs on different streets keep each other's houses and wins" {
  first = open_tab("/")
  second = open_tab("/")
  go_to_street(second, 2, listed_as: "The Fleet, still buried")
  for (one, other) in [("INK", "TACO"), ("ITEM", "VETO"), ("PONY", "YARN")] {
    choose(first, one)
    choose(second, other)
  }

  first.reload()
  expect houses(first) == "MODEL TACO VETO YARN"
  expect tally(first) == ["2 of 100 flowing", "1 at full depth"]
  first.click("Close")
  go_to_street(first, 1, listed_as: "The Walbrook, at its deepest")
  expect houses(first) == "EXTRA INK ITEM PONY"
}

test "a tab that was left open doesn't knock down what another has built on its street" {
  idle = open_tab("/")
  busy = open_tab("/")
  choose(busy, "INK ITEM")
  idle.click("Lot 4: empty")
  busy.reload()
  expect houses(busy) == "EXTRA INK ITEM -"
}

test "moves that are shared out between two tabs build what they would in one" {
  set_time_limit(120s)
  var dice = random.new(u64(each(1..=2)))
  alone = open_tab("/", browser: "another")
  pair = [open_tab("/"), open_tab("/")]
  for tab in [alone, pair[0], pair[1]] { tab.set_reduced_motion(true) }

  // The marked lot and the hint belong to one tab, so each move picks its own.
  for _ in 0..12 {
    lot = css("#lot-{dice.below(4)}")
    controls: List<Text> = match if alone.count(css(".ending")) == 1 { 0 } else { dice.below(8) } {
      0 => [lot]
      1 => ["Start over"]
      2 | 3 => ["Dowse for a hint", "Build it for me"]
      else => [lot, css(".tile:nth-child({dice.between(1, 5)})")]
    }

    for tab in [alone, pair[dice.below(2)]] {
      for control in controls { tab.press_in(control, "enter") }
    }

    built = houses(alone)
    for tab in pair { expect houses(tab) == built }
  }
}

// A tab that's frozen, or in the back/forward cache, doesn't hear of other tabs' saves.
test "a tab that missed another's moves catches up, whatever is chosen in it" {
  set_time_limit(120s)
  tab = open_tab("/")
  save = save_of([saved_street(1, "extra ink item -", :buried)])
  tab.store(:local, "progress", save, is_heard: false)
  tab.click(each("WOLF", "Lot 2: empty", "Dowse for a hint", "Start over"))
  expect houses(tab) == "EXTRA INK ITEM -" and tab.is_visible("Dowse for a hint")
  expect tab.stored(:local, "progress") == save
}

test "a tab that missed moves on another street goes on with its own, and can visit that one" {
  tab = open_tab("/")
  save = save_of([saved_street(2, "model taco - -", :buried)])
  tab.store(:local, "progress", save, is_heard: false)
  choose(tab, "INK")
  expect houses(tab) == "EXTRA INK - -"

  tab.store(:local, "progress", save.replace("taco", "yarn"), is_heard: false)
  go_to_street(tab, 2, listed_as: "The Fleet, still buried")
  tab.reload()
  expect houses(tab) == "MODEL YARN - -"
}

test "on a jumbled street, choosing a hint's word does just what the button does" {
  set_time_limit(120s)
  var dice = random.new(u64(each(1..=5)))
  drawn = dice.between(1, levels.count)
  puzzle = levels.puzzle_for(drawn)

  // Shuffling a complete street makes it likely that the hint's word is built already.
  var lots = puzzle.solutions[0].map(word => some(word))
  dice.shuffle(edit lots)
  var save = Progress()
  save.record(drawn, lots, :buried)
  given = dowse(save.street(drawn)) else panic("the shuffle broke the river")

  var results = List<(Text, Text, Text?)>()
  for control in [given.house.upper_ascii(), "Build it for me"] {
    tab = open_save(json.encode(save), browser: control)
    tab.click("Dowse for a hint")
    tab.click(control)
    results.push((houses(tab), tab.screen(), tab.stored(:local, "progress")))
  }

  expect results[0] == results[1]
}

test "a hint lasts until another tab changes its street" {
  first = open_tab("/")
  second = open_tab("/")
  first.click("Dowse for a hint")
  go_to_street(second, 2, listed_as: "The Fleet, still buried")
  choose(second, "TACO")
  expect first.is_visible("Build it for me") and houses(first) == "EXTRA - - -"

  go_to_street(second, 1, listed_as: "The Walbrook, still buried")
  choose(second, "WOLF")
  expect first.is_visible("Dowse for a hint")
  expect message(first) == "This street was changed in another tab."
}

test "a save that's past reading is set aside, and not just written over" {
  save = "street 23: deepest"
  tab = open_tab("/")
  tab.store(:local, "progress", save)
  tab.reload()
  choose(tab, "INK")
  expect tab.stored(:local, "progress.unread") == save
}

test "a save that can't be read starts the game afresh" {
  tab = open_tab("/")
  tab.store(:local, "progress", each("nonsense", `{"current": 101}`, `{"current": 0}`))
  tab.reload()
  expect houses(tab) == "EXTRA - - -"
}

test "a save whose current street is 101 keeps its star, before and after the next move" {
  save = `{"current":101,"visits":[[23,{"lots":["idol",null,"easel"],"best":"deepest"}]]}`
  tab = open_tab("/")
  tab.store(:local, "progress", save)
  tab.reload()
  expect tally(tab) == ["1 of 100 flowing", "1 at full depth"]
  tab.press("escape")
  choose(tab, "INK")
  expect tab.stored(:local, "progress.replaced") == save

  tab.reload()
  expect houses(tab) == "EXTRA INK - -"
  go_to_street(tab, 23, listed_as: "Tanner’s Creek, at its deepest")
  expect houses(tab) == "IDOL - EASEL - - - -"
}

test "a street whose saved houses can't be read starts afresh, and keeps its star" {
  tab = open_tab("/")
  tab.store(:local, "progress", `{"current":23,"visits":[[23,{"lots":7,"best":"deepest"}],[2,{"lo`)
  tab.reload()
  expect houses(tab) == "IDOL - - - - - -"
  tab.click("Rivers")
  expect tab.is_visible("Street 23, Tanner’s Creek, at its deepest")
}

test "the game goes on when nothing can be saved" {
  tab = open_tab("/")
  tab.set_storage_full(true)
  choose(tab, "INK ITEM PONY")
  tab.click("Next street")
  expect houses(tab) == "MODEL - - -"
}

test "houses and stars that couldn't be saved are still there when the tab is shown again" {
  tab = open_tab("/")
  choose(tab, "INK")
  tab.set_storage_full(true)
  choose(tab, "ITEM PONY")
  tab.hide()
  tab.show()
  expect houses(tab) == "EXTRA INK ITEM PONY"
  tab.click("Rivers")
  expect tab.is_visible("Street 1, The Walbrook, at its deepest")
}

test "a tab whose save failed saves again once there's room, and keeps another tab's houses" {
  set_time_limit(120s)
  first = open_tab("/")
  first.set_storage_full(true)
  choose(first, "INK")
  first.set_storage_full(false)
  second = open_tab("/")
  go_to_street(second, 3)
  choose(second, "AMBER")
  second.close()

  choose(first, "ITEM PONY")
  first.click("Next street")
  choose(first, "TACO VETO TALENT")
  first.reload()
  expect houses(first) == "MODEL TACO VETO TALENT"
  expect tally(first) == ["2 of 100 flowing", "2 at full depth"]
  first.click("Close")
  go_to_street(first, 3)
  expect houses(first) == "PASTE AMBER - -"
}

test "saved houses stand over unsaved ones, whose star and river are kept" {
  set_time_limit(120s)
  first = open_tab("/")
  second = open_tab("/")
  first.set_storage_full(true)
  choose(first, "INK ITEM PONY")
  first.set_storage_full(false)
  choose(second, "PONY")
  expect houses(first) == "EXTRA PONY - -" and houses(second) == "EXTRA PONY - -"
  expect first.is_disabled("Undo")

  first.click("Lot 3: empty")
  choose(first, "WOLF")
  first.reload()
  expect houses(first) == "EXTRA PONY WOLF -"
  expect read_notebook(first, part: ".river b") == ["EXTRA INK ITEM PONY"]
  first.click("Rivers")
  expect first.is_visible("Street 1, The Walbrook, at its deepest")
}

test "a move that only brings a sleeping tab up to date still saves its star and its river" {
  set_time_limit(120s)
  tab = open_tab("/")
  tab.set_storage_full(true)
  choose(tab, "INK ITEM PONY")
  tab.set_storage_full(false)
  save = save_of([saved_street(1, "extra pony - -", :buried)], current: 1)
  notebooks = `{"pairs":[{"street":1,"pair":["extra","pony"]}],"rivers":[]}`
  tab.store(:local, "notebooks", notebooks, is_heard: false)
  tab.store(:local, "progress", save, is_heard: false)
  tab.click(each("Lot 1: EXTRA", "Undo"))
  expect houses(tab) == "EXTRA PONY - -"
  expect tab.stored(:local, "progress") == save.replace("buried", "deepest")
  tab.reload()
  expect read_notebook(tab, part: ".river b") == ["EXTRA INK ITEM PONY"]
}

test "a street that won its star before the game knew VERGED keeps its houses and the star" {
  save = `{"current":23,"visits":[[23,`
    + `{"lots":["edge","dent","easel","verge","niece","dingo","ring"],"best":"deepest"}]]}`
  tab = open_tab("/")
  tab.store(:local, "progress", save)
  tab.reload()
  expect houses(tab) == "EDGE DENT EASEL VERGE NIECE DINGO RING"
  expect tab.is_visible("Tanner’s Creek reaches the harbor!")
  expect tab.texts(css(".depth")) == ["Your river is 33 letters deep. This tray hides one of 34."]

  // A visit saves the street again, and so does starting over.
  go_to_street(tab, 23, listed_as: "Tanner’s Creek, at its deepest")
  tab.click("Dig deeper")
  expect houses(tab) == "IDOL - - - - - -"
  tab.reload()
  expect tally(tab) == ["1 of 100 flowing", "1 at full depth"]
  expect tab.is_visible("Street 23, Tanner’s Creek, at its deepest")
}

test "houses that a newly learned word completes keep the star that they're shown to win" {
  set_time_limit(120s)
  record = saved_street(13, "gate domino usher editor rental king", :buried)
  tab = open_save(save_of([record], current: 13))
  expect tab.texts(css(".depth")) == ["Your river is 33 letters deep. None in this tray is deeper."]
  tab.click(each("Next street", "Build it again"))
  tab.reload()
  tab.click("Rivers")
  expect tab.is_visible("Street 13, Abbot’s Rill, at its deepest")
}

test "a street that comes from a save has the better of its saved result and the one it shows" {
  set_time_limit(120s)
  streets: List<Text> = ["extra ink - -", "wolf ink item pony", "extra ink item pony"]
  is_from_another_tab = each(false, true)
  tab = open_tab("/")
  for shown, words in streets {
    for recorded, best in Standing.all {
      save = save_of([saved_street(1, words, best)], current: 1)
      tab.store(:local, "progress", save, is_heard: is_from_another_tab)
      if not is_from_another_tab { tab.reload() }
      better = Standing.all[max(shown, recorded)]
      expect tab.stored(:local, "progress") == save_of([saved_street(1, words, better)], current: 1)
    }
  }
}
