import test_tabs { css, open_tab }
import ./helpers { choose, houses }

with test_tabs

test "a reload comes back to the same street, as it was left" {
  tab = open_tab("/")
  choose(tab, "INK ITEM PONY")
  tab.click("Next street")
  tab.click("Lot 3: empty")
  choose(tab, "VETO")
  tab.reload()
  expect houses(tab) == "MODEL - VETO -"
}

test "every kind of move is saved" {
  set_time_limit(120s)
  (control, left) = each(
    ("ITEM", "EXTRA WOLF ITEM -"),
    ("WOLF", "EXTRA - - -"),
    ("Lot 1: EXTRA", "- WOLF - -"),
    ("Dowse for a hint", "EXTRA - - -"),
    ("Start over", "EXTRA - - -"),
  )
  tab = open_tab("/")
  choose(tab, "WOLF")
  tab.click(control)
  tab.reload()
  expect houses(tab) == left
}

test "a street that's only been opened is the one that a reload comes back to" {
  tab = open_tab("/")
  tab.click("Rivers")
  tab.click("Street 5, The Poddle, still buried")
  tab.reload()
  expect houses(tab) == "TUNDRA - - - -"
}

test "two tabs on different streets keep each other's houses and wins" {
  first = open_tab("/")
  second = open_tab("/")
  second.click("Rivers")
  second.click("Street 2, The Fleet, still buried")
  for (one, other) in [("INK", "TACO"), ("ITEM", "VETO"), ("PONY", "YARN")] {
    choose(first, one)
    choose(second, other)
  }

  first.reload()
  expect houses(first) == "MODEL TACO VETO YARN"
  first.click("Rivers")
  expect first.texts(css(".tally span")) == ["2 of 100 flowing", "1 at full depth"]
  first.click("Street 1, The Walbrook, at its deepest")
  expect houses(first) == "EXTRA INK ITEM PONY"
}

test "a tab that was left open doesn't knock down what another has built on its street" {
  idle = open_tab("/")
  busy = open_tab("/")
  choose(busy, "INK ITEM")
  idle.click("Lot 4: empty")
  busy.reload()
  expect houses(busy) == "EXTRA INK ITEM -"
}

test "a save that's past reading is set aside, and not just written over" {
  save = "street 23: deepest"
  tab = open_tab("/")
  tab.store(:local, "progress", save)
  tab.reload()
  choose(tab, "INK")
  expect tab.stored(:local, "progress.unread") == save
}

test "a save that can't be read starts the game afresh" {
  tab = open_tab("/")
  tab.store(:local, "progress", each("nonsense", `{"current": 101}`, `{"current": 0}`))
  tab.reload()
  expect houses(tab) == "EXTRA - - -"
}

test "a save whose current street is 101 keeps its star, before and after the next move" {
  save = `{"current":101,"visits":[[23,{"lots":["idol",null,"easel"],"best":"deepest"}]]}`
  tab = open_tab("/")
  tab.store(:local, "progress", save)
  tab.reload()
  tab.click("Rivers")
  expect tab.texts(css(".tally span")) == ["1 of 100 flowing", "1 at full depth"]
  tab.press("escape")
  choose(tab, "INK")
  expect tab.stored(:local, "progress.replaced") == save

  tab.reload()
  expect houses(tab) == "EXTRA INK - -"
  tab.click("Rivers")
  tab.click("Street 23, Tanner’s Creek, at its deepest")
  expect houses(tab) == "IDOL - EASEL - - - -"
}

test "a street whose saved houses can't be read starts afresh, and keeps its star" {
  tab = open_tab("/")
  tab.store(:local, "progress", `{"current":23,"visits":[[23,{"lots":7,"best":"deepest"}],[2,{"lo`)
  tab.reload()
  expect houses(tab) == "IDOL - - - - - -"
  tab.click("Rivers")
  expect tab.is_visible("Street 23, Tanner’s Creek, at its deepest")
}

test "the game goes on when nothing can be saved" {
  tab = open_tab("/")
  tab.set_storage_full(true)
  choose(tab, "INK ITEM PONY")
  tab.click("Next street")
  expect houses(tab) == "MODEL - - -"
}

test "a street that won its star before the game knew VERGED keeps its houses and the star" {
  lots = `["edge","dent","easel","verge","niece","dingo","ring"]`
  save = `{"current":23,"visits":[[23,{"lots":` + lots + `,"best":"deepest"}]]}`
  tab = open_tab("/")
  tab.store(:local, "progress", save)
  tab.reload()
  expect houses(tab) == "EDGE DENT EASEL VERGE NIECE DINGO RING"
  expect tab.is_visible("Tanner’s Creek reaches the harbor!")
  expect tab.texts(css(".depth")) == ["Your river is 33 letters deep. This tray hides one of 34."]

  // A visit saves the street again, and so does starting over.
  tab.click("Rivers")
  tab.click("Street 23, Tanner’s Creek, at its deepest")
  tab.click("Dig deeper")
  expect houses(tab) == "IDOL - - - - - -"
  tab.reload()
  tab.click("Rivers")
  expect tab.is_visible("Street 23, Tanner’s Creek, at its deepest")
  expect tab.texts(css(".tally span")) == ["1 of 100 flowing", "1 at full depth"]
}
