// What's saved, and what comes back from an older or a damaged save.
import test_tabs { css, open_tab }
import ./helpers { choose, go_to_street, houses, open_save, save_of, saved_street, tally }

with test_tabs

test "a reload comes back to the same street, as it was left" {
  tab = open_tab("/")
  choose(tab, "INK ITEM PONY")
  tab.click("Next street")
  tab.click("Lot 3: empty")
  choose(tab, "VETO")
  tab.reload()
  expect houses(tab) == "MODEL - VETO -"
}

// This is literal text, since it's what players have stored.
test "a save and its notebooks are written in the form that they've always had" {
  tab = open_tab("/")
  choose(tab, "INK ITEM PONY")
  tab.click("Next street")
  expect tab.stored(:local, "progress")
    == `{"current":2,"visits":[[1,{"lots":["extra","ink","item","pony"],"best":"deepest"}],`
      + `[2,{"lots":["model",null,null,null],"best":"buried"}]]}`
  expect tab.stored(:local, "notebooks")
    == `{"pairs":[{"street":1,"pair":["extra","ink"]},{"street":1,"pair":["ink","item"]},`
      + `{"street":1,"pair":["item","pony"]}],`
      + `"rivers":[{"street":1,"river":["extra","ink","item","pony"]}]}`
}

test "every kind of move is saved" {
  set_time_limit(120s)
  (control, left) = each(
    ("ITEM", "EXTRA WOLF ITEM -"),
    ("WOLF", "EXTRA - - -"),
    ("Lot 1: EXTRA", "- WOLF - -"),
    ("Dowse for a hint", "EXTRA - - -"),
    ("Start over", "EXTRA - - -"),
  )
  tab = open_tab("/")
  choose(tab, "WOLF")
  tab.click(control)
  tab.reload()
  expect houses(tab) == left
}

test "a street that's only been opened is the one that a reload comes back to" {
  tab = open_tab("/")
  go_to_street(tab, 5, listed_as: "The Poddle, still buried")
  tab.reload()
  expect houses(tab) == "TUNDRA - - - -"
}

test "a save that's past reading is set aside, and not just written over" {
  save = "street 23: deepest"
  tab = open_tab("/")
  tab.store(:local, "progress", save)
  tab.reload()
  choose(tab, "INK")
  expect tab.stored(:local, "progress.unread") == save
}

test "a save that can't be read starts the game afresh" {
  tab = open_tab("/")
  tab.store(:local, "progress", each("nonsense", `{"current": 101}`, `{"current": 0}`))
  tab.reload()
  expect houses(tab) == "EXTRA - - -"
}

test "a save whose current street is 101 keeps its star, before and after the next move" {
  save = `{"current":101,"visits":[[23,{"lots":["idol",null,"easel"],"best":"deepest"}]]}`
  tab = open_tab("/")
  tab.store(:local, "progress", save)
  tab.reload()
  expect tally(tab) == ["1 of 100 flowing", "1 at full depth"]
  tab.press("escape")
  choose(tab, "INK")
  expect tab.stored(:local, "progress.replaced") == save

  tab.reload()
  expect houses(tab) == "EXTRA INK - -"
  go_to_street(tab, 23, listed_as: "Tanner’s Creek, at its deepest")
  expect houses(tab) == "IDOL - EASEL - - - -"
}

test "a street whose saved houses can't be read starts afresh, and keeps its star" {
  tab = open_tab("/")
  tab.store(:local, "progress", `{"current":23,"visits":[[23,{"lots":7,"best":"deepest"}],[2,{"lo`)
  tab.reload()
  expect houses(tab) == "IDOL - - - - - -"
  tab.click("Rivers")
  expect tab.is_visible("Street 23, Tanner’s Creek, at its deepest")
}

test "a street that won its star before the game knew VERGED keeps its houses and the star" {
  save = `{"current":23,"visits":[[23,`
    + `{"lots":["edge","dent","easel","verge","niece","dingo","ring"],"best":"deepest"}]]}`
  tab = open_tab("/")
  tab.store(:local, "progress", save)
  tab.reload()
  expect houses(tab) == "EDGE DENT EASEL VERGE NIECE DINGO RING"
  expect tab.is_visible("Tanner’s Creek reaches the harbor!")
  expect tab.texts(css(".depth")) == ["Your river is 33 letters deep. This tray hides one of 34."]

  // A visit saves the street again, and so does starting over.
  go_to_street(tab, 23, listed_as: "Tanner’s Creek, at its deepest")
  tab.click("Dig deeper")
  expect houses(tab) == "IDOL - - - - - -"
  tab.reload()
  expect tally(tab) == ["1 of 100 flowing", "1 at full depth"]
  expect tab.is_visible("Street 23, Tanner’s Creek, at its deepest")
}

test "houses that a newly learned word completes keep the star that they're shown to win" {
  set_time_limit(120s)
  record = saved_street(13, "gate domino usher editor rental king", :buried)
  tab = open_save(save_of([record], current: 13))
  expect tab.texts(css(".depth")) == ["Your river is 33 letters deep. None in this tray is deeper."]
  tab.click(each("Next street", "Build it again"))
  tab.reload()
  tab.click("Rivers")
  expect tab.is_visible("Street 13, Abbot’s Rill, at its deepest")
}

test "a street that comes from a save has the better of its saved result and the one it shows" {
  set_time_limit(120s)
  streets: List<Text> = ["extra ink - -", "wolf ink item pony", "extra ink item pony"]
  is_from_another_tab = each(false, true)
  tab = open_tab("/")
  for shown, words in streets {
    for recorded, best in Standing.all {
      save = save_of([saved_street(1, words, best)], current: 1)
      tab.store(:local, "progress", save, is_heard: is_from_another_tab)
      if not is_from_another_tab { tab.reload() }
      better = Standing.all[max(shown, recorded)]
      expect tab.stored(:local, "progress") == save_of([saved_street(1, words, better)], current: 1)
    }
  }
}
