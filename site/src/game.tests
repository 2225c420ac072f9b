import test_tabs { open_tab }
import ./helpers { choose, houses }

with test_tabs

test "a reload comes back to the same street, as it was left" {
  tab = open_tab("/")
  choose(tab, "INK ITEM PONY")
  tab.click("Next street")
  tab.click("Lot 3: empty")
  choose(tab, "VETO")
  tab.reload()
  expect houses(tab) == "MODEL - VETO -"
}

test "a save that can't be read starts the game afresh" {
  tab = open_tab("/")
  tab.store(:local, "progress", each("nonsense", `{"current": 101}`, `{"current": 0}`))
  tab.reload()
  expect houses(tab) == "EXTRA - - -"
}

test "the game goes on when nothing can be saved" {
  tab = open_tab("/")
  tab.set_storage_full(true)
  choose(tab, "INK ITEM PONY")
  tab.click("Next street")
  expect houses(tab) == "MODEL - - -"
}
