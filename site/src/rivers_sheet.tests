import test_tabs { css, open_tab }
import ./helpers { choose, go_to_street, houses, save_of, saved_street, tally }

with test_tabs

test "any street can be visited, and each is kept as it was left" {
  tab = open_tab("/")
  choose(tab, "INK")
  expect tally(tab) == ["0 of 100 flowing", "0 at full depth"]
  expect tab.count(css(".entry")) == 100
  tab.click("Street 5, The Poddle, still buried")
  expect houses(tab) == "TUNDRA - - - -"
  go_to_street(tab, 1, listed_as: "The Walbrook, still buried")
  expect houses(tab) == "EXTRA INK - -"
}

test "a river keeps its best standing when its street is taken down" {
  tab = open_tab("/")
  choose(tab, "INK ITEM PONY")
  tab.click("Next street")
  choose(tab, "TACO VETO YARN")
  tab.click("Dig deeper")
  tab.reload()
  expect tally(tab) == ["2 of 100 flowing", "1 at full depth"]
  expect tab.is_visible("Street 1, The Walbrook, at its deepest")
  expect tab.is_visible("Street 2, The Fleet, flowing")
  expect tab.name_of(css(".entry[aria-current=true]")) == "Street 2, The Fleet, flowing"

  // Each wears the icon that the tally has for its standing, and a buried river has none.
  star = tab.attribute(css(".tally .deepest path"), "d")
  droplet = tab.attribute(css(".tally .flowing path"), "d")
  expect star != droplet and tab.count(css(".entry svg")) == 2
  expect tab.attribute(css(".entry.deepest path"), "d") == star
  expect tab.attribute(css(".entry.flowing path"), "d") == droplet
}

test "a saved street that the game doesn't have isn't counted" {
  visits = [0, 1, 100, 101].map(number => saved_street(number, "", :deepest))
  tab = open_tab("/")
  tab.store(:local, "progress", save_of(visits))
  expect tally(tab) == ["2 of 100 flowing", "2 at full depth"]
}

test "the last street can be finished, and has no next" {
  tab = open_tab("/")
  go_to_street(tab, 100, listed_as: "Tanner’s Burn, still buried")
  for _ in 1..tab.count(css(".lot")) {
    tab.click("Dowse for a hint")
    tab.click("Build it for me")
  }

  expect tab.is_visible("Tanner’s Burn reaches the harbor!")
  expect tab.texts(css(".workbench button")) == ["Undo", "Build it again"]
  expect tab.is_focused("Build it again")
}
