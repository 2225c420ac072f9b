import test_tabs { BrowserTab, css, open_tab }
import ./helpers { choose, houses, pair_list, street_of }

test "a mark goes by the noted pairs on both sides of the lot" {
  (built, word, lot, noted, shown) = each(
    ("extra - rope -", "insect", 1, "extra insect, insect rope", "floods"),
    ("extra - rope -", "insect", 1, "extra insect", "none"),
    ("extra - rope -", "insect", 1, "insect extra, insect rope", "none"),
    ("extra - fox -", "insect", 1, "extra insect", "none"),
    ("extra - fox -", "insect", 1, "insect fox", "dry"),
    ("fox - rope -", "insect", 1, "fox insect, insect rope", "dry"),
    ("- insect - -", "extra", 0, "extra insect", "floods"),
    ("- - rope -", "arch", 3, "rope arch", "floods"),
    ("extra - - -", "insect", 2, "extra insect", "none"),
    ("extra - - insect", "insect", 1, "extra insect", "none"),
  )
  expect (word_mark(street_of(built), pair_list(noted), word, lot)?.name else "none") == shown
}

// Reads the marked words as a screen reader would, and checks that each is written the same way.
fn marked_words(tab: BrowserTab) -> List<Text> {
  var names = List<Text>()
  for at, written in tab.texts(css(".tile")) {
    name = tab.name_of(css(".tile:nth-child({at + 1})"))
    expect name.replace(",", "") == written
    if name.has(',') { names.push(name) }
  }

  names
}

test "words that were tried are marked, keep their places and can be built" with test_tabs {
  set_time_limit(120s)
  tab = open_tab("/")
  tab.set_reduced_motion(true)
  places = tab.bounding_boxes(css(".tile"))
  expect marked_words(tab).is_empty()
  choose(tab, "PONY PONY INK INK")
  expect marked_words(tab) == ["INK, floods", "PONY, dry"]
  tab.click("Start over")
  tab.reload()
  expect marked_words(tab) == ["INK, floods", "PONY, dry"]
  expect tab.bounding_boxes(css(".tile")) == places
  tab.click("PONY, dry")
  expect houses(tab) == "EXTRA PONY - -"
}

test "the marks follow the marked lot, and tell nothing of an untried pair" with test_tabs {
  set_time_limit(120s)
  tab = open_tab("/")
  choose(tab, "ITEM PONY INK")
  tab.drag("Lot 4: INK", "Lot 2: ITEM")
  expect marked_words(tab).is_empty()
  tab.click("Lot 2: INK")
  expect marked_words(tab) == ["INK, dry"]
  tab.click("Lot 3: PONY")
  expect marked_words(tab) == ["PONY, dry"]
  tab.click(each("Lot 2: empty", "Dowse for a hint"))
  expect marked_words(tab) == ["INK, floods"]
}
