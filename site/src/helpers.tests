import test_tabs { BoundingBox, BrowserTab, css, open_blank_tab, open_tab, wait }
import ./levels
import ./lexicon { word_list }
import ./pairs { Pair }
import ./progress { Standing }
import ./puzzle { Puzzle }
import ./street { Street }

// Its deepest street is EXTRA INSECT ROPE ARCH, which hides TRAINS, TROPE and PEAR.
pub fn sample_puzzle() -> Puzzle {
  tray: List<Text> = ["extra", "insect", "rope", "arch", "opera", "fox"]
  Puzzle.of(tray, [:anything, :length(5), :anything]) else panic("it has a complete street")
}

// Reads a row of words, with a dash for an empty lot.
pub fn lots_of(words: Str) -> List<Text?> {
  word_list(words).map(word => if word == "-" { none } else { some(word) })
}

// Builds a street of the sample puzzle.
pub fn street_of(words: Str) -> Street { Street.restored(sample_puzzle(), lots_of(words)) }

pub fn spelled(street: Street) -> Text { street.lots.map(house => house else "-").join(" ") }

// Reads a list such as "extra ink, ink item".
pub fn pair_list(text: Str) -> List<Pair> {
  words = word_list(text.replace(",", ""))
  List.filled_by(words.size / 2, at => (words[2 * at], words[2 * at + 1]))
}

// Opens the page on a touch screen.
pub fn open_phone(width: Int = 390, height: Int = 844, is_animated: Bool = false) -> BrowserTab {
  tab = open_blank_tab()
  tab.add_touch_screen()
  tab.set_reduced_motion(not is_animated)
  tab.resize(width, height)
  tab.visit("/")
  tab
}

pub fn open_tablet() -> BrowserTab { open_phone(width: 1280, height: 800, is_animated: true) }

// Spells a street's record in a save. It does so by hand, so as not to follow a change in the game.
pub fn saved_street(number: Int, words: Str, best: Standing) -> Text {
  lots = lots_of(words).map(house => house.map(word => `"` + word + `"`) else "null")
  "[{number}," + `{"lots":[` + lots.join(",") + `],"best":"` + best.name + `"}]`
}

// The game always writes a current street. So a save that has none shows if it was written again.
pub fn save_of(streets: [Text], current: Int? = none) -> Text {
  opening = current.map(number => `"current":` + "{number},") else ""
  `{` + opening + `"visits":[` + streets.join(",") + `]}`
}

pub fn open_save(save: Str, notebooks: Str? = none, browser: Str = "tab") -> BrowserTab {
  tab = open_blank_tab(browser: browser)
  tab.set_reduced_motion(true)
  tab.store(:local, "progress", save)
  tab.store(:local, "notebooks", notebooks)
  tab.visit("/")
  tab
}

pub fn choose(tab: BrowserTab, words: Str) {
  for word in words.words() { tab.click(css(".tile .word", text: word)) }
}

// Reads the street from its lots' labels, with a dash for an empty lot.
pub fn houses(tab: BrowserTab) -> Text {
  var words = List<Text>()
  for lot in 0..tab.count(css(".lot")) {
    label = tab.attribute(css("#lot-{lot}"), "aria-label") else panic("every lot has a label")
    words.push(label.trim_prefix("Lot {lot + 1}: ").replace("empty", "-"))
  }

  words.join(" ")
}

pub fn marked_lot(tab: BrowserTab) -> Text { tab.name_of(css(".lot[aria-current=true]")) }

// With `listed_as`, such as "The Fleet, flowing", Rivers has to give the street that name and
// result.
pub fn go_to_street(tab: BrowserTab, number: levels.Number, listed_as: Str? = none) {
  tab.click("Rivers")
  match listed_as {
    some(label) => tab.click("Street {number}, {label}")
    none => tab.click(css(".entry[aria-label^='Street {number},']"))
  }
}

// Opens a street, takes down the house that's given, and builds the words from a lot on.
pub fn street_with(number: levels.Number, lot: Int, words: Str) -> BrowserTab {
  tab = open_tab("/")
  go_to_street(tab, number, listed_as: "{levels.place(number).river}, still buried")
  tab.click(css("#lot-0"))
  if lot > 1 { tab.click("Lot {lot}: empty") }
  choose(tab, words)
  tab
}

// Opens Rivers, reads its two totals, and leaves it open.
pub fn tally(tab: BrowserTab) -> List<Text> {
  tab.click("Rivers")
  tab.texts(css(".tally span"))
}

// Two entries of street 1's notebook.
pub const extra_ink = "EXTRA INK: RAIN (watery), TRAIN (any word)"
pub const extra_wolf = "EXTRA WOLF: RAW (any word)"

// Opens the notebook, reads its headings and entries, and closes it.
pub fn read_notebook(tab: BrowserTab, part: Str = ".leaf h3, .leaf li") -> List<Text> {
  tab.click("Notebook")
  lines = tab.texts(css(part))
  tab.click("Close")
  lines
}

pub fn message(tab: BrowserTab) -> Text { tab.texts(css(".message")).join("") }

// A point, in pixels from the top left corner of a target.
pub data Spot { target: Text, x: F64, y: F64 }

pub fn spot_on(target: Str, x: F64, y: F64) -> Spot { Spot { target, x, y } }

// A point of the window, whatever is there.
pub fn spot_in_window(tab: BrowserTab, x: F64, y: F64) -> Spot {
  page = tab.bounding_box(css("html"))
  spot_on(css("html"), x - page.x, y - page.y)
}

pub fn middle_of(tab: BrowserTab, box: BoundingBox) -> Spot {
  spot_in_window(tab, box.x + box.width / 2.0, box.y + box.height / 2.0)
}

// The points that a press passes through, in pixels from where it began.
pub type Slide = List<(Int, Int)>

// Presses the mouse on a spot, slides it, and lets go.
pub fn press_mouse(tab: BrowserTab, spot: Spot, slide: Slide = []) {
  tab.point_at(spot.target, spot.x, spot.y)
  tab.pointer_down()
  for (dx, dy) in slide {
    tab.point_at(spot.target, spot.x + F64(dx), spot.y + F64(dy))
  }

  tab.pointer_up()
}

// Rests a finger on a spot, slides it, and leaves it down.
pub fn hold_finger(tab: BrowserTab, spot: Spot, rest: Duration = 0ms, slide: Slide = []) {
  tab.finger_down(spot.target, spot.x, spot.y)
  wait(rest)
  for (dx, dy) in slide {
    tab.finger_move(spot.target, spot.x + F64(dx), spot.y + F64(dy))
  }
}

// The same, and then lets go.
pub fn touch(tab: BrowserTab, spot: Spot, rest: Duration = 0ms, slide: Slide = []) {
  hold_finger(tab, spot, rest: rest, slide: slide)
  tab.finger_up()
}

pub fn runs_across(left: Str, right: Str) -> List<Text> {
  var runs = List<Text>()
  for start in 0..left.size {
    for end in 1..=right.size { runs.push(left[start..] + right[..end]) }
  }

  runs
}

pub fn runs_in_trays() -> Set<Text> {
  var runs = Set<Text>()
  for number in 1..=levels.count {
    (tray, _) = levels.layout(number)
    for left in tray {
      for right in tray.filter(other => other != left) {
        for letters in runs_across(left, right) { runs.add(letters) }
      }
    }
  }

  runs
}
