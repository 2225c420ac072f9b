// What the game says about each move. It's also how someone who can't see the picture follows it.
import ./dowsing { Hint }
import ./notebook { Notebook }
import ./street { Street }
import ./wall { Demand, hidden_word }

pub const opening =
  "Choose words to build as houses. Hide a word across every wall, " + "as RAIN hides in EXTRA INK."

pub const crowded = "Every lot is taken. Choose a house to take it down."

pub const changed_elsewhere = "This street was changed in another tab."

// Describes the walls that the house on this lot shares.
pub fn built(street: Street, lot: Int) -> Text {
  sentences = [lot - 1, lot].filter_map(cellar => shared_wall(street, cellar))
  if sentences.is_empty() { "That house needs a neighbor." } else { sentences.join(" ") }
}

pub fn cleared(lot: Int) -> Text { "Choose a word for lot {lot + 1}." }

pub fn dowsed(hint: Hint) -> Text {
  "The dowsing rod dips. The right word on lot {hint.lot + 1} would help to hide "
    + "{hint.hidden.upper_ascii()}."
}

pub fn rivers_found(notebook: Notebook) -> Text {
  "Rivers found: {notebook.rivers.size} of {notebook.puzzle.solutions.size}"
}

fn shared_wall(street: Street, cellar: Int) -> Text? {
  demand = try street.puzzle.demands.get(cellar)
  verdict(try street.lots[cellar], try street.lots[cellar + 1], demand)
}

fn verdict(left: Str, right: Str, demand: Demand) -> Text {
  pair = "{left} {right}".upper_ascii()
  if hidden_word(left, right, demand) is some(hidden) {
    "{hidden.word.upper_ascii()} runs through {pair}."
  } else if hidden_word(left, right, :anything) is some(refused) {
    "{refused.word.upper_ascii()} hides in {pair}, but that cellar wants {wanted(demand)}."
  } else {
    "The river finds no word across {pair}."
  }
}

// Says what the picture shows of a cellar.
pub fn cellar(street: Street, at: Int) -> Text {
  state = shared_wall(street, at) else "It’s dry."
  "The cellar between lots {at + 1} and {at + 2} wants {wanted(street.puzzle.demands[at])}. {state}"
}

fn wanted(demand: Demand) -> Text {
  if demand == :watery { "a watery word" } else { demand.label() }
}

expect verdict("extra", "ink", :length(6))
  == "TRAIN hides in EXTRA INK, but that cellar wants 6 letters."
