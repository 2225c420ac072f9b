import ./puzzle { Puzzle }
import ./street { Street }

// Its deepest street is EXTRA INSECT ROPE ARCH, which hides TRAINS, TROPE and PEAR.
pub fn sample_puzzle() -> Puzzle {
  tray: List<Text> = ["extra", "insect", "rope", "arch", "opera", "fox"]
  Puzzle.of(tray, [:anything, :length(5), :anything]) else panic("it has a complete street")
}

// Builds a street of the sample puzzle from its words, with a dash for an empty lot.
pub fn street_of(words: Str) -> Street {
  Street.restored(sample_puzzle(), words.words().list().map(word => some(Text(word))))
}

pub fn spelled(street: Street) -> Text { street.lots.map(house => house else "-").join(" ") }
