// What two neighbors would do for the cellars of a street, wherever they stood.
import ./puzzle { Puzzle }
import ./wall { Demand, hidden_word }

// Two words on neighboring lots: the left one, and then the right.
pub type Pair = (Text, Text)

// A hidden word, and the demands that would credit it.
pub data Credit { word: Text, demands: List<Demand> }

// Returns each pair of two different words once, in alphabetical order.
pub fn pairs_of(tray: [Text]) -> List<Pair> {
  claim every pair: Pair {
    result.has(pair) == (tray.has(pair.0) and tray.has(pair.1) and pair.0 != pair.1)
  }

  claim is_alphabetical(result)

  pairs = tray.flat_map(left => tray.filter(right => right != left).map(right => (left, right)))
  Set.of(pairs).keys().sorted()
}

// They're in order by left word and then right, and none is there twice.
pub spec fn is_alphabetical(pairs: [Pair]) -> Bool {
  every later in 0..pairs.size {
    every earlier in 0..later { pairs[earlier] < pairs[later] }
  }
}

pub fn credited_word(pair: Pair, demand: Demand) -> Text? {
  hidden_word(pair.0, pair.1, demand)?.word
}

pub fn is_join(pair: Pair, demands: [Demand]) -> Bool {
  claim result == (any demand in demands { hidden_word(pair.0, pair.1, demand) is not none })

  demands.any(demand => credited_word(pair, demand) is not none)
}

pub fn joins_of(puzzle: Puzzle) -> List<Pair> {
  claim every pair: Pair {
    result.has(pair) == (pairs_of(puzzle.tray).has(pair) and is_join(pair, puzzle.demands))
  }

  claim is_alphabetical(result)

  pairs_of(puzzle.tray).filter(pair => is_join(pair, puzzle.demands))
}

// Takes the demands from the spring, once each, and names each word once.
pub fn credits(pair: Pair, demands: [Demand]) -> List<Credit> {
  // A word is listed with just the demands that would credit it, and none is left out.
  claim every credit in result {
    not credit.demands.is_empty() and every demand: Demand {
      credit.demands.has(demand)
        == (demands.has(demand) and credited_word(pair, demand) == credit.word)
    }
  }

  claim every demand in demands {
    if credited_word(pair, demand) is some(word) {
      any credit in result { credit.word == word }
    }
  }

  kinds = once_each(demands)
  words = once_each(kinds.filter_map(demand => credited_word(pair, demand)))
  prove every demand in kinds {
    if credited_word(pair, demand) is some(word) { words.has(word) }
  }

  words.map(word => Credit { word, demands: demands_crediting(word, pair, kinds) })
}

fn demands_crediting(word: Text, pair: Pair, demands: [Demand]) -> List<Demand> {
  claim every demand: Demand {
    result.has(demand) == (demands.has(demand) and credited_word(pair, demand) == word)
  }

  demands.filter(demand => credited_word(pair, demand) == word)
}

// Keeps the first of each, in their order.
fn once_each<T: Key + Copy>(items: [T]) -> List<T> {
  claim every item: T { result.has(item) == items.has(item) }

  Set.of(items).keys()
}
