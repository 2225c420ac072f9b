// What the browser remembers of every street's notebook. It's saved apart from the houses and the
// results, so that damage to it can't cost those.
import json { Json }
import ./notebook { Notebook }
import ./pairs { Pair }
import ./puzzle { Puzzle, Row, is_solution }
import ./street { Street }

// Each entry names its street, so that it can be read even if the text around it can't. It has only
// houses, since what hides in them may change.
pub data PairEntry { street: Int, pair: Pair }
pub data RiverEntry { street: Int, river: Row }

pub type Notes { pub readonly pairs: Set<PairEntry>, pub readonly rivers: Set<RiverEntry> }
  // No method takes an entry away. One that looks bad may be from a version that knows more words.
  claim every method {
    (every entry in old @pairs { @pairs.has(entry) })
      and (every entry in old @rivers { @rivers.has(entry) })
  }

pub PairEntry is Json
pub RiverEntry is Json
pub Notes is Json

pub fn Notes.new(pairs: [PairEntry] = [], rivers: [RiverEntry] = []) -> Notes {
  Notes { pairs: Set.of(pairs), rivers: Set.of(rivers) }
}

// Adds what's built on a street, and nothing else.
pub fn Notes.note(edit self, number: Int, street: Street) {
  claim every entry: PairEntry {
    @pairs.has(entry)
      == ((old @pairs).has(entry) or (entry.street == number and stands_on(entry.pair, street)))
  }

  claim every entry: RiverEntry {
    @rivers.has(entry)
      == ((old @rivers).has(entry) or (entry.street == number and completes(entry.river, street)))
  }

  @pairs.extend(built_pairs(street).map(pair => PairEntry { street: number, pair }))
  if built_river(street) is some(river) { @rivers.add(RiverEntry { street: number, river }) }
}

pub fn Notes.has_noted(self, number: Int, street: Street) -> Bool {
  claim result
    == ((every pair: Pair {
      if stands_on(pair, street) { @pairs.has(PairEntry { street: number, pair }) }
    })
      and (every river: Row {
        if completes(river, street) { @rivers.has(RiverEntry { street: number, river }) }
      }))

  if built_river(street) is some(river) and not @rivers.has(RiverEntry { street: number, river }) {
    return false
  }

  built_pairs(street).all(pair => @pairs.has(PairEntry { street: number, pair }))
}

pub fn Notes.notebook(self, number: Int, puzzle: Puzzle) -> Notebook {
  claim identical(result.puzzle, puzzle)
  claim every river: Row {
    result.rivers.has(river)
      == (@rivers.has(RiverEntry { street: number, river })
        and is_solution(river, puzzle.tray, puzzle.demands))
  }

  claim every pair: Pair {
    is_sound = puzzle.tray.has(pair.0) and puzzle.tray.has(pair.1) and pair.0 != pair.1
    is_in_river = any row in result.rivers { notebook.stands_in(pair, row) }
    result.pairs.has(pair)
      == (is_sound and (@pairs.has(PairEntry { street: number, pair }) or is_in_river))
  }

  Notebook.of(
    puzzle,
    @pairs.filter(entry => entry.street == number).map(entry => entry.pair),
    @rivers.filter(entry => entry.street == number).map(entry => entry.river),
  )
}

// Adds a tab's unsaved notes to the save that's there now. Notes are only added to, so it doesn't
// matter which save they were made from.
pub fn merge_notes(ours: Notes, _base: Notes?, saved: Notes) -> Notes {
  claim every entry: PairEntry {
    result.pairs.has(entry) == (ours.pairs.has(entry) or saved.pairs.has(entry))
  }

  claim every entry: RiverEntry {
    result.rivers.has(entry) == (ours.rivers.has(entry) or saved.rivers.has(entry))
  }

  Notes(
    pairs: saved.pairs.keys() + ours.pairs.keys(),
    rivers: saved.rivers.keys() + ours.rivers.keys(),
  )
}

spec fn stands_on(pair: Pair, street: Street) -> Bool {
  any cellar in 0..street.puzzle.demands.size {
    street.lots[cellar] == pair.0 and street.lots[cellar + 1] == pair.1
  }
}

spec fn completes(row: [Text], street: Street) -> Bool {
  street.is_built_as(row) and is_solution(row, street.puzzle.tray, street.puzzle.demands)
}

fn built_pairs(street: Street) -> List<Pair> {
  claim every pair: Pair { result.has(pair) == stands_on(pair, street) }

  var found = List<Pair>()
  for cellar in 0..street.puzzle.demands.size {
    if street.lots[cellar] is some(left) and street.lots[cellar + 1] is some(right) {
      found.push((left, right))
    }
  }

  found
}

fn built_river(street: Street) -> Row? {
  claim every row: Row { (result == row) == completes(row, street) }

  street.puzzle.solutions.first_where(row => every lot, word in row { street.lots[lot] == word })
}
