// What the player has found on one street, judged by the words that the game knows today.
import ./pairs { Pair, is_alphabetical, is_join, pairs_of }
import ./puzzle { Puzzle, Row, is_solution }

pub type Notebook {
  pub readonly puzzle: Puzzle,
  pub readonly pairs: List<Pair>,
  // These are in the order of the puzzle's solutions: deepest first, and then alphabetical.
  pub readonly rivers: List<Row>,
}
  claim is_alphabetical(@pairs)
  claim every row in @rivers { is_solution(row, @puzzle.tray, @puzzle.demands) }
  // A river gives away no pair that isn't noted.
  claim every row in @rivers {
    every at in 1..row.size { @pairs.has((row[at - 1], row[at])) }
  }

// Makes a notebook of saved entries, some of which may be bad.
pub fn Notebook.of(puzzle: Puzzle, saved_pairs: [Pair], saved_rivers: [Row]) -> Notebook {
  claim identical(result.puzzle, puzzle)
  claim every row: Row {
    result.rivers.has(row)
      == (saved_rivers.has(row) and is_solution(row, puzzle.tray, puzzle.demands))
  }

  claim every pair: Pair {
    is_sound = puzzle.tray.has(pair.0) and puzzle.tray.has(pair.1) and pair.0 != pair.1
    has_stood = saved_pairs.has(pair) or any row in result.rivers { stands_in(pair, row) }
    result.pairs.has(pair) == (is_sound and has_stood)
  }

  rivers = puzzle.solutions.filter(row => saved_rivers.has(row))
  noted = pairs_of(puzzle.tray).filter(pair => {
    saved_pairs.has(pair) or rivers.any(row => stands_in(pair, row))
  })

  Notebook { puzzle, pairs: noted, rivers }
}

pub fn stands_in(pair: Pair, row: [Text]) -> Bool {
  any at in 1..row.size { row[at - 1] == pair.0 and row[at] == pair.1 }
}

pub fn Notebook.joins(self) -> List<Pair> {
  claim is_alphabetical(result)
  claim every pair: Pair {
    result.has(pair) == (@pairs.has(pair) and is_join(pair, @puzzle.demands))
  }

  @pairs.filter(pair => is_join(pair, @puzzle.demands))
}

pub fn Notebook.dead_ends(self) -> List<Pair> {
  claim is_alphabetical(result)
  claim every pair: Pair {
    result.has(pair) == (@pairs.has(pair) and not @joins().has(pair))
  }

  @pairs.filter(pair => not is_join(pair, @puzzle.demands))
}
