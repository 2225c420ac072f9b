// A puzzle is a tray of words, and the demands of the cellars from the spring to the harbor.
import ./wall { Demand, hidden_word, length_of }

// The words of a street with no empty lots, from the spring to the harbor.
pub type Row = List<Text>

pub type Puzzle {
  pub readonly tray: List<Text>,
  pub readonly demands: List<Demand>,
  // The deepest river comes first.
  pub readonly solutions: List<Row>,
}
  // Every tray contains at least one complete street.
  claim @solutions.size >= 1 and @demands.size >= 1
  claim every row in @solutions { is_solution(row, @tray, @demands) }

// Returns none unless the tray contains a complete street.
pub fn Puzzle.of(tray: [Text], demands: [Demand]) -> Puzzle? {
  claim if result is some(puzzle) { puzzle.tray == tray and puzzle.demands == demands }

  // The search only proposes rows, so it needs no proof of its own.
  proposed = search(tray, demands).sorted_by(row => -depth(row, demands))
  solutions = proposed.filter(row => is_solution(row, tray, demands))
  if solutions.is_empty() or demands.is_empty() { return none }
  Puzzle { tray, demands, solutions }
}

pub fn Puzzle.lot_count(self) -> Int { @demands.size + 1 }

// The most hidden letters that a complete street can have.
pub fn Puzzle.greatest_depth(self) -> Int { depth(@solutions[0], @demands) }

pub fn is_solution(row: [Text], tray: [Text], demands: [Demand]) -> Bool {
  row.size == demands.size + 1
    and row.all(word => tray.has(word) and row.count(other => other == word) == 1)
    and List
      .filled_by(demands.size, at => at)
      .all(at => { hidden_word(row[at], row[at + 1], demands[at]) is not none })
}

fn depth(row: [Text], demands: [Demand]) -> Int {
  var letters = 0
  for at, demand in demands {
    letters += length_of(hidden_word(row[at], row[at + 1], demand))
  }

  letters
}

// Lengthens every unbroken row by one house for each cellar.
fn search(tray: [Text], demands: [Demand]) -> List<Row> {
  var rows: List<Row> = tray.map(word => [word])
  for demand in demands {
    followers = Map.of(tray, left => {
      (left, tray.filter(right => hidden_word(left, right, demand) is not none))
    })

    rows = rows.flat_map(row => {
      followers[row[row.size - 1]].filter(next => not row.has(next)).map(next => row + [next])
    })
  }

  rows
}
