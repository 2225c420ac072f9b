// A puzzle is a tray of words, and the demands of the cellars from the spring to the harbor.
import ./wall { Demand, Hidden, fits, hidden_word, length_of }

// The words of a street with no empty lots, from the spring to the harbor.
pub type Row = List<Text>

pub type Puzzle {
  pub readonly tray: List<Text>,
  pub readonly demands: List<Demand>,
  // The deepest river comes first.
  pub readonly solutions: List<Row>,
}
  // Every tray contains at least one complete street.
  claim @solutions.size >= 1 and @demands.size >= 1
  claim every row in @solutions { is_solution(row, @tray, @demands) }
  // No complete street is overlooked.
  claim every row: Row {
    if is_solution(row, @tray, @demands) { @solutions.has(row) }
  }
  claim every row in @solutions { is_in_order(@solutions[0], row, @demands) }

// Returns none unless the tray contains a complete street.
pub fn Puzzle.of(tray: [Text], demands: [Demand]) -> Puzzle? {
  claim if result is some(puzzle) { puzzle.tray == tray and puzzle.demands == demands }
  claim if result is none and not demands.is_empty() {
    every row: Row { not is_solution(row, tray, demands) }
  }

  solutions = deepest_first(search(tray, demands), demands)
  if solutions.is_empty() or demands.is_empty() { return none }
  Puzzle { tray, demands, solutions }
}

pub fn Puzzle.lot_count(self) -> Int { @demands.size + 1 }

// The most hidden letters that a complete street can have.
pub fn Puzzle.greatest_depth(self) -> Int {
  claim any row: Row {
    is_solution(row, @tray, @demands) and depth_of(row, @demands) == result
  }

  claim every row: Row {
    if is_solution(row, @tray, @demands) { depth_of(row, @demands) <= result }
  }

  depth(@solutions[0], @demands)
}

// A complete street has a house on every lot, and a hidden word in every cellar.
pub spec fn is_solution(row: [Text], tray: [Text], demands: [Demand]) -> Bool {
  row.size == demands.size + 1 and is_unbroken(row, tray, demands)
}

// The houses are different words of the tray, and a word that suits its cellar crosses each wall.
spec fn is_unbroken(row: [Text], tray: [Text], demands: [Demand]) -> Bool {
  1 <= row.size <= demands.size + 1
    and (every word in row { tray.has(word) })
    and (every later in 0..row.size {
      every earlier in 0..later { row[earlier] != row[later] }
    })
    and (every at in 0..row.size - 1 { can_join(row[at], row[at + 1], demands[at]) })
}

spec fn can_join(left: Str, right: Str, demand: Demand) -> Bool {
  any hidden: Hidden { fits(hidden, left, right, demand) }
}

// A street is as deep as its credited words have letters.
pub spec fn depth_of(row: [Text], demands: [Demand]) -> Int {
  range_list(0, demands.size).sum(at => credited_letters(row, demands, at))
}

spec fn credited_letters(row: [Text], demands: [Demand], at: Int) -> Int {
  if not 0 <= at < min(demands.size, row.size - 1) { return 0 }
  hidden_word(row[at], row[at + 1], demands[at])?.word.size else 0
}

pub fn depth(row: [Text], demands: [Demand]) -> Int {
  claim result == depth_of(row, demands)

  var letters = 0
  for at, demand in demands {
    invariant letters == range_list(0, at).sum(done => credited_letters(row, demands, done))

    letters += length_of(hidden_word(row[at], row[at + 1], demand))
  }

  letters
}

// The deeper street comes first, and of two as deep, the first in alphabetical order.
spec fn is_in_order(first: [Text], second: [Text], demands: [Demand]) -> Bool {
  lead = depth_of(first, demands) - depth_of(second, demands)
  lead > 0 or (lead == 0 and first <= second)
}

fn deepest_first(rows: [Row], demands: [Demand]) -> List<Row> {
  claim every row: Row { result.has(row) == rows.has(row) }
  claim every row in result { is_in_order(result[0], row, demands) }

  ranked = rows.map(row => (-depth(row, demands), row)).sorted()
  prove every pair in ranked { ranked[0] <= pair }
  ranked.map(((_, row)) => row)
}

// Lengthens every unbroken row by one house for each cellar.
fn search(tray: [Text], demands: [Demand]) -> List<Row> {
  claim lists_unbroken(result, demands.size + 1, tray, demands)

  var rows: List<Row> = tray.map(word => [word])
  for cellar in 0..demands.size {
    invariant lists_unbroken(rows, cellar + 1, tray, demands)

    followers = followers_of(tray, demands[cellar])
    longer = lengthen(rows, followers)
    prove every row in longer { row.size == cellar + 2 and is_unbroken(row, tray, demands) }

    // None is missed, since an unbroken row is still unbroken without its last house.
    prove every row: Row {
      if row.size == cellar + 2 and is_unbroken(row, tray, demands) { rows.has(row[..cellar + 1]) }
    }

    rows = longer
  }

  rows
}

// The rows are all the unbroken ones of this size, and no others.
spec fn lists_unbroken(rows: [Row], size: Int, tray: [Text], demands: [Demand]) -> Bool {
  (every row in rows { row.size == size and is_unbroken(row, tray, demands) })
    and (every row: Row {
      if row.size == size and is_unbroken(row, tray, demands) { rows.has(row) }
    })
}

// For each word of a tray, the words that may stand to its right over some cellar.
type Followers = Map<Text, List<Text>>

fn followers_of(tray: [Text], demand: Demand) -> Followers {
  claim every left in tray {
    result.get(left) is some(words) and every right: Text {
      words.has(right) == (tray.has(right) and can_join(left, right, demand))
    }
  }

  Map.of(tray, left => (left, tray.filter(right => hidden_word(left, right, demand) is not none)))
}

spec fn can_follow(row: [Text], next: Text, followers: Followers) -> Bool {
  row.size > 0
    and followers.get(row[row.size - 1]) is some(words)
    and words.has(next)
    and not row.has(next)
}

fn lengthen(rows: [Row], followers: Followers) -> List<Row> {
  claim every row: Row {
    result.has(row)
      == (row.size > 0
        and rows.has(row[..row.size - 1])
        and can_follow(row[..row.size - 1], row[row.size - 1], followers))
  }

  rows.flat_map(row => {
    followers[row[row.size - 1]].filter(next => not row.has(next)).map(next => row + [next])
  })
}
