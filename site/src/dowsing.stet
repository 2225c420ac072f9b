// The dowsing rod, which points the way to a complete street.
import ./choice
import ./puzzle { Row }
import ./river { River, a_solution_wins, only_a_solution_wins }
import ./street { Street }
import ./wall { hidden_word }

// `house` belongs on `lot`, where it helps to carry `hidden` through `cellar`.
pub data Hint { lot: Int, house: Text, cellar: Int, hidden: Text }

// Points toward the complete street that keeps the most of the player's houses. Returns none if
// that's what they've built.
pub fn dowse(street: Street) -> Hint? {
  claim never panics
  claim (result is none) == (any row in street.puzzle.solutions { street.is_built_as(row) })
  claim if result is some(hint) {
    any row in street.puzzle.solutions { is_nearest(row, street) and leads_to(row, hint, street) }
  }

  goal = try street.puzzle.solutions.min_by(row => wrong_lots(street, row).size)
  lot = try wrong_lots(street, goal).first()
  cellar = max(lot - 1, 0)
  hidden = hidden_word(goal[cellar], goal[cellar + 1], street.puzzle.demands[cellar])
    else panic("a solution has a word in every cellar")
  Hint { lot, house: goal[lot], cellar, hidden: hidden.word }
}

pub proof fn hints_end_at_the_harbor(street: Street) {
  claim (dowse(street) is none) == River.under(street).is_complete()

  if River.under(street).is_complete() { only_a_solution_wins(street) }
  if street.puzzle.solutions.first_where(row => street.is_built_as(row)) is some(built) {
    a_solution_wins(street, built)
  }
}

fn wrong_lots(street: Street, goal: Row) -> List<Int> {
  claim result.size == distance(street, goal)
  claim every lot: Int { result.has(lot) == is_wrong(street, goal, lot) }

  List.filled_by(goal.size, lot => lot).filter(lot => street.lots[lot] != goal[lot])
}

spec fn is_wrong(street: Street, goal: [Text], lot: Int) -> Bool {
  0 <= lot < min(goal.size, street.lots.size) and street.lots[lot] != goal[lot]
}

// The number of lots that have yet to get the goal's house.
spec fn distance(street: Street, goal: [Text]) -> Int {
  range_list(0, goal.size).count(lot => is_wrong(street, goal, lot))
}

spec fn is_nearest(goal: [Text], street: Street) -> Bool {
  every other in street.puzzle.solutions { distance(street, goal) <= distance(street, other) }
}

// The hint puts a wrong lot right, and gives away the word that the goal hides beside that lot.
spec fn leads_to(goal: [Text], hint: Hint, street: Street) -> Bool {
  at = hint.cellar
  is_wrong(street, goal, hint.lot)
    and hint.house == goal[hint.lot]
    and (hint.lot == at or hint.lot == at + 1)
    and 0 <= at < min(goal.size - 1, street.puzzle.demands.size)
    and hidden_word(goal[at], goal[at + 1], street.puzzle.demands[at])?.word == hint.hidden
}

// Plays by the hints alone, with the moves that `game.ask_for_help` makes. The page doesn't call
// this, which is here for its claim: from any street, a hint for each lot is enough.
pub fn follow_hints(edit street: Street) {
  claim River.under(street).is_complete()

  lot_count = street.lots.size
  for taken in 0..lot_count {
    invariant any row in street.puzzle.solutions { distance(street, row) <= lot_count - taken }

    hint = dowse(street) else break
    follow(edit street, hint)
  }

  prove any row in street.puzzle.solutions { street.is_built_as(row) }
  prove every row in street.puzzle.solutions {
    if street.is_built_as(row) { River.under(street).is_complete() }
  } by {
    a_solution_wins(street, row)
  }
}

fn follow(edit street: Street, hint: Hint) {
  claim identical(street.puzzle, old street.puzzle)
  claim every row in street.puzzle.solutions {
    if leads_to(row, hint, old street) { distance(street, row) < distance(old street, row) }
  } by {
    fewer_are_wrong(old street, street, row, hint.lot, row.size)
  }

  street.take_down(hint.lot)
  _ = choice.choose(edit street, hint.house, hint.lot, hint)
}

// A move that mends one lot and spoils none leaves fewer wrong. This counts the lots before `end`.
proof fn fewer_are_wrong(was: Street, now: Street, goal: [Text], mended: Int, end: Int) {
  require is_wrong(was, goal, mended) and not is_wrong(now, goal, mended)
  require every lot in 0..end {
    if is_wrong(now, goal, lot) { is_wrong(was, goal, lot) }
  }

  claim range_list(0, end).count(lot => is_wrong(now, goal, lot)) + Int(mended < end)
    <= range_list(0, end).count(lot => is_wrong(was, goal, lot))

  if end > 0 { fewer_are_wrong(was, now, goal, mended, end - 1) }
}
