// The dowsing rod, which points the way to a complete street.
import ./puzzle { Row }
import ./street { Street }
import ./wall { hidden_word }

// `house` belongs on `lot`, where it helps to carry `hidden` through `cellar`.
pub data Hint { lot: Int, house: Text, cellar: Int, hidden: Text }

// Points toward the complete street that keeps the most of the player's houses. Returns none if
// that's what they've built.
pub fn dowse(street: Street) -> Hint? {
  goal = try street.puzzle.solutions.min_by(row => wrong_lots(street, row).size)
  lot = try wrong_lots(street, goal).first()
  cellar = max(lot - 1, 0)
  hidden = hidden_word(goal[cellar], goal[cellar + 1], street.puzzle.demands[cellar])
    else panic("a solution has a word in every cellar")
  Hint { lot, house: goal[lot], cellar, hidden: hidden.word }
}

fn wrong_lots(street: Street, goal: Row) -> List<Int> {
  List.filled_by(goal.size, lot => lot).filter(lot => street.lots[lot] != goal[lot])
}
