// The moves that Undo can take back.
import ./dowsing { Hint }

// All that a move changes, and that Undo puts back.
pub data Position { lots: List<Text?>, marked_from: Int, message: Text, hint: Hint? }

// The position just before each move, with the latest last.
pub type History { pub readonly earlier: List<Position> = [] }

pub fn History.new() -> History { History {} }

pub fn History.can_undo(self) -> Bool { not @earlier.is_empty() }

// Records what the player has just done, if it was a move.
pub fn History.record(edit self, take before: Position, after: Position) {
  spec is_unchanged = old before.lots == after.lots and old before.hint == after.hint
  claim @earlier == if is_unchanged { old @earlier } else { old @earlier + [old before] }

  if before.lots != after.lots or before.hint != after.hint { @earlier.push(before) }
}

// Takes back the latest move, and no other, and returns the position just before it.
pub fn History.undo(edit self) -> Position? {
  claim (result is none) == not old @can_undo()
  claim old @earlier == if result is some(position) { @earlier + [position] } else { @earlier }

  @earlier.pop()
}
