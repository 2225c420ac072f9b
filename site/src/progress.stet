// What the browser remembers between visits.
import json { Json }
import ./levels { Number }
import ./puzzle { Row, depth_of, is_solution }
import ./river { River, depths_agree, only_a_solution_wins }
import ./street { Street }

// A street's result. These are in order from worst to best.
pub table Standing | label: Str {
  buried           | "still buried"
  flowing          | "flowing"
  deepest          | "at its deepest"
}

pub data Visit { lots: List<Text?>, best: Standing }

pub type Progress { pub readonly current: Number = 1, pub readonly visits: Map<Int, Visit> = Map() }
  // No method takes a win or a star away, on any street.
  claim every method {
    every number: Int { Int(@best(number)) >= Int(old @best(number)) }
  }

Standing is Json
Visit is Json
pub Progress is Json

pub fn Standing.of(street: Street) -> Standing {
  claim (result != :buried) == River.under(street).is_complete()

  river = River.under(street)
  if not river.is_complete() { return :buried }
  if river.depth() < street.puzzle.greatest_depth() { :flowing } else { :deepest }
}

// A complete street earns the star just when its tray has none that's deeper.
pub proof fn the_deepest_earn_a_star(street: Street, row: Row) {
  require street.is_built_as(row) and is_solution(row, street.puzzle.tray, street.puzzle.demands)

  spec demands = street.puzzle.demands
  claim (Standing.of(street) == :deepest) == (every other: Row {
    if is_solution(other, street.puzzle.tray, demands) {
      depth_of(other, demands) <= depth_of(row, demands)
    }
  })

  depths_agree(street, row)
}

// A player who's told that none is deeper can never build one that is.
pub proof fn no_river_beats_a_star(starred: Street, other: Street) {
  require Standing.of(starred) == :deepest and River.under(other).is_complete()
  require other.puzzle.tray == starred.puzzle.tray
    and other.puzzle.demands == starred.puzzle.demands
  claim River.under(other).depth() <= River.under(starred).depth()

  only_a_solution_wins(other)
  if other.puzzle.solutions.first_where(row => other.is_built_as(row)) is some(built) {
    depths_agree(other, built)
  }
}

pub fn Progress.new(current: Number = 1) -> Progress { Progress { current } }

pub fn Progress.best(self, number: Int) -> Standing { @visits.get(number)?.best else :buried }

// Counts the streets that have done this well. A save may have others, which aren't in the game.
pub fn Progress.count_at_least(self, standing: Standing) -> Int {
  numbers = List.filled_by(levels.count, at => at + 1)
  numbers.count(number => Int(@best(number)) >= Int(standing))
}

// Records a street, and makes it the one that a reload comes back to.
pub fn Progress.record_current_street(
  edit self,
  number: Number,
  lots: [Text?],
  standing: Standing,
) {
  claim Int(@best(number)) == max(Int(standing), Int(old @best(number)))
  claim @current == number and @visits.get(number) is some(visit) and visit.lots == lots
  claim every other: Int {
    other == number or @visits.get(other) == (old @visits).get(other)
  }

  @record_street(number, lots, standing)
  @current = number
}

// Replaces a street's houses, and keeps the better of its two standings.
pub fn Progress.record_street(edit self, number: Int, lots: [Text?], standing: Standing) {
  best = if Int(standing) > Int(@best(number)) { standing } else { @best(number) }
  @visits[number] = Visit { lots, best }
}

// Returns a street as the player left it. It starts afresh if the save has lost its lots.
pub fn Progress.street(self, number: Number) -> Street {
  claim (result.puzzle.tray, result.puzzle.demands) == levels.layout(number)
  claim every earlier: Street {
    is_same_layout = (earlier.puzzle.tray, earlier.puzzle.demands) == levels.layout(number)
    if is_same_layout and @visits.get(number) is some(visit) and visit.lots == earlier.lots {
      result.lots == earlier.lots
    }
  }

  // A street that has never been opened has the house that's given, and no other.
  claim if not @visits.has(number) {
    result.lots[0] == result.puzzle.solutions[0][0]
      and every lot in 1..result.lots.size { result.lots[lot] is none }
  }

  puzzle = levels.puzzle_for(number)
  if @visits.get(number) is some(visit) and not visit.lots.is_empty() {
    Street.restored(puzzle, visit.lots)
  } else {
    Street(puzzle)
  }
}

// Adds a tab's unsaved progress, which was made from `base`, to the save that's there now.
pub fn merge_progress(ours: Progress, base: Progress?, saved: Progress) -> Progress {
  // No win or star of either is lost, and none is made up.
  claim every number: Int {
    Int(result.best(number)) == max(Int(ours.best(number)), Int(saved.best(number)))
  }

  // This tab's houses stand unless another tab has saved different ones, and then those do.
  claim every number: Number {
    (theirs, kept) = (saved.lots(number), result.lots(number))
    if theirs is none or theirs == base?.lots(number) {
      kept == (ours.lots(number) else theirs)
    } else if saved.street(number) returns now
        and (base else Progress()).street(number) returns was {
      kept == if now.lots == was.lots { ours.lots(number) else theirs } else { theirs }
    }
  }

  earlier = base else Progress()
  var merged = copy saved
  for number, visit in ours.visits {
    invariant every other: Int {
      is_done = ours.visits.has(other) and not _rest.has(other)
      if not is_done {
        merged.lots(other) == saved.lots(other)
      } else if saved.rebuilt_since(earlier, other) returns theirs {
        merged.lots(other) == (theirs else ours.lots(other))
      }
    }

    merged.record_street(number, saved.rebuilt_since(earlier, number) else visit.lots, visit.best)
  }

  merged
}

// Returns a street's houses, if they aren't those of an earlier save. Opening a street for the
// first time saves its given house, but doesn't change it.
fn Progress.rebuilt_since(self, earlier: Progress, number: Int) -> List<Text?>? {
  lots = try @lots(number)
  if lots == earlier.lots(number) { return none }
  if Number.of(number) is some(known) and @street(known).lots == earlier.street(known).lots {
    return none
  }

  lots
}

fn Progress.lots(self, number: Int) -> List<Text?>? { @visits.get(number)?.lots }
