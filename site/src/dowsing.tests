import random
import ./helpers { sample_puzzle, street_of }
import ./levels

test "a hint keeps what the player has built" {
  expect dowse(street_of("opera - - -"))
    == Hint { lot: 1, house: "insect", cellar: 0, hidden: "rains" }
  expect dowse(street_of("extra insect fox -"))
    == Hint { lot: 2, house: "rope", cellar: 1, hidden: "trope" }
}

test "on an empty street, it points to the deepest river" {
  expect dowse(street_of("- - - -")) == Hint { lot: 0, house: "extra", cellar: 0, hidden: "trains" }
}

test "following the hints completes any street" (picks: (u8, u8, u8, u8)) {
  puzzle = sample_puzzle()
  lots = [picks.0, picks.1, picks.2, picks.3].map(pick => copy puzzle.tray.get(pick % 7))
  var street = Street.restored(puzzle, lots)
  for _ in lots {
    expect (dowse(street) is none) == River.under(street).is_complete()
    if dowse(street) is some(hint) { street.build(hint.house, hint.lot) }
  }

  expect River.under(street).is_complete()
}

test "the hints complete every street of the game, whether it's new, empty or jumbled" {
  number = each(1..=levels.count)
  puzzle = levels.puzzle_for(number)
  var starts: List<Street> = [Street(puzzle), Street.restored(puzzle, [])]
  var houses = puzzle.tray.map(word => some(word)) + [none], shuffler = random.new(u64(number))
  for _ in 0..10 {
    shuffler.shuffle(edit houses)
    starts.push(Street.restored(puzzle, houses))
  }

  for edit street in starts {
    follow_hints(edit street)
    expect River.under(street).is_complete() and dowse(street) is none
  }
}
