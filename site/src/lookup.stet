// What the game can tell a player about a word that they look up.
import ./levels
import ./lexicon

// The river knows neither an `unknown` word nor a `needless` one, but only the first can come up.
pub type Verdict = watery | dry | unknown | needless

pub fn judge(word: Str) -> Verdict {
  claim (result == :watery) == (lexicon.is_word(word) and lexicon.is_watery(word))
  claim (result == :dry) == (lexicon.is_word(word) and not lexicon.is_watery(word))
  claim if not lexicon.is_word(word) and not can_come_up(word) { result == :needless }

  // Nobody is told that they'll never need a word which a tray hides.
  claim if can_come_up(word) { result != :needless }

  if not lexicon.is_word(word) {
    return if hides_in_a_tray(word) { :unknown } else { :needless }
  }

  if lexicon.is_watery(word) { :watery } else { :dry }
}

fn hides_in_a_tray(word: Str) -> Bool {
  claim result == can_come_up(word)

  for number in 1..=levels.count {
    (tray, _) = levels.layout(number)
    if tray.any(left => tray.any(right => left != right and hides_in(word, left, right))) {
      return true
    }
  }

  false
}

fn hides_in(word: Str, left: Str, right: Str) -> Bool {
  claim result == crosses(word, left, right)

  for wall in 1..min(word.size, left.size + 1) {
    if left.bytes.ends_with(word.bytes[..wall]) and right.bytes.starts_with(word.bytes[wall..]) {
      return true
    }
  }

  false
}

// The word runs across two different words of some street's tray.
spec fn can_come_up(word: Str) -> Bool {
  any number: levels.Number {
    tray = levels.layout(number).0
    any left in tray {
      any right in tray { left != right and crosses(word, left, right) }
    }
  }
}

spec fn crosses(word: Str, left: Str, right: Str) -> Bool {
  any before in 1..=left.size {
    any after in 1..=right.size {
      word.bytes == left.bytes[left.size - before..] + right.bytes[..after]
    }
  }
}
