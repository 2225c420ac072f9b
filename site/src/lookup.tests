import random
import ./helpers { runs_across, runs_in_trays }

test judge {
  "ai"           => :unknown
  "extraink"     => :unknown
  "inkextra"     => :unknown
  "extrainkx"    => :needless
  "extrainkitem" => :needless
  "wolfwolf"     => :needless
  "a"            => :needless
  ""             => :needless
  "ra in"        => :needless
  "raïn"         => :needless
}

test "an unknown word is needless just when it's not among the runs across any tray" {
  set_time_limit(120s)
  hiding = runs_in_trays()
  var dice = random.new(1)
  for number in 1..=levels.count {
    (tray, _) = levels.layout(number)
    (other_tray, _) = levels.layout(dice.between(1, levels.count))
    for neighbors in [tray, other_tray] {
      left = tray[dice.below(tray.size)]
      right = neighbors[dice.below(neighbors.size)]
      for word in runs_across(left, right).filter(letters => not lexicon.is_word(letters)) {
        expected: Verdict = if hiding.has(word) { :unknown } else { :needless }
        expect (word, judge(word)) == (word, expected)
      }
    }
  }
}
