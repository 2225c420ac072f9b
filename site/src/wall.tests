fn credited(left: Str, right: Str, demand: Demand) -> Text {
  hidden_word(left, right, demand)?.word else "nothing"
}

test "the longest word that meets the demand is credited" {
  expect hidden_word("extra", "ink", :anything) == Hidden { word: "train", before: 3, after: 2 }
  expect credited("extra", "ink", :watery) == "rain"
  expect credited("extra", "ink", :length(4)) == "rain"
  expect credited("extra", "ink", :length(6)) == "nothing"
}

test "a word that lies inside one house doesn't count" {
  expect credited("rain", "zebra", :watery) == "nothing"
  expect credited("fox", "rain", :watery) == "nothing"
}

test "one letter of a house is enough, and all of them may be used" {
  expect credited("towel", "lamp", :watery) == "well"
  expect credited("crab", "rookie", :watery) == "brook"
  expect credited("inn", "ate", :anything) == "innate"
}

expect credited("ink", "extra", :watery) == "nothing"
expect credited("", "rain", :anything) == "nothing"

// MOAT and OATH both hide here.
expect credited("memo", "athlete", :anything) == "moat"

const samples: List<Text> = ["extra", "ink", "paste", "amber", "art", "era", "stone", "eel", "tree"]
const demands: List<Demand> = [:anything, :watery, :length(3), :length(4), :length(5)]

fn suits(word: Str, demand: Demand) -> Bool {
  demand == :anything
    or demand == :length(word.size)
    or (demand == :watery and lexicon.watery_words.has(word))
}

// This model works from the other end: it looks for each word of the lexicon in the joined houses.
test "it agrees with a search of the whole lexicon" {
  left = samples[each(0..samples.size)]
  openers = lexicon.known_words.filter(word => left.has(word[0]))
  for right in samples {
    joined = left + right
    var crossing = List<(Int, Text)>()
    for word in openers {
      if not joined.contains(word) { continue }
      for start in 0..left.size {
        if joined[start..].starts_with(word) and start + word.size > left.size {
          crossing.push((start, word))
        }
      }
    }

    crossing.sort_by(((start, word)) => (-word.size, start))
    for demand in demands {
      best = crossing.first_where(((_, word)) => suits(word, demand))
      expect credited(left, right, demand) == (best?.1 else "nothing")
    }
  }
}
