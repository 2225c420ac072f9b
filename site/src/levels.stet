// The streets of the game: first the charted ones, and then the uncharted.
import ./charts
import ./lexicon
import ./puzzle { Puzzle }
import ./surveys
import ./wall { Demand }

pub const count = 100

const owners =
  lexicon.word_list("Miller Tanner Abbot Widow Cooper Heron Dyer Pilgrim Mason Otter Tinker")

const waters = lexicon.word_list("Brook Beck Run Ditch Burn Rill Race Creek")

pub type Number = Int where 1 <= it <= count

pub data Place { river: Text, city: Text, story: Text }

pub fn place(number: Number) -> Place {
  if charts.all.get(number - 1) is some(chart) {
    return Place { river: chart.river, city: chart.city, story: chart.story }
  }

  Place {
    river: "{owners[number % owners.size]}’s {waters[number % waters.size]}",
    city: "Uncharted",
    story: "It was on no map until you found it.",
  }
}

pub fn puzzle_for(number: Number) -> Puzzle {
  claim (result.tray, result.demands) == layout(number)

  (tray, demands) = layout(number)
  Puzzle.of(tray, demands) else panic("every tray has a complete street")
}

// Returns a street's tray and its cellars. The tray is sorted, so its order gives nothing away.
pub fn layout(number: Number) -> (List<Text>, List<Demand>) {
  // Players have built on these, so they can't depend on which words the game knows.
  claim lexicon.is_word never called and lexicon.is_watery never called

  if charts.all.get(number - 1) is some(chart) {
    return (lexicon.word_list(chart.words).sorted(), chart.demands)
  }

  survey = surveys.all[number - 1 - charts.all.size]
  (lexicon.word_list(survey.words).sorted(), survey.demands)
}
