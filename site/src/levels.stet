// The streets of the game: first the charted ones, and then those that are made up from a seed.
import ./charts
import ./lexicon
import ./puzzle { Puzzle }
import ./survey

pub const count = 100

const owners =
  lexicon.word_list("Miller Tanner Abbot Widow Cooper Heron Dyer Pilgrim Mason Otter Tinker")

const waters = lexicon.word_list("Brook Beck Run Ditch Burn Rill Race Creek")

pub type Number = Int where 1 <= it <= count

pub data Place { river: Text, city: Text, story: Text }

pub fn place(number: Number) -> Place {
  if charts.all.get(number - 1) is some(chart) {
    return Place { river: chart.river, city: chart.city, story: chart.story }
  }

  Place {
    river: "{owners[number % owners.size]}’s {waters[number % waters.size]}",
    city: "Uncharted",
    story: "It was on no map until you found it.",
  }
}

// A tray is sorted, so that its order gives nothing away.
pub fn puzzle_for(number: Number) -> Puzzle {
  chart =
    charts.all.get(number - 1) else return survey.new_puzzle(number, 5 + number % 3, 3 + number % 2)
  tray = lexicon.word_list(chart.words).sorted()
  Puzzle.of(tray, chart.demands) else panic("every chart has a complete street")
}
