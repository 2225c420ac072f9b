import random
import ./progress { Visit }

const sound = `{"current":23,"visits":[[2,{"lots":["model",null,"veto"],"best":"flowing"}],`
  + `[23,{"lots":["idol","dent"],"best":"deepest"}]]}`

// Spells out what's read: the current street, and then each street's houses and best standing.
fn kept(text: Str) -> Text {
  progress = read_save(text) else return "nothing"
  visits = progress.visits.map((number, visit) => {
    "; {number} [{visit.lots.map(house => house else "-").join(" ")}] {visit.best.name}"
  })

  "{progress.current}{visits.join("")}"
}

expect kept(sound) == "23; 2 [model - veto] flowing; 23 [idol dent] deepest"
expect kept(`{"current":5}`) == "5"

test "a bad part of a save loses that part alone" {
  bad = each("0", "101", "-1", "2.5", "1e999", "true", "null", "[]", `{"a":1,"a":2}`)
  (part, left) = each(
    (`"model"`, "2 [- - veto] flowing; "),
    (`["model",null,"veto"]`, "2 [] flowing; "),
    (`"flowing"`, "2 [model - veto] buried; "),
    (`{"lots":["model",null,"veto"],"best":"flowing"}`, "2 [] buried; "),
    (`[2,{"lots":["model",null,"veto"],"best":"flowing"}]`, ""),
  )
  expect kept(sound.replace(part, bad)) == "23; {left}23 [idol dent] deepest"
}

test "a bad current street opens the first, and loses no other" {
  bad = each("0", "101", "2.5", "99999999999999999999", `"23"`, "null", "[]")
  expect kept(sound.replace(":23,", ":{bad},"))
    == "1; 2 [model - veto] flowing; 23 [idol dent] deepest"
}

test "a later version's street is kept" {
  expect kept(sound.replace("23", "101")) == "1; 2 [model - veto] flowing; 101 [idol dent] deepest"
}

test "an unknown standing, a missing field or a bad number spares the rest" {
  expect kept(sound.replace("flowing", "flooded"))
    == "23; 2 [model - veto] buried; 23 [idol dent] deepest"
  expect kept(sound.replace(`"lots":["idol","dent"],`, ""))
    == "23; 2 [model - veto] flowing; 23 [] deepest"
  expect kept(sound.replace("[2,", `["two",`)) == "23; 23 [idol dent] deepest"
}

test "a street that's saved twice has its later houses and its better standing" {
  twice = sound.replace("]]}", `],[23,{"lots":["edge"],"best":"buried"}]]}`)
  expect kept(twice) == "23; 2 [model - veto] flowing; 23 [edge] deepest"
}

test "a save that's cut short keeps the streets before the cut" {
  second = sound.find_bytes(",[23") else panic("it has a second street")
  for end in second..sound.size {
    expect kept(sound[..end]).starts_with("23; 2 [model - veto] flowing")
  }
}

test "a repeated name, or a current street that isn't JSON, loses no street" {
  expect kept(sound.replace(":23,", each(":NaN,", ":undefined,", `:23,"current":2,`)))
    == "1; 2 [model - veto] flowing; 23 [idol dent] deepest"
}

test "one wrong or missing character spares each street whose record it isn't in" {
  wrong = each("", "x", "7", " ", "é", `"`, `\`, ",", ":", "[", "]", `{`, `}`)
  (record, street) = each(
    (`[2,{"lots":["model",null,"veto"],"best":"flowing"}]`, "; 2 [model - veto] flowing"),
    (`[23,{"lots":["idol","dent"],"best":"deepest"}]`, "; 23 [idol dent] deepest"),
  )
  start = sound.find_bytes(record) else panic("the save has that street")
  for at in 0..sound.size {
    damaged = sound[..at] + wrong + sound[at + 1..]
    if damaged.replace(" ", "").count(`[2,{`) == 2 {
      // 23 has become 2, which can't be told from a street that's saved twice.
      expect kept(damaged) == "23; 2 [idol dent] deepest"
    } else if not start <= at < start + record.size {
      expect kept(damaged).contains(street)
    }
  }
}

test "a lost bracket in a save that's cut short spares the streets after it" {
  expect kept(sound.replace("}],[", "},[").trim_suffix("]}"))
    == "23; 2 [model - veto] flowing; 23 [idol dent] deepest"
}

test "a comma in one street's number doesn't clear another's houses" {
  expect kept(sound.replace("[23,", "[2,3,")) == "23; 2 [model - veto] flowing"
}

const records: List<Text> = [
  `[1,{"lots":["extra","ink"],"best":"deepest"}]`,
  `[10,{"lots":[null,"gala"],"best":"flowing"}]`,
  `[100,{"lots":["ant"],"best":"deepest"}]`,
]

const junk: List<Text> = ["", "", "x", "0", `"`, ",", ",", ":", "[", "]", `{`, `}`]

// Makes up to two faults, each of which adds a character, or replaces or drops one or two.
fn damaged_copy(text: Str, edit dice: random.Rng) -> Text {
  var damaged = Text(text)
  for _ in 0..dice.below(3) {
    at = dice.below(damaged.size + 1)
    end = min(at + dice.below(3), damaged.size)
    damaged = damaged[..at] + junk[dice.below(junk.size)] + damaged[end..]
  }

  damaged
}

test "a street whose record is intact is kept, whatever has happened to the text around it" {
  at = each(0..records.size)
  (number, visit) = json.decode<(Int, Visit)>(records[at])
  (before, some(after)) = (`{"current":1,"visits":[` + records.join(",") + `]}`).cut_text(
    records[at]
  ) else panic("the save has that street")

  var dice = random.new(u64(at))
  for _ in 0..5000 {
    rest = damaged_copy(after, edit dice)
    text =
      damaged_copy(before, edit dice) + records[at] + rest.first_bytes(dice.below(2 * after.size))
    found = read_save(text)?.visits.get(number)
    if text.count("[{number},\{") > 1 {
      // Another street has been given its number, which reads as a street that's saved twice.
      expect found is some(merged) and Int(merged.best) >= Int(visit.best)
    } else {
      expect (text, found) == (text, some(visit))
    }
  }
}

test "text that isn't a save gives nothing" {
  expect kept(each("", "nonsense", "[]", "23", "null")) == "nothing"
}

const note_entries: List<Text> = [
  `{"street":1,"pair":["extra","ink"]}`,
  `{"street":12,"pair":["salami","lava"]}`,
  `{"street":1,"river":["wolf","ink","item","pony"]}`,
]

const sound_notes =
  `{"pairs":[` + note_entries[..2].join(",") + `],"rivers":[` + note_entries[2] + `]}`

fn kept_entries(text: Str) -> List<Text> {
  noted = read_notes(text) else return []
  noted.pairs.map(entry => json.encode(entry)) + noted.rivers.map(entry => json.encode(entry))
}

expect kept_entries(sound_notes) == note_entries

test "an entry of a notebook that can't be read costs no other" {
  bad = each(
    "",
    "7",
    "null",
    `"ink`,
    `{}`,
    `{"street":1,"pair":["ink"]}`,
    `{"street":1,"river":[7]}`,
  )
  lost = note_entries[each(0..note_entries.size)]
  expect kept_entries(sound_notes.replace(lost, bad)) == note_entries.filter(it => it != lost)
}

test "a wrong character or a cut spares each entry of a notebook that it isn't in" {
  wrong = each("", "x", "7", " ", "é", `"`, `\`, ",", ":", "[", "]", `{`, `}`)
  entry = note_entries[each(0..note_entries.size)]
  for at in 0..sound_notes.size {
    for damaged in [sound_notes[..at] + wrong, sound_notes[..at] + wrong + sound_notes[at + 1..]] {
      if damaged.contains(entry) { expect kept_entries(damaged).has(entry) }
    }
  }
}

expect read_notes("nonsense") is none
