// Reads a save. Another version of the page may have written it, or it may have been damaged, so a
// part that can't be read mustn't cost the player the rest.
import json { Json, RawJson, try_decode }
import ./levels { Number }
import ./notes { Notes, PairEntry, RiverEntry }
import ./progress { Progress, Standing }

type Object = Map<Text, RawJson>

// Returns none if nothing in the text can be read.
pub fn read_save(text: Str) -> Progress? {
  // A sound save comes back just as it was written. The game writes none without a street.
  claim every saved: Progress {
    if json.spells(text, saved) and saved.visits.size > 0 { result == saved }
  }

  // If the name "visits" is damaged, the text reads as a sound save with no streets.
  if try_decode<Progress>(text) is some(whole) and whole.visits.size > 0 { return whole }
  salvage(text)
}

fn salvage(text: Str) -> Progress? {
  save = try_decode<Object>(json.complete_partial(text) else text) else Map()

  // Damage can leave JSON that reads well, but has a street outside the list of them.
  entries = items(save.get("visits")) + stray_entries(text)
  if save.is_empty() and entries.is_empty() { return none }

  var progress = Progress(current: read_part<Number>(save.get("current")) else 1)
  for entry in entries {
    // A street that this version doesn't have is kept, for the version that does.
    pair = items(entry)
    number = read_part<Int>(pair.get(0)) else continue
    visit = read_part<Object>(pair.get(1)) else Map()
    var lots = items(visit.get("lots")).map(house => read_part<Text>(house))
    if lots.is_empty() and progress.visits.get(number) is some(earlier) { lots = earlier.lots }
    progress.record_street(number, lots, read_part<Standing>(visit.get("best")) else :buried)
  }

  progress
}

// Picks each `[number,{…}]` that's intact out of a text which is broken somewhere else.
fn stray_entries(text: Str) -> List<RawJson> {
  var entries = List<RawJson>()
  pieces = text.split('{').list()
  for at in 1..pieces.size {
    (_, some(number_and_comma)) = pieces[at - 1].cut_last('[') else continue
    (members, _) = pieces[at].cut('}')
    entry = try_decode<RawJson>("[{number_and_comma}\{{members}}]") else continue
    entries.push(entry)
  }

  entries
}

// Keeps each entry whose own text is intact. Returns none if nothing in the text can be read.
pub fn read_notes(text: Str) -> Notes? {
  claim every saved: Notes {
    if json.spells(text, saved) { result == saved }
  }

  if try_decode<Notes>(text) is some(whole) { return whole }
  records = text.split('{').list().map(piece => "\{{piece.cut('}').0}}")
  pairs = records.filter_map(record => try_decode<PairEntry>(record))
  rivers = records.filter_map(record => try_decode<RiverEntry>(record))
  if pairs.is_empty() and rivers.is_empty() { return none }
  Notes(pairs: pairs, rivers: rivers)
}

fn read_part<T: Json + Owned>(part: RawJson?) -> T? { try_decode<T>((try part).text()) }

fn items(part: RawJson?) -> List<RawJson> { read_part<List<RawJson>>(part) else [] }
