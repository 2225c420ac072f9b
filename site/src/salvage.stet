// Reads a save. Another version of the page may have written it, or it may have been damaged, so a
// part that can't be read mustn't cost the player the rest.
import json { Json, RawJson, try_decode }
import ./levels { Number }
import ./progress { Progress, Standing }

type Object = Map<Text, RawJson>

// Returns none if the text isn't even the start of a JSON object.
pub fn read_save(text: Str) -> Progress? {
  // A sound save comes back just as it was written.
  claim every saved: Progress {
    if json.spells(text, saved) { result == saved }
  }

  if try_decode<Progress>(text) is some(whole) { whole } else { salvage(text) }
}

fn salvage(text: Str) -> Progress? {
  save = try try_decode<Object>(try json.complete_partial(text))
  var progress = Progress(current: read_part<Number>(save.get("current")) else 1)
  for entry in items(save.get("visits")) {
    // A street that this version doesn't have is kept, for the version that does.
    pair = items(entry)
    number = read_part<Int>(pair.get(0)) else continue
    visit = read_part<Object>(pair.get(1)) else Map()
    lots = items(visit.get("lots")).map(house => read_part<Text>(house))
    progress.keep(number, lots, read_part<Standing>(visit.get("best")) else :buried)
  }

  progress
}

fn read_part<T: Json + Owned>(part: RawJson?) -> T? { try_decode<T>((try part).text()) }

fn items(part: RawJson?) -> List<RawJson> { read_part<List<RawJson>>(part) else [] }
