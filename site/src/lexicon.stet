// The words that can hide across a wall. All of them are in lower case.

const known_text: Str = embed "words/known.txt"
const watery_text: Str = embed "words/watery.txt"

pub const known_words = word_set(known_text)
pub const watery_words = word_set(watery_text)

fn word_set(text: Str) -> Set<Text> {
  var words = Set<Text>()
  for word in text.words() { words.add(word) }
  words
}

pub fn is_word(letters: Str) -> Bool { known_words.has(letters) }

// A watery word names water, a place or a motion of it, or something that lives or floats in it.
pub fn is_watery(word: Str) -> Bool { watery_words.has(word) }
