// The words that can hide across a wall. All of them are in lower case.

const known_text: Str = embed "words/known.txt"
const watery_text: Str = embed "words/watery.txt"

pub const known_words = Set.of(word_list(known_text))
pub const watery_words = Set.of(word_list(watery_text))

pub fn word_list(text: Str) -> List<Text> { text.words().list().map(word => Text(word)) }

pub fn is_word(letters: Str) -> Bool { known_words.has(letters) }

// A watery word names water, a place or a motion of it, or something that lives or floats in it.
pub fn is_watery(word: Str) -> Bool { watery_words.has(word) }
