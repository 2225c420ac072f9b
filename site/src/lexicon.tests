import ./helpers { runs_across, runs_in_trays }
import ./levels
import ./wall { hidden_word, length_of }

test "every word is three to eight lower-case letters" {
  for word in known_words {
    expect 3 <= word.size <= 8 and word.bytes.all(letter => letter is 'a'..='z')
  }
}

test "every watery word is a word" {
  for word in watery_words { expect is_word(word) }
}

expect is_word("train") and not is_word("trai") and not is_word("")
expect is_watery("rain") and is_watery("eels") and not is_watery("train")

// A gar is a fish, and a yardarm is part of a ship, as a mast is.
expect is_watery("gar") and is_watery("yardarm") and not is_watery("loam")

test "the words that players have spotted are known" {
  spotted = word_list("""
    armored floral honeyed kingdom kneed loam making math medical oink perm raring restart sentry
    sledge tailored talented taster teethe tester umpired verged versed
    """)
  expect spotted.filter(word => not is_word(word)) == []
}

// Every run of three or more letters that crosses two words of a tray, and that Vim 9.0's English
// dictionary accepts in lower case. It owes nothing to known.txt. For a new tray, add each run for
// which Vim's `spellbadword()` finds no fault, with `spelllang=en` and no `spellcapcheck`.
const spelled_text: Str = embed "golden/spelled.txt"

// Of those, the names, abbreviations and coarse words must not count.
const barred_text: Str = embed "golden/barred.txt"

// The rare words, dialect and slang needn't count.
const rare_text: Str = embed "golden/rare.txt"

const excused = Set.of(word_list(barred_text) + word_list(rare_text))
const everyday = Set.of(word_list(spelled_text).filter(word => not excused.has(word)))

test "every everyday word across two words of a tray counts, and none loses to a shorter one" {
  var met = Set<Text>(), missed = Set<Text>()
  for number in 1..=levels.count {
    tray = levels.puzzle_for(number).tray
    for left in tray {
      for right in tray.filter(other => other != left) {
        credited = length_of(hidden_word(left, right, :anything))
        for word in runs_across(left, right).filter(letters => everyday.has(letters)) {
          met.add(word)
          if not is_word(word) or credited < word.size { missed.add(word) }
        }
      }
    }
  }

  expect missed == Set<Text>()
  expect met == everyday
}

// These hide in the trays too, but that dictionary lacks them.
expect word_list("dal dals dhal medaled neato nickeled roti teether umm").all(word => is_word(word))

test "names, abbreviations and coarse words stay out" {
  expect word_list(barred_text).filter(word => is_word(word)) == []
}

// The known words that hide in a tray, and that were read by hand and judged not to be watery.
const dry_text: Str = embed "golden/dry.txt"

test "every word that hides in a tray is watery, unless it has been judged to be dry" {
  dry = Set.of(word_list(dry_text))
  misjudged = runs_in_trays().filter(word => is_word(word) and is_watery(word) == dry.has(word))
  expect misjudged == Set<Text>()
}

// Irregular past forms, irregular plurals and exclamations, which that dictionary is patchy on.
// They were listed for English as a whole, and not for these trays.
const irregular_text: Str = embed "golden/irregular.txt"

test "irregular forms and exclamations count" {
  expect word_list(irregular_text).filter(word => not is_word(word)) == []
}
