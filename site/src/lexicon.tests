test "every word is three to eight lower-case letters" {
  for word in known_words {
    expect 3 <= word.size <= 8 and word.bytes.all(letter => letter is 'a'..='z')
  }
}

test "every watery word is a word" {
  for word in watery_words { expect is_word(word) }
}

expect is_word("train") and not is_word("trai") and not is_word("")
expect is_watery("rain") and is_watery("eels") and not is_watery("train")

test "the words that players have spotted are known" {
  spotted = word_list("""
    armored floral honeyed kingdom kneed loam making math medical oink perm raring restart sentry
    sledge tailored talented taster teethe tester umpired verged versed
    """)
  expect spotted.filter(word => not is_word(word)) == []
}
