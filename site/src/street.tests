import ./helpers { sample_puzzle, spelled, street_of }

expect spelled(Street(sample_puzzle())) == "extra - - -"

test "a word from the tray replaces a house, and one from the street swaps with it" {
  var street = street_of("extra fox rope -")
  street.build("insect", 1)
  expect spelled(street) == "extra insect rope -"
  street.build("extra", 2)
  expect spelled(street) == "rope insect extra -"
  street.build("rope", 3)
  expect spelled(street) == "- insect extra rope"
  street.take_down(2)
  expect spelled(street) == "- insect - rope"
}

test "a saved street loses unknown words, repeats and extra lots" {
  expect spelled(street_of("fox llama rope fox arch")) == "- - rope fox"
}

test "the next empty lot goes round to the spring" {
  expect street_of("- fox - rope").next_empty(1) == 2
  expect street_of("- fox - rope").next_empty(3) == 0
  expect street_of("arch fox opera rope").next_empty(0) is none
}
