import ./helpers { pair_list, sample_puzzle, street_of }

test "neighbors are noted in their order, and only for their own street" {
  var noted = Notes()
  noted.note(1, street_of("insect extra - arch"))
  noted.note(1, street_of("- - fox opera"))
  noted.note(2, street_of("rope arch - -"))
  expect noted.notebook(1, sample_puzzle()).pairs == pair_list("fox opera, insect extra")
  expect noted.has_noted(1, street_of("fox opera - extra"))
  expect not noted.has_noted(1, street_of("extra insect - -"))
  expect not noted.has_noted(1, street_of("rope arch - -"))
}

test "a river is noted once it has stood whole, and not when its pairs have" {
  var noted = Notes()
  noted.note(1, street_of("extra insect rope fox"))
  noted.note(1, street_of("- insect rope arch"))
  complete = street_of("extra insect rope arch")
  expect noted.rivers.is_empty() and not noted.has_noted(1, complete)

  for _ in 0..2 { noted.note(1, complete) }
  expect noted.has_noted(1, complete)
  expect noted.notebook(1, sample_puzzle()).rivers == [["extra", "insect", "rope", "arch"]]
  expect noted.notebook(2, sample_puzzle()).rivers.is_empty()
}
