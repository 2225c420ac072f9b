import ./helpers { street_of }

fn basements(words: Str) -> Text {
  river = River.under(street_of(words))
  List.filled_by(4, lot => river.in_basement(lot).name).join(" ")
}

expect basements("extra - - -") == "dry dry dry dry"
expect basements("extra insect - -") == "flowing flowing dry dry"
expect basements("- insect rope -") == "dry still still dry"
expect basements("extra insect opera arch") == "flowing flowing dry dry"
expect basements("extra insect rope arch") == "flowing flowing flowing flowing"

test "a street whose basements are all wet can still be broken" {
  river = River.under(street_of("rope arch extra insect"))
  expect basements("rope arch extra insect") == "flowing flowing still still"
  expect List.filled_by(3, cellar => river.in_cellar(cellar)) == [:flowing, :dry, :still]
  expect river.reach() == 1 and not river.is_complete()
}

test "depth counts the letters of TRAINS or RAINS, TROPE and PEAR" {
  expect River.under(street_of("extra insect rope arch")).depth() == 15
  expect River.under(street_of("opera insect rope arch")).depth() == 14
}

test "a house is lit from both ends" {
  river = River.under(street_of("extra insect rope -"))
  lit = List.filled_by(6, letter => river.lights(1, letter, 6))
  expect lit == [true, true, true, false, false, true]
}
