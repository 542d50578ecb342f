import ./samples { sample, shown }

// Returns the rows that fill each break of the first download.
fn filled(texts: [Str]) -> List<Text> {
  all = texts.map(text => Download.in_order("", sample(text)))
  fillers(all)[0].map((_, places) => {
    shown(places.map(place => all[place.download].rows[place.row]))
  })
}

test "a break is filled from any number of downloads, overlapping or not" {
  expect filled(["1 -1 99, 2 -5 85", "4 -3 94, 5 -4 90", each("3 -2 97", "3 -2 97, 4 -3 94")])
    == ["3 -2 97, 4 -3 94, 5 -4 90"]
}

test "a break is only filled if the balances join at both ends" {
  expect filled(["1 -1 99, 2 -5 85", each("3 -8 91", "3 -8 90")]) == []
}

test "no row of the break is dated more than 7 days before one that's ahead of it" {
  expect filled(["9 -1 99, 9 -5 85", "16 -9 90"]) == ["16 -9 90"]
  expect filled(["9 -1 99, 9 -5 85", "2 -9 90"]) == ["2 -9 90"]
  expect filled(["9 -1 99, 9 -5 85", each("17 -9 90", "1 -9 90", "13 -2 97, 5 -7 90")]) == []
  expect filled(["9 -1 99, 1 -5 85", "5 -9 90"]) == []
}

test "of several rows that fit a break, the one in date order is taken" {
  expect filled(["9 -1 99, 11 -5 85", "4 -9 90", "15 -9 90", "10 -9 90"]) == ["10 -9 90"]
}

test "a purchase and its refund go into a break with the rows beside them" {
  run = each("3 -2 97, 3 2 99, 4 -9 90", "3 -9 90, 4 -2 88, 4 2 90")
  expect filled(["1 -1 99, 2 -5 85", run]) == [run]
}

test "a row isn't drawn away from the rows that its download shows beside it" {
  expect filled(["1 -1 99, 2 -5 85", each("3 7 99, 4 -9 90", "3 -9 90, 4 7 97")]) == []
}

test "no row fills two breaks, or a break in a download that has it" {
  expect filled(["1 -1 99, 2 9 99, 3 -5 85", "2 -9 90"]) == ["2 -9 90"]
  expect filled(["1 -9 90, 1 9 99, 2 -5 85", "1 -9 90"]) == []
}

test "breaks between the same balances are filled in their fillers' order" {
  expect filled(["5 -1 99, 6 9 99, 7 -5 85", "3 -9 90, 4 -9 90"]) == ["3 -9 90", "4 -9 90"]
  expect filled(["1 -1 99, 2 9 99, 3 -5 85", "5 -9 90, 4 -9 90"]) == ["5 -9 90", "4 -9 90"]
}
