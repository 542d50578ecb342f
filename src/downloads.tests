import ./samples { sample, shown }

fn ordered(text: Str) -> Text { shown(Download("", sample(text)).rows) }

test "days and their rows may each run either way" {
  listed = each(
    "1 -1 99, 1 -2 97, 2 -3 94, 2 -4 90",
    "2 -4 90, 2 -3 94, 1 -2 97, 1 -1 99",
    "2 -3 94, 2 -4 90, 1 -1 99, 1 -2 97",
    "1 -2 97, 1 -1 99, 2 -4 90, 2 -3 94",
  )
  expect ordered(listed) == "1 -1 99, 1 -2 97, 2 -3 94, 2 -4 90"
}

test "within one day, the balances show the direction" {
  download = Download("", sample(each("1 -5 95, 1 -5 90", "1 -5 90, 1 -5 95")))
  expect shown(download.rows) == "1 -5 95, 1 -5 90"
  expect not download.alternatives.is_reversible
}

test "a purchase and its refund could run either way" {
  expect Download("", sample("1 -5 95, 1 5 100")).alternatives.is_reversible
}

test "rows aren't turned around to hide a gap" {
  listed = each("1 -5 95, 9 10 100", "1 1 100, 2 5 100, 2 -5 95, 3 1 50")
  expect ordered(listed) == listed
}

test "each day is turned around if the rows then add up, though that closes just one gap" {
  expect ordered(each("1 1 100, 2 5 100, 2 -5 95", "2 -5 95, 2 5 100, 1 1 100"))
    == "1 1 100, 2 -5 95, 2 5 100"
}

test "a backdated row at one end doesn't turn the download around" {
  expect ordered(each("4 -1 99, 5 -2 97, 3 -3 94", "3 -3 94, 5 -2 97, 4 -1 99"))
    == "4 -1 99, 5 -2 97, 3 -3 94"
  expect ordered("4 -5 95, 4 -5 90, 1 -5 85") == "4 -5 95, 4 -5 90, 1 -5 85"
}

test "amounts with the wrong sign don't make time run backward" {
  listed = "1 5 95, 2 5 90, 3 5 85, 4 5 80"
  expect ordered(listed) == listed
}

test "a download that adds up one way is read that way, up to 7 days against its dates" {
  expect ordered(each("8 -5 95, 1 -7 88", "1 -7 88, 8 -5 95")) == "8 -5 95, 1 -7 88"
  expect ordered(each("9 -5 95, 1 -7 88", "1 -7 88, 9 -5 95")) == "1 -7 88, 9 -5 95"
}

test "the limit on backdating counts from any row that's ahead, and not just the previous one" {
  expect ordered("1 -3 85, 5 -7 88, 9 -5 95") == "1 -3 85, 5 -7 88, 9 -5 95"
}

test "a download that adds up both ways keeps its date order" {
  expect ordered(each("1 -5 95, 3 5 100", "3 5 100, 1 -5 95")) == "1 -5 95, 3 5 100"
}

test "wrong signs are told from chance, and from equal amounts" {
  negated = List.filled_by(30, at => "{at + 1} {at} {-at * (at + 1) / 2}")
  expect Download("", sample(negated.join(", "))).has_wrong_signs()
  expect not Download("", sample(negated[..5].join(", "))).has_wrong_signs()

  equal = List.filled_by(30, at => "{at + 1} 5 {5 * at}")
  expect not Download("", sample(equal.join(", "))).has_wrong_signs()
}
