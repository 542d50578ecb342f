import ./history
import ./samples { sample, shown }

// Two purchases, the second of them backdated a day. With the wrong signs, they'd be two deposits.
const posted = "5 -5 95, 4 -5 90"
const by_date = "4 -5 90, 5 -5 95"

// Returns the first download's rows, once the others have had their say.
fn first_rows(texts: [Str]) -> Text {
  shown(turn_vouched(texts.map(text => Download("", sample(text))))[0].rows)
}

test "another download vouches by sharing a row, or by meeting either end" {
  other = each(
    "1 1 100, 5 -5 95",
    "4 -5 90, 6 1 91",
    "1 1 100, {posted}, 6 1 91",
    "1 2 99, 2 1 100",
    "2 1 100, 1 2 99",
    "6 1 91, 30 2 93",
  )
  expect first_rows([each(posted, by_date), other]) == posted
}

test "a purchase and its refund vouch whichever way they're listed" {
  expect first_rows([by_date, each("2 -7 93, 2 7 100", "2 7 100, 2 -7 93")]) == posted
}

test "with no download to vouch for them, equal amounts stay in date order" {
  other = each(
    // These don't add up.
    "1 1 50, 5 -5 95",
    "1 2 50, 2 1 100",
    // These have no amounts that differ.
    posted,
    "2 1 100",
    "6 1 91, 7 1 92",
    // These meet it only in date order, or in their middle, or not at all.
    "1 2 94, 2 1 95",
    "1 1 100, 2 2 102",
    "1 2 49, 2 1 50",
  )
  expect first_rows([each(posted, by_date), other]) == by_date
}

test "a download that's vouched for doesn't vouch for another" {
  expect first_rows([by_date, "2 -3 100, 3 -3 103", "1 1 104, 1 2 106"]) == by_date
}

test "a download that's vouched for is read up to 7 days against its dates" {
  other = "1 2 99, 1 1 100"
  expect first_rows(["2 -5 90, 9 -5 95", other]) == "9 -5 95, 2 -5 90"
  expect first_rows(["2 -5 90, 10 -5 95", other]) == "2 -5 90, 10 -5 95"
}

test "wrong signs still show between two downloads that have the right ones" {
  listed = "4 5 95, 5 5 90"
  expect first_rows([listed, "1 2 99, 2 1 100", "6 1 91, 7 2 93"]) == listed
}

test "equal amounts around a hole go back to date order, if another download has the missing row" {
  full = "1 1 100, 2 -5 95, 3 10 105, 4 -5 100, 5 -1 99"
  all = turn_vouched(["2 -5 95, 4 -5 100", full].map(text => Download("", sample(text))))
  expect shown(history.stitch(all).rows) == full
}
