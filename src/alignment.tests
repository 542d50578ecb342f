import ./samples { sample }

// Returns a letter for each step: l for left, r for right and b for both.
fn aligned(left: Str, right: Str) -> Text {
  days = Periods.of([])
  steps = align(links_of(sample(left), days), links_of(sample(right), days)).steps
  steps.map(step => step.name.first_bytes(1)).join("")
}

test "an overlap is shared, whatever its descriptions" {
  expect aligned("1 -5 95 a, 2 -5 90 b", "2 -5 90 reworded, 3 -5 85 c") == "lbr"
  expect aligned("2 -5 90, 3 -5 85", "1 -5 95, 2 -5 90") == "rbl"
  expect aligned("1 -5 95, 1 -5 90, 1 -5 85", "1 -5 90") == "lbl"
  expect aligned("", "1 -5 95") == "r"
}

test "the same purchase at another balance is another purchase" {
  expect aligned("1 -5 95 tea", "1 -5 90 tea") == "lr"
  expect aligned("1 -5 90 tea", "1 -5 95 tea") == "rl"
}

test "dates come before balances that happen to meet" {
  expect aligned("9 10 100", "1 -5 95") == "rl"
}

test "one side fills a hole in the other" { expect aligned("1 -5 95, 1 -5 85", "1 -5 90") == "lrl" }

test "a purchase, its refund and the same purchase again" {
  expect aligned("1 -5 95, 1 5 100", "1 5 100, 1 -5 95, 2 1 96") == "lbrr"
  expect aligned("1 1 100, 2 -5 95, 2 5 100", "2 -5 95, 3 1 96") == "lllrr"
  expect aligned("1 1 100, 2 -5 95, 2 5 100", "2 -5 95, 2 5 100, 3 1 101") == "lbbr"
}

test "a row isn't repeated to close a gap" {
  // A second copy of the purchase would fit between the two refunds.
  expect aligned("1 -5 95, 1 5 100, 1 5 100", "1 -5 95") == "bll"
}

test "a clash names the rows where the two part ways" {
  expect aligned("1 -5 95, 2 -5 90, 3 -1 89", "1 -5 95, 2 -6 89, 3 -1 88") fails Clash {
    left: 1,
    right: 1,
  }

  expect aligned("1 -5 95, 3 -5 90", "2 7 700") fails Clash { left: 1, right: 0 }
}
