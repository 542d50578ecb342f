import ./samples { sample }

test "rows that add up have no gap" {
  expect count_gaps(sample(each("", "1 -5 95", "1 -5 95, 1 -5 90, 2 0 90, 3 -100 -10"))) == 0
}

test "a gap holds the net amount that's missing, even one cent" {
  expect gaps_before(sample("1 -5 95, 2 -5 89.99, 3 1 100.99")) == [none, -0.01, 10.00]
}

test "the largest figures don't overflow" {
  most = "9999999999999999.99"
  expect gaps_before(sample("1 0 -{most}, 1 -{most} {most}"))[1] == 29_999_999_999_999_999.97
}
