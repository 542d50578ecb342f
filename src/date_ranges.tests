import ./samples { january, sample }

fn days(earliest: Int, latest: Int) -> DateRange {
  DateRange { earliest: january(earliest), latest: january(latest) }
}

test "the range of some rows has their earliest and latest date, wherever those are" {
  expect DateRange.of_rows(sample("4 -1 99, 9 -1 98, 2 -1 97, 5 -1 96")) == days(2, 9)
}

test "a range of dates includes both of its ends" {
  expect days(2, 4).has(january(each(2, 4))) and not days(2, 4).has(january(each(1, 5)))
  expect days(2, 4).overlaps(days(4, 6)) and days(4, 6).overlaps(days(2, 4))
  expect not days(2, 4).overlaps(days(5, 6)) and not days(5, 6).overlaps(days(2, 4))
}

test "a range of dates is widened as far as there are dates" {
  expect days(8, 9).widened(7) == days(1, 16)
  expect all_time.widened(7) == all_time
}
