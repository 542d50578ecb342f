import ./history
import ./rows { Row }
import ./samples { sample }

// A row a day, from the 2nd. Each amount moves against the balance, and every other row is
// backdated.
fn against_the_balance(size: Int) -> List<Row> {
  sample(
    List
      .filled_by(size, at => "{at + 2 - 2 * (at % 2)} {at + 1} {-(at + 1) * (at + 2) / 2}")
      .join(", ")
  )
}

test "rows are only neighbors in a folder with the wrong signs" {
  all = against_the_balance(30)
  (first, second, third) = (all[0].key(), all[1].key(), all[2].key())
  neighbors = Neighbors.of([Download.in_order("", all)])
  expect neighbors.has(first, second) and neighbors.has(second, first)
  expect not neighbors.has(first, third)
  expect not Neighbors.of([Download.in_order("", all[..5])]).has(first, second)
}

test "a row of 0.00 that just one download has still goes between its neighbors" {
  all = against_the_balance(30)
  with_check = all[..9] + [Row { ..all[8], amount: 0 }] + all[9..]
  other = each(with_check, with_check[..10], with_check[9..])
  stitched = history.stitch([Download.in_order("", all), Download.in_order("", other)])
  expect stitched.rows.size == with_check.size
}

test "downloads with the wrong signs don't disagree because of a backdated row where they meet" {
  all = against_the_balance(60)
  stitched = history.stitch([Download.in_order("", all[..29]), Download.in_order("", all[29..])])
  expect stitched.rows.sorted_by(row => row.line) == all and stitched.gap_count() == 59
}
