import ./samples { figure, january, sample }

fn days(from: Int, to: Int) -> Excerpt { Excerpt { from: january(from), to: january(to) } }

test "both days are in the period, and either may be left open" {
  all = sample("1 -1 99, 2 -1 98, 2 -1 97, 3 -1 96, 4 -1 95")
  expect days(2, 3).indexes(all) == [1, 2, 3]
  expect days(2, 2).indexes(all) == [1, 2]
  expect days(5, 9).indexes(all) == []
  expect Excerpt { from: january(3) }.indexes(all) == [3, 4]
  expect Excerpt { to: january(2) }.indexes(all) == [0, 1, 2]
  expect Excerpt {}.indexes(all) == [0, 1, 2, 3, 4]
}

test "a backdated row goes by its date, and keeps its place" {
  all = sample("1 -1 99, 4 -1 98, 2 -1 97, 5 -1 96")
  expect days(1, 3).indexes(all) == [0, 2]
  expect days(2, 4).indexes(all) == [1, 2]
}

test "a gap counts if any of its days is in the period, whichever way its dates run" {
  all = sample(each("10 -1 99, 14 -1 90", "14 -1 99, 10 -1 90"))
  for period in [days(1, 10), days(14, 20), days(11, 13), days(1, 20), Excerpt {}] {
    expect period.gaps(all) == [Gap { before: 0, after: 1, missing: -8.00 }]
  }

  expect days(1, 9).gaps(all) == [] and days(15, 20).gaps(all) == []
}

test "leaving out a row from the middle makes a gap, but not from either end" {
  all = sample("1 -1 99, 4 -2 97, 2 -3 94, 5 -4 90")
  expect days(1, 3).gaps(all) == [Gap { before: 0, after: 2, missing: -2.00 }]
  expect days(4, 5).gaps(all) == [Gap { before: 1, after: 3, missing: -3.00 }]
  expect days(2, 4).gaps(all) == []
}

test "leaving out rows that add up to zero makes no gap" {
  expect days(4, 5).gaps(sample("4 -1 99, 2 -2 97, 3 2 99, 5 -4 95")) == []
}

test "a gap that's made covers any real one among the rows that are left out" {
  expect days(4, 5).gaps(sample("4 -1 99, 2 -2 97, 3 2 89, 5 -4 85"))
    == [Gap { before: 0, after: 3, missing: -10.00 }]
  expect days(4, 5).gaps(sample("4 -1 99, 2 -2 97, 5 -4 83"))
    == [Gap { before: 1, after: 2, missing: -10.00 }, Gap { before: 0, after: 2, missing: -12.00 }]
}

type Day = Int where 1 <= it <= 6
type Small = Int where -1 <= it <= 1

// With so few days and figures, dates step back and balances meet all the time.
test "the gaps are those of a model that tries every two rows and every day" (
  drawn: List<(Day, Small, Small)>,
  a: Day,
  b: Day,
) {
  all = drawn.map(((day, amount, balance)) => Row {
    date: january(day),
    description: "",
    amount: figure("{amount}"),
    balance: figure("{balance}"),
    line: 0,
  })

  (first, last) = (min(a, b), max(a, b))
  var reached = List<Gap>(), made = List<Gap>()
  for after, row in all {
    for before, previous in all[..after] {
      gap = Gap { before, after, missing: row.balance - previous.balance - row.amount }
      if gap.missing == 0 { continue }
      dates = [previous.date, row.date].sorted()
      if after == before + 1 {
        if dates[0].through(dates[1]).any(date => first <= date.day <= last) { reached.push(gap) }
      } else if dates.all(date => first <= date.day <= last)
          and not all[before + 1..after].any(between => first <= between.date.day <= last) {
        made.push(gap)
      }
    }
  }

  expect days(first, last).gaps(all) == reached + made
}
