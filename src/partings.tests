import ./samples { figure, january, sample }

fn found(older: Str, newer: Str, from: Int = 0) -> List<(Int, Int)> {
  (a, b) = (sample(older), sample(newer))
  find(Indexed(a), Indexed(b), from).map(parting => (parting.older, parting.newer))
}

test "two downloads part after a shared row, at another amount or another date" {
  newer = each("1 1 100, 2 -6 94", "1 1 100, 3 -5 95")
  expect found("1 9 99, 1 1 100, 2 -5 95", newer) == [(2, 1)]
}

test "two downloads part at the first row of either" {
  expect found("1 1 100, 2 -5 95", "2 -6 94") == [(1, 0)]
  expect found("2 -5 95", "1 1 100, 2 -6 94") == [(0, 1)]
  expect found("2 -5 95", "2 -6 94") == [(0, 0)]
}

test "two downloads don't part at another wording, another balance or after different rows" {
  newer = each("1 1 100, 2 -5 95 POS TEA", "1 1 100, 2 -6 90", "1 2 100, 2 -6 94")
  expect found("1 1 100, 2 -5 95 tea", newer) == []
}

test "the latest parting comes first" {
  (older, newer) = ("1 1 100, 2 -5 95, 2 5 100, 2 -9 91", "2 -6 94")
  expect found(older, newer) == [(3, 0), (1, 0)]
  expect found(older, newer, from: 2) == [(3, 0)]
}

test "a row that parts from several takes the one after the most shared rows, or the nearest" {
  twice = "1 -5 95, 1 5 100, 1 -5 95"
  expect found("{twice}, 2 -1 94", "{twice}, 2 -2 93", from: 3) == [(3, 3)]
  expect found("5 7 7", "1 7 7, 1 -7 0, 5 8 8, 5 -8 0, 6 9 9") == [(0, 2)]
}

test "two downloads agree as far as they run alongside from the first row of either" {
  (text, size) = each(
    ("2 -5 95, 2 -1 94, 3 -1 93", 3),
    ("2 -5 95, 3 -2 93", 2),
    ("0 9 99, 1 1 100, 3 -2 98", 1),
    ("1 2 100, 2 -5 95, 2 -1 94", 0),
  )
  (older, newer) = (sample("1 1 100, 2 -5 95, 2 -1 94"), sample(text))
  expect agreed_size(Indexed(older), Indexed(newer)) == size
}

type Digit = Int where 0 <= it <= 1
data Line { day: Digit, amount: Digit, balance: Digit }

fn rows_of(lines: [Line]) -> List<Row> {
  lines.map(line => Row {
    date: january(line.day),
    description: "",
    amount: figure("{line.amount}"),
    balance: figure("{line.balance}"),
    line: 0,
  })
}

test "the partings are those that trying every two rows finds" (a: List<Line>, b: List<Line>) {
  if a.is_empty() or b.is_empty() { return }

  var expected = List<Parting>()
  for i, old_line in reverse a {
    for j, new_line in b {
      if old_line.balance - old_line.amount == new_line.balance - new_line.amount
          and old_line != new_line
          and (i == 0 or j == 0 or a[i - 1] == b[j - 1]) {
        expected.push(Parting { older: i, newer: j })
      }
    }
  }

  (older, newer) = (rows_of(a), rows_of(b))
  partings = find(Indexed(older), Indexed(newer), 0)
  expect partings.all(parting => expected.has(parting))
  expect partings.map(parting => parting.older)
    == Set.of(expected.map(parting => parting.older)).keys()
}
