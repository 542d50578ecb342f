// A short way to write rows in tests.
import time { Date }
import ./money { Figure, Money }
import ./rows { Row }

pub fn january(day: Int) -> Date {
  Date { year: 2026, month: 1, day: 1 }.plus_days(day - 1) else panic("not a day")
}

pub fn figure(text: Str) -> Figure {
  Figure.of(Money.read(text) else panic("not a number")) else panic("too large")
}

// Reads rows such as "1 -5 95 tea, 2 10 105". Each has a day in January, an amount, a balance and
// perhaps a description.
pub fn sample(text: Str) -> List<Row> {
  var all = List<Row>()
  if text.is_empty() { return all }
  for part in text.split(',') {
    words = part.words().list()
    all.push(Row {
      date: january(words[0].to_int() else panic("not a day")),
      description: words[3..].join(" "),
      amount: figure(words[1]),
      balance: figure(words[2]),
      line: all.size + 1,
    })
  }

  all
}

// The reverse of `sample`.
pub fn shown(all: [Row]) -> Text {
  all
    .map(row => {
      amount = Money(row.amount).text().without_trailing_zeros()
      balance = Money(row.balance).text().without_trailing_zeros()
      Text("{row.date.day} {amount} {balance} {row.description}".trim())
    })
    .join(", ")
}
