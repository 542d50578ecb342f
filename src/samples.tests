// Short ways to write rows and downloads in tests.
import random { Rng }
import time { Date }
import ./downloads { Download }
import ./money { Figure, Money }
import ./rows { Row }
import ./vouching

pub fn january(day: Int) -> Date {
  Date { year: 2026, month: 1, day: 1 }.plus_days(day - 1) else panic("not a day")
}

pub fn figure(text: Str) -> Figure {
  Figure.of(Money.read(text) else panic("not a number")) else panic("too large")
}

// Reads rows such as "1 -5 95 tea, 2 10 105". Each has a day in January, an amount, a balance and
// perhaps a description.
pub fn sample(text: Str) -> List<Row> {
  var all = List<Row>()
  if text.is_empty() { return all }
  for part in text.split(',') {
    words = part.words().list()
    all.push(Row {
      date: january(words[0].to_int() else panic("not a day")),
      description: words[3..].join(" "),
      amount: figure(words[1]),
      balance: figure(words[2]),
      line: all.size + 1,
    })
  }

  all
}

// The reverse of `sample`.
pub fn shown(all: [Row]) -> Text {
  all
    .map(row => {
      amount = Money(row.amount).text().without_trailing_zeros()
      balance = Money(row.balance).text().without_trailing_zeros()
      Text("{row.date.day} {amount} {balance} {row.description}".trim())
    })
    .join(", ")
}

// A row of a ledger that doesn't have its balance yet. Day 1 is the first of January.
pub data Posting { day: Int, amount: Int, description: Text = "" }

// Gives the postings their running balances. A row's `line` is its index.
pub fn posted(postings: [Posting], opening: Int = 0) -> List<Row> {
  var all = List<Row>(), balance = opening
  for line, posting in postings {
    balance += posting.amount
    all.push(Row {
      date: january(posting.day),
      description: posting.description,
      amount: figure("{posting.amount}"),
      balance: figure("{balance}"),
      line,
    })
  }

  all
}

// Each part that has rows becomes a download, which runs either way and is named by its index.
pub fn downloaded(edit rng: Rng, parts: [List<Row>], is_shuffled: Bool = false) -> List<Download> {
  var all = List<Download>()
  for at, part in parts {
    if part.is_empty() { continue }
    all.push(Download("{at}", if rng.chance(0.5) { part } else { part.reversed() }))
  }

  if is_shuffled { rng.shuffle(edit all) }
  vouching.turn_vouched(all)
}
