// A statement's rows, and the gaps that their running balances give away.
import time { Date }
import ./money { Figure, Money }

// `balance` is the balance after this row, and `line` is where the row starts in its file.
pub data Row { date: Date, description: Text, amount: Figure, balance: Figure, line: Int }

// What two downloads have to agree on for a row to be the same one. Descriptions get reworded.
pub data Key { date: Date, amount: Figure, balance: Figure }

pub fn Row.key(self) -> Key {
  claim result.date == @date and result.amount == @amount and result.balance == @balance

  Key { date: @date, amount: @amount, balance: @balance }
}

// The balance before this row.
pub fn Key.opening(self) -> Money { @balance - @amount }

pub fn Key.follows(self, previous: Key) -> Bool { @opening() == previous.balance }
pub fn Row.follows(self, previous: Row) -> Bool { @key().follows(previous.key()) }

// Whether the two would add up, in either order, if their amounts were negated.
pub fn Key.meets_if_negated(self, other: Key) -> Bool {
  @balance - other.amount == other.balance or other.balance - @amount == @balance
}

// Returns the net amount of whatever is missing between two rows, or none if they add up.
pub fn missing_between(previous: Row, row: Row) -> Money? {
  if row.follows(previous) { none } else { row.key().opening() - previous.balance }
}

// Returns, for each row, the net amount of whatever is missing just before it. That's none where
// the balances add up.
pub fn gaps_before(rows: [Row]) -> List<Money?> {
  claim are_gaps_of(result, rows)

  var gaps = List<Money?>()
  for at, row in rows {
    gaps.push(if at > 0 { missing_between(rows[at - 1], row) } else { none })
  }

  gaps
}

// Each balance equals the previous one plus the row's amount, or else there's a gap, which isn't
// zero and makes up the difference to the cent.
pub spec fn are_gaps_of(gaps: [Money?], rows: [Row]) -> Bool {
  gaps.size == rows.size and every at in 0..rows.size {
    if gaps[at] is some(missing) {
      at > 0
        and missing != 0
        and rows[at].balance == rows[at - 1].balance + missing + rows[at].amount
    } else {
      at == 0 or rows[at].balance == rows[at - 1].balance + rows[at].amount
    }
  }
}

// What the balance of the row `after` has beyond that of the row `before` and its own amount.
pub spec fn missing_cents(rows: [Row], before: Int, after: Int) -> Int {
  (some(previous), some(row)) = (rows.get(before), rows.get(after)) else return 0
  row.balance.units - previous.balance.units - row.amount.units
}

pub spec fn is_continuous(all: [Row]) -> Bool {
  every at in 1..all.size { all[at].balance == all[at - 1].balance + all[at].amount }
}

pub fn count_gaps(rows: [Row]) -> Int {
  claim (result == 0) == is_continuous(rows)

  var count = 0
  for at in 1..rows.size {
    if not rows[at].follows(rows[at - 1]) { count += 1 }
  }

  count
}

pub fn adds_up(rows: [Row]) -> Bool {
  claim result == is_continuous(rows)

  for at in 1..rows.size {
    if not rows[at].follows(rows[at - 1]) { return false }
  }

  true
}

pub spec fn is_by_date(all: [Row]) -> Bool {
  every at in 1..all.size { all[at - 1].date <= all[at].date }
}

// Each day's rows keep their order.
pub fn sorted_by_date(rows: [Row]) -> List<Row> {
  claim is_by_date(result) and keeps_ties(result, rows, (a, b) => a.date < b.date)
  claim if is_by_date(rows) { result == rows }

  rows.sorted_by(row => row.date)
}

pub fn is_in_date_order(rows: [Row]) -> Bool {
  claim result == is_by_date(rows)

  for at in 1..rows.size {
    if rows[at].date < rows[at - 1].date { return false }
  }

  true
}

pub fn have_one_amount(rows: [Row]) -> Bool { rows.all(row => row.amount == rows[0].amount) }

// How many rows the two begin with in common.
pub fn count_shared(a: [Row], b: [Row]) -> Int {
  var count = 0
  while count < min(a.size, b.size) and a[count].key() == b[count].key() { count += 1 }
  count
}
