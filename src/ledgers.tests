// Cuts generated ledgers into downloads, and expects stitching to give back what was downloaded.
import random
import time { Date }
import ./downloads { Download }
import ./history
import ./listings { Listing, RawRow }
import ./profiles
import ./rows { Row, adds_up, count_gaps }
import ./samples { Posting, posted }
import ./vouching

// With so few amounts, identical purchases and balances that loop are common.
table Payment | amount: Int {
  tea         | -5
  lunch       | -10
  refund      | 5
  pay         | 10
  card_check  | 0
}

data Event { payment: Payment, starts_a_day: Bool }
data Cut { start: u8, size: u8 }

fn ledger(events: [Event]) -> List<Row> {
  var postings = List<Posting>(), day = 1
  for event in events {
    if event.starts_a_day { day += 1 }
    postings.push(Posting { day, amount: event.payment.amount, description: event.payment.name })
  }

  posted(postings, opening: 100)
}

fn purchases(events: [Event]) -> List<Row> {
  ledger(events.map(event => Event {
    ..event,
    payment: if event.payment.amount < 0 { event.payment } else { :tea },
  }))
}

fn Cut.of_rows(self, all: [Row]) -> List<Row> {
  start = Int(@start) % all.size
  all[start..].first_items(1 + Int(@size) % 8)
}

fn Cut.of_days(self, all: [Row]) -> List<Row> {
  part = @of_rows(all)
  all.filter(row => part[0].date <= row.date <= part[part.size - 1].date)
}

// Each download words its rows in its own way, and every other one runs newest first.
fn stitched_lines(parts: [List<Row>]) -> List<Int> {
  all = List.filled_by(parts.size, index => {
    reworded = parts[index].map(row => Row { ..row, description: "{row.description} {index}" })
    Download("{index}", if index % 2 == 0 { reworded } else { reworded.reversed() })
  })

  history.stitch(vouching.turn_vouched(all)).rows.map(row => row.line)
}

fn downloaded_lines(parts: [List<Row>]) -> List<Int> {
  Set.of(parts.flat_map(part => part.map(row => row.line))).keys().sorted()
}

test "downloads of whole days give back exactly their rows" (events: List<Event>, cuts: List<Cut>) {
  if events.is_empty() { return }
  all = ledger(events)
  parts = cuts.map(cut => cut.of_days(all))
  expect_ledger_order(stitched_lines(parts).map(line => all[line]), parts)
}

// A debit is a payment or its refund, so a file's debits often tie.
fn read_from_columns(listed: [Row], has_minus: Bool) -> List<Row> {
  raw_rows = listed.map(row => RawRow {
    date: row.date,
    description: row.description,
    debit: if row.description == "pay" { 0 } else if has_minus { row.amount } else { -row.amount },
    credit: if row.description == "pay" { row.amount } else { 0 },
    balance: row.balance,
    line: row.line,
  })

  listing = Listing(profiles.parse("date = 1\ndebit = 2\ncredit = 3\nbalance = 4")[0], raw_rows, [])
  listing.rows([listing])
}

test "a download whose days run one way and rows the other has no gap by itself" (seed: u64) {
  var rng = random.new(seed)
  for attempt in 0..200 {
    all = ledger(List.filled_by(1 + attempt % 6, _ => Event {
      payment: Payment.all[rng.below(Payment.all.size)],
      starts_a_day: rng.chance(0.4),
    }))

    var listed = all.reversed().sorted_by(row => row.date)
    if rng.chance(0.5) { listed.reverse() }
    if all.count(row => row.amount < 0) >= all.count(row => row.description == "refund") {
      listed = read_from_columns(listed, has_minus: rng.chance(0.5))
    }

    stitched = history.stitch(vouching.turn_vouched([Download("", listed)])).rows
    expect adds_up(stitched) and stitched.map(row => row.date).is_sorted()
  }
}

// Generated cuts seldom leave a day out between two balances that meet, but these often do.
test "short downloads with days missing between them give back exactly their rows" (seed: u64) {
  var rng = random.new(seed)
  for _ in 0..50 {
    all = ledger(List.filled_by(16, _ => Event {
      payment: Payment.all[rng.below(Payment.all.size)],
      starts_a_day: rng.chance(0.7),
    }))

    cuts = List.filled_by(4, _ => Cut { start: u8(rng.below(16)), size: u8(rng.below(3)) })
    parts = cuts.map(cut => cut.of_days(all))
    expect_ledger_order(stitched_lines(parts).map(line => all[line]), parts)
  }
}

fn expect_ledger_order(stitched: [Row], parts: [List<Row>]) {
  lines = stitched.map(row => row.line)
  expect lines.sorted() == downloaded_lines(parts)

  // Nothing may say in which order the rows of a download belong if they add up in both directions.
  // One of several days can only have been turned if the dates step back.
  is_by_date = stitched.map(row => row.date).is_sorted()
  unsure = parts
    .filter(part => adds_up(part.reversed()))
    .filter(part => part[0].date == part[part.size - 1].date or not is_by_date)
    .flat_map(part => part.map(row => row.date))
  doubtful = days_in_doubt(parts)
  for at, row in stitched {
    for ahead in stitched[..at] {
      days_back = time.days_between(row.date, ahead.date)
      expect days_back <= 7
      for days in 0..days_back { expect doubtful.has(days_after(row.date, days)) }
      if days_back == 0 { expect ahead.line < row.line or unsure.has(row.date) }
    }
  }

  // Date order is only left to close a gap, though a wrong guess at a direction may add another.
  if not is_by_date and not parts.any(part => part.size > 1 and adds_up(part.reversed())) {
    expect count_gaps(stitched) < count_gaps(stitched.sorted_by(row => row.line))
  }
}

// Around a missing day, a later download may end on the balance that an earlier one starts from.
// That's just what backdated rows look like, and the only reason to leave date order. This returns
// each day that the next one may come before.
fn days_in_doubt(parts: [List<Row>]) -> Set<Date> {
  ends = parts.flat_map(part => [part[0], part[part.size - 1]])
  var doubtful = Set<Date>()
  for end in ends {
    for start in ends {
      days_back = time.days_between(start.date, end.date)
      if not start.follows(end) or days_back > 7 { continue }
      for days in 0..days_back { doubtful.add(days_after(start.date, days)) }
    }
  }

  doubtful
}

fn days_after(date: Date, days: Int) -> Date { date.plus_days(days) else panic("not a date") }

test "downloads that are cut anywhere give back each row once" (
  events: List<Event>,
  cuts: List<Cut>,
) {
  if events.is_empty() { return }
  all = purchases(events)
  parts = cuts.map(cut => cut.of_rows(all))
  (stitched, downloaded) = (stitched_lines(parts), downloaded_lines(parts))
  expect stitched.sorted() == downloaded

  // Nothing says in which order two stretches of a day belong if there's a gap between them.
  expect stitched.map(line => all[line].date).is_sorted()
  is_complete =
    downloaded.is_empty() or downloaded[downloaded.size - 1] - downloaded[0] < downloaded.size
  if is_complete { expect stitched == downloaded }
}

test "a download with holes is mended by a complete one" (events: List<Event>, holes: Set<u8>) {
  all = purchases(events)
  holed = all.filter(row => not holes.any(hole => Int(hole) % all.size == row.line))
  if holed.is_empty() { return }
  expect stitched_lines(each([holed, all], [all, holed])) == all.map(row => row.line)
}

test "overlapping downloads with backdated rows give back the ledger" (
  events: List<Event>,
  backdated: Set<u8>,
) {
  all = purchases(events).map(row => {
    days = if backdated.any(line => Int(line) % events.size == row.line) { -3 } else { 0 }
    Row { ..row, date: row.date.plus_days(days) else panic("not a date") }
  })

  var parts = List<List<Row>>()
  for start in 0..all.size - 2 by 3 { parts.push(all[start..].first_items(5)) }
  expect stitched_lines(parts.reversed()) == downloaded_lines(parts)
}
