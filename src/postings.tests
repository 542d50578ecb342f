// Generates ledgers whose rows are backdated, and expects stitching to give back the posting order.
import random { Rng }
import time
import ./blocks { Blocks }
import ./disagreements { Disagreement }
import ./history { History }
import ./report
import ./rows { Row, adds_up }
import ./samples { Posting, downloaded, january, posted }

const tries = 50

// No amount or balance comes up twice. Each row is dated up to 7 days before it was posted. Ledgers
// differ in how busy they are, and in how often that happens.
fn any_postings(edit rng: Rng, size: Int) -> List<Posting> {
  (rows_per_day, one_in) = (1 + rng.below(4), 1 + rng.below(8))
  var postings = List<Posting>(), day = 8
  for at in 0..size {
    if rng.below(rows_per_day) == 0 { day += 1 + rng.below(2) * rng.below(9) }
    amount = 10_000 * rng.between(-50, 50) + at + 1
    backdated_by = if rng.below(one_in) == 0 { rng.between(1, 7) } else { 0 }
    postings.push(Posting { day: day - backdated_by, amount })
  }

  postings
}

fn ledger(edit rng: Rng, size: Int) -> List<Row> { posted(any_postings(edit rng, size)) }

// Cuts by date, as a bank does. Some downloads overlap the one before.
fn cut_by_date(edit rng: Rng, all: [Row]) -> List<List<Row>> {
  days = all.map(row => time.days_between(january(0), row.date))
  last = days.max() else return []
  var parts = List<List<Row>>(), start = 1
  longest = 1 + rng.below(31)
  while start <= last {
    end = start + rng.between(1, longest)
    from = start - rng.below(2) * rng.below(10)
    parts.push(all.filter(row => january(from) <= row.date < january(end)))
    start = end
  }

  parts
}

fn cut_between_postings(edit rng: Rng, all: [Row]) -> List<List<Row>> {
  var parts = List<List<Row>>(), start = 0
  while start < all.size {
    end = min(start + rng.between(1, 5), all.size)
    parts.push(all[max(start - rng.below(2) * rng.below(3), 0)..end])
    start = end
  }

  parts
}

fn stitched(edit rng: Rng, parts: [List<Row>]) -> History {
  history.stitch(downloaded(edit rng, parts, is_shuffled: true))
}

test "downloads that are cut between postings give back the ledger" (seed: u64) {
  var rng = random.new(seed)
  for size in 1..=tries {
    all = ledger(edit rng, size)
    parts = cut_between_postings(edit rng, all)
    expect stitched(edit rng, parts).rows == all
  }
}

// Half of the rows have the amount of the one before. Still no balance comes up twice.
fn with_equal_amounts(edit rng: Rng, size: Int) -> List<Row> {
  var postings = any_postings(edit rng, size)
  for at in 1..size {
    if rng.chance(0.5) { postings[at].amount = postings[at - 1].amount }
  }

  posted(postings)
}

test "downloads of equal amounts give back the ledger, beside ones whose amounts differ" (
  seed: u64,
) {
  var rng = random.new(seed)
  for attempt in 0..4 * tries {
    all = with_equal_amounts(edit rng, 3 + attempt % 12)
    parts = cut_between_postings(edit rng, all)
    mixed = parts.filter(part => part.any(row => row.amount != part[0].amount))
    is_vouched_for = parts.all(
      part => part.size == 1 or mixed.any(other => {
        other[0].line <= part[0].line + part.size and part[0].line <= other[0].line + other.size
      })
    )

    if is_vouched_for { expect stitched(edit rng, parts).rows == all }
  }
}

test "downloads that are cut by date give back the ledger" (seed: u64) {
  var rng = random.new(seed)
  for size in 1..=tries {
    all = ledger(edit rng, size)
    parts = cut_by_date(edit rng, all)
    expect stitched(edit rng, parts).rows == all
  }
}

test "downloads that hold every row give back the ledger, however they share them" (seed: u64) {
  var rng = random.new(seed)
  for attempt in 0..tries {
    all = ledger(edit rng, 1 + attempt % 12)
    var parts = List.filled(1 + rng.below(6), List<Row>())
    for row in all {
      holder = rng.below(parts.size)
      for at in 0..parts.size {
        if at == holder or rng.chance(0.1) { parts[at].push(row) }
      }
    }

    expect stitched(edit rng, parts).rows == all
  }
}

test "a real gap is reported to the cent, and hides no other join" (seed: u64) {
  var rng = random.new(seed)
  for size in 3..tries {
    missing = rng.between(1, size - 2)
    all = ledger(edit rng, size).map(row => {
      if row.line <= missing { return row }
      Row { ..row, date: row.date.plus_days(30) else panic("not a date") }
    })

    (before, after) = (all[..missing], all[missing + 1..])
    parts = cut_by_date(edit rng, before) + cut_by_date(edit rng, after)
    result = stitched(edit rng, parts)
    expect result.rows == before + after
    expect result.gap_count() == 1 and result.gaps[missing] == all[missing].amount
  }
}

test "a download is refused beside a version with another amount" (seed: u64) {
  var rng = random.new(seed)
  for size in 2..tries {
    parts = cut_by_date(edit rng, ledger(edit rng, size))
    part = parts.first_where(part => part.size > 1 and adds_up(part)) else continue

    // The first row settled for a cent more, which changes every balance.
    var changed = part.map(row => Row { ..row, balance: row.balance + 0.01 })
    changed[0].amount += 0.01
    all = downloaded(edit rng, parts + [changed], is_shuffled: true)

    // Within one block of the downloads' own, two versions look like a missing refund.
    calendar = Blocks.of(all)
    if calendar.start_of(part[0].date) == calendar.start_of(part[part.size - 1].date) { continue }
    expect history.stitch(all) fails Disagreement { .. }
  }
}

test "if the bank changes a download's last rows, that's refused or pointed out" (seed: u64) {
  var rng = random.new(seed)
  for size in 3..tries {
    all = ledger(edit rng, size)
    changed_at = rng.between(1, size - 1)
    earlier = all[..min(changed_at + rng.between(1, 3), size)]

    // The later download starts with a row that settled for a cent more.
    var later = all[changed_at..].map(row => Row { ..row, balance: row.balance + 0.01 })
    later[0].amount += 0.01
    given = downloaded(edit rng, [earlier, later], is_shuffled: true)
    result = history.stitch(given) catch _ { continue }
    expect report.findings(result, given).any(line => line.contains("check for rows listed twice"))
  }
}

test "whatever rows are missing, none is listed twice" (seed: u64) {
  var rng = random.new(seed)
  for attempt in 0..4 * tries {
    all = ledger(edit rng, 1 + attempt % 8)
    parts = List.filled_by(2 + rng.below(3), _ => all.filter(_ => rng.chance(0.5)))

    // A backdated row beside a gap may look like a contradiction.
    result = stitched(edit rng, parts) catch _ {
      expect not all.map(row => row.date).is_sorted()
      continue
    }

    expect result.rows.sorted_by(row => row.line)
      == all.filter(row => parts.any(part => part.has(row)))
  }
}

// Now and then a row takes the balance back to zero, as when a card is paid off.
fn paid_off(edit rng: Rng, size: Int) -> List<Row> {
  var postings = any_postings(edit rng, size), unpaid = List<Int>()
  for edit posting in postings {
    if unpaid.size >= 2 and rng.chance(0.7) {
      posting.amount = -unpaid.sum()
      unpaid.clear()
    } else {
      unpaid.push(posting.amount)
    }
  }

  posted(postings)
}

// The seed is fixed, since README.md allows for a miss where balances repeat again and again.
// That's about one of these folders in 300,000.
test "overlapping downloads of a card that's often paid off give each row once" {
  var rng = random.new(1)
  for attempt in 0..100 * tries {
    all = paid_off(edit rng, 3 + attempt % 12)
    var parts = List<List<Row>>(), start = 0
    while start + 1 < all.size {
      end = min(start + rng.between(2, 6), all.size)
      parts.push(all[max(start - rng.below(3), 0)..end])
      start = end - 1
    }

    // Date order is kept if it adds up too, so the history may start from another row.
    result = stitched(edit rng, parts)
    expect result.rows.sorted_by(row => row.line) == all and result.gap_count() == 0
  }
}

test "the generated ledgers meet the conditions of the claim that gives back the ledger" (
  seed: u64,
) {
  var rng = random.new(seed)
  all = ledger(edit rng, 10)
  parts = downloaded(edit rng, cut_by_date(edit rng, all), is_shuffled: true)
  claim history.never_comes_back(all) and rows.is_continuous(all)
  claim history.are_drawn_from(parts, all) and history.hold_every_row(parts, all)
}

// Balances come back again and again here, so the order can't be known, and may be refused.
fn looping(edit rng: Rng, size: Int) -> List<Row> {
  var postings = any_postings(edit rng, size)
  for edit posting in postings { posting.amount = rng.between(-2, 2) }
  posted(postings)
}

test "no row is listed twice without a note, however balances loop" (seed: u64) {
  var rng = random.new(seed)
  for attempt in 0..2 * tries {
    all = looping(edit rng, 1 + attempt % 12)
    given = downloaded(
      edit rng,
      cut_by_date(edit rng, all) + cut_by_date(edit rng, all),
      is_shuffled: true,
    )
    result = history.stitch(given) catch _ { continue }
    has_repeat = result.rows.any(row => {
      all.count(own => own.key() == row.key()) == 1
        and result.rows.count(listed => listed.key() == row.key()) > 1
    })

    if has_repeat {
      expect report.findings(result, given).any(line => line.ends_with("one row listed twice"))
    }
  }
}

test "rows that add up in a download aren't parted by a gap, however balances loop" (seed: u64) {
  var rng = random.new(seed)
  for attempt in 0..2 * tries {
    all = looping(edit rng, 1 + attempt % 12)
    parts = cut_by_date(edit rng, all) + cut_by_date(edit rng, all)
    given = downloaded(edit rng, parts.filter(_ => rng.chance(0.6)), is_shuffled: true)
    result = history.stitch(given) catch found {
      expect found.first.download != found.second.download
      expect [found.first, found.second].all(place => place.row < given[place.download].rows.size)
      continue
    }

    var latest = Map<Int, Row>()
    for at, row in result.rows {
      for place in result.sources[at] {
        if latest.get(place.download) is some(previous) and row.follows(previous) {
          expect result.gaps[at] is none
        }

        latest[place.download] = row
      }
    }
  }
}
