// The part of a history that's written, and the gaps that are reported with it.
part proofs/excerpts

import time { Date }
import ./money { Money }
import ./rows { Row, is_continuous, missing_between, missing_cents }

// The period to write, which includes both days. With neither, it's the whole history.
pub data Excerpt { from: Date? = none, to: Date? = none } where are_in_order(from, to)

pub fn are_in_order(from: Date?, to: Date?) -> Bool {
  (some(first), some(last)) = (from, to) else return true
  first <= last
}

// The indexes of two rows of the whole history, and the net amount that's missing between them.
pub data Gap { before: Int, after: Int, missing: Money }

pub fn Gap.skips_rows(self) -> Bool { @after - 1 != @before }

pub fn Excerpt.is_whole(self) -> Bool { @from is none and @to is none }

// Whether any day between two dates is in the period. After a backdated row, `b` is the earlier.
fn Excerpt.meets(self, a: Date, b: Date) -> Bool {
  claim result == @has_day_between(a, b)

  (earlier, later) = if a <= b { (a, b) } else { (b, a) }
  not (@from is some(first) and later < first) and not (@to is some(last) and earlier > last)
}

// Returns the indexes of the rows to write. Since dates can step back, they needn't be consecutive.
pub fn Excerpt.indexes(self, all: [Row]) -> List<Int> {
  claim result == @dated_within(all)

  // No row of the period is lost, repeated or moved, and none is in two periods that don't overlap.
  claim every at, row in all { result.has(at) == @has(row.date) }
  claim every index in 1..result.size { result[index - 1] < result[index] }

  var found = List<Int>()
  for at, row in all {
    if @meets(row.date, row.date) { found.push(at) }
  }

  found
}

pub fn Excerpt.gaps(self, all: [Row]) -> List<Gap> {
  claim are_gaps_at(result, @breaks(all), all)
  claim if @is_whole() { result.is_empty() == is_continuous(all) } by {
    whole_has_every_break(self, all)
  }

  // A written balance never jumps without a gap being reported there.
  spec written = @dated_within(all)
  claim every index in 1..written.size {
    missing_cents(all, written[index - 1], written[index]) == 0 or any gap in result {
      gap.before == written[index - 1] and gap.after == written[index]
    }
  } by {
    jump_is_a_break(self, all, index)
  }

  @gaps_reached(all) + @gaps_made(all)
}

// The history's gaps that reach into the period, whether or not the rows beside them are written.
fn Excerpt.gaps_reached(self, all: [Row]) -> List<Gap> {
  claim are_gaps_at(result, @breaks_reached(all, all.size), all)

  var found = List<Gap>()
  for after in 1..all.size {
    invariant are_gaps_at(found, @breaks_reached(all, after), all)

    before = after - 1
    missing = missing_between(all[before], all[after]) else continue
    if @meets(all[before].date, all[after].date) { found.push(Gap { before, after, missing }) }
  }

  found
}

// A row that's dated outside the period may be posted between two that are in it. Without that row,
// the written balances don't add up.
fn Excerpt.gaps_made(self, all: [Row]) -> List<Gap> {
  claim are_gaps_at(result, breaks_made(all, @dated_within(all), @dated_within(all).size), all)

  written = @indexes(all)
  var found = List<Gap>()
  for index in 1..written.size {
    invariant are_gaps_at(found, breaks_made(all, written, index), all)

    (before, after) = (written[index - 1], written[index])
    if after == before + 1 { continue }
    missing = missing_between(all[before], all[after]) else continue
    found.push(Gap { before, after, missing })
  }

  found
}

pub spec fn Excerpt.has(self, day: Date) -> Bool {
  (if @from is some(first) { first <= day }) and (if @to is some(last) { day <= last })
}

pub spec fn Excerpt.dated_within(self, all: [Row]) -> [Int] {
  range_list(0, all.size).filter(at => all.get(at) is some(row) and @has(row.date))
}

// The pairs of rows that don't add up: neighbors in the whole history with a day of the period
// between them, and then those that are only neighbors as they're written.
pub spec fn Excerpt.breaks(self, all: [Row]) -> [(Int, Int)] {
  @breaks_reached(all, all.size) + breaks_made(all, @dated_within(all), @dated_within(all).size)
}

spec fn Excerpt.breaks_reached(self, all: [Row], end: Int) -> [(Int, Int)] {
  range_list(1, end)
    .filter(at => missing_cents(all, at - 1, at) != 0 and @has_day_before(all, at))
    .map(at => (at - 1, at))
}

spec fn Excerpt.has_day_before(self, all: [Row], at: Int) -> Bool {
  (some(previous), some(row)) = (all.get(at - 1), all.get(at)) else return false
  @has_day_between(previous.date, row.date)
}

spec fn Excerpt.has_day_between(self, a: Date, b: Date) -> Bool {
  any day: Date { @has(day) and (a <= day <= b or b <= day <= a) }
}

spec fn breaks_made(all: [Row], written: [Int], end: Int) -> [(Int, Int)] {
  range_list(1, end)
    .map(index => (written.get(index - 1) else 0, written.get(index) else 0))
    .filter(((before, after)) => after != before + 1 and missing_cents(all, before, after) != 0)
}

pub spec fn are_gaps_at(gaps: [Gap], breaks: [(Int, Int)], all: [Row]) -> Bool {
  gaps.size == breaks.size and every index, gap in gaps {
    (gap.before, gap.after) == breaks[index]
      and gap.missing.units == missing_cents(all, gap.before, gap.after)
  }
}
