// The part of a history that's written, and the gaps that are reported with it.
import time { Date }
import ./money { Money }
import ./rows { Row, missing_between }

// The period to write, which includes both days. With neither, it's the whole history.
pub data Excerpt { from: Date? = none, to: Date? = none }

// The indexes of two rows of the whole history, and the net amount that's missing between them.
pub data Gap { before: Int, after: Int, missing: Money }

pub fn Gap.skips_rows(self) -> Bool { @after - 1 != @before }

pub fn Excerpt.is_whole(self) -> Bool { @from is none and @to is none }

// Whether any day between two dates is in the period. After a backdated row, `b` is the earlier.
fn Excerpt.meets(self, a: Date, b: Date) -> Bool {
  (earlier, later) = if a <= b { (a, b) } else { (b, a) }
  not (@from is some(first) and later < first) and not (@to is some(last) and earlier > last)
}

// Returns the indexes of the rows to write. Since dates can step back, they needn't be consecutive.
pub fn Excerpt.indexes(self, all: [Row]) -> List<Int> {
  var found = List<Int>()
  for at, row in all {
    if @meets(row.date, row.date) { found.push(at) }
  }

  found
}

pub fn Excerpt.gaps(self, all: [Row]) -> List<Gap> { @gaps_reached(all) + @gaps_made(all) }

// The history's gaps that reach into the period, whether or not the rows beside them are written.
fn Excerpt.gaps_reached(self, all: [Row]) -> List<Gap> {
  var found = List<Gap>()
  for after in 1..all.size {
    before = after - 1
    missing = missing_between(all[before], all[after]) else continue
    if @meets(all[before].date, all[after].date) { found.push(Gap { before, after, missing }) }
  }

  found
}

// A row that's dated outside the period may be posted between two that are in it. Without that row,
// the written balances don't add up.
fn Excerpt.gaps_made(self, all: [Row]) -> List<Gap> {
  written = @indexes(all)
  var found = List<Gap>()
  for index in 1..written.size {
    (before, after) = (written[index - 1], written[index])
    if after == before + 1 { continue }
    missing = missing_between(all[before], all[after]) else continue
    found.push(Gap { before, after, missing })
  }

  found
}
