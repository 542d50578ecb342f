// The part of a history that's written, and the gaps that are reported with it.
import time { Date }
import ./money { Money }
import ./rows { Row, missing_between }

// The period to write, which includes both days. With neither, it's the whole history.
pub data Excerpt { from: Date? = none, to: Date? = none }

// The indexes of two rows of the whole history, and the net amount that's missing between them.
pub data Gap { before: Int, after: Int, missing: Money }

pub fn Excerpt.is_whole(self) -> Bool { @from is none and @to is none }

// Whether any day between two dates is in the period. After a backdated row, `b` is the earlier.
fn Excerpt.meets(self, a: Date, b: Date) -> Bool {
  (earlier, later) = if a <= b { (a, b) } else { (b, a) }
  not (@from is some(first) and later < first) and not (@to is some(last) and earlier > last)
}

// Returns the indexes of the rows to write. Since dates can step back, they needn't be consecutive.
pub fn Excerpt.indexes(self, all: [Row]) -> List<Int> {
  var found = List<Int>()
  for at, row in all {
    if @meets(row.date, row.date) { found.push(at) }
  }

  found
}

// Returns the gaps that reach into the period, whether or not the rows beside them are written.
pub fn Excerpt.gaps(self, all: [Row]) -> List<Gap> {
  var found = List<Gap>()
  for after in 1..all.size {
    before = after - 1
    missing = missing_between(all[before], all[after]) else continue
    if @meets(all[before].date, all[after].date) { found.push(Gap { before, after, missing }) }
  }

  found
}
