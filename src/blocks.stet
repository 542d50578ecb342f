// The blocks of days whose order can be trusted.
//
// A block is normally one day. But a bank may post a row dated the 3rd after one dated the 5th.
// The 3rd to the 5th are then one block, in which only sequence and balances give the order.
import time { Date }
import ./breaks { Fillers }
import ./date_ranges { DateRange }
import ./downloads { Download }
import ./rows { Row }

// The blocks of more than a day, in order.
pub type Blocks { ranges: List<DateRange> }

// `leeway` is how many days the dates may step back on no other evidence than that balances meet.
pub fn Blocks.of(all: [Download], fillers: [Fillers] = [], leeway: Int = 0) -> Blocks {
  steps = all.flat_map(download => steps_back(download.rows.map(row => row.date)))
    + steps_back_in_breaks(all, fillers)
    + steps_back_between(all, leeway)
  var ranges = List<DateRange>()
  for range in steps.sorted_by(range => range.earliest) {
    if edit ranges.last() is some(block) and range.earliest <= block.latest {
      if range.latest > block.latest { block.latest = range.latest }
    } else {
      ranges.push(range)
    }
  }

  Blocks { ranges }
}

pub fn Blocks.are_single_days(self) -> Bool { @ranges.is_empty() }

// Returns the first day of the block that has this date.
pub fn Blocks.start_of(self, date: Date) -> Date {
  at = @ranges.partition_point(range => range.latest < date)
  if @ranges.get(at) is some(range) and range.earliest <= date { range.earliest } else { date }
}

fn steps_back(dates: [Date]) -> List<DateRange> {
  var ranges = List<DateRange>()
  for at in 1..dates.size {
    if dates[at] < dates[at - 1] {
      ranges.push(DateRange { earliest: dates[at], latest: dates[at - 1] })
    }
  }

  ranges
}

fn steps_back_in_breaks(all: [Download], fillers: [Fillers]) -> List<DateRange> {
  var ranges = List<DateRange>()
  for index, found in fillers {
    own = all[index].rows
    for at, places in found {
      between = places.map(place => place.key_in(all).date)
      ranges.append(steps_back([own[at - 1].date] + between + [own[at].date]))
    }
  }

  ranges
}

// February's statement may begin with a purchase dated the 30th of January. Neither statement's own
// dates go back then, but one's balance carries on from the other's, and they share no row.
//
// That may be chance, which could hide a disagreement. So either their other ends have to be in
// date order, or the step has to be within the leeway, and the only way that those two ends join.
fn steps_back_between(all: [Download], leeway: Int) -> List<DateRange> {
  var ranges = List<DateRange>()
  for earlier in all {
    end = earlier.last_row()
    for later in all {
      start = later.rows[0]
      if start.date >= end.date or not start.follows(end) { continue }

      is_believable = (earlier.first_date() <= start.date and end.date <= later.last_date())
        or (time.days_between(start.date, end.date) <= leeway and is_only_join(earlier, later, all))
      if is_believable and not share_a_row(earlier, later) {
        ranges.push(DateRange { earliest: start.date, latest: end.date })
      }
    }
  }

  ranges
}

// Neither end meets another row in date order, and the two don't also join the other way around.
fn is_only_join(earlier: Download, later: Download, all: [Download]) -> Bool {
  (end, start) = (earlier.last_row(), later.rows[0])
  not meet_in_date_order(later.last_row(), earlier.rows[0])
    and not all.any(other => other.rows.any(row => {
      (meet_in_date_order(end, row) and not has_row(earlier, row))
        or (meet_in_date_order(row, start) and not has_row(later, row))
    }))
}

fn meet_in_date_order(first: Row, second: Row) -> Bool {
  second.follows(first) and first.date <= second.date
}

fn has_row(download: Download, row: Row) -> Bool {
  download.rows.any(own => own.key() == row.key())
}

fn share_a_row(a: Download, b: Download) -> Bool {
  keys = Set.of(a.rows.map(row => row.key()))
  b.rows.any(row => keys.has(row.key()))
}
