// A download's rows, oldest first.
import time { Date }
import ./rows { Row, count_gaps }

pub type Rows = List<Row> where it.size > 0

// A download is reversible if its own dates and balances don't show which way it runs, as with just
// a purchase and its refund. The downloads around it then decide.
pub data Download { name: Text, rows: Rows, is_reversible: Bool = false }

// Takes the rows in the order of the file.
pub fn Download.new(name: Str, listed: Rows) -> Download {
  claim is_permutation(result.rows, listed)

  backward = listed.reversed()
  (first, last) = (listed[0].date, backward[0].date)
  if first != last {
    return Download { name, rows: best_order(if first < last { listed } else { backward }) }
  }

  (gaps, gaps_backward) = (count_gaps(listed), count_gaps(backward))
  Download {
    name,
    rows: if gaps <= gaps_backward { listed } else { backward },
    is_reversible: gaps == gaps_backward,
  }
}

// The first and last dates can mislead. Some banks list the days one way and each day's rows the
// other way, and a backdated row may be at one end. But another order has to close more than one
// gap, since a single one may be real and close by chance.
fn best_order(by_dates: [Row]) -> List<Row> {
  claim is_permutation(result, by_dates)

  (turned, backward) = (with_each_day_reversed(by_dates), by_dates.reversed())
  other = if count_gaps(turned) <= count_gaps(backward) { turned } else { backward }
  if count_gaps(other) + 1 < count_gaps(by_dates) { other } else { by_dates }
}

fn with_each_day_reversed(all: [Row]) -> List<Row> {
  claim is_permutation(result, all)

  all.reversed().sorted_by(row => row.date)
}

pub fn Download.first_date(self) -> Date { @rows[0].date }
pub fn Download.last_date(self) -> Date { @rows[@rows.size - 1].date }
