// The places in a history where balances alone can't tell the whole story.
import time { Date }
import ./downloads { Download }
import ./history { History }
import ./money { Money }
import ./rows { Key }
import ./stitching { share_a_download }

// After a gap between downloads, the balance may start over from where an earlier row of that day
// started. A refund may be missing, or the bank may have changed the day's last rows, which are
// then listed in both versions. This returns the index of that earlier row.
pub fn restart_before(stitched: History, gap_at: Int) -> Int? {
  opening = stitched.rows[gap_at].key().opening()
  for at in reverse 0..gap_at {
    if stitched.rows[at].date != stitched.rows[gap_at - 1].date { break }
    if stitched.rows[at].key().opening() == opening { return at }
  }

  none
}

// If a day's balance comes back to an earlier value, downloads that end and begin on that day may
// overlap by more rows or by fewer. Only a download that runs through the whole day settles it.
pub fn unsettled_days(stitched: History, all: [Download]) -> List<Date> {
  var days = List<Date>(), start = 0
  for day in stitched.rows.chunks_by(row => row.date) {
    date = day[0].date
    seen_by = Set.of(
      stitched.sources[start..start + day.size].flat_map(
        places => places.map(place => place.download)
      )
    )
    start += day.size
    if seen_by.size < 2
        or seen_by.any(index => all[index].first_date() < date < all[index].last_date()) {
      continue
    }

    balances = Set.of([day[0].key().opening()] + day.map(row => Money(row.balance)))
    if balances.size <= day.size { days.push_unique(date) }
  }

  days
}

// A date, amount and balance may come up again though no download has both rows. That could be a
// purchase that was refunded and made again, or one row that wasn't lined up with itself. This
// returns the indexes of each day's first such pair.
pub fn unproven_repeats(stitched: History) -> List<(Int, Int)> {
  var latest = Map<Key, Int>(), pairs = Map<Date, (Int, Int)>()
  for at, row in stitched.rows {
    if latest.get(row.key()) is some(earlier)
        and not pairs.has(row.date)
        and not share_a_download(stitched.sources[earlier], stitched.sources[at]) {
      pairs[row.date] = (earlier, at)
    }

    latest[row.key()] = at
  }

  pairs.values()
}

// Where two downloads meet without a row in common, rows that add up to zero could be missing and
// leave no trace. This returns the index of the row after each such join.
pub fn bare_joins(stitched: History) -> List<Int> {
  var joins = List<Int>()
  for at in 1..stitched.rows.size {
    if stitched.gaps[at] is none
        and not share_a_download(stitched.sources[at - 1], stitched.sources[at]) {
      joins.push(at)
    }
  }

  joins
}
