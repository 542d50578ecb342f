// The places in a history where balances alone can't tell the whole story.
import time { Date }
import ./backdating
import ./downloads { Download, share_a_download }
import ./history { History }
import ./money { Money }
import ./rows { Key }

// Two rows on either side of a gap may start from the same balance. A refund may be missing, or the
// bank may have changed a download's last rows, which are then listed in both versions. One of the
// two is then the first of its stretch. This returns the index of the earlier one, by the gap's.
pub fn restarts(stitched: History) -> Map<Int, Int> {
  var found = Map<Int, Int>(), latest = Map<Money, Int>(), gap_at = 0
  if stitched.gap_count() == 0 { return found }

  for at, row in stitched.rows {
    if stitched.gaps[at] is not none { gap_at = at }
    if latest.get(row.key().opening()) is some(earlier)
        and earlier < gap_at
        and not found.has(gap_at)
        and (at == gap_at or earlier == 0 or stitched.gaps[earlier] is not none) {
      date = stitched.rows[earlier].date
      is_near = time.days_between(date, row.date).abs() <= backdating.max_days
      if is_near or date == stitched.rows[gap_at - 1].date { found[gap_at] = earlier }
    }

    latest[row.key().opening()] = at
  }

  found
}

// If a day's balance comes back to an earlier value, downloads that end and begin on that day may
// overlap by more rows or by fewer. Only a download that runs through the whole day shows which.
pub fn ambiguous_days(stitched: History, all: [Download]) -> List<Date> {
  var days = List<Date>(), start = 0
  for day in stitched.rows.chunks_by(row => row.date) {
    date = day[0].date
    seen_by = Set.of(
      stitched.sources[start..start + day.size].flat_map(
        places => places.map(place => place.download)
      )
    )
    start += day.size
    if seen_by.size < 2
        or seen_by.any(index => all[index].first_date() < date < all[index].last_date()) {
      continue
    }

    balances = Set.of([day[0].key().opening()] + day.map(row => Money(row.balance)))
    if balances.size <= day.size { days.push_unique(date) }
  }

  days
}

// A date, amount and balance may come up again though no download has both rows. That could be a
// purchase that was refunded and made again, or one row that wasn't lined up with itself. This
// returns the indexes of each day's first such pair.
pub fn unproven_repeats(stitched: History) -> List<(Int, Int)> {
  var latest = Map<Key, Int>(), pairs = Map<Date, (Int, Int)>()
  for at, row in stitched.rows {
    if latest.get(row.key()) is some(earlier)
        and not pairs.has(row.date)
        and not share_a_download(stitched.sources[earlier], stitched.sources[at]) {
      pairs[row.date] = (earlier, at)
    }

    latest[row.key()] = at
  }

  pairs.values()
}

// Where two downloads meet without a row in common, rows that add up to zero could be missing and
// leave no trace. This returns the index of the row after each such join.
pub fn bare_joins(stitched: History) -> List<Int> {
  var joins = List<Int>()
  for at in 1..stitched.rows.size {
    if stitched.gaps[at] is none
        and not share_a_download(stitched.sources[at - 1], stitched.sources[at]) {
      joins.push(at)
    }
  }

  joins
}
