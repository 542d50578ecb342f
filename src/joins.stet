// Asks how downloads fit together as they were read, before any row is replaced.
import ./breaks { Pool }
import ./downloads { Download }
import ./history
import ./money { Money }
import ./rows { is_continuous }
import ./stretches { Stretches }

// Whether the two join with no gap, directly or through the pool's other downloads. They're
// stitched apart from the rest of the folder, which may have gaps and disagreements of its own.
pub fn are_joined(older: Download, newer: Download, pool: Pool) -> Bool {
  if first_meets_second([older, newer]) { return true }

  between = pool.bridge(older.last_row().key(), newer.rows) else return false
  first_meets_second([older, newer] + between)
}

// Whether the older download's first `size` rows and the newer one can both be right.
pub fn line_up(older: Download, size: Int, newer: Download) -> Bool {
  if size == 0 { return true }

  _ = history.stitch([Download.in_order(older.name, older.rows[..size]), newer]) catch _ {
    return false
  }

  true
}

// A balance that comes back can put the whole second download before the first, unless other rows
// meet their ends. Only the whole folder shows that, so such a join doesn't count here.
fn first_meets_second(all: [Download]) -> Bool {
  stitched = history.stitch(all) catch _ { return false }
  seen = stitched.sources.flat_map(places => places.map(place => place.download).sorted())
  start = seen.find(0) else panic("a download has rows")
  seen[start..].has(1) and Stretches(stitched.sources, all).join(0, 1)
}

// In a history with no gap, only the last row can end on a balance that no row starts from. So this
// is true if the last rows of two of these downloads do, and end on different balances.
pub fn cannot_be_continuous(indexes: [Int], all: [Download]) -> Bool {
  claim if result and history.stitch(all) returns stitched { not is_continuous(stitched.rows) }

  openings = Set.of(all.flat_map(download => download.rows.map(row => row.key().opening())))
  dead_ends = indexes.filter(index => not openings.has(all[index].last_row().balance))
  first = dead_ends.first() else return false
  second = dead_ends.first_where(
    index => all[index].last_row().balance != all[first].last_row().balance
  ) else return false
  proof dead_end_is_last(all[first], all, openings)
  proof dead_end_is_last(all[second], all, openings)
  true
}

proof fn dead_end_is_last(download: Download, all: [Download], openings: Set<Money>) {
  spec end = download.rows[download.rows.size - 1]

  require all.has(download), not openings.has(end.balance)
  require every other in all {
    every row in other.rows { openings.has(row.key().opening()) }
  }

  claim if history.stitch(all) returns stitched and is_continuous(stitched.rows) {
    stitched.rows.last()?.balance == end.balance
  }

  if history.stitch(all) returns stitched {
    prove history.count_of(end.key(), stitched.rows) > 0
    prove every row in stitched.rows { openings.has(row.key().opening()) }
  }
}
