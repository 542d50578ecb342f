// Asks how downloads fit together as they were read, before any row is replaced.
import ./breaks { Pool }
import ./downloads { Download }
import ./history { History }
import ./money { Money }
import ./rows { Key }

// Whether the two join with no gap, directly or through the pool's other downloads. They're
// stitched apart from the rest of the folder, which may have gaps and disagreements of its own.
pub fn are_joined(older: Download, newer: Download, pool: Pool) -> Bool {
  if first_meets_second([older, newer]) { return true }

  between = pool.bridge(older.last_row().key(), newer.rows) else return false
  first_meets_second([older, newer] + between)
}

// Whether the older download's first `size` rows and the newer one can both be right.
pub fn line_up(older: Download, size: Int, newer: Download) -> Bool {
  if size == 0 { return true }

  _ = history.stitch([Download.in_order(older.name, older.rows[..size]), newer]) catch _ {
    return false
  }

  true
}

// A balance that comes back can put the whole second download before the first, unless other rows
// meet their ends. Only the whole folder shows that, so such a join doesn't count here.
fn first_meets_second(all: [Download]) -> Bool {
  stitched = history.stitch(all) catch _ { return false }
  seen = stitched.sources.flat_map(places => places.map(place => place.download).sorted())
  start = seen.find(0) else panic("a download has rows")
  seen[start..].has(1) and Stretches(stitched, all).join(0, 1)
}

// For each row of each download, how many of a history's gaps come before it.
pub type Stretches { by_row: List<List<Int>> }

pub fn Stretches.new(stitched: History, all: [Download]) -> Stretches {
  var by_row = all.map(download => List.filled(download.rows.size, 0)), gaps = 0
  for at, places in stitched.sources {
    if stitched.gaps[at] is not none { gaps += 1 }
    for place in places { by_row[place.download][place.row] = gaps }
  }

  Stretches { by_row }
}

// There's no gap between the older download's last row and some row of the newer one. Either may
// still have a break elsewhere.
pub fn Stretches.join(self, older: Int, newer: Int) -> Bool {
  own = @by_row[older]
  @by_row[newer].has(own[own.size - 1])
}

// In a history with no gap, only the last row can end on a balance that no row starts from. So two
// such rows among `ends` rule one out.
pub fn has_two_dead_ends(ends: [Key], all: [Download]) -> Bool {
  var dead = Set.of(ends.map(key => Money(key.balance)))
  for download in all {
    for row in download.rows { _ = dead.swap_remove(row.key().opening()) }
  }

  dead.size > 1
}
