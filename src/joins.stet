// Asks how two downloads fit together, by stitching them apart from the rest of the folder.
import ./breaks { Pool }
import ./downloads { Download, Place }
import ./history

// Whether the two join with no gap, directly or through rows of the pool's other downloads.
pub fn are_joined(older: Download, newer: Download, pool: Pool) -> Bool {
  if first_meets_second([older, newer]) { return true }

  between = pool.bridge(older.last_row().key(), newer.rows) else return false
  first_meets_second([older, newer] + between)
}

// Whether the older download's first `size` rows and the newer one can both be right.
pub fn line_up(older: Download, size: Int, newer: Download) -> Bool {
  if size == 0 { return true }

  _ = history.stitch([Download.in_order(older.name, older.rows[..size]), newer]) catch _ {
    return false
  }

  true
}

// The first download's last row is in a stretch without gaps that has a row of the second. Either
// download may still have a break elsewhere.
fn first_meets_second(all: [Download]) -> Bool {
  stitched = history.stitch(all) catch _ { return false }
  last = Place { download: 0, row: all[0].rows.size - 1 }
  var has_last = false, has_second = false
  for at, places in stitched.sources {
    if stitched.gaps[at] is not none { (has_last, has_second) = (false, false) }
    if places.has(last) { has_last = true }
    if places.any(place => place.download == 1) { has_second = true }
    if has_last and has_second { return true }
  }

  false
}
