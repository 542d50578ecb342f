// Leaves out the last rows of a download where a newer one shows that they hadn't settled.
import time
import ./cuts { Cut }
import ./downloads { Download }
import ./history
import ./joins { Stretches }
import ./partings { Parting }
import ./rows { Key, Row }

const max_days_moved = 7

pub type Days = Int where 1 <= it <= 31

// What's left to stitch, and what was left out, in the order of the downloads and their rows.
// `emptied` counts the downloads that have no row left.
pub data Remains { downloads: List<Download>, replaced: List<Replaced> = [], emptied: Size = 0 }

// A row of the download `name`, and the name of the newer download that replaced it. `now` is the
// line of the row there that it seems to have become.
pub data Replaced { name: Text, row: Row, newer: Text, now: Int? }

// The downloads are in order of name.
pub fn settle(take all: List<Download>, days: Days?) -> Remains {
  limit = days else return Remains { downloads: all }
  found = still_needed(cuts.find(all, limit), all)
  if found.all(cut => cut is none) { return Remains { downloads: all } }

  var remains = Remains { downloads: [] }
  for index, download in all {
    if found[index] is some(cut) {
      remains.add_cut(download, all[cut.by], cut.parting)
    } else {
      remains.downloads.push(download)
    }
  }

  remains
}

fn Remains.add_cut(edit self, older: Download, newer: Download, parting: Parting) {
  if parting.older > 0 {
    @downloads.push(Download.in_order(older.name, older.rows[..parting.older]))
  } else {
    @emptied += 1
  }

  tail = older.rows[parting.older..]
  lines = successors(tail, newer.rows[parting.newer..])
  for at, row in tail {
    @replaced.push(Replaced { name: older.name, row, newer: newer.name, now: lines[at] })
  }
}

// For each row of the tail, the line of the first newer row that has its amount, is near its date
// and hasn't been named yet.
fn successors(tail: [Row], newer: [Row]) -> List<Int?> {
  var unnamed = newer.group_by(row => row.amount), lines = List<Int?>()
  for row in tail {
    if edit unnamed.get(row.amount) is some(candidates)
        and candidates.find_where(
          other => time.days_between(row.date, other.date).abs() <= max_days_moved
        ) is some(at) {
      lines.push(candidates.remove(at).line)
    } else {
      lines.push(none)
    }
  }

  lines
}

// Where balances loop, it may take the whole folder to show that two downloads join. Stitching that
// can be very slow if many rows hadn't settled, so it's only done if it might leave no gap.
fn still_needed(found: [Cut?], all: [Download]) -> List<Cut?> {
  var ends = List<Key>()
  for index, cut in found {
    if cut is not none { ends.push(all[index].last_row().key()) }
  }

  if ends.is_empty() or joins.has_two_dead_ends(ends, all) { return found }

  as_read = history.stitch(all) catch _ { return found }
  if as_read.gap_count() == 0 { return found.map(_ => none) }

  stretches = Stretches(as_read, all)
  List.filled_by(found.size, index => {
    if found[index] is some(cut) and not stretches.join(index, cut.by) { cut } else { none }
  })
}
