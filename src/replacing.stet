// Leaves out the last rows of a download where a newer one shows that they hadn't settled.
import time { Date }
import ./breaks { Pool }
import ./downloads { Download }
import ./history
import ./joins { Stretches }
import ./partings { Parting }
import ./rows { Key, Row }

const max_days_moved = 7

pub type Days = Int where 1 <= it <= 31

// What's left to stitch, and what was left out, in the order of the downloads and their rows.
// `emptied` counts the downloads that have no row left.
pub data Remains { downloads: List<Download>, replaced: List<Replaced> = [], emptied: Size = 0 }

// A row of the download `name`, and the name of the newer download that replaced it. `now` is the
// line of the row there that it seems to have become.
pub data Replaced { name: Text, row: Row, newer: Text, now: Int? }

// From where they part, a download gives way to the one whose index is `by`.
data Cut { by: Int, parting: Parting }

data Span { earliest: Date, latest: Date }

// The downloads are in order of name.
pub fn settle(take all: List<Download>, days: Days?) -> Remains {
  limit = days else return Remains { downloads: all }
  cuts = still_needed(cuts_for(all, limit), all)
  if cuts.all(cut => cut is none) { return Remains { downloads: all } }

  var remains = Remains { downloads: [] }
  for index, download in all {
    if cuts[index] is some(cut) {
      remains.add_cut(download, all[cut.by], cut.parting)
    } else {
      remains.downloads.push(download)
    }
  }

  remains
}

fn Remains.add_cut(edit self, older: Download, newer: Download, parting: Parting) {
  if parting.older > 0 {
    @downloads.push(Download.in_order(older.name, older.rows[..parting.older]))
  } else {
    @emptied += 1
  }

  tail = older.rows[parting.older..]
  lines = successors(tail, newer.rows[parting.newer..])
  for at, row in tail {
    @replaced.push(Replaced { name: older.name, row, newer: newer.name, now: lines[at] })
  }
}

// For each row of the tail, the line of the first newer row that has its amount, is near its date
// and hasn't been named yet.
fn successors(tail: [Row], newer: [Row]) -> List<Int?> {
  var unnamed = newer.group_by(row => row.amount), lines = List<Int?>()
  for row in tail {
    if edit unnamed.get(row.amount) is some(candidates)
        and candidates.find_where(
          other => time.days_between(row.date, other.date).abs() <= max_days_moved
        ) is some(at) {
      lines.push(candidates.remove(at).line)
    } else {
      lines.push(none)
    }
  }

  lines
}

// Where balances loop, it may take the whole folder to show that two downloads join. Stitching that
// can be very slow if many rows hadn't settled, so it's only done if it might leave no gap.
fn still_needed(cuts: [Cut?], all: [Download]) -> List<Cut?> {
  var ends = List<Key>()
  for index, cut in cuts {
    if cut is not none { ends.push(all[index].last_row().key()) }
  }

  if ends.is_empty() or joins.has_two_dead_ends(ends, all) { return cuts }

  as_read = history.stitch(all) catch _ { return cuts }
  if as_read.gap_count() == 0 { return cuts.map(_ => none) }

  stretches = Stretches(as_read, all)
  List.filled_by(cuts.size, index => {
    if cuts[index] is some(cut) and not stretches.join(index, cut.by) { cut } else { none }
  })
}

fn cuts_for(all: [Download], days: Days) -> List<Cut?> {
  (spans, pool) = (all.map(download => Span.of(download.rows)), Pool(all))
  List.filled_by(all.size, index => cut_for(index, all, spans, pool, days))
}

// The cut that replaces most counts, then that of the newest download, then the first by name.
fn cut_for(index: Int, all: [Download], spans: [Span], pool: Pool, days: Days) -> Cut? {
  (older, latest) = (all[index], spans[index].latest)
  from = start_of_last_days(older.rows, latest, days)
  var cuts = List<Cut>()
  for by, span in spans {
    if not (span.earliest <= latest < span.latest) { continue }
    parting = where_to_cut(older, all[by], from, pool) else continue
    cuts.push(Cut { by, parting })
  }

  cuts.min_by(cut => (cut.parting.older, time.days_between(spans[cut.by].latest, latest), cut.by))
}

// Of several partings, the latest that lets the two line up counts. If it's before `from`, none
// does.
fn where_to_cut(older: Download, newer: Download, from: Int, pool: Pool) -> Parting? {
  recent = partings.find(older.rows, newer.rows, from)
  if recent.is_empty() or joins.are_joined(older, newer, pool) { return none }
  if partings.find(older.rows, newer.rows, 0).size == 1 { return recent[0] }

  recent.first_where(parting => joins.line_up(older, parting.older, newer))
}

// Returns the index from which every row is dated in the last `days` days.
fn start_of_last_days(all: [Row], latest: Date, days: Days) -> Int {
  before = all.find_last_where(row => time.days_between(row.date, latest) >= days) else return 0
  before + 1
}

fn Span.of(all: [Row]) -> Span {
  dates = all.map(row => row.date)
  (some(earliest), some(latest)) = (dates.min(), dates.max()) else panic("a download has rows")
  Span { earliest, latest }
}
