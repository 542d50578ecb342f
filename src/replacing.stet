// Leaves out the last rows of a download where a newer one shows that they hadn't settled.
import time
import ./cuts { Cut, are_allowed, is_in_last_days, is_newer }
import ./downloads { Download }
import ./history
import ./joins
import ./partings { Parting }
import ./rows { Row, is_continuous }
import ./stretches { Stretches }

const max_days_moved = 7

pub type Days = Int where 1 <= it <= 31

// What's left to stitch, and what was left out, in the order of the downloads and their rows.
// `emptied` counts the downloads that have no row left.
pub data Remains { downloads: List<Download>, replaced: List<Replaced> = [], emptied: Size = 0 }

// A row of the download `name`, and the name of the newer download that replaced it. `now` is the
// line of the row there that it seems to have become.
pub data Replaced { name: Text, row: Row, newer: Text, now: Int? }

// The downloads are in order of name.
pub fn settle(take all: List<Download>, days: Days?) -> Remains {
  claim is_left_of(result, old all)

  // A row is only replaced when that's asked for, in its download's last days, and by a newer one.
  claim every gone in result.replaced { days is some(limit) and may_go(gone, old all, limit) }

  claim if days is none
      or (history.stitch(old all) returns as_read and is_continuous(as_read.rows)) {
    result == Remains { downloads: old all }
  }

  limit = days else return Remains { downloads: all }

  // A tail is what was posted last, which needn't be what's dated last.
  posted = all.map(download => download.as_posted())
  found = still_needed(cuts.find(posted, limit), all, posted)
  if found.all(cut => cut is none) { return Remains { downloads: all } }

  without_tails(all, posted, found, proof_only(limit))
}

// Each row is either kept or replaced, and never both. Each download is whole, is cut short or is
// counted as emptied.
pub spec fn is_left_of(remains: Remains, all: [Download]) -> Bool {
  (every name: Text {
    every row: Row { remains.times_with(name, row) == times_in(all, name, row) }
  })
    and remains.downloads.size + remains.emptied == all.size
    and every kept in remains.downloads {
      any given in all { kept == given or is_start_of(kept, given) }
    }
}

spec fn Remains.times_with(self, name: Text, row: Row) -> Int {
  times_in(@downloads, name, row) + @replaced.count(gone => gone.name == name and gone.row == row)
}

spec fn times_in(all: [Download], name: Text, row: Row) -> Int {
  all.sum(download => if download.name == name {
    download.rows.count(own => own == row)
  } else {
    0
  })
}

spec fn is_start_of(kept: Download, given: Download) -> Bool {
  kept.name == given.name
    and given.as_posted().rows.starts_with(kept.rows)
    and kept.alternatives.orders.is_empty()
    and not kept.alternatives.is_reversible
}

spec fn may_go(gone: Replaced, all: [Download], days: Int) -> Bool {
  any older in all {
    older.name == gone.name
      and older.rows.has(gone.row)
      and is_in_last_days(gone.row, older, days)
      and any newer in all { newer.name == gone.newer and is_newer(newer, older) }
  }
}

fn without_tails(
  all: [Download],
  posted: [Download],
  found: [Cut?],
  days: ProofOnly<Int>,
) -> Remains {
  proved require posted == all.map(download => download.as_posted())
  proved require are_allowed(found, posted, days)
  claim is_left_of(result, all) and every gone in result.replaced { may_go(gone, all, days) }

  var remains = Remains { downloads: [] }
  for index, download in all {
    invariant is_left_of(remains, all[..index])
    invariant every gone in remains.replaced { may_go(gone, all, days) }

    if found[index] is some(cut) {
      proof same_rows_count_alike(posted[index], download)
      remains.add_cut(posted[index], posted[cut.by], cut.parting)
    } else {
      remains.downloads.push(download)
    }
  }

  remains
}

proof fn same_rows_count_alike(a: Download, b: Download) {
  require is_permutation(a.rows, b.rows)
  claim every row: Row {
    a.rows.count(own => own == row) == b.rows.count(own => own == row)
  }
}

fn Remains.add_cut(edit self, older: Download, newer: Download, parting: Parting) {
  claim every name: Text {
    every row: Row {
      @times_with(name, row) == (old self).times_with(name, row) + times_in([older], name, row)
    }
  }

  if parting.older > 0 {
    @downloads.push(Download.in_order(older.name, older.rows[..parting.older]))
  } else {
    @emptied += 1
  }

  tail = older.rows[parting.older..]
  lines = successors(tail, newer.rows[parting.newer..])
  @replaced.append(List.filled_by(tail.size, at => Replaced {
    name: older.name,
    row: tail[at],
    newer: newer.name,
    now: lines[at],
  }))
}

// For each row of the tail, the line of the first newer row that has its amount, is near its date
// and hasn't been named yet.
fn successors(tail: [Row], newer: [Row]) -> List<Int?> {
  var unnamed = newer.group_by(row => row.amount), lines = List<Int?>()
  for row in tail {
    if edit unnamed.get(row.amount) is some(candidates)
        and candidates.find_where(
          other => time.days_between(row.date, other.date).abs() <= max_days_moved
        ) is some(at) {
      lines.push(candidates.remove(at).line)
    } else {
      lines.push(none)
    }
  }

  lines
}

// Where balances loop, it may take the whole folder to show that two downloads join. Stitching that
// can be very slow if many rows hadn't settled, so it's only done if it might leave no gap.
//
// The folder comes in two orders, which differ if `as_posted` turned a download. `all` is what
// would be stitched without --settle, so if that has no gap, nothing may be replaced. `posted` is
// the order in which the cuts were found, so only its history shows whether the two sides of a cut
// join.
fn still_needed(found: [Cut?], all: [Download], posted: [Download]) -> List<Cut?> {
  claim result.size == found.size
    and every index, cut in result { cut is none or cut == found[index] }
  claim if history.stitch(all) returns as_read and is_continuous(as_read.rows) {
    every cut in result { cut is none }
  }

  var indexes = List<Int>()
  for index, cut in found {
    if cut is not none { indexes.push(index) }
  }

  if indexes.is_empty() or joins.cannot_be_continuous(indexes, all) { return found }
  if posted != all and has_no_gap(all) { return found.map(_ => none) }

  stitched = history.stitch(posted) catch _ { return found }
  if stitched.gap_count() == 0 { return found.map(_ => none) }

  stretches = Stretches(stitched.sources, posted)
  List.filled_by(found.size, index => {
    if found[index] is some(cut) and not stretches.join(index, cut.by) { cut } else { none }
  })
}

fn has_no_gap(all: [Download]) -> Bool {
  stitched = history.stitch(all) catch _ { return false }
  stitched.gap_count() == 0
}
