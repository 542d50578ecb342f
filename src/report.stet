// What the bookkeeper is told about a run.
import time
import ./doubts
import ./downloads { Download, Place }
import ./history { History }
import ./money { Money }
import ./sheet { location }
import ./stitching { Disagreement, share_a_download }

pub fn findings(stitched: History, all: [Download]) -> List<Text> {
  var lines = List<Text>()
  if bare_join_note(stitched) is some(note) { lines.push(note) }
  for date in doubts.unsettled_days(stitched, all) {
    lines.push(
      "note: check {date}: its balance returns to an earlier value, so the overlap may be shorter than it looks"
    )
  }

  for at, gap in stitched.gaps {
    if gap is some(missing) { lines.append(gap_lines(stitched, at, missing, all)) }
  }

  lines + [summary(stitched, all)]
}

fn summary(stitched: History, all: [Download]) -> Text {
  size = stitched.rows.size
  repeats = all.sum(download => download.rows.size) - size
  gaps = stitched.gap_count()
  "{size.with_noun("row")} from {all.size.with_noun("download")}, "
    + "{stitched.rows[0].date} to {stitched.rows[size - 1].date}; "
    + "{repeats.with_noun("repeat")} merged; "
    + if gaps == 0 { "no gaps" } else { gaps.with_noun("gap") }
}

fn gap_lines(stitched: History, at: Int, missing: Money, all: [Download]) -> List<Text> {
  (before, after) = (stitched.sources[at - 1], stitched.sources[at])
  (previous, row) = (stitched.rows[at - 1], stitched.rows[at])
  is_within = share_a_download(before, after)
  cause = if is_within { "rows are missing within a download" } else { "a download is missing" }
  var lines: List<Text> = [
    "gap: {previous.date} to {row.date}: {cause}, worth {missing} net",
    "  the balance is {previous.balance} after {location(before[0], all)}, "
      + "but {row.key().opening()} before {location(after[0], all)}",
  ]

  if not is_within and doubts.restart_before(stitched, at) is some(earlier) {
    lines.push(
      "  check for rows listed twice: the bank may have changed those from {location(stitched.sources[earlier][0], all)} on"
    )
  }

  lines
}

fn bare_join_note(stitched: History) -> Text? {
  joins =
    doubts.bare_joins(stitched).map(at => (stitched.rows[at - 1].date, stitched.rows[at].date))
  (start, end) = try joins.max_by(((start, end)) => time.days_between(start, end))
  "note: downloads meet without overlapping at {joins.size.with_noun("join")} (widest: {start} to {end}), "
    + "where missing rows that add up to zero wouldn't show"
}

pub fn disagreement(found: Disagreement, all: [Download]) -> List<Text> {
  [
    "error: two downloads disagree, so no history was written",
    described(found.first, all),
    described(found.second, all),
    "  They may be from different accounts, or the bank may have changed rows between them.",
    "  Download these days again, or take the outdated file out of the folder.",
  ]
}

fn described(place: Place, all: [Download]) -> Text {
  row = all[place.download].rows[place.row]
  "  {location(place, all)}: {row.date} \"{row.description}\" {row.amount}, balance {row.balance}"
}
