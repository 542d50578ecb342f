// What the bookkeeper is told about a run.
import time
import ./date_ranges { DateRange }
import ./disagreements { Disagreement }
import ./doubts
import ./downloads { Download, Place, share_a_download }
import ./excerpts { Excerpt, Gap }
import ./history { History }
import ./replacing { Replaced }
import ./rows { Row, missing_cents }
import ./sheet { location }

pub fn replacements(replaced: [Replaced]) -> List<Text> {
  claim are_lines_for(result, replaced)

  replaced.map(gone => {
    row = gone.row
    fate = if gone.now is some(line) {
      "now {gone.newer}:{line}"
    } else {
      "check, {gone.newer} has no row of that amount"
    }

    "replaced: {gone.name}:{row.line} {row.date} \"{row.description}\" {row.amount}: {fate}"
  })
}

// Each row has a line, which begins with its file and its line there.
pub spec fn are_lines_for(lines: [Text], replaced: [Replaced]) -> Bool {
  lines.size == replaced.size and every at, gone in replaced {
    lines[at].starts_with("replaced: {gone.name}:{gone.row.line} ")
  }
}

// `replaced` counts the rows that were left out of `all`, and `emptied` the downloads.
pub fn findings(
  stitched: History,
  all: [Download],
  replaced: Size = 0,
  emptied: Size = 0,
  excerpt: Excerpt = Excerpt {},
) -> List<Text> {
  claim is_report_of(result, stitched, excerpt)

  var lines = List<Text>()
  if bare_join_note(stitched) is some(note) { lines.push(note) }
  for date in doubts.ambiguous_days(stitched, all) {
    lines.push(
      "note: check {date}: its balance returns to an earlier value, so the overlap may be shorter than it looks"
    )
  }

  for (first, second) in doubts.unproven_repeats(stitched) {
    invariant gap_headings(lines).size == 0

    lines.push(repeat_note(stitched.sources[first][0], stitched.sources[second][0], all))
  }

  restarts = doubts.restarts(stitched)
  gaps = excerpt.gaps(stitched.rows)
  for index, gap in gaps {
    invariant are_headings(
      gap_headings(lines),
      excerpt.breaks(stitched.rows)[..index],
      stitched.rows,
    )

    lines.append(gap_lines(stitched, gap, restarts.get(gap.after), all))
  }

  totals = if excerpt.is_whole() {
    whole_totals(stitched, all, replaced, emptied)
  } else {
    excerpt_totals(stitched, excerpt)
  }

  lines + [summary(totals, gaps.size)]
}

// The lines that begin with "gap" are for just the period's breaks, in order. The last line counts
// them.
pub spec fn is_report_of(lines: [Text], stitched: History, excerpt: Excerpt) -> Bool {
  breaks = excerpt.breaks(stitched.rows)
  are_headings(gap_headings(lines), breaks, stitched.rows)
    and lines.last() is some(last)
    and counts_gaps(last, breaks.size)
}

spec fn gap_headings(lines: [Text]) -> [Text] { lines.filter(line => starts_like_a_gap(line)) }

// Only a gap's heading begins with the g of "gap", so one letter tells it from the other lines.
spec fn starts_like_a_gap(line: [u8]) -> Bool { line.get(0) == 'g' }

spec fn are_headings(lines: [Text], breaks: [(Int, Int)], rows: [Row]) -> Bool {
  lines.size == breaks.size
    and every index, line in lines { is_heading(line, rows, breaks[index].0, breaks[index].1) }
}

spec fn is_heading(line: [u8], rows: [Row], before: Int, after: Int) -> Bool {
  (some(previous), some(row)) = (rows.get(before), rows.get(after)) else return false
  line.starts_with("gap: {previous.date} to {row.date}: ")
    and line.ends_with(
      ", worth ".bytes + fixed_point_text(missing_cents(rows, before, after), 2) + " net"
    )
}

spec fn counts_gaps(line: [u8], count: Int) -> Bool {
  line.ends_with(
    if count == 0 {
      "; no gaps"
    } else if count == 1 {
      "; 1 gap"
    } else {
      "; ".bytes + decimal_with_commas(count) + " gaps"
    }
  )
}

fn summary(totals: Str, gaps: Size) -> Text {
  claim counts_gaps(result, gaps)
    and if not starts_like_a_gap(totals) { not starts_like_a_gap(result) }

  "{totals}; " + if gaps == 0 { "no gaps" } else { gaps.with_noun("gap") }
}

fn whole_totals(stitched: History, all: [Download], replaced: Size, emptied: Size) -> Text {
  claim not starts_like_a_gap(result)

  size = stitched.rows.size
  repeats = all.sum(download => download.rows.size) - size
  dates = DateRange.of_rows(stitched.rows)
  "{size.with_noun("row")} from {(all.size + emptied).with_noun("download")}, "
    + "{dates.earliest} to {dates.latest}; "
    + "{repeats.with_noun("repeat")} merged"
    + if replaced == 0 { "" } else { "; {replaced.with_noun("row")} replaced" }
}

fn excerpt_totals(stitched: History, excerpt: Excerpt) -> Text {
  claim not starts_like_a_gap(result)

  written = excerpt.indexes(stitched.rows).size
  "{written.with_commas()} of {stitched.rows.size.with_noun("row")} written"
}

fn gap_lines(stitched: History, gap: Gap, restart: Int?, all: [Download]) -> List<Text> {
  proved require gap.missing.units == missing_cents(stitched.rows, gap.before, gap.after)
  claim gap_headings(result) is [heading]
    and is_heading(heading, stitched.rows, gap.before, gap.after)

  (before, after) = (stitched.sources[gap.before], stitched.sources[gap.after])
  (previous, row) = (stitched.rows[gap.before], stitched.rows[gap.after])
  is_within = share_a_download(before, after)
  cause = if gap.skips_rows() {
    "rows dated outside the period come between"
  } else if is_within {
    "rows are missing within a download"
  } else {
    "a download is missing"
  }

  var lines: List<Text> = [
    "gap: {previous.date} to {row.date}: {cause}, worth {gap.missing} net",
    "  the balance is {previous.balance} after {location(before[0], all)}, "
      + "but {row.key().opening()} before {location(after[0], all)}",
  ]

  if not gap.skips_rows() and not is_within and restart is some(earlier) {
    lines.push(
      "  check for rows listed twice: the bank may have changed those from {location(stitched.sources[earlier][0], all)} on"
    )
  }

  lines
}

fn repeat_note(first: Place, second: Place, all: [Download]) -> Text {
  claim not starts_like_a_gap(result)

  "note: check {location(first, all)} and {location(second, all)}: "
    + "they have the same date, amount and balance, so they may be one row listed twice"
}

fn bare_join_note(stitched: History) -> Text? {
  claim if result is some(note) { not starts_like_a_gap(note) }

  joins =
    doubts.bare_joins(stitched).map(at => (stitched.rows[at - 1].date, stitched.rows[at].date))
  (start, end) = try joins.max_by(((start, end)) => time.days_between(start, end))
  "note: downloads meet without overlapping at {joins.size.with_noun("join")} (widest: {start} to {end}), "
    + "where missing rows that add up to zero wouldn't show"
}

pub fn disagreement(found: Disagreement, all: [Download]) -> List<Text> {
  [
    "error: two downloads disagree, so no history was written",
    described(found.first, all),
    described(found.second, all),
    "  They may be from different accounts, or the bank may have changed rows between them.",
    "  Download these days again, or take the outdated file out of the folder.",
    "  If the older one's last rows hadn't settled, --settle DAYS replaces those of its last DAYS days.",
  ]
}

fn described(place: Place, all: [Download]) -> Text {
  row = all[place.download].rows[place.row]
  "  {location(place, all)}: {row.date} \"{row.description}\" {row.amount}, balance {row.balance}"
}
