// What the bookkeeper is told about a run.
import ./downloads { Download }
import ./history { History }
import ./sheet { location }
import ./stitching { Disagreement, Place, share_a_download }

pub fn summary(stitched: History, all: [Download]) -> Text {
  size = stitched.rows.size
  repeats = all.sum(download => download.rows.size) - size
  gaps = stitched.gap_count()
  "{size.with_noun("row")} from {all.size.with_noun("download")}, "
    + "{stitched.rows[0].date} to {stitched.rows[size - 1].date}; "
    + "{repeats.with_noun("repeat")} merged; "
    + if gaps == 0 { "no gaps" } else { gaps.with_noun("gap") }
}

pub fn gaps(stitched: History, all: [Download]) -> List<Text> {
  var lines = List<Text>()
  for at, gap in stitched.gaps {
    missing = gap else continue
    (before, after) = (stitched.sources[at - 1], stitched.sources[at])
    (previous, row) = (stitched.rows[at - 1], stitched.rows[at])
    cause = if share_a_download(before, after) {
      "rows are missing within a download"
    } else {
      "a download is missing"
    }

    lines.push("gap: {previous.date} to {row.date}: {cause}, worth {missing} net")
    lines.push(
      "  the balance is {previous.balance} after {location(before[0], all)}, but {row.key().opening()} before {location(after[0], all)}"
    )
  }

  lines
}

pub fn disagreement(found: Disagreement, all: [Download]) -> List<Text> {
  [
    "error: two downloads disagree, so no history was written",
    described(found.first, all),
    described(found.second, all),
    "  They may be from different accounts, or the bank may have changed rows between them.",
    "  Download these days again, or take the outdated file out of the folder.",
  ]
}

fn described(place: Place, all: [Download]) -> Text {
  row = all[place.download].rows[place.row]
  "  {location(place, all)}: {row.date} \"{row.description}\" {row.amount}, balance {row.balance}"
}
