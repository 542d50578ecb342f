// The history as a CSV file.
import csv
import ./downloads { Download, Place }
import ./history { History }

// A gap is a column and not a row, so that adding up the amounts never counts one.
pub fn text(stitched: History, all: [Download]) -> Text {
  var writer = csv.Writer.for_people(',', line_ending: :lf)
  writer.write_row(["date", "description", "amount", "balance", "gap_before", "sources"])
  for at, row in stitched.rows {
    gap = if stitched.gaps[at] is some(missing) { "{missing}" } else { "" }
    sources = stitched.sources[at].map(place => location(place, all)).join(" ")
    writer.write_row(["{row.date}", row.description, "{row.amount}", "{row.balance}", gap, sources])
  }

  writer.take_text()
}

pub fn location(place: Place, all: [Download]) -> Text {
  download = all[place.download]
  "{download.name}:{download.rows[place.row].line}"
}
