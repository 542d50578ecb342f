// The history as a CSV file.
import csv
import ./downloads { Download, Place }
import ./history { History }
import ./rows { Row, missing_cents }

// A gap is a column and not a row, so that adding up the amounts never counts one.
pub fn text(stitched: History, all: [Download]) -> Text {
  claim is_sheet_of(result, stitched)

  var writer = csv.Writer.for_people(',', line_ending: :lf)
  headings: List<Text> = ["date", "description", "amount", "balance", "gap_before", "sources"]
  writer.write_row(headings)
  spec var lines: List<List<Text>> = [headings]
  for at, row in stitched.rows {
    invariant writer.separator_byte() == ',' and writer.row_ending() == :lf
    invariant lines.size == at + 1
      and every done in 0..at { shows(lines[done + 1], stitched.rows, done) }

    gap = if stitched.gaps[at] is some(missing) { "{missing}" } else { "" }
    sources = stitched.sources[at].map(place => location(place, all)).join(" ")
    cells: List<Text> = [
      "{row.date}",
      row.description,
      "{row.amount}",
      "{row.balance}",
      gap,
      sources,
    ]
    spec before = writer.pending_text()
    writer.write_row(cells)
    proof line_is_added(before, writer.pending_text(), lines, cells)
    spec lines = lines + [cells]
  }

  sheet = writer.take_text()
  sheet
}

// Apart from its quotes, the text is a header and then one line for each row of the history.
pub spec fn is_sheet_of(sheet: [u8], stitched: History) -> Bool {
  any grid: Grid { is_sheet_with(sheet, grid, stitched.rows) }
}

spec data Grid { lines: List<List<Text>> }

spec fn is_sheet_with(sheet: [u8], grid: Grid, rows: [Row]) -> Bool {
  has_lines(sheet, grid.lines)
    and grid.lines.size == rows.size + 1
    and every at in 0..rows.size { shows(grid.lines[at + 1], rows, at) }
}

spec fn has_lines(sheet: [u8], lines: [List<Text>]) -> Bool {
  csv.appends_ignoring_quotes(sheet, [], lines.flat_map(cells => line_of(cells)))
}

spec fn line_of(cells: [Text]) -> [u8] { csv.join_cells(cells, cells.size, ',') + "\n" }

proof fn line_is_added(before: [u8], after: [u8], lines: [List<Text>], cells: List<Text>) {
  require has_lines(before, lines), csv.appends_ignoring_quotes(after, before, line_of(cells))
  claim has_lines(after, lines + [cells])
}

spec fn shows(cells: [Text], rows: [Row], at: Int) -> Bool {
  ([date, description, amount, balance, gap, _], some(row)) =
    (cells, rows.get(at)) else return false
  date == "{row.date}"
    and description == row.description
    and amount == written(row.amount.units)
    and balance == written(row.balance.units)
    and gap == if missing_cents(rows, at) == 0 { [] } else { written(missing_cents(rows, at)) }
}

spec fn written(cents: Int) -> [u8] { fixed_point_text(cents, 2) }

pub fn location(place: Place, all: [Download]) -> Text {
  download = all[place.download]
  "{download.name}:{download.rows[place.row].line}"
}
