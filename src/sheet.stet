// The history as a CSV file.
import csv
import ./downloads { Download, Place }
import ./excerpts { Excerpt }
import ./history { History }
import ./rows { Row, missing_between, missing_cents }

// A gap is a column and not a row, so that adding up the amounts never counts one.
pub fn text(stitched: History, all: [Download], excerpt: Excerpt) -> Text {
  claim is_sheet_of(result, stitched, excerpt)

  indexes = excerpt.indexes(stitched.rows)
  var writer = csv.Writer.for_people(',', line_ending: :lf)
  headings: List<Text> = ["date", "description", "amount", "balance", "gap_before", "sources"]
  writer.write_row(headings)
  spec var lines: List<List<Text>> = [headings]
  for index, at in indexes {
    invariant writer.separator_byte() == ',' and writer.row_ending() == :lf
    invariant lines.size == index + 1
      and every done in 0..index { shows(lines[done + 1], stitched.rows, indexes, done) }

    row = stitched.rows[at]
    gap_before = if index == 0 {
      stitched.gaps[at]
    } else {
      missing_between(stitched.rows[indexes[index - 1]], row)
    }

    gap = if gap_before is some(missing) { "{missing}" } else { "" }
    sources = stitched.sources[at].map(place => location(place, all)).join(" ")
    cells: List<Text> = [
      "{row.date}",
      row.description,
      "{row.amount}",
      "{row.balance}",
      gap,
      sources,
    ]
    spec before = writer.pending_text()
    writer.write_row(cells)
    proof line_is_added(before, writer.pending_text(), lines, cells)
    spec lines = lines + [cells]
  }

  sheet = writer.take_text()
  sheet
}

// Apart from its quotes, the text is a header and then one line for each row of the period.
pub spec fn is_sheet_of(sheet: [u8], stitched: History, excerpt: Excerpt) -> Bool {
  any grid: Grid {
    is_sheet_with(sheet, grid, stitched.rows, excerpt.dated_within(stitched.rows))
  }
}

spec data Grid { lines: List<List<Text>> }

spec fn is_sheet_with(sheet: [u8], grid: Grid, rows: [Row], indexes: [Int]) -> Bool {
  has_lines(sheet, grid.lines)
    and grid.lines.size == indexes.size + 1
    and every index in 0..indexes.size { shows(grid.lines[index + 1], rows, indexes, index) }
}

spec fn has_lines(sheet: [u8], lines: [List<Text>]) -> Bool {
  csv.appends_ignoring_quotes(sheet, [], lines.flat_map(cells => line_of(cells)))
}

spec fn line_of(cells: [Text]) -> [u8] { csv.join_cells(cells, cells.size, ',') + "\n" }

proof fn line_is_added(before: [u8], after: [u8], lines: [List<Text>], cells: List<Text>) {
  require has_lines(before, lines), csv.appends_ignoring_quotes(after, before, line_of(cells))
  claim has_lines(after, lines + [cells])
}

// A gap is measured from the line above, or for the first line, from the history's previous row.
spec fn shows(cells: [Text], rows: [Row], indexes: [Int], index: Int) -> Bool {
  at = indexes.get(index) else return false
  missing = missing_cents(rows, indexes.get(index - 1) else (at - 1), at)
  ([date, description, amount, balance, gap, _], some(row)) =
    (cells, rows.get(at)) else return false
  date == "{row.date}"
    and description == row.description
    and amount == written(row.amount.units)
    and balance == written(row.balance.units)
    and gap == if missing == 0 { [] } else { written(missing) }
}

spec fn written(cents: Int) -> [u8] { fixed_point_text(cents, 2) }

pub fn location(place: Place, all: [Download]) -> Text {
  download = all[place.download]
  "{download.name}:{download.rows[place.row].line}"
}
