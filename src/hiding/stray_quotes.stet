// A stray quote in each of two rows makes one cell of all that's between them.
part of reading

const stray_quote = "a quote isn't closed until a later row"

// How much of a row that cell holds depends on the order of the columns, so the record's lines are
// also taken apart. If the first of the two isn't a row, the rest of the record makes up what the
// cell lacks.
fn Record.has_stray_quotes(self, layout: Layout) -> Bool {
  start = @cells.find_where(cell => spans_lines(cell)) else return false
  separator = layout.separator
  if @cells.any(cell => {
    spans_lines(cell) and has_date_and_two_figures(pieces_in([cell], separator), layout)
  }) {
    return true
  }

  if @unquoted_lines(separator).count(line => line.was_whole_line(layout)) > 1 { return true }

  is_left_out = @line <= layout.header_line or layout.profile.should_skip(@cells)
  is_left_out and has_date_and_two_figures(pieces_in(@cells[start..], separator), layout)
}

fn spans_lines(cell: Str) -> Bool { cell.has('\n') or cell.has('\r') }

// Returns the pieces of each of the cell's lines.
fn lines_in(cell: Str, separator: csv.Separator) -> List<List<Text>> {
  cell.replace("\r", "\n").split('\n').map(line => pieces_of(line, separator))
}

fn pieces_in(cells: [Text], separator: csv.Separator) -> List<Text> {
  cells.flat_map(cell => lines_in(cell, separator).join([]))
}

// The record's lines, as they'd be read without the quotes that join them.
fn Record.unquoted_lines(self, separator: csv.Separator) -> List<Record> {
  var lines: List<Record> = [Record { cells: [], line: @line }]
  for cell in @cells {
    if not spans_lines(cell) {
      lines[lines.size - 1].cells.push(cell)
      continue
    }

    for at, pieces in lines_in(cell, separator) {
      if at > 0 { lines.push(Record { cells: [], line: @line }) }
      lines[lines.size - 1].cells.append(without_quotes(pieces))
    }
  }

  lines
}

// Whether one of those lines is a row, a pending row, a skipped line or a row with a separator in
// its text, and not just a line of a description.
fn Record.was_whole_line(self, layout: Layout) -> Bool {
  is_pending = @cells.size > layout.last_column() and @cell(layout.balance) is "" | "-"
  (@has_date_and_amount(layout) and (@has_balance(layout) or is_pending))
    or (@cells.size > layout.balance and layout.profile.should_skip(@cells))
    or (@cells.size > (layout.width else layout.last_column() + 1)
      and has_date_and_two_figures(@cells, layout))
}

// That's as much as a row has, though here they may be in any order.
fn has_date_and_two_figures(pieces: [Text], layout: Layout) -> Bool {
  pieces.any(piece => layout.profile.date_format.parse(piece.trim()) is not none)
    and pieces.count(piece => money.parse(piece, layout.profile.decimal_mark) is not none) >= 2
}
