// Finds rows that would be lost unseen, as part of another record or of the letterhead.
part of reading

const stray_quote = "a quote isn't closed until a later row"
const run_together = "a row has run together with this line"

fn refuse_hidden_rows(text: Str, records: [Record], layout: Layout, formats: [Profile]) {
  width = layout.width else width_of(
    records.filter(
      record => not are_blank(record.cells) and not layout.profile.should_skip(record.cells)
    ),
    layout,
  )
  var found = records.filter_map(record => record.damage(layout, width))

  // What the file's own profile skips stays skipped, whichever format could read it.
  skipped = records
    .filter(record => record.line < layout.header_line and layout.profile.should_skip(record.cells))
    .map(record => record.line)
  for mistake in rows_above(head_of(text, records, layout), layout.header_line, formats) {
    if not skipped.any(line => line == mistake.line) { found.push(mistake) }
  }

  if found.min_by(mistake => mistake.line else 0) is some(first) { fail first }
}

fn Record.damage(self, layout: Layout, width: Int) -> Mistake? {
  if @hides_a_row(layout) { return @mistake(stray_quote) }

  // Two rows on one line are too wide to be read, but the header and a skipped line aren't read.
  is_suspect = @line == layout.header_line
    or (@line > layout.header_line and @is_wider_than(width) and layout.profile.should_skip(@cells))
  if is_suspect and @has_swallowed_a_row(layout) { @mistake(run_together) } else { none }
}

// The file down to the end of its header, which may span lines.
fn head_of(text: Str, records: [Record], layout: Layout) -> Text {
  below = records.first_where(record => record.line > layout.header_line) else return text
  text.lines().first_items(below.line - 1).join("\n")
}

// Another export may have been pasted above the header, in any of the profile's formats.
fn rows_above(head: Str, header_line: Int, formats: [Profile]) -> List<Mistake> {
  var found = List<Mistake>()
  for separator in layouts.separators {
    records = loose_records(head, separator).filter(record => record.line <= header_line)
    for layout in formats.flat_map(profile => layouts_in(records, profile, separator)) {
      for record in records {
        if record.is_stray_row(layout) {
          above = "the row is above the header, which is on line {header_line}"
          found.push(record.mistake(if record.line < header_line { above } else { run_together }))
        } else if record.line == layout.header_line and record.has_swallowed_a_row(layout) {
          found.push(record.mistake(run_together))
        }
      }
    }
  }

  found
}

// The text may not be CSV with this separator, so each line is also taken by itself.
fn loose_records(text: Str, separator: csv.Separator) -> List<Record> {
  var records = read_records(text, separator) catch _ { [] }
  for at, line in text.lines() {
    alone = read_records(line, separator) catch _ {
      [Record { cells: pieces_of(line, separator), line: 1 }]
    }

    records.append(alone.map(record => Record { ..record, line: at + record.line }))
  }

  records
}

fn pieces_of(line: Str, separator: csv.Separator) -> List<Text> {
  line.split(separator).map(piece => piece.replace("\"", ""))
}

fn layouts_in(records: [Record], profile: Profile, separator: csv.Separator) -> List<Layout> {
  if layouts.is_numbered(profile) { return [layouts.by_numbers(profile, separator)] }

  records.filter_map(record => layouts.by_headings(profile, separator, record.cells, record.line))
}

// Below its own header, it takes less to tell a row from the next export's letterhead.
fn Record.is_stray_row(self, layout: Layout) -> Bool {
  is_row = if 0 < layout.header_line < @line { @could_be_row(layout) } else { @is_row(layout) }
  is_row and not layout.profile.should_skip(@cells)
}

// A lost line break makes one cell of a line's last and the next line's first.
fn Record.has_swallowed_a_row(self, layout: Layout) -> Bool {
  last_filled = @cells.find_last_where(cell => not cell.is_blank()) else return false
  var starts_with_row = false
  for column in 1..=last_filled {
    cell = @cells[column].replace("\"", "")
    for at in unicode.char_indices(cell).map(((start, _)) => start) + [cell.size] {
      first = Record { ..self, cells: @cells[..column] + [Text(cell[..at])] }
      second = Record { ..self, cells: [Text(cell[at..])] + @cells[column + 1..] }
      if first.would_be_lost(layout) { starts_with_row = true }
      if second.would_be_lost(layout) or (starts_with_row and second.could_be_line(layout)) {
        return true
      }
    }
  }

  false
}

fn Record.would_be_lost(self, layout: Layout) -> Bool {
  @could_be_row(layout) and not layout.profile.should_skip(@cells)
}

// A skipped row may well have more cells than the others, such as a status. With no header to say
// how many, it takes a date to tell those from a second line.
fn Record.could_be_line(self, layout: Layout) -> Bool {
  (@has_amount(layout) or @has_balance(layout)) and (layout.width is not none or @has_date(layout))
}

// A stray quote in each of two rows makes one cell of all that's between them. How much of a row
// that cell holds depends on the order of the columns, so the record's lines are also taken apart.
// If the first of the two isn't a row, the rest of the record makes up what the cell lacks.
fn Record.hides_a_row(self, layout: Layout) -> Bool {
  start = @cells.find_where(cell => spans_lines(cell)) else return false
  if @cells.any(cell => spans_lines(cell) and holds_a_row(cell, layout)) { return true }
  if @lines(layout.separator).count(line => line.can_stand_alone(layout)) > 1 { return true }

  is_left_out = @line <= layout.header_line or layout.profile.should_skip(@cells)
  is_left_out and holds_a_row(@cells[start..].join("\n"), layout)
}

// The record's lines, as they'd be read without the quotes that join them.
fn Record.lines(self, separator: csv.Separator) -> List<Record> {
  var lines: List<Record> = [Record { cells: [], line: @line }]
  for cell in @cells {
    for at, part in cell.replace("\r", "\n").split('\n').list() {
      if at > 0 { lines.push(Record { cells: [], line: @line }) }
      lines[lines.size - 1].cells.append(
        if spans_lines(cell) { pieces_of(part, separator) } else { [cell] }
      )
    }
  }

  lines
}

// It's a row, a pending row, a skipped line, or a row with a separator in its text.
fn Record.can_stand_alone(self, layout: Layout) -> Bool {
  is_pending = @cells.size > layout.last_column() and @cell(layout.balance) is "" | "-"
  (@could_be_row(layout) and (@has_balance(layout) or is_pending))
    or (@cells.size > layout.balance and layout.profile.should_skip(@cells))
    or (@cells.size > (layout.width else layout.last_column() + 1)
      and has_rows_worth(@cells, layout))
}

fn spans_lines(cell: Str) -> Bool { cell.has('\n') or cell.has('\r') }

fn holds_a_row(text: Str, layout: Layout) -> Bool {
  lines = text.replace("\r", "\n")
  has_rows_worth(
    lines.lines().flat_map(line => line.split(layout.separator).map(piece => Text(piece))),
    layout,
  )
}

fn has_rows_worth(pieces: [Text], layout: Layout) -> Bool {
  pieces.any(piece => layout.profile.date_format.parse(piece.trim()) is not none)
    and pieces.count(piece => money.parse(piece, layout.profile.decimal_mark) is not none) >= 2
}

fn Record.is_row(self, layout: Layout) -> Bool {
  _ = @row(layout) catch _ { return false }
  true
}

// It has a date and an amount in their columns, though its balance may be blank or damaged.
fn Record.could_be_row(self, layout: Layout) -> Bool {
  @cells.size > layout.balance and @has_date(layout) and @has_amount(layout)
}

fn Record.has_date(self, layout: Layout) -> Bool {
  layout.profile.date_format.parse(@cell(layout.date)) is not none
}

fn Record.has_amount(self, layout: Layout) -> Bool {
  (debit, credit) = @debit_and_credit(layout) catch _ { return false }
  debit is not none or credit is not none
}

fn Record.has_balance(self, layout: Layout) -> Bool {
  money.parse(@cell(layout.balance), layout.profile.decimal_mark) is not none
}
