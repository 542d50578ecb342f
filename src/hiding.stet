// Finds rows that would be lost unseen, as part of another record or of the letterhead.
part of reading

fn refuse_hidden_rows(text: Str, records: [Record], layout: Layout, formats: [Profile]) {
  var found = records.filter_map(record => record.damage(layout))

  // What the file's own profile skips stays skipped, whichever format could read it.
  skipped = records
    .filter(record => record.line < layout.header_line and layout.profile.should_skip(record.cells))
    .map(record => record.line)
  for mistake in rows_above(head_of(text, records, layout), layout.header_line, formats) {
    if not skipped.any(line => line == mistake.line) { found.push(mistake) }
  }

  if found.min_by(mistake => mistake.line else 0) is some(first) { fail first }
}

fn Record.damage(self, layout: Layout) -> Mistake? {
  if @hides_a_row(layout) { return @mistake("a quote isn't closed until a later row") }

  none
}

// The file down to the end of its header, which may span lines.
fn head_of(text: Str, records: [Record], layout: Layout) -> Text {
  below = records.first_where(record => record.line > layout.header_line) else return text
  text.lines().first_items(below.line - 1).join("\n")
}

// Another export may have been pasted above the header, in any of the profile's formats.
fn rows_above(head: Str, header_line: Int, formats: [Profile]) -> List<Mistake> {
  var found = List<Mistake>()
  for separator in layouts.separators {
    records = loose_records(head, separator).filter(record => record.line <= header_line)
    for layout in formats.flat_map(profile => layouts_in(records, profile, separator)) {
      for record in records {
        if record.is_stray_row(layout) {
          found.push(record.mistake("the row is above the header, which is on line {header_line}"))
        }
      }
    }
  }

  found
}

// The text may not be CSV with this separator, so each line is also taken by itself.
fn loose_records(text: Str, separator: csv.Separator) -> List<Record> {
  var records = read_records(text, separator) catch _ { [] }
  for at, line in text.lines() {
    alone = read_records(line, separator) catch _ {
      [Record { cells: pieces_of(line, separator), line: 1 }]
    }

    records.append(alone.map(record => Record { ..record, line: at + record.line }))
  }

  records
}

fn pieces_of(line: Str, separator: csv.Separator) -> List<Text> {
  line.split(separator).map(piece => piece.replace("\"", ""))
}

fn layouts_in(records: [Record], profile: Profile, separator: csv.Separator) -> List<Layout> {
  if layouts.is_numbered(profile) { return [layouts.by_numbers(profile, separator)] }

  records.filter_map(record => layouts.by_headings(profile, separator, record.cells, record.line))
}

// Below its own header, a date is enough to tell even a damaged row from the next letterhead.
fn Record.is_stray_row(self, layout: Layout) -> Bool {
  is_below_header = 0 < layout.header_line < @line
  not layout.profile.should_skip(@cells)
    and (@is_row(layout)
      or (is_below_header and @cells.size > layout.balance and @has_date(layout)))
}

fn Record.has_date(self, layout: Layout) -> Bool {
  layout.profile.date_format.parse(@cell(layout.date)) is not none
}

fn Record.is_row(self, layout: Layout) -> Bool {
  _ = @row(layout) catch _ { return false }
  true
}

// A stray quote in each of two rows makes one cell of all that's between them. That has a line
// break, and one row's worth of cells. If the first of the two isn't a row, the cell may have less,
// and the rest of the record makes it up.
fn Record.hides_a_row(self, layout: Layout) -> Bool {
  start = @cells.find_where(cell => spans_lines(cell)) else return false
  if @cells.any(cell => spans_lines(cell) and holds_a_row(cell, layout)) { return true }

  is_left_out = @line <= layout.header_line or layout.profile.should_skip(@cells)
  is_left_out and holds_a_row(@cells[start..].join("\n"), layout)
}

fn spans_lines(cell: Str) -> Bool { cell.has('\n') or cell.has('\r') }

fn holds_a_row(text: Str, layout: Layout) -> Bool {
  lines = text.replace("\r", "\n")
  pieces = lines.lines().flat_map(line => line.split(layout.separator).list())
  pieces.any(piece => layout.profile.date_format.parse(piece.trim()) is not none)
    and pieces.count(piece => money.parse(piece, layout.profile.decimal_mark) is not none) >= 2
}
