// Refuses a file in which a row would be lost unseen. Each kind of damage has a file in hiding/:
// - pasted_exports: the row is above the header, where it would pass for letterhead.
// - lost_breaks: it has run together with the header or a skipped line.
// - stray_quotes: it's inside a quoted cell that spans lines.
//
// A damaged row may no longer be readable, so each kind has its own test for what's left of one.
// What those have in common is at the end of this file.
part of reading

fn refuse_hidden_rows(text: Str, records: [Record], layout: Layout, formats: [Profile]) {
  width = layout.width else width_of(
    records.filter(
      record => not are_blank(record.cells) and not layout.profile.should_skip(record.cells)
    ),
    layout,
  )
  var found = records.filter_map(record => record.damage(layout, width))

  // What the file's own profile skips stays skipped, whichever format could read it.
  skipped = records
    .filter(record => record.line < layout.header_line and layout.profile.should_skip(record.cells))
    .map(record => record.line)
  for mistake in rows_above(head_of(text, records, layout), layout.header_line, formats) {
    if not skipped.any(line => line == mistake.line) { found.push(mistake) }
  }

  if found.min_by(mistake => mistake.line else 0) is some(first) { fail first }
}

fn Record.damage(self, layout: Layout, width: Int) -> Mistake? {
  if @has_stray_quotes(layout) { return @mistake(stray_quote) }

  // Two rows on one line are too wide to be read, but the header and a skipped line aren't read.
  is_suspect = @line == layout.header_line
    or (@line > layout.header_line and @is_wider_than(width) and layout.profile.should_skip(@cells))
  if is_suspect and @has_swallowed_a_row(layout) { @mistake(run_together) } else { none }
}

// Its balance may be blank or damaged, but it has to reach that column.
fn Record.has_date_and_amount(self, layout: Layout) -> Bool {
  @cells.size > layout.balance and @has_date(layout) and @has_amount(layout)
}

fn Record.has_date(self, layout: Layout) -> Bool {
  layout.profile.date_format.parse(@cell(layout.date)) is not none
}

fn Record.has_amount(self, layout: Layout) -> Bool {
  (debit, credit) = @debit_and_credit(layout) catch _ { return false }
  debit is not none or credit is not none
}

fn Record.has_balance(self, layout: Layout) -> Bool {
  money.parse(@cell(layout.balance), layout.profile.decimal_mark) is not none
}

// Splits at every separator, whatever the quotes say.
fn pieces_of(line: Str, separator: csv.Separator) -> List<Text> {
  line.split(separator).map(piece => Text(piece))
}

fn without_quotes(pieces: [Text]) -> List<Text> { pieces.map(piece => piece.replace("\"", "")) }
