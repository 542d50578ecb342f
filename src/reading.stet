// Reads a download's rows through a profile.
part hiding, hiding/lost_breaks, hiding/pasted_exports, hiding/stray_quotes

import csv
import unicode
import ./layouts { Layout }
import ./listings { Listing, RawRow }
import ./money { Figure, written_cents }
import ./profiles { Mistake, Profile }

data Record { cells: List<Text>, line: Int }

// `candidates` are for the file's name, and `known` has all of the profile's formats.
pub fn read(text: Str, candidates: [Profile], known: [Profile]) -> Listing {
  claim if succeeds {
    any layouts.find(searched, _) returned layout {
      any read_records(source, separator) returned records {
        searched == text
          and source == text
          and separator == layout.separator
          and is_listing_of(result, records, layout)
      }
    }
  }

  layout = layouts.find(text, candidates)
  records = read_records(text, layout.separator)
  refuse_hidden_rows(text, records, layout, known)
  listing_of(records, layout)
}

// Returns every record of the file, down to its end.
fn read_records(text: Str, separator: csv.Separator) -> List<Record> {
  claim if succeeds {
    csv.Reader.next never failed
      and last csv.Reader.next returned false
      and result.size == csv.Reader.next.calls.size - 1
  }

  strict = layouts.strict_csv(text, separator)
  var reader = csv.reader(strict, separator), records = List<Record>()
  while reader.next() catch e { fail csv_mistake(e, reader.line) } {
    invariant csv.Reader.next never failed and records.size == csv.Reader.next.calls.size

    records.push(Record { cells: reader.row, line: reader.line })
  }

  records
}

// `start` is the record's first line. A stray quote there is closed by the next quote that opens.
fn csv_mistake(error: csv.ParseError, start: Int) -> Mistake {
  if error.kind is :text_after_quote and start < error.line {
    return Mistake { line: start, message: stray_quote }
  }

  Mistake { line: error.line, message: "{error.kind.message()}" }
}

fn listing_of(take records: List<Record>, layout: Layout) -> Listing {
  claim if succeeds { is_listing_of(result, old records, layout) }

  records.retain(record => record.line > layout.header_line and not are_blank(record.cells))
  prove records == body_of(old records, layout)
  skipped_lines =
    records.filter(record => layout.profile.should_skip(record.cells)).map(record => record.line)
  records.retain(record => not layout.profile.should_skip(record.cells))

  // A short line that isn't a row is named first, since it makes all the others look too wide.
  raw_rows = records.map(record => record.row(layout))
  if layout.width is none { refuse_wide_rows(records, layout) }
  Listing(layout.profile, raw_rows, skipped_lines)
}

// Each record below the header is blank, or is skipped by the profile and listed as such, or else
// gives one row, and has nothing outside the file's columns.
spec fn is_listing_of(listing: Listing, records: [Record], layout: Layout) -> Bool {
  body = body_of(records, layout)
  kept = body.filter(record => not layout.profile.should_skip(record.cells))
  listing.profile == layout.profile
    and listing.skipped_lines
      == body.filter(record => layout.profile.should_skip(record.cells)).map(record => record.line)
    and listing.raw_rows.size == kept.size
    and (every at, row in listing.raw_rows { kept[at].gives(row, layout) })
    and fit_columns(kept, layout)
}

spec fn fit_columns(kept: [Record], layout: Layout) -> Bool {
  every record in kept {
    every column, cell in record.cells { cell.is_blank() or is_column(column, kept, layout) }
  }
}

// A file's columns are its header's. With no header, they go up to the last one that the profile
// names, or that every row has.
spec fn is_column(column: Int, kept: [Record], layout: Layout) -> Bool {
  if layout.width is some(width) { return column < width }

  (match layout.amount {
    :signed(amount) => column <= amount
    :split(debit, credit) => column <= debit or column <= credit
  })
    or column <= layout.date
    or column <= layout.balance
    or (any description in layout.descriptions { column <= description })
    or every record in kept { column < record.cells.size }
}

spec fn body_of(records: [Record], layout: Layout) -> [Record] {
  records.filter(
    record => record.line > layout.header_line and any cell in record.cells { not cell.is_blank() }
  )
}

spec fn Record.gives(self, row: RawRow, layout: Layout) -> Bool {
  (debit_cents, credit_cents) = match layout.amount {
    :signed(column) => (0, @cents(column, layout))
    :split(debit, credit) => (@cents(debit, layout), @cents(credit, layout))
  }

  has_amount = match layout.amount {
    :signed(column) => @is_filled(column)
    :split(debit, credit) => @is_filled(debit) or @is_filled(credit)
  }

  has_amount
    and @is_filled(layout.balance)
    and (if layout.width is some(width) { @is_blank_from(width) })
    and row.line == @line
    and row.date == layout.profile.date_format.parse(@cell(layout.date))
    and row.debit.units == debit_cents
    and row.credit.units == credit_cents
    and row.balance.units == @cents(layout.balance, layout)
}

spec fn Record.is_blank_from(self, width: Int) -> Bool {
  every column, cell in @cells { column < width or cell.is_blank() }
}

spec fn Record.is_filled(self, column: Int) -> Bool { @cell(column) != "" and @cell(column) != "-" }

spec fn Record.cents(self, column: Int, layout: Layout) -> Int {
  written_cents(@cell(column), layout.profile.decimal_mark)
}

fn are_blank(cells: [Text]) -> Bool { cells.all(cell => cell.is_blank()) }

fn Record.row(self, layout: Layout) -> RawRow {
  claim if succeeds { @gives(result, layout) }

  if layout.width is some(width) and @is_wider_than(width) {
    fail @mistake("the row has more cells than the header")
  }

  format = layout.profile.date_format
  date = format.parse(@cell(layout.date))
    else fail @mistake("\"{@cell(layout.date)}\" isn't a date like {format.written}")
  (debit, credit) = @debit_and_credit(layout)
  if debit is none and credit is none { fail @mistake("the row has no amount") }

  RawRow {
    date,
    description: layout.descriptions
      .map(column => @cell(column))
      .filter(cell => not cell.is_empty())
      .join(" "),
    debit: debit else 0,
    credit: credit else 0,
    balance: @figure(layout.balance, "balance", layout)
      else fail @mistake("the row has no balance"),
    line: @line,
  }
}

// With no header, it's the other rows that give away a lost line break or an unquoted 1,095.00.
fn refuse_wide_rows(records: [Record], layout: Layout) {
  claim if succeeds and layout.width is none { fit_columns(records, layout) }

  width = width_of(records, layout)
  if records.first_where(record => record.is_wider_than(width)) is some(record) {
    fail record.mistake("the row has more cells than the file's shortest row")
  }
}

fn width_of(records: [Record], layout: Layout) -> Int {
  max(records.map(record => record.cells.size).min() else 0, layout.last_column() + 1)
}

fn Record.is_wider_than(self, width: Int) -> Bool {
  claim result == not @is_blank_from(width)

  @cells.size > width and not are_blank(@cells[width..])
}

fn Record.debit_and_credit(self, layout: Layout) -> (Figure?, Figure?) {
  match layout.amount {
    :signed(column) => (none, @figure(column, "amount", layout))
    :split(debit, credit) => (@figure(debit, "debit", layout), @figure(credit, "credit", layout))
  }
}

// Returns none for a cell that's blank or has only a dash.
fn Record.figure(self, column: Int, name: Str, layout: Layout) -> Figure? {
  claim if succeeds { (result else 0).units == @cents(column, layout) }
  claim if succeeds { (result is none) == not @is_filled(column) }

  text = @cell(column)
  if text == "" or text == "-" { return none }

  mark = layout.profile.decimal_mark
  money.parse(text, mark) else fail @mistake(
    "the {name} \"{text}\" isn't a sum of money with a decimal {mark.name} and at most 16 whole digits"
  )
}

// A row may leave off its last cells if they're blank.
fn Record.cell(self, column: Int) -> Str {
  claim result == if 0 <= column < @cells.size { unicode.trim(@cells[column]) } else { "" }

  unicode.trim(@cells.get(column) else "")
}

fn Record.mistake(self, take message: Text) -> Mistake { Mistake { line: @line, message } }
