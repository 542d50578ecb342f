// Reads a download's rows through a profile.
import csv
import unicode
import ./layouts { Layout }
import ./money { Figure, Money }
import ./profiles { Mistake, Profile }
import ./rows { Row }

// The rows are in the order of the file. Only the profile's `skip` settings leave any out.
pub data Listing { rows: List<Row>, skipped_lines: List<Int> }

data Record { cells: List<Text>, line: Int }

pub fn read(text: Str, candidates: [Profile]) -> Listing {
  layout = layouts.find(text, candidates)
  var records = read_records(text, layout)
  skipped_lines =
    records.filter(record => layout.profile.should_skip(record.cells)).map(record => record.line)
  records.retain(record => not layout.profile.should_skip(record.cells))

  are_debits_negative = has_negative_debits(records, layout)
  Listing { rows: records.map(record => record.row(layout, are_debits_negative)), skipped_lines }
}

fn read_records(text: Str, layout: Layout) -> List<Record> {
  strict = layouts.strict_csv(text, layout.separator)
  var reader = csv.reader(strict, layout.separator), records = List<Record>()
  while reader.next() catch e { fail Mistake { line: e.line, message: "{e.kind.message()}" } } {
    if reader.line > layout.header_line and not are_blank(reader.row) {
      records.push(Record { cells: reader.row, line: reader.line })
    }
  }

  records
}

fn are_blank(cells: [Text]) -> Bool { cells.all(cell => cell.is_blank()) }

// Some banks write debits with a minus and some without. Whichever sign most of them have means
// money out, and the other marks a reversal.
fn has_negative_debits(records: [Record], layout: Layout) -> Bool {
  :split(column, _) = layout.amount else return false
  debits = records.filter_map(record => record.figure(column, "debit", layout))
  debits.count(debit => debit < 0) > debits.count(debit => debit > 0)
}

fn Record.row(self, layout: Layout, are_debits_negative: Bool) -> Row {
  if layout.width is some(width) and @cells.size > width and not are_blank(@cells[width..]) {
    fail @mistake("the row has more cells than the header")
  }

  format = layout.profile.date_format
  row = Row {
    date: format.parse(@cell(layout.date))
      else fail @mistake("\"{@cell(layout.date)}\" isn't a date like {format.written}"),
    description: layout.descriptions
      .map(column => @cell(column))
      .filter(cell => not cell.is_empty())
      .join(" "),
    amount: @amount(layout, are_debits_negative) else fail @mistake("the row has no amount"),
    balance: @figure(layout.balance, "balance", layout)
      else fail @mistake("the row has no balance"),
    line: @line,
  }

  negated = layout.profile.negated else return row
  match negated {
    :amount => Row { ..row, amount: -row.amount }
    :balance => Row { ..row, balance: -row.balance }
  }
}

fn Record.amount(self, layout: Layout, are_debits_negative: Bool) -> Figure? {
  match layout.amount {
    :signed(column) => @figure(column, "amount", layout)
    :split(debit_column, credit_column) => {
      debit = @figure(debit_column, "debit", layout)
      credit = @figure(credit_column, "credit", layout)
      if debit is none and credit is none { return none }

      money_out: Money = if are_debits_negative { -(debit else 0) } else { debit else 0 }
      Figure.of((credit else 0) - money_out) else fail @mistake("the amount is too large")
    }
  }
}

// Returns none for a cell that's blank or has only a dash.
fn Record.figure(self, column: Int, name: Str, layout: Layout) -> Figure? {
  text = @cell(column)
  if text == "" or text == "-" { return none }

  mark = layout.profile.decimal_mark
  money.parse(text, mark) else fail @mistake(
    "the {name} \"{text}\" isn't a sum of money with a decimal {mark.name} and at most 16 whole digits"
  )
}

// A row may leave off its last cells if they're blank.
fn Record.cell(self, column: Int) -> Str { unicode.trim(@cells.get(column) else "") }

fn Record.mistake(self, take message: Text) -> Mistake { Mistake { line: @line, message } }
