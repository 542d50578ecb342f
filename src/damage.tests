// Generates files in many formats and damages them. No row may be lost or changed unseen.
import io
import random { Rng }
import system { FakeDisk }
import ./folder { BadInput }

with Fs, Disk, FileInfo, FileControl = FakeDisk.new()

const tries = 20

// The profile doesn't name the memo.
type Column = date | description | amount | debit | credit | balance | memo

// Each heading starts with `prefix`. A format that has none has no header.
data Format { columns: List<Column>, separator: Text, prefix: Text?, is_european: Bool }

data Entry { day: Int, description: Text, amount: Int?, balance: Int?, memo: Text = "ref" }

const opening_balance = Entry { day: 1, description: "Opening", amount: none, balance: 2000 }

fn any_format(edit rng: Rng, prefix: Text?) -> Format {
  var columns: List<Column> = [:date, :description, :balance]
  columns.append(if rng.chance(0.5) { [:amount] } else { [:debit, :credit] })
  if rng.chance(0.5) { columns.push(:memo) }
  rng.shuffle(edit columns)
  Format {
    columns,
    separator: [",", ";", "\t", "|"][rng.below(4)],
    prefix,
    is_european: rng.chance(0.5),
  }
}

fn any_entries(edit rng: Rng, count: Int) -> List<Entry> {
  var entries = List<Entry>(), balance = 2000
  for at in 0..count {
    amount = rng.between(1, 400) * if rng.chance(0.5) { 1 } else { -1 }
    balance += amount
    entries.push(Entry { day: 10 + at, description: "Shop", amount, balance })
  }

  entries
}

fn Format.settings(self) -> Text {
  var text = "skip = Opening\n"
  if @is_european { text.add("date format = DD.MM.YYYY\ndecimal = comma\n") }
  for at, column in @columns {
    heading = if @prefix is some(prefix) { "{prefix} {column.name}" } else { "{at + 1}" }
    if column is not :memo { text.add("{column.name} = {heading}\n") }
  }

  text
}

fn Format.header(self) -> List<Text> {
  prefix = @prefix else return []
  [@columns.map(column => "{prefix} {column.name}").join(@separator)]
}

fn Format.figure(self, units: Int?) -> Text {
  whole = units else return ""
  if not @is_european { return "{whole}.00" }
  if @separator == "," { "\"{whole},00\"" } else { "{whole},00" }
}

fn Format.line(self, entry: Entry) -> Text {
  (day, amount) = (entry.day.zero_pad(2), entry.amount else 0)
  cells: List<Text> = @columns.map(column => match column {
    :date => if @is_european { "{day}.01.2026" } else { "2026-01-{day}" }
    :description => entry.description
    :amount => @figure(entry.amount)
    :debit => @figure(if amount < 0 { -amount } else { none })
    :credit => @figure(if amount > 0 { amount } else { none })
    :balance => @figure(entry.balance)
    :memo => entry.memo
  })

  cells.join(@separator)
}

fn Format.lines(self, entries: [Entry]) -> List<Text> {
  @header() + entries.map(entry => @line(entry))
}

type Outcome = read(List<(Int, Int?, Int?)>) | refused(line: Int?)

fn all_read(entries: [Entry]) -> Outcome {
  :read(entries.map(entry => (entry.day, entry.amount, entry.balance)))
}

fn outcome(settings: Str, lines: [Text]) -> Outcome {
  io.make_folders("in")
  io.save("profile", settings)
  io.save("in/a.csv", lines.join("\n"))
  contents = folder.read("in", "profile") catch BadInput(bad) {
    return :refused(bad.message.split(':').get(1)?.to_int())
  }

  :read(contents.downloads[0].rows.map(row => {
    (Int(row.date.day), some(row.amount.units / 100), some(row.balance.units / 100))
  }))
}

const letterhead: List<Text> = [
  "Account 12345678", "Period;01.01.2026;31.01.2026", "2026-01-31,5.00",
]

test "an export that's pasted above another is refused by its first row" (seed: u64) {
  var rng = random.new(seed)
  for _ in 0..tries {
    (first, second) = (
      any_format(edit rng, if rng.chance(0.7) { "Old" } else { none }),
      any_format(edit rng, "New"),
    )
    settings = match rng.below(3) {
      0 => "{first.settings()}[a.csv]\n{second.settings()}"
      1 => "{second.settings()}[other.csv]\n{first.settings()}"
      else => "[*.csv]\n{second.settings()}[*.csv]\n{first.settings()}"
    }

    // Only the first export's rows stop the command, and not its header or its skipped lines.
    entries = any_entries(edit rng, rng.between(1, 4))
    (lost, kept) = (entries[..entries.size - 1], entries[entries.size - 1..])
    above = letterhead[..rng.below(4)] + first.lines(List.filled(rng.below(2), opening_balance))
    below = letterhead[..rng.below(4)] + second.lines(kept)
    expect outcome(settings, above + lost.map(entry => first.line(entry)) + below)
      == if lost.is_empty() { all_read(kept) } else { :refused(above.size + 1) }
  }
}

test "a lost line break is refused, unless every row is still read" (seed: u64) {
  var rng = random.new(seed)
  for _ in 0..tries {
    format = any_format(edit rng, if rng.chance(0.7) { "The" } else { none })
    entries = any_entries(edit rng, 3)
    var lines = format.lines(entries)
    lines.insert(lines.size - rng.below(4), format.line(opening_balance))
    expect outcome(format.settings(), lines) == all_read(entries)

    at = rng.below(lines.size - 1)
    is_header = at == 0 and format.prefix is not none
    holds_a_row = not is_header or not lines[1].contains("Opening")
    lines.replace_range(at, at + 2, [lines[at] + lines[at + 1]])
    match outcome(format.settings(), lines) {
      :refused(line) => expect line == at + 1 or (is_header and line is none)
      :read(found) => expect not holds_a_row and :read(found) == all_read(entries)
    }
  }
}

fn Entry.with_text(self, column: Column, text: Str) -> Entry {
  if column is :memo { Entry { ..self, memo: text } } else { Entry { ..self, description: text } }
}

fn Format.any_text_column(self, edit rng: Rng) -> Column {
  if @columns.has(:memo) and rng.chance(0.5) { :memo } else { :description }
}

test "two stray quotes are refused where the first is, whatever the order of the columns" (
  seed: u64,
) {
  var rng = random.new(seed)
  for _ in 0..5 * tries {
    format = any_format(edit rng, if rng.chance(0.7) { "The" } else { none })
    var entries = any_entries(edit rng, 4)
    opens = rng.below(3)
    closes = min(opens + rng.between(1, 2), 3)

    // One of the two may be pending, or have the separator in its text.
    var texts: List<Text> = ["Cafe", "Pipe 5"]
    match rng.below(4) {
      0 => entries[if rng.chance(0.5) { opens } else { closes }].balance = none
      1 => texts[rng.below(2)].add("{format.separator} Ltd")
      else => {}
    }

    entries[opens] = entries[opens].with_text(format.any_text_column(edit rng), "\"{texts[0]}")
    entries[closes] = entries[closes].with_text(format.any_text_column(edit rng), "{texts[1]}\"")
    expect outcome(format.settings(), format.lines(entries))
      == :refused(format.header().size + opens + 1)
  }
}

test "a description of several lines is read, whatever the order of the columns" (seed: u64) {
  var rng = random.new(seed)
  for _ in 0..tries {
    format = any_format(edit rng, "The")
    date = if format.is_european { "05.01.2026" } else { "2026-01-05" }
    text = [
      "Invoice,12\n{date}",
      "{date}\nInvoice,12",
      "Smith, J\n12 High St, Hill, Town, County, Land, Earth",
    ][rng.below(3)]
    var entries = any_entries(edit rng, 2)
    entries[0].description = "\"{text.replace(",", format.separator)}\""
    expect outcome(format.settings(), format.lines(entries)) == all_read(entries)
  }
}
