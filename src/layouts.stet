// Finds a profile's columns in a file.
import csv
import unicode
import ./money
import ./profiles { AmountColumns, Mistake, Profile }

// Columns are counted from 0. The rows are below `header_line`, which is 0 if there's no header.
pub data Layout {
  profile: Profile,
  separator: csv.Separator,
  header_line: Int,
  width: Int?,
  date: Int,
  descriptions: List<Int>,
  amount: AmountColumns<Int>,
  balance: Int,
}

pub const separators: List<csv.Separator> = [',', ';', '\t', '|']

// Uses the first profile whose headings are all in one row of the file. What's above that row is
// the bank's letterhead.
pub fn find(text: Str, candidates: [Profile]) -> Layout {
  for profile in in_order_of_trial(candidates) {
    if is_numbered(profile) { return without_header(text, profile) }

    for separator in separators {
      if under_header(text, profile, separator) is some(layout) { return layout }
    }
  }

  wanted = candidates.map(profile => profile.headings().join(", ")).join("; or ")
  fail Mistake { line: none, message: "no row has all of the profile's headings: {wanted}" }
}

// Sections come first, and the top settings last. But column numbers fit any file, so the top
// settings' headings are looked for before those are used.
fn in_order_of_trial(candidates: [Profile]) -> List<Profile> {
  var ordered = candidates.filter(profile => profile.line is not none)
  top = candidates.first_where(profile => profile.line is none) else return ordered
  numbered_at = if is_numbered(top) { none } else { ordered.find_where(is_numbered) }
  ordered.insert(numbered_at else ordered.size, top)
  ordered
}

pub fn is_numbered(profile: Profile) -> Bool {
  profile.headings().all(heading => column_number(heading) is not none)
}

// The highest column that the profile names.
pub fn Layout.last_column(self) -> Int {
  amount = match @amount {
    :signed(column) => column
    :split(debit, credit) => max(debit, credit)
  }

  (@descriptions + [@date, amount, @balance]).max() else panic("there's a date column")
}

// Banks are careless with quotes, as in 5" NAILS, and with line endings.
pub fn strict_csv(text: Str, separator: csv.Separator) -> Text {
  csv.repair(text, separator, csv.Leniency {
    quotes: :allow_stray,
    trim_around_quotes: true,
    allow_lone_cr: true,
  })
}

fn column_number(heading: Str) -> Int? {
  number = try heading.to_int()
  if number >= 1 { number } else { none }
}

// A description can mislead the guess at a separator, so it has to give some row a date and a
// balance.
fn without_header(text: Str, profile: Profile) -> Layout {
  guess = by_numbers(profile, csv.guess_separator(text))
  for separator in [guess.separator] + separators {
    layout = Layout { ..guess, separator }
    if layout.fits_a_row(text) { return layout }
  }

  guess
}

pub fn by_numbers(profile: Profile, separator: csv.Separator) -> Layout {
  laid_out(profile, separator, 0, none, heading => {
    (column_number(heading) else panic("each one is a number")) - 1
  })
}

fn Layout.fits_a_row(self, text: Str) -> Bool {
  strict = strict_csv(text, @separator)
  var reader = csv.reader(strict, @separator)
  while reader.next() catch _ { false } {
    (some(date), some(balance)) = (reader.row.get(@date), reader.row.get(@balance)) else continue

    // Whatever follows a time of day is ignored, even the rest of a row.
    if date.cut(':').1 is some(rest) and separators.any(other => rest.has(other)) { continue }
    if @profile.date_format.parse(unicode.trim(date)) is not none
        and money.parse(balance, @profile.decimal_mark) is not none {
      return true
    }
  }

  false
}

fn under_header(text: Str, profile: Profile, separator: csv.Separator) -> Layout? {
  strict = strict_csv(text, separator)
  var reader = csv.reader(strict, separator)

  // Text that isn't CSV with this separator may well be with another.
  while reader.next() catch _ { false } {
    if by_headings(profile, separator, reader.row, reader.line) is some(layout) { return layout }
  }

  none
}

// Returns none unless these cells have all of the profile's headings.
pub fn by_headings(
  profile: Profile,
  separator: csv.Separator,
  cells: [Text],
  line: Int,
) -> Layout? {
  if not profile.headings()
      .all(heading => cells.any(cell => profiles.is_same_heading(cell, heading))) {
    return none
  }

  laid_out(profile, separator, line, cells.size, heading => only_column(cells, heading, line))
}

fn only_column(header: [Text], heading: Str, line: Int) -> Int {
  if header.count(cell => profiles.is_same_heading(cell, heading)) > 1 {
    fail Mistake { line, message: "more than one column is headed \"{heading}\"" }
  }

  header.find_where(cell => profiles.is_same_heading(cell, heading))
    else panic("it's in the header")
}

fn laid_out<E>(
  profile: Profile,
  separator: csv.Separator,
  header_line: Int,
  width: Int?,
  column: fn(Str) -> Int fails E,
) -> Layout {
  Layout {
    profile,
    separator,
    header_line,
    width,
    date: column(profile.date),
    descriptions: profile.descriptions.map(heading => column(heading)),
    amount: match profile.amount {
      :signed(amount) => :signed(column(amount))
      :split(debit, credit) => :split(column(debit), column(credit))
    },
    balance: column(profile.balance),
  }
}
