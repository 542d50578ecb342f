// A profile file, which says what a bank's columns hold and how it writes them.
import glob
import unicode
import ./dates { DateFormat }
import ./money { DecimalMark }

// Columns are named by their headings, or by their numbers in a file that has no header.
// `line` is where its section starts, and is none for the top settings.
pub data Profile {
  files: Text,
  line: Int?,
  date: Text,
  descriptions: List<Text>,
  amount: AmountColumns<Text>,
  balance: Text,
  date_format: DateFormat,
  decimal_mark: DecimalMark,
  skips: List<Text>,
  negated: Negated?,
}

pub type AmountColumns<T> = signed(T) | split(debit: T, credit: T)

// A credit card's balance is what's owed, so it may rise when the amount is negative.
pub type Negated = amount | balance

// `line` is none for a mistake that isn't on any one line.
pub data Mistake { line: Int?, message: Text }

table Field   | may_repeat: Bool {
  date        | false
  description | true
  amount      | false
  debit       | false
  credit      | false
  balance     | false
  date_format | false
  decimal     | false
  negate      | false
  skip        | true
}

data Setting { field: Field, value: Text, line: Int }
data Section { files: Text, line: Int?, settings: List<Setting> = [] }

// Each `[pattern]` line starts a profile. Settings before the first one make a profile for *.csv.
pub fn parse(text: Str) -> List<Profile> {
  var sections: List<Section> = [Section { files: "*.csv", line: none }]
  for index, whole_line in text.lines() {
    line = unicode.trim(whole_line)
    if line.is_empty() or line.starts_with("#") { continue }
    if line.strip_prefix("[") is some(rest) and rest.strip_suffix("]") is some(files) {
      sections.push(Section { files: files.trim(), line: index + 1 })
    } else {
      sections[sections.size - 1].add(parse_setting(line, index + 1))
    }
  }

  if sections.size > 1 and sections[0].settings.is_empty() { sections.remove(0) }
  sections.map(section => section.profile())
}

fn parse_setting(text: Str, line: Int) -> Setting {
  (name, some(value)) = text.cut('=') else fail Mistake { line, message: "expected NAME = VALUE" }
  field = Field.all.first_where(each => each.title() == name.trim().lower_ascii()) else {
    known = Field.all.map(each => each.title()).join(", ")
    fail Mistake { line, message: "\"{name.trim()}\" isn't a setting. They are: {known}" }
  }

  if value.is_blank() {
    fail Mistake { line, message: "{field.title()} has no value" }
  }

  Setting { field, value: unicode.trim(value), line }
}

fn Field.title(self) -> Text { @name.replace("_", " ") }

fn Section.add(edit self, take setting: Setting) {
  if not setting.field.may_repeat and @find(setting.field) is not none {
    fail Mistake { line: setting.line, message: "{setting.field.title()} is set twice" }
  }

  @settings.push(setting)
}

fn Section.find(self, field: Field) -> read Setting? {
  @settings.first_where(setting => setting.field == field)
}

fn Section.values(self, field: Field) -> List<Text> {
  @settings.filter(setting => setting.field == field).map(setting => setting.value)
}

fn Section.required(self, field: Field) -> Text {
  (@find(field)
    else fail Mistake { line: @line, message: "no {field.title()} column is named" }).value
}

fn Section.profile(self) -> Profile {
  Profile {
    files: @files,
    line: @line,
    date: @required(:date),
    descriptions: @values(:description),
    amount: @amount_columns(),
    balance: @required(:balance),
    date_format: @date_format(),
    decimal_mark: @decimal_mark(),
    skips: @values(:skip),
    negated: @negated(),
  }
}

fn Section.amount_columns(self) -> AmountColumns<Text> {
  match (@values(:amount)[..], @values(:debit)[..], @values(:credit)[..]) {
    ([amount], [], []) => :signed(amount)
    ([], [debit], [credit]) if not is_same_heading(debit, credit) => :split(debit, credit)
    else => fail Mistake {
      line: @line,
      message: "name either an amount column, or a debit and a credit column",
    }
  }
}

fn Section.date_format(self) -> DateFormat {
  setting = @find(:date_format) else return DateFormat.iso()
  DateFormat.of(setting.value) else fail Mistake {
    line: setting.line,
    message: "a date format has DD, MM or MMM, and YYYY or YY, as in DD.MM.YYYY",
  }
}

fn Section.decimal_mark(self) -> DecimalMark {
  setting = @find(:decimal) else return :point
  DecimalMark.all.first_where(
    mark => setting.value.lower_ascii() == mark.name or setting.value == mark.symbol
  ) else fail Mistake { line: setting.line, message: "decimal is either point or comma" }
}

fn Section.negated(self) -> Negated? {
  setting = try @find(:negate)
  Negated.from_name(setting.value.lower_ascii())
    else fail Mistake { line: setting.line, message: "negate is either amount or balance" }
}

pub fn Profile.headings(self) -> List<Text> {
  amounts: List<Text> = match @amount {
    :signed(amount) => [amount]
    :split(debit, credit) => [debit, credit]
  }

  [@date] + @descriptions + amounts + [@balance]
}

pub fn is_same_heading(a: Str, b: Str) -> Bool { folded(a) == folded(b) }

pub fn Profile.covers(self, file_name: Str) -> Bool { matches(@files, file_name) }

pub fn Profile.should_skip(self, cells: [Text]) -> Bool {
  @skips.any(pattern => cells.any(cell => matches(pattern, cell)))
}

fn matches(pattern: Str, text: Str) -> Bool { glob.matches_wildcard(folded(pattern), folded(text)) }

fn folded(text: Str) -> Text { unicode.lower(unicode.trim(text)) }
