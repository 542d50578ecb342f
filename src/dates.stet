// Dates in the format that a profile gives, such as DD.MM.YYYY.
import time { Date }
import zone

// `written` is the profile's own spelling, and `pattern` is the same for zone.parse.
pub type DateFormat { pub readonly written: Text, pattern: Text }

type Part = year | month | day

// Longer codes come first, so that YYYY isn't read as YY twice.
table Code   | letters: Str | directive: Str | part: Part {
  long_year  | "YYYY"       | "%Y"           | :year
  short_year | "YY"         | "%y"           | :year
  month_name | "MMM"        | "%b"           | :month
  month      | "MM"         | "%m"           | :month
  day        | "DD"         | "%d"           | :day
}

pub fn DateFormat.iso() -> DateFormat { DateFormat { written: "YYYY-MM-DD", pattern: "%Y-%m-%d" } }

// Returns none unless the format has the year, the month and the day, once each.
pub fn DateFormat.of(written: Str) -> DateFormat? {
  capitals = written.upper_ascii()
  var pattern = "", parts = List<Part>(), rest: Str = capitals
  while rest.get(0) is some(next) {
    if Code.all.first_where(code => rest.starts_with(code.letters)) is some(code) {
      pattern.add(code.directive)
      parts.push(code.part)
      rest = rest.trim_prefix(code.letters)
    } else if next is '-' | '/' | '.' | ',' | ' ' {
      pattern.push_char(Char(next))
      rest = rest[1..]
    } else {
      return none
    }
  }

  if parts.size != 3 or not Part.all.all(part => parts.has(part)) { return none }
  DateFormat { written, pattern }
}

// A time of day may follow the date, and is ignored.
pub fn DateFormat.parse(self, text: Str) -> Date? {
  (try zone.parse(@pattern, without_time(text))).local_time().date
}

fn without_time(text: Str) -> Str {
  colon = text.find(':') else return text
  end = text.bytes[..colon].find_last_where(byte => byte is ' ' | 'T') else return text
  text[..end].trim()
}
