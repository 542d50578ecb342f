// Exact amounts of money, and the ways that banks write them.
import unicode

pub type Money = Decimal(2)

// An amount or a balance in a download. Any three of these can be added up without overflow.
pub type Figure = Money where -9_999_999_999_999_999.99 <= it <= 9_999_999_999_999_999.99

pub table DecimalMark | symbol: Str | group_separator: Str {
  point               | "."         | ","
  comma               | ","         | "."
}

const currency_symbols: List<Text> = ["$", "€", "£", "¥", "₹"]

// These separate thousands with either decimal mark.
const other_group_separators: List<Text> = [" ", "\u{a0}", "\u{202f}", "'", "’"]

// What stands before and after a number to give its sign.
table Sign    | before: Str | after: Str | is_negative: Bool {
  parentheses | "("         | ")"        | true
  minus       | "-"         | ""         | true
  long_minus  | "−"         | ""         | true
  minus_after | ""          | "-"        | true
  debit       | ""          | "DR"       | true
  credit      | ""          | "CR"       | false
  plus        | "+"         | ""         | false
  unsigned    | ""          | ""         | false
}

// Reads text such as 1,234.50, (1.234,50) or -$5. Nothing is rounded, and a number that was written
// with the other decimal mark is refused, so that 12,50 never becomes 1250.
pub fn parse(text: Str, mark: DecimalMark) -> Figure? {
  signed = without_currency(text)
  for sign in Sign.all {
    rest = signed.strip_prefix(sign.before) else continue
    digits = rest.strip_suffix(sign.after) else continue
    size = try parse_unsigned(without_currency(digits), mark)
    return Figure.of(if sign.is_negative { -size } else { size })
  }

  none
}

fn without_currency(text: Str) -> Str {
  trimmed = unicode.trim(text)
  for symbol in currency_symbols {
    if trimmed.strip_prefix(symbol) is some(rest) { return unicode.trim(rest) }
    if trimmed.strip_suffix(symbol) is some(rest) { return unicode.trim(rest) }
  }

  trimmed
}

fn parse_unsigned(text: Str, mark: DecimalMark) -> Money? {
  (whole, fraction) = text.cut_text(mark.symbol)
  units = if whole.is_empty() and fraction is not none { "0" } else { try ungrouped(whole, mark) }
  cents = if fraction is some(digits) { try cent_digits(digits) } else { "0" }
  Money.read("{units}.{cents}")
}

// The last group has three digits. Those before it may have two, as they do in India.
fn ungrouped(whole: Str, mark: DecimalMark) -> Text? {
  var text = whole.replace(mark.group_separator, "_")
  if whole.contains("_") { return none }
  for separator in other_group_separators { text = text.replace(separator, "_") }

  groups = text.split('_').list()
  if not groups.all(group => is_digits(group)) { return none }
  if groups is [first, .., last] {
    if first.size > 3 or first.starts_with("0") or last.size != 3 { return none }
    if not groups[1..].all(group => 2 <= group.size <= 3) { return none }
  }

  groups.join("")
}

// Some banks pad to four places. Three are refused, since 1.000 may well be a thousand.
fn cent_digits(fraction: Str) -> Str? {
  if not is_digits(fraction) or fraction.size == 3 { return none }
  if not fraction.bytes.last_items(max(fraction.size - 2, 0)).all(digit => digit == '0') {
    return none
  }

  fraction.first_bytes(2)
}

fn is_digits(text: Str) -> Bool {
  not text.is_empty() and text.bytes.all(byte => byte.is_digit())
}
