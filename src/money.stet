// Exact amounts of money, and the ways that banks write them.
part proofs/money

import unicode

pub type Money = Decimal(2)

// An amount or a balance in a download. Any three of these can be added up without overflow.
pub type Figure = Money where -9_999_999_999_999_999.99 <= it <= 9_999_999_999_999_999.99

pub table DecimalMark | symbol: Str | group_separator: Str {
  point               | "."         | ","
  comma               | ","         | "."
}

const currency_symbols: List<Text> = ["$", "€", "£", "¥", "₹"]

// These separate thousands with either decimal mark.
const other_group_separators: List<Text> = [" ", "\u{a0}", "\u{202f}", "'", "’"]

// What stands before and after a number to give its sign.
table Sign    | before: Str | after: Str | is_negative: Bool {
  parentheses | "("         | ")"        | true
  minus       | "-"         | ""         | true
  long_minus  | "−"         | ""         | true
  minus_after | ""          | "-"        | true
  debit       | ""          | "DR"       | true
  credit      | ""          | "CR"       | false
  plus        | "+"         | ""         | false
  unsigned    | ""          | ""         | false
}

// Reads text such as 1,234.50, (1.234,50) or -$5. Nothing is rounded, and a number that was written
// with the other decimal mark is refused, so that 12,50 never becomes 1250.
pub fn parse(text: Str, mark: DecimalMark) -> Figure? {
  claim if result is some(figure) { says(text, mark, figure) }

  signed = without_currency(text)
  for sign in Sign.all {
    rest = signed.strip_prefix(sign.before) else continue
    digits = rest.strip_suffix(sign.after) else continue
    size = try parse_unsigned(without_currency(digits), mark)
    proof sign_is_counted(signed, sign, digits, mark)
    return Figure.of(if sign.is_negative { -size } else { size })
  }

  none
}

// The text gives this figure, with nothing rounded off and at most one mark of a negative.
pub spec fn says(text: [u8], mark: DecimalMark, figure: Money) -> Bool {
  figure.units == written_cents(text, mark)
    and is_in_cents(number_in(text, mark), mark)
    and minus_count(text) <= 1
}

pub spec fn written_cents(text: [u8], mark: DecimalMark) -> Int {
  size = cents_of(number_in(text, mark), mark)
  if minus_count(text) > 0 { -size } else { size }
}

// Counts each (, -, DR and −. No other character that's allowed has a D, or the last byte of a −.
pub spec fn minus_count(text: [u8]) -> Int { text.count(byte => byte is '(' | '-' | 'D' | 0x92) }

// Just the digits and the decimal mark.
pub spec fn number_in(text: [u8], mark: DecimalMark) -> [u8] {
  text.filter(byte => byte is '0'..='9' or byte == mark.byte())
}

pub spec fn DecimalMark.byte(self) -> u8 {
  if self is :point { '.' } else { ',' }
}

pub spec fn cents_of(number: [u8], mark: DecimalMark) -> Int {
  places = places_of(number, mark)
  100 * value_of_digits(number.cut(mark.byte()).0, 10) + 10 * (places[0] - '0') + (places[1] - '0')
}

pub spec fn is_in_cents(number: [u8], mark: DecimalMark) -> Bool {
  every digit in places_of(number, mark)[2..] { digit == '0' }
}

pub spec fn places_of(number: [u8], mark: DecimalMark) -> [u8] {
  (number.cut(mark.byte()).1 else []) + ['0', '0']
}

fn without_currency(text: Str) -> Str {
  claim means_the_same(result, text)

  bare = trimmed(text)
  for symbol in currency_symbols {
    prove means_nothing(symbol)
    if bare.strip_prefix(symbol) is some(rest) { return trimmed(rest) }
    if bare.strip_suffix(symbol) is some(rest) { return trimmed(rest) }
  }

  bare
}

fn trimmed(text: Str) -> Str {
  claim means_the_same(result, text)

  bare = unicode.trim(text)
  prove without_spaces(text) == without_spaces(bare)
  proof spaces_mean_nothing(text)
  proof spaces_mean_nothing(bare)
  bare
}

fn parse_unsigned(text: Str, mark: DecimalMark) -> Money? {
  claim if result is some(size) {
    minus_count(text) == 0
      and is_in_cents(number_in(text, mark), mark)
      and size.units == cents_of(number_in(text, mark), mark)
  }

  (whole, fraction) = text.cut_text(mark.symbol)
  digits = if whole.is_empty() and fraction is not none { "" } else { try ungrouped(whole, mark) }
  units = if digits.is_empty() { 0 } else { try Int.of(try digits.parse_digits(10)) }
  cents = if fraction is some(places) { try cents_in(places) } else { 0 }
  proof parts_make_the_number(text, whole, fraction, digits, mark)
  Money.units(try (try units.checked_mul(100)).checked_add(cents))
}

// The last group has three digits. Those before it may have two, as they do in India.
fn ungrouped(whole: Str, mark: DecimalMark) -> Text? {
  claim if result is some(digits) { are_digits(digits) and has_number(whole, mark, digits) }

  var text = whole.replace(mark.group_separator, "_")
  proof replacing_keeps_the_number(whole, mark.group_separator, mark)
  if whole.contains("_") { return none }
  for separator in other_group_separators {
    invariant number_in(text, mark) == number_in(whole, mark)
      and minus_count(text) == minus_count(whole)

    prove means_nothing(separator)
    proof replacing_keeps_the_number(text, separator, mark)
    text = text.replace(separator, "_")
  }

  groups = text.split('_').list()
  if not groups.all(group => is_digits(group)) { return none }
  if groups is [first, .., last] {
    if first.size > 3 or first.starts_with("0") or last.size != 3 { return none }
    if not groups[1..].all(group => 2 <= group.size <= 3) { return none }
  }

  proof parts_rejoin(text, text.bytes.parts('_'), "_")
  proof groups_make_the_number(text.bytes.parts('_'), mark)
  groups.join("")
}

// Some banks pad to four places. Three are refused, since 1.000 may well be a thousand.
fn cents_in(fraction: Str) -> Int? {
  if not is_digits(fraction) or fraction.size == 3 { return none }
  if not fraction.bytes.last_items(max(fraction.size - 2, 0)).all(digit => digit == '0') {
    return none
  }

  10 * Int(fraction[0] - '0') + if fraction.size > 1 { Int(fraction[1] - '0') } else { 0 }
}

fn is_digits(text: Str) -> Bool {
  not text.is_empty() and text.bytes.all(byte => byte.is_digit())
}
