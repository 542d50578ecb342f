// Why each step of reading an amount keeps its digits and its sign.
part of money

spec fn are_digits(text: [u8]) -> Bool {
  every byte in text { '0' <= byte <= '9' }
}

spec fn has_number(text: [u8], mark: DecimalMark, number: [u8]) -> Bool {
  number_in(text, mark) == number and minus_count(text) == 0
}

spec fn means_nothing(text: [u8]) -> Bool {
  has_number(text, :point, []) and has_number(text, :comma, [])
}

spec fn means_the_same(a: [u8], b: [u8]) -> Bool {
  number_in(a, :point) == number_in(b, :point)
    and number_in(a, :comma) == number_in(b, :comma)
    and minus_count(a) == minus_count(b)
}

proof fn sign_is_counted(signed: [u8], sign: Sign, digits: [u8], mark: DecimalMark) {
  require signed == sign.before + digits + sign.after
  claim number_in(signed, mark) == number_in(digits, mark)
  claim minus_count(signed) == minus_count(digits) + if sign.is_negative { 1 } else { 0 }

  prove number_in(sign.before, mark) == [] and number_in(sign.after, mark) == []
}

proof fn parts_make_the_number(
  text: [u8],
  whole: [u8],
  fraction: Str?,
  digits: [u8],
  mark: DecimalMark,
) {
  require are_digits(digits), has_number(whole, mark, digits)
  require if fraction is some(places) {
    are_digits(places) and text == whole + [mark.byte()] + places
  } else {
    text == whole
  }

  claim minus_count(text) == 0 and number_in(text, mark).cut(mark.byte()).0 == digits
  claim (number_in(text, mark).cut(mark.byte()).1 else []) == (fraction else "")

  if fraction is some(places) { prove has_number(places, mark, places) }
}

proof fn replacing_keeps_the_number(text: [u8], separator: [u8], mark: DecimalMark) {
  require has_number(separator, mark, [])
  decreases text.size
  claim number_in(text.replace(separator, "_"), mark) == number_in(text, mark)
  claim minus_count(text.replace(separator, "_")) == minus_count(text)

  if separator.size > 0 and text.find_bytes(separator) is some(at) {
    replacing_keeps_the_number(text[at + separator.size..], separator, mark)
    prove text == text[..at] + separator + text[at + separator.size..]
  }
}

proof fn groups_make_the_number(groups: [[u8]], mark: DecimalMark) {
  require every group in groups { are_digits(group) }
  claim are_digits(groups.join("")) and has_number(groups.join("_"), mark, groups.join(""))

  if groups.last() is some(last) {
    groups_make_the_number(groups[..groups.size - 1], mark)
    prove has_number(last, mark, last)
  }
}

// Leaves out each byte that a Unicode space can have, and others that mean nothing.
spec fn without_spaces(text: [u8]) -> [u8] {
  text.filter(byte => ' ' < byte < 0x80 or byte == 0x92)
}

proof fn spaces_mean_nothing(text: [u8]) { claim means_the_same(without_spaces(text), text) }
