// Banks and spreadsheets save text as UTF-8, UTF-16 or Windows-1252.

// What Windows-1252 has at 0x80 to 0x9f. Its other bytes are the same as in Latin-1.
const windows_extras: List<Char> =
  "€\u{81}‚ƒ„…†‡ˆ‰Š‹Œ\u{8d}Ž\u{8f}\u{90}‘’“”•–—˜™š›œ\u{9d}žŸ".char_list()

// Returns the text without its byte-order mark, or none if it doesn't match that mark.
pub fn decode(bytes: [u8]) -> Text? {
  match bytes {
    [0xef, 0xbb, 0xbf, ..] => Text(try bytes[3..].utf8())
    [0xff, 0xfe, ..] => from_utf16(bytes[2..], pair => pair.le16(0))
    [0xfe, 0xff, ..] => from_utf16(bytes[2..], pair => pair.be16(0))
    else => if bytes.utf8() is some(text) { Text(text) } else { from_windows_1252(bytes) }
  }
}

fn from_utf16(bytes: [u8], unit_of: fn([u8]) -> u16?) -> Text? {
  var units = List<u16>()
  for pair in bytes.chunks(2) { units.push(try unit_of(pair)) }
  Text.from_utf16(units)
}

fn from_windows_1252(bytes: [u8]) -> Text {
  var text = ""
  for byte in bytes {
    text.push_char(if byte is 0x80..=0x9f { windows_extras[byte - 0x80] } else { Char(byte) })
  }

  text
}

expect decode("é€") == "é€"
expect decode("\u{feff}é€") == "é€"
expect decode([0xe9, 0x80, 0x92, 0x9f]) == "é€’Ÿ"
expect decode([0xff, 0xfe, 0xe9, 0x00, 0xac, 0x20]) == "é€"
expect decode([0xfe, 0xff, 0x00, 0xe9, 0x20, 0xac]) == "é€"
expect decode([0xff, 0xfe, 0xe9]) is none
expect decode([0xef, 0xbb, 0xbf, 0xe9]) is none
