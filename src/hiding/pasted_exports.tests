import ../samples { shown }

test "a row above the header isn't taken for the letterhead, unless the profile skips it" {
  text = "2026-01-01,Brought forward,0,95\nDate,Text,Amount,Balance\n2026-01-02,bus,-2,93"
  expect read_by(text, signed) fails Mistake { line: some(1), .. }
  expect shown(read_by(text, "{signed}skip = Brought*").alone()) == "2 -2 93 bus"
}

test "a row above a header of several lines is refused" {
  text = "2026-01-01,tea,,-5,95\nDate,Text,\"Our\nnote\",Amount,Balance\n2026-01-02,bus,,-2,93"
  expect refused_line(text, signed) == 1
}

test "a row under another format's header is named even if it's damaged" {
  row = each(
    "tea;2026-01-01;-5;",
    "tea;2026-01-01;-5;1;095",
    "tea;2026-01-01;\"-5;95",
    "\"green\ntea\";2026-01-01;-5;95",
  )
  text = "Ref;Memo;Day;Sum;Left\n1;{row}\nDate,Text,Amount,Balance\n2026-01-02,bus,-2,93"
  expect refused_above(text.replace("\n", each("\n", "\r\n"))) == 2
}

test "a line that the file's own profile skips isn't taken for a row of another format" {
  text = "2026-01-01,Brought forward,0,95\nDate,Text,Amount,Balance\n2026-01-02,bus,-2,93"
  listing = read_by(text, "{with_export}[y.csv]\ndate = 1\namount = 3\nbalance = 4")
  expect shown(listing.alone()) == "2 -2 93 bus"
}
