test "two stray quotes don't make one row of two" {
  ending = each("\n", "\r\n")
  expect read_signed("2026-01-01,\"tea,-5,95{ending}2026-01-02,nails 5\",-1,94") fails Mistake {
    line: some(2),
    ..,
  }
}

test "a description of several lines may still have a date and a number" {
  expect read_signed("2026-01-01,\"Invoice,12\n2026-01-05\",-5,95").alone().size == 1
}

test "a description of several lines is read, even if the cells after it line up like a row's" {
  text = each(
    "Date,Out,Balance,Text,In,Memo\n2026-01-01,,95,\"Invoice,12\n2026-01-05\",5,ref",
    "Date,In,Text,Balance,Memo,Out\n2026-01-01,5,\"Invoice,12\n2026-01-05\",95,ref,",
  )
  expect refused_line(text, split) is none
}

test "a stray quote in a skipped line doesn't take the rows below with it" {
  body = "2026-01-01,\"Pending tea,-5,\n2026-01-02,bus,-2,93\n2026-01-03,nails 5\",-1,92"
  expect read_signed(body, "skip = Pending*") fails Mistake { line: some(2), .. }
}

table Wording  | cell: Str {
  plain        | "tea"
  opens        | "\"tea"
  closes       | "nails 5\""
  pending      | "Pending"
  pending_open | "\"Pending"
}

test "wherever the header and stray quotes are, each line is read, skipped or refused" {
  wordings = [each(Wording.all), each(Wording.all), each(Wording.all)]
  var lines = List.filled_by(3, at => "2026-01-01,{wordings[at].cell},-1,{99 - at}")
  lines.insert(each(0..=3), "Date,Text,Amount,Balance{each("", ",\"Memo")}")
  listing = read_by(lines.join("\n"), "{signed}skip = Pending*") catch _ { return }
  for at, line in lines {
    expect listing.alone().any(row => row.line == at + 1)
      == (line.starts_with("2026") and not line.contains("Pending"))
  }
}
