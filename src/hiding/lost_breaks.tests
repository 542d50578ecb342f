test "a header swallows no row, however the two are written" {
  (header, row) = each(
    ("Date,Text,Amount,Balance,", "2026-01-01,tea,-5,95,"),
    ("Date,Text,Amount,Balance,Memo", "2026-01-01,pending,-5,,ref"),
    ("Date,Text,Amount,Balance,Réf 2", "2026-01-01 10:30,tea,-5,95"),
    ("Date,Text,Amount,Balance,Memo", "\"2026-01-01\",\"tea\",\"-5\",\"1,095\",\"\""),
    ("\"Date\",\"Text\",\"Amount\",\"Balance\",\"Memo\"", "\"2026-01-01\",\"tea\",\"-5\",\"95\""),
    ("Ref,Date,Text,Amount,Balance", ",2026-01-01,tea,-5,95"),
  )
  expect refused_line("Account 12\n{header}{row}", signed) == 2
}

test "a pasted export's header swallows no row, and its last row doesn't run into the next header" {
  (text, line) = each(
    ("Day;Sum;Left;Memo2026-01-01;-5;95;tea\nDate,Text,Amount,Balance", 1),
    ("Day,Sum,Left\n2026-01-01,-5,95Ref,Date,Text,Amount,Balance", 2),
  )
  expect refused_above(text) == line
}

test "a header may have a date and numbers after its headings" {
  text = "Date,Text,Amount,Balance,12345678,2026,Made on 2026-01-31\n2026-01-01,tea,-5,95"
  expect refused_line(text, signed) is none
}

test "a skipped line may have more cells than the rows" {
  (header, settings) = each(
    ("Date,Amount,Balance\n", "date = Date\namount = Amount\nbalance = Balance"),
    ("", "date = 1\namount = 2\nbalance = 3"),
  )
  more = if header == "" { each("Pending", "12345,Pending") } else { "Pending" }
  text = "{header}2026-01-01,-5,95\n2026-01-02,-5,90,{more}"
  expect refused_line(text, "{settings}\nskip = Pending") is none
}

test "a skipped line doesn't take the row before it along, even if that breaks a quoted cell" {
  text = "Balance,Amount,Text,Date\n95,-5,tea,2026-01-01{each("1095", "\"1,095\"")},,Closing,"
  expect refused_line(text, "{signed}skip = Closing") == 2
}
