fn read_as(format: Str, text: Str) -> Date? {
  (DateFormat.of(format) else panic("not a format")).parse(text)
}

test "a date format says which number is the day, the month and the year" {
  (format, text) = each(
    ("YYYY-MM-DD", "2026-03-04"),
    ("YYYYMMDD", "20260304"),
    ("DD.MM.YYYY", "04.03.2026"),
    ("dd/mm/yy", "4/3/26"),
    ("MM/DD/YYYY", "3/4/2026"),
    ("DD MMM YYYY", "4 MAR 2026"),
    ("MMM DD, YYYY", "March 4, 2026"),
  )
  expect read_as(format, text) == Date.of(2026, 3, 4)
}

test "a time of day is ignored" {
  time_of_day =
    each(" 23:59", " 00:00:01", "T23:59:59.123", "T23:30:00Z", "T23:30:00-05:00", " 1:05 PM")
  expect DateFormat.iso().parse("2026-03-04{time_of_day}") == Date.of(2026, 3, 4)
}

test "a date that doesn't fit is refused" {
  expect read_as("DD/MM/YYYY", each("", "31/02/2026", "01/13/2026", "1/2/26", "1/2/2026 x")) is none
  expect read_as("DD/MM/YY", "01/02/2012:30") is none
}

test "a date format needs each part once" {
  expect DateFormat.of(each("", "DD/MM", "DD/DD/YYYY", "DD/MM/YYYY/YY", "%d/%m/%Y", "DDéMMYY"))
    is none
}
