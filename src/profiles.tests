const short = "date = Date\namount = Amount\nbalance = Balance\n"

test "a short profile covers every CSV file" {
  [profile] = parse(short) else panic("expected one profile")
  expect profile.covers("March.CSV") and not profile.covers("march.pdf")
  expect profile.amount == :signed("Amount")
  expect profile.date_format.written == "YYYY-MM-DD" and profile.decimal_mark == :point
}

test "sections give other files their own profiles" {
  all = parse("""
    # The bank changed its format in May.
    [old-*.csv]
    {short}
    [*.txt]
    date = Tag
    description = Name
    description = Zweck
    debit = Soll
    credit = Haben
    balance = Saldo
    Date Format = DD.MM.YYYY
    decimal = comma
    skip = Anfangssaldo*
    """)
  expect all.map(profile => profile.files) == ["old-*.csv", "*.txt"]
  expect all[1].descriptions == ["Name", "Zweck"] and all[1].amount == :split("Soll", "Haben")
  expect all[1].date_format.written == "DD.MM.YYYY" and all[1].decimal_mark == :comma
  expect all[1].should_skip(["", " ANFANGSSALDO Mai"])
    and not all[1].should_skip(["Kein Anfangssaldo"])
}

test "a mistake in a setting names its line" {
  line = each(
    "date",
    "colour = red",
    "date = Day",
    "skip =",
    "decimal = dot",
    "date format = DD",
    "negate = date",
  )
  expect parse("{short}{line}") fails Mistake { line: some(4), .. }
}

test "a profile has to name a date, a balance and its amounts" {
  expect parse("") fails Mistake { message: "no date column is named", .. }
  expect parse("\n[a]\ndate = D\namount = A") fails Mistake { line: some(2), .. }

  amounts = each("", "debit = D", "amount = A\ncredit = C", "debit = A\ncredit = a")
  expect parse("date = D\nbalance = B\n{amounts}") fails Mistake { line: none, .. }
}
