// Files in which a row would be lost or misread.
import server/scenarios
import ../main { bare_joins, header, numbered, refusal, run_on, signed, split, written }

with scenarios

const two_formats = """
  {signed}
  [export*.csv]
  date = Booked
  description = Text
  debit = Debit
  credit = Credit
  balance = Balance
  date format = DD.MM.YYYY
  decimal = comma
  """

test "rows of another format aren't taken for the letterhead" {
  text = """
    Date,Text,Amount,Balance
    2026-01-05,Client,1200.00,1700.00
    2026-01-30,Cafe,-4.50,1695.50
    Booked;Text;Debit;Credit;Balance
    02.02.2026;Rent;900,00;;795,50
    """
  expect run_on([("export.csv", text)], settings: two_formats, top: "")
    == refusal("export.csv:2: the row is above the header, which is on line 4")
}

test "rows above the header are refused, even in a format that isn't for the file's name" {
  text = """
    Booked;Text;Debit;Credit;Balance
    05.01.2026;Client;;1.200,00;1.700,00
    Date,Text,Amount,Balance
    2026-04-01,Rent,-900.00,341.00
    """
  expect run_on([("all.csv", text)], settings: two_formats, top: "")
    == refusal("all.csv:2: the row is above the header, which is on line 3")
}

test "a letterhead may have dates and amounts" {
  export = """
    Account 12345678
    Period;01.02.2026;28.02.2026
    Opening balance;01.02.2026;1.700,00

    Booked;Text;Debit;Credit;Balance
    02.02.2026;Rent;900,00;;800,00
    """
  history = """
    2026-01-05,Client,1200.00,1700.00,,jan.csv:2
    "2026-02-02","Rent","-900.00","800.00","","export.csv:6"
    """
  files = [("jan.csv", "{header}2026-01-05,Client,1200.00,1700.00"), ("export.csv", export)]
  report = """
    {bare_joins("2026-01-05 to 2026-02-02")}
    2 rows from 2 downloads, 2026-01-05 to 2026-02-02; 0 repeats merged; no gaps
    """
  expect run_on(files, settings: two_formats, top: "") == written(history, report)
}

test "a header that has lost its line break doesn't swallow the first row" {
  text = """
    Date,Text,Amount,Balance,Memo2026-01-05,Client,1200.00,1700.00,ref 1
    2026-01-06,Fee,-5.00,1695.00,ref 2
    """
  expect run_on([("jan.csv", text)], settings: signed, top: "")
    == refusal("jan.csv:1: a row has run together with this line")
}

test "a skipped line that has lost its line break doesn't swallow the next row" {
  lines = """
    2026-01-01,Opening balance,,500.002026-01-05,Client,1200.00,1700.00
    2026-01-06,Fee,-5.00,1695.00
    """
  expect run_on([("a.csv", lines)], settings: "{signed}skip = Opening balance*\n")
    == refusal("a.csv:2: a row has run together with this line")
}

test "a row with cells to spare is refused in a file with no header" {
  (settings, lines) = each(
    (
      numbered,
      "2026-03-01,-25.00,500.00,Fee\n2026-03-02,-20.00,480.00,Paper2026-03-03,-80.00,400.00,Ink",
    ),
    ("date = 1\namount = 2\nbalance = 3\n", "2026-03-01,-25.00,500.00\n2026-03-02,595.00,1,095.00"),
  )

  expect run_on([("a.csv", lines)], settings: settings, top: "")
    == refusal("a.csv:2: the row has more cells than the file's shortest row")
}

test "two stray quotes don't make one credit of a debit and a credit" {
  text = """
    Date,Out,Text,In,Balance
    2026-01-09,1.00,Fee,,1000.00
    2026-01-10,4.50,"Cafe,,995.50
    2026-01-11,,Pipe 5",1200.00,2195.50
    2026-01-12,5.00,Fee,,2190.50
    """
  expect run_on([("jan.csv", text)], settings: split, top: "")
    == refusal("jan.csv:3: a quote isn't closed until a later row")
}
