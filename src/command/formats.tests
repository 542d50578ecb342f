// Reading the formats that a profile describes.
import server/scenarios { run_command, write_file }
import ../main {
  bare_joins, command, header, numbered, profile, refusal, run_on, signed, split, stitched_sheet,
  with_tool, written,
}

with scenarios

test "files from Windows are read" {
  with_tool(() => {
    write_file("profile", "\u{feff}{profile.replace("\n", "\r\n")}")
    write_file("in/mar.csv", concat([header, "2026-03-01,Caf", [0xe9], ",", [0x80], "1,1086\r\n"]))
    expect run_command(command).stdout
      == "{stitched_sheet}2026-03-01,Café,1.00,1086.00,,mar.csv:2\n"
  })
}

test "a section comes before top settings that have the same headings" {
  settings = "{signed}date format = MM/DD/YYYY\n\n[export*.csv]\n{signed}date format = DD/MM/YYYY\n"
  export = """
    Date,Text,Amount,Balance
    02/02/2026,Paper,-20.00,480.00
    05/02/2026,Invoice 7,300.00,780.00
    10/02/2026,Rent,-500.00,280.00
    """
  history = """
    "2026-01-30","Fee","-25.00","500.00","","jan.csv:2"
    "2026-02-02","Paper","-20.00","480.00","","export1.csv:2"
    2026-02-05,Invoice 7,300.00,780.00,,export1.csv:3
    "2026-02-10","Rent","-500.00","280.00","","export1.csv:4"
    """
  usual = "{header}01/30/2026,Fee,-25.00,500.00"
  report = """
    {bare_joins("2026-01-30 to 2026-02-02")}
    4 rows from 2 downloads, 2026-01-30 to 2026-02-10; 0 repeats merged; no gaps
    """
  expect run_on([("jan.csv", usual), ("export1.csv", export)], settings: settings, top: "")
    == written(history, report)
}

test "top settings whose headings are in the file come before column numbers" {
  export = "{header}2026-03-01,Fee,-25.00,500.00\n2026-03-02,Paper,-20.00,480.00"
  plain = "2026-03-02,-20.00,480.00,POS PAPER\n2026-03-03,300.00,780.00,Invoice 7"
  history = """
    "2026-03-01","Fee","-25.00","500.00","","export1.csv:2"
    "2026-03-02","Paper","-20.00","480.00","","export1.csv:3 plain.csv:1"
    2026-03-03,Invoice 7,300.00,780.00,,plain.csv:2
    """
  settings = "{signed}\n[export*.csv]\n{split}\n[*.csv]\n{numbered}"
  report = "3 rows from 2 downloads, 2026-03-01 to 2026-03-03; 1 repeat merged; no gaps"
  expect run_on([("export1.csv", export), ("plain.csv", plain)], settings: settings, top: "")
    == written(history, report)
}

test "a download whose only debit is a reversal takes its sign from the others" {
  first = """
    Date,Text,Out,In,Balance
    2026-03-02,Fee reversed,-25.00,,525.00
    2026-03-03,Invoice 7,,300.00,825.00
    """
  second = """
    Date,Text,Out,In,Balance
    2026-03-03,Invoice 7,,300.00,825.00
    2026-03-04,Paper,20.00,,805.00
    2026-03-05,Rent,500.00,,305.00
    """
  history = """
    2026-03-02,Fee reversed,25.00,525.00,,a.csv:2
    2026-03-03,Invoice 7,300.00,825.00,,a.csv:3 b.csv:2
    "2026-03-04","Paper","-20.00","805.00","","b.csv:3"
    "2026-03-05","Rent","-500.00","305.00","","b.csv:4"
    """
  report = "4 rows from 2 downloads, 2026-03-02 to 2026-03-05; 1 repeat merged; no gaps"
  expect run_on([("a.csv", first), ("b.csv", second)], settings: split, top: "")
    == written(history, report)
}

test "the top settings and a section count their debits apart" {
  older = """
    Date,Text,Out,In,Balance
    2026-02-20,Ink,10.00,,545.00
    2026-02-23,Stamps,15.00,,530.00
    2026-02-24,Tea,5.00,,525.00
    """
  first = """
    Date,Text,Out,In,Balance
    2026-03-01,Fee,-25.00,,500.00
    2026-03-02,Paper,-20.00,,480.00
    """
  second = """
    Date,Text,Out,In,Balance
    2026-03-03,Invoice 7,,300.00,780.00
    2026-03-04,Fee reversed,25.00,,805.00
    """
  history = """
    "2026-02-20","Ink","-10.00","545.00","","old.csv:2"
    "2026-02-23","Stamps","-15.00","530.00","","old.csv:3"
    "2026-02-24","Tea","-5.00","525.00","","old.csv:4"
    "2026-03-01","Fee","-25.00","500.00","","a.csv:2"
    "2026-03-02","Paper","-20.00","480.00","","a.csv:3"
    2026-03-03,Invoice 7,300.00,780.00,,b.csv:2
    2026-03-04,Fee reversed,25.00,805.00,,b.csv:3
    """
  files = [("old.csv", older), ("a.csv", first), ("b.csv", second)]
  report = """
    {bare_joins("2026-02-24 to 2026-03-01", "2 joins")}
    7 rows from 3 downloads, 2026-02-20 to 2026-03-04; 0 repeats merged; no gaps
    """
  expect run_on(files, settings: "{split}\n[old*.csv]\n{split}", top: "")
    == written(history, report)
}

test "with no header, rows may differ in blank cells and in the profile's columns" {
  first = """
    2026-03-01,-25.00,500.00
    2026-03-02,-20.00,480.00,Paper,,
    2026-03-03,300.00,780.00,Invoice 7
    """
  second = """
    2026-03-04,-80.00,700.00,Ink,ref 1

    2026-03-05,-500.00,200.00,Rent,ref 2
    Total,-580.00
    """
  history = """
    "2026-03-01","","-25.00","500.00","","a.csv:1"
    "2026-03-02","Paper","-20.00","480.00","","a.csv:2"
    2026-03-03,Invoice 7,300.00,780.00,,a.csv:3
    "2026-03-04","Ink","-80.00","700.00","","b.csv:1"
    "2026-03-05","Rent","-500.00","200.00","","b.csv:3"
    """
  report = """
    note: b.csv: skipped line 4
    {bare_joins("2026-03-03 to 2026-03-04")}
    5 rows from 2 downloads, 2026-03-01 to 2026-03-05; 0 repeats merged; no gaps
    """
  expect run_on(
    [("a.csv", first), ("b.csv", second)],
    settings: "{numbered}skip = Total*\n",
    top: "",
  ) == written(history, report)
}

test "an amount's sign may be written CR, DR, in parentheses or after its digits" {
  lines = """
    2026-01-05,Client,"$1,200.00 CR","$1,700.00"
    2026-01-06,Rent,"(1,900.00)",(200.00)
    2026-01-07,Fee,5.00-,205.00-
    2026-01-08,Cafe,4.50 DR,209.50 DR
    """
  history = """
    2026-01-05,Client,1200.00,1700.00,,jan.csv:2
    "2026-01-06","Rent","-1900.00","-200.00","","jan.csv:3"
    "2026-01-07","Fee","-5.00","-205.00","","jan.csv:4"
    "2026-01-08","Cafe","-4.50","-209.50","","jan.csv:5"
    """
  report = "4 rows from 1 download, 2026-01-05 to 2026-01-08; 0 repeats merged; no gaps"
  expect run_on([("jan.csv", lines)]) == written(history, report)
}

test "a card's balances are negated, and its dates may name the month" {
  files = [
    ("jan.csv", "28 Jan 26,Fuel,-60.00,160.00\n30 Jan 26,Cafe,-4.50,164.50"),
    ("feb.csv", "02 Feb 26,Payment,164.50,0.00\n30 Jan 26,POS CAFE,-4.50,164.50"),
  ]
  history = """
    "2026-01-28","Fuel","-60.00","-160.00","","jan.csv:2"
    "2026-01-30","Cafe","-4.50","-164.50","","jan.csv:3 feb.csv:3"
    2026-02-02,Payment,164.50,0.00,,feb.csv:2
    """
  report = "3 rows from 2 downloads, 2026-01-28 to 2026-02-02; 1 repeat merged; no gaps"
  settings = "{signed}date format = DD MMM YY\nnegate = balance\n"
  expect run_on(files, settings: settings) == written(history, report)
}

test "one profile reads files with other separators and another order of columns" {
  tabs = """
    DATE\tPAYEE\tAMOUNT\tBALANCE\tMEMO
    2026-03-02 09:15\tSmith\t300.00\t800.00\tInvoice 7
    2026-03-03 17:40\tJones\t50.00\t850.00\t
    """
  bars = """
    Balance|Amount|Memo|Payee|Date
    850.00|50.00|Invoice 8|JONES LTD|2026-03-03
    870.00|20.00|Invoice 9|Lee|2026-03-04
    """
  history = """
    2026-03-02,Smith Invoice 7,300.00,800.00,,a.csv:2
    2026-03-03,Jones,50.00,850.00,,a.csv:3 b.csv:2
    2026-03-04,Lee Invoice 9,20.00,870.00,,b.csv:3
    """
  report = """
    note: notes.txt wasn't read, since no profile is for that name
    3 rows from 2 downloads, 2026-03-02 to 2026-03-04; 1 repeat merged; no gaps
    """
  files = [("a.csv", tabs), ("b.csv", bars), ("notes.txt", "Call the bank")]
  settings =
    "date = Date\ndescription = Payee\ndescription = Memo\namount = Amount\nbalance = Balance"
  expect run_on(files, settings: settings, top: "") == written(history, report)
}

test "an amount with three decimal places is refused, since it may mean thousands" {
  lines = "2026-01-05,Client,200.00,700.00\n2026-01-06,Client,1.000,1700.00"
  expect run_on([("a.csv", lines)]) == refusal(
    "a.csv:3: the amount \"1.000\" isn't a sum of money with a decimal point and at most 16 whole digits"
  )
}

test "a setting that's given twice is refused by its line in the profile" {
  files = [("a.csv", "2026-01-05,Client,200.00,700.00")]
  expect run_on(files, settings: "{signed}amount = Total\n")
    == refusal("profile:5: amount is set twice")
}
