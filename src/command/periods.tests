// --from and --to, which choose a period of the history.
import server/scenarios { CommandResult, read_file, run_command, write_file }
import ../main {
  bare_joins, command, fuel_held, header, profile, run_on, stitched_sheet, with_tool, written,
}

with scenarios

const three_months: [(Str, Str)] = [
  (
    "jan.csv",
    "2026-01-05,Client,1200.00,1700.00\n2026-01-31,Cafe,-4.50,1695.50\n2026-02-01,Rent,-900.00,795.50",
  ),
  ("feb.csv", newest_first),
  ("may.csv", "2026-05-12,Client,250.00,891.00"),
]

const newest_first = """
  2026-03-01,Rent,-900.00,191.00
  2026-02-28,Cafe,-4.50,1091.00
  2026-02-10,Client,300.00,1095.50
  2026-02-01,RENT FEB,-900.00,795.50
  """
const gap_before_may = """
  gap: 2026-03-01 to 2026-05-12: a download is missing, worth 450.00 net
    the balance is 191.00 after feb.csv:2, but 641.00 before may.csv:2
  """

test "--from and --to write both their days, and ignore a gap elsewhere" {
  history = """
    "2026-02-01","Rent","-900.00","795.50","","jan.csv:4 feb.csv:5"
    2026-02-10,Client,300.00,1095.50,,feb.csv:4
    "2026-02-28","Cafe","-4.50","1091.00","","feb.csv:3"
    """
  options = "--from 2026-02-01 --to 2026-02-28"
  expect run_on(three_months, options) == written(history, "3 of 7 rows written; no gaps")
}

test "--to may be given alone" {
  history = """
    2026-01-05,Client,1200.00,1700.00,,jan.csv:2
    "2026-01-31","Cafe","-4.50","1695.50","","jan.csv:3"
    """
  expect run_on(three_months, "--to 2026-01-31") == written(history, "2 of 7 rows written; no gaps")
}

test "a gap before the period's first row is marked and reported" {
  history = "2026-05-12,Client,250.00,891.00,450.00,may.csv:2"
  report = "{gap_before_may}\n1 of 7 rows written; 1 gap"
  expect run_on(three_months, "--from 2026-05-01") == written(history, report, exit_code: 1)
}

test "a gap after the period's last row is reported" {
  history = `"2026-03-01","Rent","-900.00","191.00","","feb.csv:2"`
  report = "{gap_before_may}\n1 of 7 rows written; 1 gap"
  expect run_on(three_months, "--from 2026-03-01 --to {each("2026-03-31", "2026-03-01")}")
    == written(history, report, exit_code: 1)
}

test "a period with no rows gives just the header, and any gap that it's in" {
  report = "{gap_before_may}\n0 of 7 rows written; 1 gap"
  expect run_on(three_months, "--from 2026-04-01 --to 2026-04-30")
    == written("", report, exit_code: 1)
}

test "a period beyond the history has no rows and no gaps" {
  options = each("--from 9999-12-31", "--to 0000-01-01")
  expect run_on(three_months, options) == written("", "0 of 7 rows written; no gaps")
}

test "a period's days are real ones, written YYYY-MM-DD" {
  option = each("--from", "--to")
  date =
    each("2026-02-30", "2026-2-1", "20260201", "01/02/2026", "2026-02-01T00:00", "+026-02-01", "")
  result = run_on(three_months, "{option} {date}")
  expect result.exit_code == 2 and result.stdout == "" and result.stderr.contains(option)
}

test "--from can't be later than --to" {
  result = run_on(three_months, "--from 2026-03-01 --to 2026-02-28")
  expect result.exit_code == 2 and result.stdout == ""
  expect result.stderr.contains("--from can't be later than --to")
}

test "a period is given as YYYY-MM-DD whatever the profile's date format" {
  settings = "{profile}date format = DD/MM/YYYY\n"
  files = [("a.csv", "02/01/2026,Pay,5,105\n01/02/2026,Pay,7,112")]
  expect run_on(files, "--from 2026-02-01", settings).stdout.lines()[1..]
    == ["2026-02-01,Pay,7.00,112.00,,a.csv:3"]
  expect run_on(files, "--from 01/02/2026", settings).exit_code == 2
}

test "rows that are replaced outside the period are still reported" {
  newer = """
    2026-01-29,Rent,-900.00,600.00
    2026-01-30,Fuel,-62.40,537.60
    2026-02-02,Client,100.00,637.60
    """
  report = """
    replaced: jan.csv:4 2026-01-30 "Fuel hold" -50.00: check, feb.csv has no row of that amount
    1 of 4 rows written; no gaps
    """
  history = "2026-02-02,Client,100.00,637.60,,feb.csv:4"
  files = [("jan.csv", fuel_held), ("feb.csv", newer)]
  expect run_on(files, "--settle 3 --from 2026-02-01") == written(history, report)
}

test "bad input or a disagreement outside the period still stops the command" {
  (row, exit_code) = each(("2026-01-20,Rent,x,300", 2), ("2026-01-20,Rent,-700,300", 3))
  with_tool(() => {
    write_file("in/other.csv", "{header}{row}\n")
    result = run_command("{command} --from 2026-02-01")
    expect result.exit_code == exit_code and result == run_command(command)
  })
}

test "notes on days outside the period stay, and --out saves the period" {
  with_tool(() => {
    write_file("in/mar.csv", "{header}2026-03-01,Bus,-2,1083\n")
    report = "{bare_joins("2026-02-02 to 2026-03-01")}\n1 of 5 rows written; no gaps\n"
    printed = run_command("{command} --to 2026-01-05")
    expect printed.stdout.lines() == stitched_sheet.lines()[..2] and printed.stderr == report
    expect run_command("{command} --to 2026-01-05 -o o.csv") == CommandResult { stderr: report }
    expect read_file("o.csv") == printed.stdout
  })
}

const backdated_over_month_end = """
  2026-01-30,Client,500.00,1500.00
  2026-02-02,Client,100.00,1600.00
  2026-01-31,Refund,30.00,1630.00
  2026-02-03,Client,200.00,1830.00
  """

test "a balance that jumps over a row of another month is reported" {
  history = """
    2026-02-02,Client,100.00,1600.00,,a.csv:3
    2026-02-03,Client,200.00,1830.00,30.00,a.csv:5
    """
  report = """
    gap: 2026-02-02 to 2026-02-03: rows dated outside the period come between, worth 30.00 net
      the balance is 1600.00 after a.csv:3, but 1630.00 before a.csv:5
    2 of 4 rows written; 1 gap
    """
  expect run_on([("a.csv", backdated_over_month_end)], "--from 2026-02-01")
    == written(history, report, exit_code: 1)
}

test "a backdated row is written in the month of its date" {
  history = """
    2026-01-30,Client,500.00,1500.00,,a.csv:2
    2026-01-31,Refund,30.00,1630.00,100.00,a.csv:4
    """
  report = """
    gap: 2026-01-30 to 2026-01-31: rows dated outside the period come between, worth 100.00 net
      the balance is 1500.00 after a.csv:2, but 1600.00 before a.csv:4
    2 of 4 rows written; 1 gap
    """
  expect run_on([("a.csv", backdated_over_month_end)], "--to 2026-01-31")
    == written(history, report, exit_code: 1)
}

test "a purchase that's backdated out of the period leaves a negative gap in it" {
  lines = """
    2026-01-29,Client,400.00,1400.00
    2026-02-02,Client,100.00,1500.00
    2026-01-31,Cafe,-4.50,1495.50
    2026-02-03,Client,200.00,1695.50
    """
  history = """
    2026-02-02,Client,100.00,1500.00,,a.csv:3
    "2026-02-03","Client","200.00","1695.50","-4.50","a.csv:5"
    """
  report = """
    gap: 2026-02-02 to 2026-02-03: rows dated outside the period come between, worth -4.50 net
      the balance is 1500.00 after a.csv:3, but 1495.50 before a.csv:5
    2 of 4 rows written; 1 gap
    """
  expect run_on([("a.csv", lines)], "--from 2026-02-01") == written(history, report, exit_code: 1)
}
