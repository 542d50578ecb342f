// Overlaps, gaps and disagreements, and what the report says of them.
import server/scenarios { CommandResult, run_command, write_file }
import ../main { command, header, run_on, stitched_sheet, summary, with_tool, written }

with scenarios

test "overlapping downloads become one history" {
  with_tool(() => {
    expect run_command(command) == CommandResult { stdout: stitched_sheet, stderr: summary }
  })
}

test "the summary gives the earliest and the latest date, wherever they are" {
  lines = "2026-02-11,Tea,-5,95\n2026-02-12,Ink,-7,88\n2026-02-09,Bus,-2,86"
  expect run_on([("week.csv", lines)]).stderr
    == "3 rows from 1 download, 2026-02-09 to 2026-02-12; 0 repeats merged; no gaps\n"
}

test "gaps are marked in the history and explained" {
  with_tool(() => {
    write_file("in/apr.csv", "{header}2026-04-01,Bus,-2,498\n2026-04-03,Bus,-2,496.01\n")
    expect run_command(command) == CommandResult {
      exit_code: 1,
      stdout: stitched_sheet + """
        "2026-04-01","Bus","-2.00","498.00","-585.00","apr.csv:2"
        "2026-04-03","Bus","-2.00","496.01","0.01","apr.csv:3"

        """,
      stderr: """
        gap: 2026-02-02 to 2026-04-01: a download is missing, worth -585.00 net
          the balance is 1085.00 after feb.csv:2, but 500.00 before apr.csv:2
        gap: 2026-04-01 to 2026-04-03: rows are missing within a download, worth 0.01 net
          the balance is 498.00 after apr.csv:2, but 498.01 before apr.csv:3
        6 rows from 3 downloads, 2026-01-05 to 2026-04-03; 1 repeat merged; 2 gaps

        """,
    }
  })
}

test "a download that's really missing is still a gap" {
  files = [
    ("jan.csv", "2026-01-05,Rent,-900.00,100.00"),
    ("mar.csv", "2026-03-02,Client,750.00,1000.00"),
  ]
  history = """
    "2026-01-05","Rent","-900.00","100.00","","jan.csv:2"
    2026-03-02,Client,750.00,1000.00,150.00,mar.csv:2
    """
  report = """
    gap: 2026-01-05 to 2026-03-02: a download is missing, worth 150.00 net
      the balance is 100.00 after jan.csv:2, but 250.00 before mar.csv:2
    2 rows from 2 downloads, 2026-01-05 to 2026-03-02; 0 repeats merged; 1 gap
    """
  expect run_on(files) == written(history, report, exit_code: 1)
}

test "a gap within a download is marked, in a history whose formula is disarmed" {
  lines = "2026-03-02,=1+1,300.00,800.00\n2026-03-04,Client,20.00,870.00"
  history = """
    "2026-03-02","'=1+1","300.00","800.00","","a.csv:2"
    2026-03-04,Client,20.00,870.00,50.00,a.csv:3
    """
  report = """
    gap: 2026-03-02 to 2026-03-04: rows are missing within a download, worth 50.00 net
      the balance is 800.00 after a.csv:2, but 850.00 before a.csv:3
    2 rows from 1 download, 2026-03-02 to 2026-03-04; 0 repeats merged; 1 gap
    """
  expect run_on([("a.csv", lines)]) == written(history, report, exit_code: 1)
}

test "downloads that disagree give no history" {
  with_tool(() => {
    write_file("in/other.csv", "{header}2026-01-20,Rent\u{1b},-700,300\n")
    result = run_command(command)
    expect result.exit_code == 3 and result.stdout == ""
    expect result.stderr.lines()[..3] == [
      "error: two downloads disagree, so no history was written",
      "  jan.csv:3: 2026-01-31 \"Tea\" -5.00, balance 90.00",
      "  other.csv:2: 2026-01-20 \"Rent\u{fffd}\" -700.00, balance 300.00",
    ]
  })
}

test "what balances leave in doubt is pointed out" {
  with_tool(() => {
    write_file("in/m1.csv", "{header}2026-03-01,Bus,-2,1083\n2026-03-02,Card check,0,1083\n")
    write_file("in/m2.csv", "{header}2026-03-02,Card check,0,1083\n2026-03-03,Tea,-5,1078\n")
    write_file("in/m3.csv", "{header}2026-03-03,Tea and tip,-6,1077\n2026-03-04,Bus,-2,1075\n")
    expect run_command(command).stderr.lines() == [
      "note: downloads meet without overlapping at 1 join (widest: 2026-02-02 to 2026-03-01), "
        + "where missing rows that add up to zero wouldn't show",
      "note: check 2026-03-02: its balance returns to an earlier value, "
        + "so the overlap may be shorter than it looks",
      "gap: 2026-03-03 to 2026-03-03: a download is missing, worth 5.00 net",
      "  the balance is 1078.00 after m2.csv:3, but 1083.00 before m3.csv:2",
      "  check for rows listed twice: the bank may have changed those from m2.csv:3 on",
      "9 rows from 5 downloads, 2026-01-05 to 2026-03-04; 2 repeats merged; 1 gap",
    ]
  })
}

test "a row that may be listed twice is pointed out" {
  // The 10th's own download lacks a row, but adds up from its bottom by chance.
  files = [
    ("day.csv", "2026-01-10,Tea,-5,-5\n2026-01-10,Payment,12,0"),
    ("week.csv", "2026-01-10,Tea,-5,-5\n2026-01-12,Bus,-7,-12\n2026-01-10,Payment,12,0"),
  ]
  note = "note: check day.csv:3 and week.csv:4: they have the same date, amount and balance, "
    + "so they may be one row listed twice"
  expect run_on(files).stderr.lines().has(note)
}

test "two versions of the rows where downloads meet are pointed out" {
  (before, after) = each(
    // The bank's own dates step back, so the 2nd and the 3rd count as one day.
    (
      "2026-01-01,Pay,1,100\n2026-01-03,Tea,-5,95\n2026-01-02,Bus,-1,94",
      "2026-01-03,Tea and tip,-6,94\n2026-01-02,Bus,-1,93\n2026-01-04,Bus,-1,92",
    ),
    // Nothing says which of two pages of a day is first.
    (
      "2026-01-03,Pay,1,100\n2026-01-03,Tea,-5,95",
      "2026-01-03,Tea and tip,-6,94\n2026-01-03,Bus,-1,93\n2026-01-03,Bus,-1,92",
    ),
    // A weekend's purchases were given Monday's date.
    (
      "2026-01-02,Pay,1,100\n2026-01-03,Tea,-5,95\n2026-01-04,Bus,-1,94",
      "2026-01-05,Tea,-5,95\n2026-01-05,Bus,-1,94\n2026-01-06,Bus,-1,93",
    ),
  )

  result = run_on([("before.csv", before), ("after.csv", after)])
  expect result.exit_code == 1 and result.stderr.contains("check for rows listed twice")
}
