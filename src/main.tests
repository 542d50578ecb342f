// These tests run the real main on a simulated machine.
import server/scenarios {
  CommandResult, check_all_or_nothing, check_concurrent, read_file, run_command, start_command,
  write_file,
}

const signed = "date = Date\ndescription = Text\namount = Amount\nbalance = Balance\n"
const split = "date = Date\ndescription = Text\ndebit = Out\ncredit = In\nbalance = Balance\n"
const numbered = "date = 1\namount = 2\nbalance = 3\ndescription = 4\n"
const profile = "{signed}skip = Total\n"

const header = "Date,Text,Amount,Balance\n"
const january = "{header}2026-01-05,Tea,-5,95\n2026-01-31,Tea,-5,90\n2026-01-31,Tea,-5,85\n"
const february = "{header}2026-02-02,Pay,\"1,000\",\"1,085\"\n2026-01-31,TEA ROOM,(5),85\n"
const command = "in --profile profile"

// The writer quotes a whole row if a cell starts with a sign, as part of disarming formulas.
const stitched_sheet = """
  date,description,amount,balance,gap_before,sources
  "2026-01-05","Tea","-5.00","95.00","","jan.csv:2"
  "2026-01-31","Tea","-5.00","90.00","","jan.csv:3"
  "2026-01-31","Tea","-5.00","85.00","","jan.csv:4 feb.csv:3"
  2026-02-02,Pay,1000.00,1085.00,,feb.csv:2

  """
const summary = "4 rows from 2 downloads, 2026-01-05 to 2026-02-02; 1 repeat merged; no gaps\n"

fn with_tool(scene: fn()) {
  scenarios.run(
    main,
    autostart: false,
    files: [("profile", profile), ("in/jan.csv", january), ("in/feb.csv", february)],
    scene,
  )
}

// Runs the command on a folder of just these downloads, with `top` above the lines of each.
fn run_on(
  files: [(Str, Str)],
  options: Str = "",
  settings: Str = profile,
  top: Str = header,
) -> CommandResult {
  var result = CommandResult {}
  with_tool(() => {
    write_file("profile", settings)
    for (name, lines) in files { write_file("d/{name}", "{top}{lines}\n") }
    result = run_command("d --profile profile {options}")
  })

  result
}

// The history is given without its header.
fn written(history: Str, report: Str, exit_code: Int = 0) -> CommandResult {
  lines = if history.is_empty() { "" } else { "{history}\n" }
  CommandResult {
    exit_code,
    stdout: "date,description,amount,balance,gap_before,sources\n{lines}",
    stderr: "{report}\n",
  }
}

fn refusal(message: Str) -> CommandResult {
  CommandResult { exit_code: 2, stderr: "error: {message}\n" }
}

fn is_disagreement(result: CommandResult) -> Bool {
  result.exit_code == 3
    and result.stdout == ""
    and result.stderr.starts_with("error: two downloads disagree")
}

// The report's note on downloads that meet with no row in common.
fn bare_joins(widest: Str, count: Str = "1 join") -> Text {
  "note: downloads meet without overlapping at {count} (widest: {widest}), "
    + "where missing rows that add up to zero wouldn't show"
}

test "overlapping downloads become one history" with scenarios {
  with_tool(() => {
    expect run_command(command) == CommandResult { stdout: stitched_sheet, stderr: summary }
  })
}

test "gaps are marked in the history and explained" with scenarios {
  with_tool(() => {
    write_file("in/apr.csv", "{header}2026-04-01,Bus,-2,498\n2026-04-03,Bus,-2,496.01\n")
    expect run_command(command) == CommandResult {
      exit_code: 1,
      stdout: stitched_sheet + """
        "2026-04-01","Bus","-2.00","498.00","-585.00","apr.csv:2"
        "2026-04-03","Bus","-2.00","496.01","0.01","apr.csv:3"

        """,
      stderr: """
        gap: 2026-02-02 to 2026-04-01: a download is missing, worth -585.00 net
          the balance is 1085.00 after feb.csv:2, but 500.00 before apr.csv:2
        gap: 2026-04-01 to 2026-04-03: rows are missing within a download, worth 0.01 net
          the balance is 498.00 after apr.csv:2, but 498.01 before apr.csv:3
        6 rows from 3 downloads, 2026-01-05 to 2026-04-03; 1 repeat merged; 2 gaps

        """,
    }
  })
}

test "downloads that disagree give no history" with scenarios {
  with_tool(() => {
    write_file("in/other.csv", "{header}2026-01-20,Rent\u{1b},-700,300\n")
    result = run_command(command)
    expect result.exit_code == 3 and result.stdout == ""
    expect result.stderr.lines()[..3] == [
      "error: two downloads disagree, so no history was written",
      "  jan.csv:3: 2026-01-31 \"Tea\" -5.00, balance 90.00",
      "  other.csv:2: 2026-01-20 \"Rent\u{fffd}\" -700.00, balance 300.00",
    ]
  })
}

test "whatever is left out is mentioned" with scenarios {
  with_tool(() => {
    write_file("in/.hidden.csv", "x")
    write_file("in/a.pdf", "x")
    write_file("in/b.csv", "{header}Total,,0,\n")
    write_file("in/profile", profile)
    notes = "note: a.pdf wasn't read, since no profile is for that name\nnote: b.csv: skipped line 2\nnote: b.csv has no rows\n"
    expect run_command("in -p in/profile")
      == CommandResult { stdout: stitched_sheet, stderr: notes + summary }
  })
}

test "a description can't run as a spreadsheet's formula" with scenarios {
  with_tool(() => {
    write_file("in/mar.csv", "{header}2026-03-01,=1+1,0,1085\n")
    expect run_command(command).stdout.contains("'=1+1")
  })
}

test "bad input is named, and gives no history" with scenarios {
  with_tool(() => {
    expect run_command("in -p missing") == refusal("missing: no such file or folder")
    expect run_command("missing -p profile") == refusal("missing: no such file or folder")
    expect run_command("in -p in/jan.csv") == refusal("in/jan.csv:1: expected NAME = VALUE")
    expect run_command("in").exit_code == 2

    write_file("empty/a.csv", header)
    expect run_command("empty -p profile") == refusal("empty has no download with any rows")

    write_file("in/mar.csv", "{header}1/3/2026,Bus,-2,1083\n")
    expect run_command(command) == refusal("mar.csv:2: \"1/3/2026\" isn't a date like YYYY-MM-DD")
  })
}

test "a reader that goes away ends the tool with 141" with scenarios {
  with_tool(() => {
    process = start_command(command)
    process.close_output()
    expect process.wait_for_exit(1m) == 141
  })
}

test "--out saves the history, marked for Excel if it has accents" with scenarios {
  with_tool(() => {
    expect run_command("{command} --out o.csv") == CommandResult { stderr: summary }
    expect read_file("o.csv") == stitched_sheet

    write_file("in/mar.csv", "{header}2026-03-01,Café,0,1085\n")
    expect run_command("{command} --out o.csv").exit_code == 0
    expect read_file("o.csv") == "\u{feff}{stitched_sheet}2026-03-01,Café,0.00,1085.00,,mar.csv:2\n"
  })
}

test "--out never replaces an input" with scenarios {
  with_tool(() => {
    out = each("in/jan.csv", "in/new.csv", "./in/../in/jan.csv", "profile")
    expect run_command("{command} -o {out}")
      == refusal("--out can't be the profile, or be in the folder of downloads")
    expect read_file("in/jan.csv") == january and read_file("profile") == profile
  })
}

test "a run that fails leaves the last history alone" with scenarios {
  with_tool(() => {
    expect run_command("{command} -o missing/o.csv").exit_code == 4

    write_file("o.csv", "last time")
    write_file("in/other.csv", "{header}2026-01-20,Rent,-700,300\n")
    expect run_command("{command} -o o.csv").exit_code == 3
    expect read_file("o.csv") == "last time"
  })
}

test "whatever fails, the saved history is the old one or the new one" with scenarios {
  with_tool(() => {
    write_file("o.csv", "last time")
    check_all_or_nothing("{command} -o o.csv")
  })
}

test "two runs at once act as if one ran after the other" with scenarios {
  with_tool(() => check_concurrent("{command} -o o.csv", "{command} -o o.csv"))
}

test "what balances can't settle is pointed out" with scenarios {
  with_tool(() => {
    write_file("in/m1.csv", "{header}2026-03-01,Bus,-2,1083\n2026-03-02,Card check,0,1083\n")
    write_file("in/m2.csv", "{header}2026-03-02,Card check,0,1083\n2026-03-03,Tea,-5,1078\n")
    write_file("in/m3.csv", "{header}2026-03-03,Tea and tip,-6,1077\n2026-03-04,Bus,-2,1075\n")
    expect run_command(command).stderr.lines() == [
      "note: downloads meet without overlapping at 1 join (widest: 2026-02-02 to 2026-03-01), "
        + "where missing rows that add up to zero wouldn't show",
      "note: check 2026-03-02: its balance returns to an earlier value, "
        + "so the overlap may be shorter than it looks",
      "gap: 2026-03-03 to 2026-03-03: a download is missing, worth 5.00 net",
      "  the balance is 1078.00 after m2.csv:3, but 1083.00 before m3.csv:2",
      "  check for rows listed twice: the bank may have changed those from m2.csv:3 on",
      "9 rows from 5 downloads, 2026-01-05 to 2026-03-04; 2 repeats merged; 1 gap",
    ]
  })
}

test "files from Windows are read" with scenarios {
  with_tool(() => {
    write_file("profile", "\u{feff}{profile.replace("\n", "\r\n")}")
    write_file("in/mar.csv", concat([header, "2026-03-01,Caf", [0xe9], ",", [0x80], "1,1086\r\n"]))
    expect run_command(command).stdout
      == "{stitched_sheet}2026-03-01,Café,1.00,1086.00,,mar.csv:2\n"
  })
}

test "a short download with backdated rows is read in the direction that adds up" with scenarios {
  week = """
    2026-02-09,Taxi,-25.00,625.00
    2026-02-11,Cafe,-5.00,650.00
    2026-02-12,Ink,-130.00,655.00
    2026-02-12,Power,-190.00,785.00
    """
  history = """
    "2026-02-12","Power","-190.00","785.00","","week.csv:5"
    "2026-02-12","Ink","-130.00","655.00","","week.csv:4"
    "2026-02-11","Cafe","-5.00","650.00","","week.csv:3"
    "2026-02-09","Taxi","-25.00","625.00","","week.csv:2"
    """
  report = "4 rows from 1 download, 2026-02-09 to 2026-02-12; 0 repeats merged; no gaps"
  expect run_on([("week.csv", week)]) == written(history, report)
}

test "two rows that run against their dates agree with a longer download" with scenarios {
  full = """
    2026-01-07,Fee,-1.00,100.00
    2026-01-10,Cafe,-5.00,95.00
    2026-01-08,Taxi,-7.00,88.00
    """
  short = """
    2026-01-08,TAXI 12,-7.00,88.00
    2026-01-10,POS CAFE,-5.00,95.00
    """
  history = """
    "2026-01-07","Fee","-1.00","100.00","","full.csv:2"
    "2026-01-10","Cafe","-5.00","95.00","","full.csv:3 short.csv:3"
    "2026-01-08","Taxi","-7.00","88.00","","full.csv:4 short.csv:2"
    """
  report = "3 rows from 2 downloads, 2026-01-07 to 2026-01-10; 2 repeats merged; no gaps"
  expect run_on([("full.csv", full), ("short.csv", short)]) == written(history, report)
}

test "equal amounts with the wrong sign stay in date order, and show gaps" with scenarios {
  week = """
    2026-01-05,Cafe,5.00,95.00
    2026-01-06,Cafe,5.00,90.00
    2026-01-07,Cafe,5.00,85.00
    """
  history = """
    2026-01-05,Cafe,5.00,95.00,,week.csv:2
    "2026-01-06","Cafe","5.00","90.00","-10.00","week.csv:3"
    "2026-01-07","Cafe","5.00","85.00","-10.00","week.csv:4"
    """
  report = """
    gap: 2026-01-05 to 2026-01-06: rows are missing within a download, worth -10.00 net
      the balance is 95.00 after week.csv:2, but 85.00 before week.csv:3
    gap: 2026-01-06 to 2026-01-07: rows are missing within a download, worth -10.00 net
      the balance is 90.00 after week.csv:3, but 80.00 before week.csv:4
    3 rows from 1 download, 2026-01-05 to 2026-01-07; 0 repeats merged; 2 gaps
    """
  expect run_on([("week.csv", week)]) == written(history, report, exit_code: 1)
}

const january_with_a_break = """
  2026-01-29,Stamps,-10.00,990.00
  2026-01-31,Fuel,-20.00,970.00
  2026-01-31,Hotel,-40.00,900.00
  """
const february_with_a_break = """
  2026-02-02,Phone,-30.00,940.00
  2026-02-03,Paper,-50.00,850.00
  """
const history_without_breaks = """
  "2026-01-29","Stamps","-10.00","990.00","","jan.csv:2"
  "2026-01-31","Fuel","-20.00","970.00","","jan.csv:3"
  "2026-02-02","Phone","-30.00","940.00","","feb.csv:2"
  "2026-01-31","Hotel","-40.00","900.00","","jan.csv:4"
  "2026-02-03","Paper","-50.00","850.00","","feb.csv:3"
  """

test "a backdated row near the end of a download isn't a gap" with scenarios {
  files = [("jan.csv", january_with_a_break), ("feb.csv", february_with_a_break)]
  report = """
    {bare_joins("2026-01-31 to 2026-02-03", "3 joins")}
    5 rows from 2 downloads, 2026-01-29 to 2026-02-03; 0 repeats merged; no gaps
    """
  expect run_on(files) == written(history_without_breaks, report)
}

test "breaks are filled though there's a real gap elsewhere" with scenarios {
  files = [
    ("jan.csv", january_with_a_break),
    ("feb.csv", february_with_a_break),
    ("apr.csv", "2026-04-01,Rent,-600.00,375.00"),
  ]
  rent = `"2026-04-01","Rent","-600.00","375.00","125.00","apr.csv:2"`
  report = """
    {bare_joins("2026-01-31 to 2026-02-03", "3 joins")}
    gap: 2026-02-03 to 2026-04-01: a download is missing, worth 125.00 net
      the balance is 850.00 after feb.csv:3, but 975.00 before apr.csv:2
    6 rows from 3 downloads, 2026-01-29 to 2026-04-01; 0 repeats merged; 1 gap
    """
  expect run_on(files) == written("{history_without_breaks}\n{rent}", report, exit_code: 1)
}

test "a backdated row in downloads that overlap isn't a disagreement" with scenarios {
  early = """
    2026-01-28,Stamps,-10.00,990.00
    2026-01-30,Fuel,-20.00,970.00
    2026-01-29,Hotel,-40.00,900.00
    """
  late = """
    2026-02-03,Paper,-50.00,850.00
    2026-02-02,Phone,-30.00,940.00
    2026-01-30,POS 77 FUEL,-20.00,970.00
    """
  history = """
    "2026-01-28","Stamps","-10.00","990.00","","jan.csv:2"
    "2026-01-30","Fuel","-20.00","970.00","","jan.csv:3 feb.csv:4"
    "2026-02-02","Phone","-30.00","940.00","","feb.csv:3"
    "2026-01-29","Hotel","-40.00","900.00","","jan.csv:4"
    "2026-02-03","Paper","-50.00","850.00","","feb.csv:2"
    """
  report = """
    {bare_joins("2026-01-29 to 2026-02-03", "2 joins")}
    5 rows from 2 downloads, 2026-01-28 to 2026-02-03; 1 repeat merged; no gaps
    """
  expect run_on([("jan.csv", early), ("feb.csv", late)]) == written(history, report)
}

test "several breaks at one join are filled, up to exactly 7 days back" with scenarios {
  early = """
    2026-01-26,Stamps,-10.00,990.00
    2026-01-31,Cafe,-4.50,955.50
    2026-01-31,Cafe,-4.50,951.00
    2026-01-27,Hotel,-40.00,1111.00
    """
  late = """
    2026-02-02,Phone,-30.00,960.00
    2026-02-03,Client,200.00,1151.00
    """
  history = """
    "2026-01-26","Stamps","-10.00","990.00","","jan.csv:2"
    "2026-02-02","Phone","-30.00","960.00","","feb.csv:2"
    "2026-01-31","Cafe","-4.50","955.50","","jan.csv:3"
    "2026-01-31","Cafe","-4.50","951.00","","jan.csv:4"
    2026-02-03,Client,200.00,1151.00,,feb.csv:3
    "2026-01-27","Hotel","-40.00","1111.00","","jan.csv:5"
    """
  report = """
    {bare_joins("2026-01-26 to 2026-02-02", "4 joins")}
    6 rows from 2 downloads, 2026-01-26 to 2026-02-03; 0 repeats merged; no gaps
    """
  expect run_on([("jan.csv", early), ("feb.csv", late)]) == written(history, report)
}

test "a download that's really missing is still a gap" with scenarios {
  files = [
    ("jan.csv", "2026-01-05,Rent,-900.00,100.00"),
    ("mar.csv", "2026-03-02,Client,750.00,1000.00"),
  ]
  history = """
    "2026-01-05","Rent","-900.00","100.00","","jan.csv:2"
    2026-03-02,Client,750.00,1000.00,150.00,mar.csv:2
    """
  report = """
    gap: 2026-01-05 to 2026-03-02: a download is missing, worth 150.00 net
      the balance is 100.00 after jan.csv:2, but 250.00 before mar.csv:2
    2 rows from 2 downloads, 2026-01-05 to 2026-03-02; 0 repeats merged; 1 gap
    """
  expect run_on(files) == written(history, report, exit_code: 1)
}

test "downloads that only a filled break shows the direction of are turned" with scenarios {
  files = [
    ("jan.csv", "2026-01-29,Hotel,-40.00,900.00\n2026-01-31,Fuel,-20.00,970.00"),
    ("feb.csv", "2026-02-02,Paper,-50.00,850.00\n2026-02-03,Phone,-30.00,940.00"),
  ]
  history = """
    "2026-01-31","Fuel","-20.00","970.00","","jan.csv:3"
    "2026-02-03","Phone","-30.00","940.00","","feb.csv:3"
    "2026-01-29","Hotel","-40.00","900.00","","jan.csv:2"
    "2026-02-02","Paper","-50.00","850.00","","feb.csv:2"
    """
  report = """
    {bare_joins("2026-01-29 to 2026-02-02", "3 joins")}
    4 rows from 2 downloads, 2026-01-29 to 2026-02-03; 0 repeats merged; no gaps
    """
  expect run_on(files) == written(history, report)
}

test "a row that may be listed twice is pointed out" with scenarios {
  // The 10th's own download lacks a row, but adds up from its bottom by chance.
  files = [
    ("day.csv", "2026-01-10,Tea,-5,-5\n2026-01-10,Payment,12,0"),
    ("week.csv", "2026-01-10,Tea,-5,-5\n2026-01-12,Bus,-7,-12\n2026-01-10,Payment,12,0"),
  ]
  note = "note: check day.csv:3 and week.csv:4: they have the same date, amount and balance, "
    + "so they may be one row listed twice"
  expect run_on(files).stderr.lines().has(note)
}

test "two versions of the rows where downloads meet are pointed out" with scenarios {
  (before, after) = each(
    // The bank's own dates step back, so the 2nd and the 3rd count as one day.
    (
      "2026-01-01,Pay,1,100\n2026-01-03,Tea,-5,95\n2026-01-02,Bus,-1,94",
      "2026-01-03,Tea and tip,-6,94\n2026-01-02,Bus,-1,93\n2026-01-04,Bus,-1,92",
    ),
    // Nothing says which of two pages of a day is first.
    (
      "2026-01-03,Pay,1,100\n2026-01-03,Tea,-5,95",
      "2026-01-03,Tea and tip,-6,94\n2026-01-03,Bus,-1,93\n2026-01-03,Bus,-1,92",
    ),
    // A weekend's purchases were given Monday's date.
    (
      "2026-01-02,Pay,1,100\n2026-01-03,Tea,-5,95\n2026-01-04,Bus,-1,94",
      "2026-01-05,Tea,-5,95\n2026-01-05,Bus,-1,94\n2026-01-06,Bus,-1,93",
    ),
  )

  result = run_on([("before.csv", before), ("after.csv", after)])
  expect result.exit_code == 1 and result.stderr.contains("check for rows listed twice")
}

test "a subfolder isn't taken for a download, though a profile is for its name" with scenarios {
  with_tool(() => {
    write_file("profile", "[*]\n{profile}")
    write_file("in/archive/old.csv", january)
    note = "note: archive wasn't read, since it's a folder\n"
    expect run_command(command) == CommandResult { stdout: stitched_sheet, stderr: note + summary }
  })
}

test "the summary gives the earliest and the latest date, wherever they are" with scenarios {
  lines = "2026-02-11,Tea,-5,95\n2026-02-12,Ink,-7,88\n2026-02-09,Bus,-2,86"
  expect run_on([("week.csv", lines)]).stderr
    == "3 rows from 1 download, 2026-02-09 to 2026-02-12; 0 repeats merged; no gaps\n"
}

test "a download whose only debit is a reversal takes its sign from the others" with scenarios {
  first = """
    Date,Text,Out,In,Balance
    2026-03-02,Fee reversed,-25.00,,525.00
    2026-03-03,Invoice 7,,300.00,825.00
    """
  second = """
    Date,Text,Out,In,Balance
    2026-03-03,Invoice 7,,300.00,825.00
    2026-03-04,Paper,20.00,,805.00
    2026-03-05,Rent,500.00,,305.00
    """
  history = """
    2026-03-02,Fee reversed,25.00,525.00,,a.csv:2
    2026-03-03,Invoice 7,300.00,825.00,,a.csv:3 b.csv:2
    "2026-03-04","Paper","-20.00","805.00","","b.csv:3"
    "2026-03-05","Rent","-500.00","305.00","","b.csv:4"
    """
  report = "4 rows from 2 downloads, 2026-03-02 to 2026-03-05; 1 repeat merged; no gaps"
  expect run_on([("a.csv", first), ("b.csv", second)], settings: split, top: "")
    == written(history, report)
}

test "a section comes before top settings that have the same headings" with scenarios {
  settings = "{signed}date format = MM/DD/YYYY\n\n[export*.csv]\n{signed}date format = DD/MM/YYYY\n"
  export = """
    Date,Text,Amount,Balance
    02/02/2026,Paper,-20.00,480.00
    05/02/2026,Invoice 7,300.00,780.00
    10/02/2026,Rent,-500.00,280.00
    """
  history = """
    "2026-01-30","Fee","-25.00","500.00","","jan.csv:2"
    "2026-02-02","Paper","-20.00","480.00","","export1.csv:2"
    2026-02-05,Invoice 7,300.00,780.00,,export1.csv:3
    "2026-02-10","Rent","-500.00","280.00","","export1.csv:4"
    """
  usual = "{header}01/30/2026,Fee,-25.00,500.00"
  report = """
    {bare_joins("2026-01-30 to 2026-02-02")}
    4 rows from 2 downloads, 2026-01-30 to 2026-02-10; 0 repeats merged; no gaps
    """
  expect run_on([("jan.csv", usual), ("export1.csv", export)], settings: settings, top: "")
    == written(history, report)
}

test "top settings whose headings are in the file come before column numbers" with scenarios {
  export = "{header}2026-03-01,Fee,-25.00,500.00\n2026-03-02,Paper,-20.00,480.00"
  plain = "2026-03-02,-20.00,480.00,POS PAPER\n2026-03-03,300.00,780.00,Invoice 7"
  history = """
    "2026-03-01","Fee","-25.00","500.00","","export1.csv:2"
    "2026-03-02","Paper","-20.00","480.00","","export1.csv:3 plain.csv:1"
    2026-03-03,Invoice 7,300.00,780.00,,plain.csv:2
    """
  settings = "{signed}\n[export*.csv]\n{split}\n[*.csv]\n{numbered}"
  report = "3 rows from 2 downloads, 2026-03-01 to 2026-03-03; 1 repeat merged; no gaps"
  expect run_on([("export1.csv", export), ("plain.csv", plain)], settings: settings, top: "")
    == written(history, report)
}

test "the top settings and a section count their debits apart" with scenarios {
  older = """
    Date,Text,Out,In,Balance
    2026-02-20,Ink,10.00,,545.00
    2026-02-23,Stamps,15.00,,530.00
    2026-02-24,Tea,5.00,,525.00
    """
  first = """
    Date,Text,Out,In,Balance
    2026-03-01,Fee,-25.00,,500.00
    2026-03-02,Paper,-20.00,,480.00
    """
  second = """
    Date,Text,Out,In,Balance
    2026-03-03,Invoice 7,,300.00,780.00
    2026-03-04,Fee reversed,25.00,,805.00
    """
  history = """
    "2026-02-20","Ink","-10.00","545.00","","old.csv:2"
    "2026-02-23","Stamps","-15.00","530.00","","old.csv:3"
    "2026-02-24","Tea","-5.00","525.00","","old.csv:4"
    "2026-03-01","Fee","-25.00","500.00","","a.csv:2"
    "2026-03-02","Paper","-20.00","480.00","","a.csv:3"
    2026-03-03,Invoice 7,300.00,780.00,,b.csv:2
    2026-03-04,Fee reversed,25.00,805.00,,b.csv:3
    """
  files = [("old.csv", older), ("a.csv", first), ("b.csv", second)]
  report = """
    {bare_joins("2026-02-24 to 2026-03-01", "2 joins")}
    7 rows from 3 downloads, 2026-02-20 to 2026-03-04; 0 repeats merged; no gaps
    """
  expect run_on(files, settings: "{split}\n[old*.csv]\n{split}", top: "")
    == written(history, report)
}

test "a row with cells to spare is refused in a file with no header" with scenarios {
  (settings, lines) = each(
    (
      numbered,
      "2026-03-01,-25.00,500.00,Fee\n2026-03-02,-20.00,480.00,Paper2026-03-03,-80.00,400.00,Ink",
    ),
    ("date = 1\namount = 2\nbalance = 3\n", "2026-03-01,-25.00,500.00\n2026-03-02,595.00,1,095.00"),
  )

  expect run_on([("a.csv", lines)], settings: settings, top: "")
    == refusal("a.csv:2: the row has more cells than the file's shortest row")
}

test "with no header, rows may differ in blank cells and in the profile's columns" with scenarios {
  first = """
    2026-03-01,-25.00,500.00
    2026-03-02,-20.00,480.00,Paper,,
    2026-03-03,300.00,780.00,Invoice 7
    """
  second = """
    2026-03-04,-80.00,700.00,Ink,ref 1

    2026-03-05,-500.00,200.00,Rent,ref 2
    Total,-580.00
    """
  history = """
    "2026-03-01","","-25.00","500.00","","a.csv:1"
    "2026-03-02","Paper","-20.00","480.00","","a.csv:2"
    2026-03-03,Invoice 7,300.00,780.00,,a.csv:3
    "2026-03-04","Ink","-80.00","700.00","","b.csv:1"
    "2026-03-05","Rent","-500.00","200.00","","b.csv:3"
    """
  report = """
    note: b.csv: skipped line 4
    {bare_joins("2026-03-03 to 2026-03-04")}
    5 rows from 2 downloads, 2026-03-01 to 2026-03-05; 0 repeats merged; no gaps
    """
  expect run_on(
    [("a.csv", first), ("b.csv", second)],
    settings: "{numbered}skip = Total*\n",
    top: "",
  ) == written(history, report)
}

test "two equal purchases that run against their dates agree with a longer download"
    with scenarios {
  full = """
    2026-03-02,Invoice 7,300.00,800.00
    2026-03-05,Cafe,-4.50,795.50
    2026-03-04,Cafe,-4.50,791.00
    2026-03-06,Rent,-500.00,291.00
    """
  short = "2026-03-05,Cafe,-4.50,795.50\n2026-03-04,Cafe,-4.50,791.00"
  history = """
    2026-03-02,Invoice 7,300.00,800.00,,a.csv:2
    "2026-03-05","Cafe","-4.50","795.50","","a.csv:3 b.csv:2"
    "2026-03-04","Cafe","-4.50","791.00","","a.csv:4 b.csv:3"
    "2026-03-06","Rent","-500.00","291.00","","a.csv:5"
    """
  report = "4 rows from 2 downloads, 2026-03-02 to 2026-03-06; 2 repeats merged; no gaps"
  expect run_on([("a.csv", full), ("b.csv", short)]) == written(history, report)
}

test "two equal purchases that run against their dates join two other downloads" with scenarios {
  files = [
    ("a.csv", "2026-03-01,Fee,-25.00,500.00\n2026-03-02,Invoice 7,300.00,800.00"),
    ("b.csv", "2026-03-04,Cafe,-4.50,791.00\n2026-03-05,Cafe,-4.50,795.50"),
    ("c.csv", "2026-03-06,Rent,-500.00,291.00\n2026-03-09,Paper,-20.00,271.00"),
  ]
  history = """
    "2026-03-01","Fee","-25.00","500.00","","a.csv:2"
    2026-03-02,Invoice 7,300.00,800.00,,a.csv:3
    "2026-03-05","Cafe","-4.50","795.50","","b.csv:3"
    "2026-03-04","Cafe","-4.50","791.00","","b.csv:2"
    "2026-03-06","Rent","-500.00","291.00","","c.csv:2"
    "2026-03-09","Paper","-20.00","271.00","","c.csv:3"
    """
  report = """
    {bare_joins("2026-03-02 to 2026-03-05", "2 joins")}
    6 rows from 3 downloads, 2026-03-01 to 2026-03-09; 0 repeats merged; no gaps
    """
  expect run_on(files) == written(history, report)
}

const fuel_held = """
  2026-01-28,Client,500.00,1500.00
  2026-01-29,Rent,-900.00,600.00
  2026-01-30,Fuel hold,-50.00,550.00
  """
const fuel_settled = """
  2026-02-02,Fee,-5.00,532.60
  2026-01-31,Fuel,-62.40,537.60
  2026-01-29,RENT FEB,-900.00,600.00
  """

test "--settle replaces a hold that settled for another amount" with scenarios {
  history = """
    2026-01-28,Client,500.00,1500.00,,jan.csv:2
    "2026-01-29","Rent","-900.00","600.00","","jan.csv:3 feb.csv:4"
    "2026-01-31","Fuel","-62.40","537.60","","feb.csv:3"
    "2026-02-02","Fee","-5.00","532.60","","feb.csv:2"
    """
  report = """
    replaced: jan.csv:4 2026-01-30 "Fuel hold" -50.00: check, feb.csv has no row of that amount
    4 rows from 2 downloads, 2026-01-28 to 2026-02-02; 1 repeat merged; 1 row replaced; no gaps
    """
  expect run_on([("jan.csv", fuel_held), ("feb.csv", fuel_settled)], "--settle {each(1, 31)}")
    == written(history, report)
}

test "without --settle that's a disagreement, which mentions the option" with scenarios {
  result = run_on([("jan.csv", fuel_held), ("feb.csv", fuel_settled)])
  expect result.exit_code == 3 and result.stdout == "" and result.stderr.contains("--settle DAYS")
}

test "--settle takes a whole number from 1 to 31" with scenarios {
  with_tool(() => {
    result = run_command("{command} --settle {each("0", "32", "-1", "1.5", "7d", "")}")
    expect result.exit_code == 2 and result.stdout == ""
  })
}

test "no row is reported as replaced if the history isn't written" with scenarios {
  files = [("jan.csv", fuel_held), ("feb.csv", fuel_settled)]
  result = run_on(files, "--settle 1 -o missing/o.csv")
  expect result.exit_code == 4 and not result.stderr.contains("replaced")
}

test "--settle says where each row of a reordered day went" with scenarios {
  older = """
    2026-01-29,Client,500.00,1500.00
    2026-01-30,Cafe,-4.50,1495.50
    2026-01-30,Cafe,-4.50,1491.00
    """
  newer = """
    2026-01-30,Client,200.00,1700.00
    2026-01-30,POS CAFE,-4.50,1695.50
    2026-01-30,POS CAFE,-4.50,1691.00
    2026-02-02,Rent,-900.00,791.00
    """
  history = """
    2026-01-29,Client,500.00,1500.00,,jan.csv:2
    2026-01-30,Client,200.00,1700.00,,feb.csv:2
    "2026-01-30","POS CAFE","-4.50","1695.50","","feb.csv:3"
    "2026-01-30","POS CAFE","-4.50","1691.00","","feb.csv:4"
    "2026-02-02","Rent","-900.00","791.00","","feb.csv:5"
    """
  report = """
    replaced: jan.csv:3 2026-01-30 "Cafe" -4.50: now feb.csv:3
    replaced: jan.csv:4 2026-01-30 "Cafe" -4.50: now feb.csv:4
    {bare_joins("2026-01-29 to 2026-01-30")}
    5 rows from 2 downloads, 2026-01-29 to 2026-02-02; 0 repeats merged; 2 rows replaced; no gaps
    """
  expect run_on([("jan.csv", older), ("feb.csv", newer)], "--settle 1") == written(history, report)
}

test "--settle may list a reordered purchase and refund twice, and notes the day" with scenarios {
  older = """
    2026-01-30,Shop,-20.00,1480.00
    2026-01-30,Refund,20.00,1500.00
    2026-01-30,Cafe,-4.50,1495.50
    """
  newer = """
    2026-01-30,Shop,-20.00,1480.00
    2026-01-30,Cafe,-4.50,1475.50
    2026-01-30,Refund,20.00,1495.50
    2026-02-02,Rent,-900.00,595.50
    """
  result = run_on(
    [("jan.csv", "2026-01-29,Client,500.00,1500.00\n{older}"), ("feb.csv", newer)],
    "--settle 3",
  )
  expect result.exit_code == 0
  expect result.stdout.count("Shop") == 2 and result.stdout.count("Refund") == 2
  expect result.stderr.contains("note: check 2026-01-30: ")
  expect result.stderr.ends_with("; 1 row replaced; no gaps\n")
}

test "a dropped hold is replaced only within the last days, and a real gap stays" with scenarios {
  older = """
    2026-01-27,Client,500.00,1500.00
    2026-01-28,Hotel hold,-200.00,1300.00
    2026-01-30,Cafe,-4.50,1295.50
    """
  newer = """
    2026-01-27,CLIENT,500.00,1500.00
    2026-01-30,Cafe,-4.50,1495.50
    2026-02-02,Rent,-900.00,595.50
    """
  files = [("jan.csv", older), ("feb.csv", newer), ("apr.csv", "2026-04-01,Client,300.00,1000.00")]
  expect is_disagreement(run_on(files, "--settle 2"))

  history = """
    2026-01-27,CLIENT,500.00,1500.00,,feb.csv:2 jan.csv:2
    "2026-01-30","Cafe","-4.50","1495.50","","feb.csv:3"
    "2026-02-02","Rent","-900.00","595.50","","feb.csv:4"
    2026-04-01,Client,300.00,1000.00,104.50,apr.csv:2
    """
  report = """
    replaced: jan.csv:3 2026-01-28 "Hotel hold" -200.00: check, feb.csv has no row of that amount
    replaced: jan.csv:4 2026-01-30 "Cafe" -4.50: now feb.csv:3
    gap: 2026-02-02 to 2026-04-01: a download is missing, worth 104.50 net
      the balance is 595.50 after feb.csv:4, but 700.00 before apr.csv:2
    4 rows from 3 downloads, 2026-01-27 to 2026-04-01; 1 repeat merged; 2 rows replaced; 1 gap
    """
  expect run_on(files, "--settle 3") == written(history, report, exit_code: 1)
}

test "a download that replaces a row may be replaced whole, and still counts" with scenarios {
  newest = """
    2026-03-04,Fuel,-62.40,1437.60
    2026-03-04,Lunch,-20.00,1417.60
    2026-03-09,Client,100.00,1517.60
    """
  files = [
    ("c.csv", "2026-03-02,Client,500.00,1500.00\n2026-03-03,Fuel hold,-50.00,1450.00"),
    ("b.csv", "2026-03-03,Fuel,-60.00,1440.00\n2026-03-04,Lunch,-20.00,1420.00"),
    ("a.csv", newest),
  ]
  history = """
    2026-03-02,Client,500.00,1500.00,,c.csv:2
    "2026-03-04","Fuel","-62.40","1437.60","","a.csv:2"
    "2026-03-04","Lunch","-20.00","1417.60","","a.csv:3"
    2026-03-09,Client,100.00,1517.60,,a.csv:4
    """
  report = """
    replaced: b.csv:2 2026-03-03 "Fuel" -60.00: check, a.csv has no row of that amount
    replaced: b.csv:3 2026-03-04 "Lunch" -20.00: now a.csv:3
    replaced: c.csv:3 2026-03-03 "Fuel hold" -50.00: check, b.csv has no row of that amount
    {bare_joins("2026-03-02 to 2026-03-04")}
    4 rows from 3 downloads, 2026-03-02 to 2026-03-09; 0 repeats merged; 3 rows replaced; no gaps
    """
  expect run_on(files, "--settle 2") == written(history, report)
}

const client_and_shop = "2026-01-29,Client,500.00,1500.00\n2026-01-30,Shop,-20.00,1480.00"

test "with --settle, downloads whose dates don't overlap keep their gap" with scenarios {
  later = "2026-02-02,Rent,-900.00,600.00\n2026-02-03,Client,100.00,700.00"
  history = """
    2026-01-29,Client,500.00,1500.00,,jan.csv:2
    "2026-01-30","Shop","-20.00","1480.00","","jan.csv:3"
    "2026-02-02","Rent","-900.00","600.00","20.00","feb.csv:2"
    2026-02-03,Client,100.00,700.00,,feb.csv:3
    """
  files = [("jan.csv", client_and_shop), ("feb.csv", later)]
  report = """
    gap: 2026-01-30 to 2026-02-02: a download is missing, worth 20.00 net
      the balance is 1480.00 after jan.csv:3, but 1500.00 before feb.csv:2
      check for rows listed twice: the bank may have changed those from jan.csv:3 on
    4 rows from 2 downloads, 2026-01-29 to 2026-02-03; 0 repeats merged; 1 gap
    """
  expect run_on(files, each("", "--settle 7")) == written(history, report, exit_code: 1)
}

test "--settle keeps a purchase whose refund another download has" with scenarios {
  noon = """
    2026-01-30,Shop,-20.00,1480.00
    2026-01-30,Shop refund,20.00,1500.00
    2026-01-30,Cafe,-4.50,1495.50
    """
  later = "2026-01-30,Cafe,-4.50,1495.50\n2026-02-02,Rent,-900.00,595.50"
  history = """
    2026-01-29,Client,500.00,1500.00,,jan.csv:2
    "2026-01-30","Shop","-20.00","1480.00","","jan.csv:3 noon.csv:2"
    2026-01-30,Shop refund,20.00,1500.00,,noon.csv:3
    "2026-01-30","Cafe","-4.50","1495.50","","feb.csv:2 noon.csv:4"
    "2026-02-02","Rent","-900.00","595.50","","feb.csv:3"
    """
  files = [("jan.csv", client_and_shop), ("noon.csv", noon), ("feb.csv", later)]
  report = """
    note: check 2026-01-30: its balance returns to an earlier value, so the overlap may be shorter than it looks
    5 rows from 3 downloads, 2026-01-29 to 2026-02-02; 2 repeats merged; no gaps
    """
  expect run_on(files, each("", "--settle 7")) == written(history, report)
}

test "with --settle, downloads of the same latest date still disagree" with scenarios {
  morning = "2026-01-29,Client,500.00,1500.00\n2026-01-30,Fuel hold,-50.00,1450.00"
  evening = """
    2026-01-29,Client,500.00,1500.00
    2026-01-30,Fuel,-62.40,1437.60
    2026-01-30,Cafe,-4.50,1433.10
    """
  expect is_disagreement(run_on([("a.csv", morning), ("b.csv", evening)], "--settle 7"))
}

const three_months: [(Str, Str)] = [
  (
    "jan.csv",
    "2026-01-05,Client,1200.00,1700.00\n2026-01-31,Cafe,-4.50,1695.50\n2026-02-01,Rent,-900.00,795.50",
  ),
  ("feb.csv", newest_first),
  ("may.csv", "2026-05-12,Client,250.00,891.00"),
]

const newest_first = """
  2026-03-01,Rent,-900.00,191.00
  2026-02-28,Cafe,-4.50,1091.00
  2026-02-10,Client,300.00,1095.50
  2026-02-01,RENT FEB,-900.00,795.50
  """
const gap_before_may = """
  gap: 2026-03-01 to 2026-05-12: a download is missing, worth 450.00 net
    the balance is 191.00 after feb.csv:2, but 641.00 before may.csv:2
  """

test "--from and --to write both their days, and ignore a gap elsewhere" with scenarios {
  history = """
    "2026-02-01","Rent","-900.00","795.50","","jan.csv:4 feb.csv:5"
    2026-02-10,Client,300.00,1095.50,,feb.csv:4
    "2026-02-28","Cafe","-4.50","1091.00","","feb.csv:3"
    """
  options = "--from 2026-02-01 --to 2026-02-28"
  expect run_on(three_months, options) == written(history, "3 of 7 rows written; no gaps")
}

test "--to may be given alone" with scenarios {
  history = """
    2026-01-05,Client,1200.00,1700.00,,jan.csv:2
    "2026-01-31","Cafe","-4.50","1695.50","","jan.csv:3"
    """
  expect run_on(three_months, "--to 2026-01-31") == written(history, "2 of 7 rows written; no gaps")
}

test "a gap before the period's first row is marked and reported" with scenarios {
  history = "2026-05-12,Client,250.00,891.00,450.00,may.csv:2"
  report = "{gap_before_may}\n1 of 7 rows written; 1 gap"
  expect run_on(three_months, "--from 2026-05-01") == written(history, report, exit_code: 1)
}

test "a gap after the period's last row is reported" with scenarios {
  history = `"2026-03-01","Rent","-900.00","191.00","","feb.csv:2"`
  report = "{gap_before_may}\n1 of 7 rows written; 1 gap"
  expect run_on(three_months, "--from 2026-03-01 --to {each("2026-03-31", "2026-03-01")}")
    == written(history, report, exit_code: 1)
}

test "a period with no rows gives just the header, and any gap that it's in" with scenarios {
  report = "{gap_before_may}\n0 of 7 rows written; 1 gap"
  expect run_on(three_months, "--from 2026-04-01 --to 2026-04-30")
    == written("", report, exit_code: 1)
}

test "a period beyond the history has no rows and no gaps" with scenarios {
  options = each("--from 9999-12-31", "--to 0000-01-01")
  expect run_on(three_months, options) == written("", "0 of 7 rows written; no gaps")
}

test "rows that are replaced outside the period are still reported" with scenarios {
  newer = """
    2026-01-29,Rent,-900.00,600.00
    2026-01-30,Fuel,-62.40,537.60
    2026-02-02,Client,100.00,637.60
    """
  report = """
    replaced: jan.csv:4 2026-01-30 "Fuel hold" -50.00: check, feb.csv has no row of that amount
    1 of 4 rows written; no gaps
    """
  history = "2026-02-02,Client,100.00,637.60,,feb.csv:4"
  files = [("jan.csv", fuel_held), ("feb.csv", newer)]
  expect run_on(files, "--settle 3 --from 2026-02-01") == written(history, report)
}

test "a period's days are real ones, written YYYY-MM-DD" with scenarios {
  option = each("--from", "--to")
  date =
    each("2026-02-30", "2026-2-1", "20260201", "01/02/2026", "2026-02-01T00:00", "+026-02-01", "")
  result = run_on(three_months, "{option} {date}")
  expect result.exit_code == 2 and result.stdout == "" and result.stderr.contains(option)
}

test "--from can't be later than --to" with scenarios {
  result = run_on(three_months, "--from 2026-03-01 --to 2026-02-28")
  expect result.exit_code == 2 and result.stdout == ""
  expect result.stderr.contains("--from can't be later than --to")
}

test "a period is given as YYYY-MM-DD whatever the profile's date format" with scenarios {
  settings = "{profile}date format = DD/MM/YYYY\n"
  files = [("a.csv", "02/01/2026,Pay,5,105\n01/02/2026,Pay,7,112")]
  expect run_on(files, "--from 2026-02-01", settings).stdout.lines()[1..]
    == ["2026-02-01,Pay,7.00,112.00,,a.csv:3"]
  expect run_on(files, "--from 01/02/2026", settings).exit_code == 2
}

test "bad input or a disagreement outside the period still stops the command" with scenarios {
  (row, exit_code) = each(("2026-01-20,Rent,x,300", 2), ("2026-01-20,Rent,-700,300", 3))
  with_tool(() => {
    write_file("in/other.csv", "{header}{row}\n")
    result = run_command("{command} --from 2026-02-01")
    expect result.exit_code == exit_code and result == run_command(command)
  })
}

test "notes on days outside the period stay, and --out saves the period" with scenarios {
  with_tool(() => {
    write_file("in/mar.csv", "{header}2026-03-01,Bus,-2,1083\n")
    report = "{bare_joins("2026-02-02 to 2026-03-01")}\n1 of 5 rows written; no gaps\n"
    printed = run_command("{command} --to 2026-01-05")
    expect printed.stdout.lines() == stitched_sheet.lines()[..2] and printed.stderr == report
    expect run_command("{command} --to 2026-01-05 -o o.csv") == CommandResult { stderr: report }
    expect read_file("o.csv") == printed.stdout
  })
}

const backdated_over_month_end = """
  2026-01-30,Client,500.00,1500.00
  2026-02-02,Client,100.00,1600.00
  2026-01-31,Refund,30.00,1630.00
  2026-02-03,Client,200.00,1830.00
  """

test "a balance that jumps over a row of another month is reported" with scenarios {
  history = """
    2026-02-02,Client,100.00,1600.00,,a.csv:3
    2026-02-03,Client,200.00,1830.00,30.00,a.csv:5
    """
  report = """
    gap: 2026-02-02 to 2026-02-03: rows dated outside the period come between, worth 30.00 net
      the balance is 1600.00 after a.csv:3, but 1630.00 before a.csv:5
    2 of 4 rows written; 1 gap
    """
  expect run_on([("a.csv", backdated_over_month_end)], "--from 2026-02-01")
    == written(history, report, exit_code: 1)
}

test "a backdated row is written in the month of its date" with scenarios {
  history = """
    2026-01-30,Client,500.00,1500.00,,a.csv:2
    2026-01-31,Refund,30.00,1630.00,100.00,a.csv:4
    """
  report = """
    gap: 2026-01-30 to 2026-01-31: rows dated outside the period come between, worth 100.00 net
      the balance is 1500.00 after a.csv:2, but 1600.00 before a.csv:4
    2 of 4 rows written; 1 gap
    """
  expect run_on([("a.csv", backdated_over_month_end)], "--to 2026-01-31")
    == written(history, report, exit_code: 1)
}

const two_formats = """
  {signed}
  [export*.csv]
  date = Booked
  description = Text
  debit = Debit
  credit = Credit
  balance = Balance
  date format = DD.MM.YYYY
  decimal = comma
  """

test "rows of another format aren't taken for the letterhead" with scenarios {
  text = """
    Date,Text,Amount,Balance
    2026-01-05,Client,1200.00,1700.00
    2026-01-30,Cafe,-4.50,1695.50
    Booked;Text;Debit;Credit;Balance
    02.02.2026;Rent;900,00;;795,50
    """
  expect run_on([("export.csv", text)], settings: two_formats, top: "")
    == refusal("export.csv:2: the row is above the header, which is on line 4")
}

test "nor are those of a format that isn't for the file's name" with scenarios {
  text = """
    Booked;Text;Debit;Credit;Balance
    05.01.2026;Client;;1.200,00;1.700,00
    Date,Text,Amount,Balance
    2026-04-01,Rent,-900.00,341.00
    """
  expect run_on([("all.csv", text)], settings: two_formats, top: "")
    == refusal("all.csv:2: the row is above the header, which is on line 3")
}

test "a letterhead may have dates and amounts" with scenarios {
  export = """
    Account 12345678
    Period;01.02.2026;28.02.2026
    Opening balance;01.02.2026;1.700,00

    Booked;Text;Debit;Credit;Balance
    02.02.2026;Rent;900,00;;800,00
    """
  history = """
    2026-01-05,Client,1200.00,1700.00,,jan.csv:2
    "2026-02-02","Rent","-900.00","800.00","","export.csv:6"
    """
  files = [("jan.csv", "{header}2026-01-05,Client,1200.00,1700.00"), ("export.csv", export)]
  report = """
    {bare_joins("2026-01-05 to 2026-02-02")}
    2 rows from 2 downloads, 2026-01-05 to 2026-02-02; 0 repeats merged; no gaps
    """
  expect run_on(files, settings: two_formats, top: "") == written(history, report)
}

test "a header that has lost its line break doesn't swallow the first row" with scenarios {
  text = """
    Date,Text,Amount,Balance,Memo2026-01-05,Client,1200.00,1700.00,ref 1
    2026-01-06,Fee,-5.00,1695.00,ref 2
    """
  expect run_on([("jan.csv", text)], settings: signed, top: "")
    == refusal("jan.csv:1: a row has run together with this line")
}

test "two stray quotes don't make one credit of a debit and a credit" with scenarios {
  text = """
    Date,Out,Text,In,Balance
    2026-01-09,1.00,Fee,,1000.00
    2026-01-10,4.50,"Cafe,,995.50
    2026-01-11,,Pipe 5",1200.00,2195.50
    2026-01-12,5.00,Fee,,2190.50
    """
  expect run_on([("jan.csv", text)], settings: split, top: "")
    == refusal("jan.csv:3: a quote isn't closed until a later row")
}

test "--settle keeps a purchase that was posted before a backdated one of the same amount"
    with scenarios {
  older = "2026-01-29,Cafe,-4.50,95.50\n2026-01-28,Bakery,-4.50,91.00"
  newer = """
    2026-01-27,Bakery,-4.50,91.00
    2026-02-02,Cafe,-4.50,86.50
    2026-02-03,Fee,-5.00,81.50
    """
  history = """
    "2026-01-29","Cafe","-4.50","95.50","","a.csv:2"
    "2026-01-27","Bakery","-4.50","91.00","","b.csv:2"
    "2026-02-02","Cafe","-4.50","86.50","","b.csv:3"
    "2026-02-03","Fee","-5.00","81.50","","b.csv:4"
    """
  report = """
    replaced: a.csv:3 2026-01-28 "Bakery" -4.50: now b.csv:2
    {bare_joins("2026-01-29 to 2026-01-27")}
    4 rows from 2 downloads, 2026-01-27 to 2026-02-03; 0 repeats merged; 1 row replaced; no gaps
    """
  expect run_on([("a.csv", older), ("b.csv", newer)], "--settle 3") == written(history, report)
}

test "a short download's days may run one way and its rows the other, around a refund"
    with scenarios {
  short =
    "2026-01-11,Cafe,-4.50,95.50\n2026-01-11,Refund,4.50,100.00\n2026-01-06,Rent,-900.00,100.00"
  history = """
    "2026-01-06","Rent","-900.00","100.00","","a.csv:4"
    "2026-01-11","Cafe","-4.50","95.50","","a.csv:2"
    2026-01-11,Refund,4.50,100.00,,a.csv:3
    """
  report = "3 rows from 1 download, 2026-01-06 to 2026-01-11; 0 repeats merged; no gaps"
  expect run_on([("a.csv", short)]) == written(history, report)

  history_of_both = """
    "2026-01-06","Rent","-900.00","100.00","","a.csv:4 b.csv:5"
    "2026-01-11","Cafe","-4.50","95.50","","a.csv:2 b.csv:3"
    2026-01-11,Refund,4.50,100.00,,a.csv:3 b.csv:4
    "2026-01-12","Fee","-5.00","95.00","","b.csv:2"
    """
  longer = "2026-01-12,Fee,-5.00,95.00\n{short}"
  report_of_both = "4 rows from 2 downloads, 2026-01-06 to 2026-01-12; 3 repeats merged; no gaps"
  expect run_on([("a.csv", short), ("b.csv", longer)]) == written(history_of_both, report_of_both)
}

test "such downloads don't list a sweep twice" with scenarios {
  first = """
    2026-01-06,Sale,70.00,70.00
    2026-01-06,Sweep,-70.00,0.00
    2026-01-05,Sale,20.00,20.00
    2026-01-05,Sweep,-20.00,0.00
    """
  second = """
    2026-01-07,Sale,30.00,30.00
    2026-01-06,Sale,70.00,70.00
    2026-01-06,Sweep,-70.00,0.00
    """
  history = """
    2026-01-05,Sale,20.00,20.00,,a.csv:4
    "2026-01-05","Sweep","-20.00","0.00","","a.csv:5"
    2026-01-06,Sale,70.00,70.00,,a.csv:2 b.csv:3
    "2026-01-06","Sweep","-70.00","0.00","","a.csv:3 b.csv:4"
    2026-01-07,Sale,30.00,30.00,,b.csv:2
    """
  report = """
    note: check 2026-01-06: its balance returns to an earlier value, so the overlap may be shorter than it looks
    5 rows from 2 downloads, 2026-01-05 to 2026-01-07; 2 repeats merged; no gaps
    """
  expect run_on([("a.csv", first), ("b.csv", second)]) == written(history, report)
}
