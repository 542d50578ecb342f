// What the tests in command/ share. They run the real main on a simulated machine, and have a file
// for each subject.
import server/scenarios { CommandResult, run_command, write_file }

pub const signed = "date = Date\ndescription = Text\namount = Amount\nbalance = Balance\n"
pub const split = "date = Date\ndescription = Text\ndebit = Out\ncredit = In\nbalance = Balance\n"
pub const numbered = "date = 1\namount = 2\nbalance = 3\ndescription = 4\n"
pub const profile = "{signed}skip = Total\n"
pub const header = "Date,Text,Amount,Balance\n"
pub const january = "{header}2026-01-05,Tea,-5,95\n2026-01-31,Tea,-5,90\n2026-01-31,Tea,-5,85\n"
const february = "{header}2026-02-02,Pay,\"1,000\",\"1,085\"\n2026-01-31,TEA ROOM,(5),85\n"
pub const command = "in --profile profile"

// The writer quotes a whole row if a cell starts with a sign, as part of disarming formulas.
pub const stitched_sheet = """
  date,description,amount,balance,gap_before,sources
  "2026-01-05","Tea","-5.00","95.00","","jan.csv:2"
  "2026-01-31","Tea","-5.00","90.00","","jan.csv:3"
  "2026-01-31","Tea","-5.00","85.00","","jan.csv:4 feb.csv:3"
  2026-02-02,Pay,1000.00,1085.00,,feb.csv:2

  """

pub const summary = "4 rows from 2 downloads, 2026-01-05 to 2026-02-02; 1 repeat merged; no gaps\n"

// A download whose last row hadn't settled.
pub const fuel_held = """
  2026-01-28,Client,500.00,1500.00
  2026-01-29,Rent,-900.00,600.00
  2026-01-30,Fuel hold,-50.00,550.00
  """

// The scene starts with `profile` and the two downloads that `command` joins.
pub fn with_tool(scene: fn()) {
  scenarios.run(
    main,
    autostart: false,
    files: [("profile", profile), ("in/jan.csv", january), ("in/feb.csv", february)],
    scene,
  )
}

// Runs the command on a folder of just these downloads, with `top` above the lines of each.
pub fn run_on(
  files: [(Str, Str)],
  options: Str = "",
  settings: Str = profile,
  top: Str = header,
) -> CommandResult {
  var result = CommandResult {}
  with_tool(() => {
    write_file("profile", settings)
    for (name, lines) in files { write_file("d/{name}", "{top}{lines}\n") }
    result = run_command("d --profile profile {options}")
  })

  result
}

// The history is given without its header.
pub fn written(history: Str, report: Str, exit_code: Int = 0) -> CommandResult {
  lines = if history.is_empty() { "" } else { "{history}\n" }
  CommandResult {
    exit_code,
    stdout: "date,description,amount,balance,gap_before,sources\n{lines}",
    stderr: "{report}\n",
  }
}

pub fn refusal(message: Str) -> CommandResult {
  CommandResult { exit_code: 2, stderr: "error: {message}\n" }
}

pub fn is_disagreement(result: CommandResult) -> Bool {
  result.exit_code == 3
    and result.stdout == ""
    and result.stderr.starts_with("error: two downloads disagree")
}

// The report's note on downloads that meet with no row in common.
pub fn bare_joins(widest: Str, count: Str = "1 join") -> Text {
  "note: downloads meet without overlapping at {count} (widest: {widest}), "
    + "where missing rows that add up to zero wouldn't show"
}
