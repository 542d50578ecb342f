// Where the history goes, and what is left there if something fails.
import server/scenarios {
  CommandResult, check_all_or_nothing, check_concurrent, read_file, run_command, start_command,
  write_file,
}
import ../main { command, header, january, profile, refusal, stitched_sheet, summary, with_tool }

with scenarios

test "a description can't run as a spreadsheet's formula" {
  with_tool(() => {
    write_file("in/mar.csv", "{header}2026-03-01,=1+1,0,1085\n")
    expect run_command(command).stdout.contains("'=1+1")
  })
}

test "a reader that goes away ends the tool with 141" {
  with_tool(() => {
    process = start_command(command)
    process.close_output()
    expect process.wait_for_exit(1m) == 141
  })
}

test "--out saves the history, marked for Excel if it has accents" {
  with_tool(() => {
    expect run_command("{command} --out o.csv") == CommandResult { stderr: summary }
    expect read_file("o.csv") == stitched_sheet

    write_file("in/mar.csv", "{header}2026-03-01,Café,0,1085\n")
    expect run_command("{command} --out o.csv").exit_code == 0
    expect read_file("o.csv") == "\u{feff}{stitched_sheet}2026-03-01,Café,0.00,1085.00,,mar.csv:2\n"
  })
}

test "--out never replaces an input" {
  with_tool(() => {
    out = each("in/jan.csv", "in/new.csv", "./in/../in/jan.csv", "profile")
    expect run_command("{command} -o {out}")
      == refusal("--out can't be the profile, or be in the folder of downloads")
    expect read_file("in/jan.csv") == january and read_file("profile") == profile
  })
}

test "a run that fails leaves the last history alone" {
  with_tool(() => {
    expect run_command("{command} -o missing/o.csv").exit_code == 4

    write_file("o.csv", "last time")
    write_file("in/other.csv", "{header}2026-01-20,Rent,-700,300\n")
    expect run_command("{command} -o o.csv").exit_code == 3
    expect read_file("o.csv") == "last time"
  })
}

test "whatever fails, the saved history is the old one or the new one" {
  with_tool(() => {
    write_file("o.csv", "last time")
    check_all_or_nothing("{command} -o o.csv")
  })
}

test "two runs at once act as if one ran after the other" {
  with_tool(() => check_concurrent("{command} -o o.csv", "{command} -o o.csv"))
}
