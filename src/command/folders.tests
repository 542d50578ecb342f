// The files and folders that the command is given.
import server/scenarios { CommandResult, run_command, write_file }
import ../main { command, header, january, profile, refusal, stitched_sheet, summary, with_tool }

with scenarios

test "bad input is named, and gives no history" {
  with_tool(() => {
    expect run_command("in -p missing") == refusal("missing: no such file or folder")
    expect run_command("missing -p profile") == refusal("missing: no such file or folder")
    expect run_command("in -p in/jan.csv") == refusal("in/jan.csv:1: expected NAME = VALUE")
    expect run_command("in").exit_code == 2

    write_file("empty/a.csv", header)
    expect run_command("empty -p profile") == refusal("empty has no download with any rows")

    write_file("in/mar.csv", "{header}1/3/2026,Bus,-2,1083\n")
    expect run_command(command) == refusal("mar.csv:2: \"1/3/2026\" isn't a date like YYYY-MM-DD")
  })
}

test "each file and line that's left out is mentioned in the report" {
  with_tool(() => {
    write_file("in/.hidden.csv", "x")
    write_file("in/a.pdf", "x")
    write_file("in/b.csv", "{header}Total,,0,\n")
    write_file("in/profile", profile)
    notes = "note: a.pdf wasn't read, since no profile is for that name\nnote: b.csv: skipped line 2\nnote: b.csv has no rows\n"
    expect run_command("in -p in/profile")
      == CommandResult { stdout: stitched_sheet, stderr: notes + summary }
  })
}

test "a subfolder isn't taken for a download, though a profile is for its name" {
  with_tool(() => {
    write_file("profile", "[*]\n{profile}")
    write_file("in/archive/old.csv", january)
    note = "note: archive wasn't read, since it's a folder\n"
    expect run_command(command) == CommandResult { stdout: stitched_sheet, stderr: note + summary }
  })
}
