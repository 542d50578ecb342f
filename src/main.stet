// stitch FOLDER --profile FILE [--out FILE] [--settle DAYS] [--from DATE] [--to DATE]
import cli
import file_details
import io
import printf
import time { Date }
import ./excerpts { Excerpt }
import ./folder
import ./history { History }
import ./replacing { Remains }
import ./report
import ./rows { is_continuous }
import ./sheet

// Joins a folder of overlapping statement downloads into one history, and reports any gaps in it.
data Options {
  folder: cli.File,         // the downloads of one account
  profile: cli.File,        // the file that names the downloads' columns
  out: cli.File?,           // where to save the history, in place of printing it
  settle: replacing.Days?,  // let a newer download replace rows of an older one's last DAYS days
  from: Date?,              // leave out the history before this day, written YYYY-MM-DD
  to: Date?,                // leave out the history after this day, written YYYY-MM-DD
} where excerpts.are_in_order(from, to), "--from can't be later than --to"

Options is cli.Cli {
  folder as "FOLDER",
  profile as "-p --profile FILE",
  out as "-o --out FILE",
  settle as "--settle DAYS",
  from as "--from DATE",
  to as "--to DATE"
}

fn Options.excerpt(self) -> Excerpt { Excerpt { from: @from, to: @to } }

table Outcome   | exit_code: u8 {
  continuous    | 0
  has_gaps      | 1
  bad_input     | 2
  disagreement  | 3
  output_failed | 4
}

fn main() -> u8 {
  claim never uses files except [files.read, run]
  claim run called or cli.read<Options> failed _
  claim every run(_) returned outcome {
    result == match outcome {
      :continuous => 0
      :has_gaps => 1
      :bad_input => 2
      :disagreement => 3
      :output_failed => 4
    }
  }

  options = cli.read<Options>("stitch") catch e { return cli.report(e) }
  run(options).exit_code
}

fn run(options: Options) -> Outcome {
  claim never uses files except [files.read, write]
  claim never uses Stdout except [write]
  claim before write(_, _) { endangers_input returned false }

  // What's written, just once, is the period's part of the history of what remains of all the
  // downloads that were read.
  claim write.calls.size <= 1
  claim before write(_, text) {
    any folder.read(_, _) returned contents {
      any replacing.settle(all, days) returned remains {
        all == contents.downloads
          and days == options.settle
          and any stitch_remains(given) returned stitched {
            given == remains and sheet.is_sheet_of(text, stitched, options.excerpt())
          }
      }
    }
  }

  // The outcome and the report agree with what was written.
  claim (result is :continuous | :has_gaps) == (write returned _)
  claim if result is :continuous | :has_gaps {
    any stitch_remains(_) returned stitched {
      (result is :continuous) == (options.excerpt().breaks(stitched.rows).size == 0)
        and (if options.excerpt().is_whole() {
          (result is :continuous) == is_continuous(stitched.rows)
        })
        and any tell(lines) returned _ { report.is_report_of(lines, stitched, options.excerpt()) }
    }
  }

  claim if result is :continuous | :has_gaps {
    any stitch_remains(remains) returned _ {
      any tell(lines) returned _ { report.are_lines_for(lines, remains.replaced) }
    }
  }

  // Nothing is written for input that can't be read, or for downloads that disagree.
  claim (result is :bad_input) == (folder.read failed _ or not endangers_input returned false)
  claim (result is :disagreement) == (stitch_remains failed _)
  claim if result is :bad_input | :disagreement { write never called }

  is_unsafe = endangers_input(options) catch e { return stop(:bad_input, "{e.unquoted()}") }
  if is_unsafe {
    return stop(:bad_input, "--out can't be the profile, or be in the folder of downloads")
  }

  contents = folder.read(options.folder.path(), options.profile.path()) catch e {
    return match e {
      folder.BadInput(bad) => stop(:bad_input, bad.message)
      io.Error(failure) => stop(:bad_input, "{failure.unquoted()}")
    }
  }

  tell(contents.notes)
  remains = replacing.settle(take contents.downloads, options.settle)
  all = remains.downloads
  stitched = stitch_remains(remains) catch found {
    tell(report.disagreement(found, all))
    return :disagreement
  }

  excerpt = options.excerpt()
  write(options.out?.path(), sheet.text(stitched, all, excerpt)) catch e {
    return stop(:output_failed, "the history wasn't written: {e.unquoted()}")
  }

  tell(report.replacements(remains.replaced))
  tell(report.findings(stitched, all, remains.replaced.size, remains.emptied, excerpt))
  if excerpt.gaps(stitched.rows).is_empty() { :continuous } else { :has_gaps }
}

// This has a name of its own for the claims above, since replacing rows takes some stitching too.
fn stitch_remains(remains: Remains) -> History {
  claim fails == (history.stitch failed _)
  claim if succeeds {
    any history.stitch(all) returned stitched { all == remains.downloads and result == stitched }
  }

  history.stitch(remains.downloads)
}

// A history in the folder could replace a download, or be read as one by the next run.
fn endangers_input(options: Options) -> Bool {
  claim if succeeds and not result and options.out is not none {
    io.is_within returned false and io.is_same_file returned false
  }

  out = options.out else return false
  target = file_details.resolve_link(out.path())
  io.is_within(target, options.folder.path()) or io.is_same_file(target, options.profile.path())
}

// Excel needs a byte-order mark to show a file's accents properly.
fn write(out: Path?, text: Str) {
  claim if succeeds and out is none { io.printed() == text }

  io.save_or_print(out, add => {
    if out is not none and not text.is_ascii() { add("\u{feff}") }
    add(text)
  })
}

fn stop(outcome: Outcome, message: Str) -> Outcome {
  tell(["error: {message}"])
  outcome
}

// Descriptions and file names are other people's text, which mustn't control the terminal.
fn tell(lines: [Text]) {
  for line in lines { io.print_error(printf.replace_control_chars(line)) }
}
