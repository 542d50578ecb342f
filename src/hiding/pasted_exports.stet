// Another export may have been pasted above the header, in any of the profile's formats.
part of reading

// The file down to the end of its header, which may span lines.
fn head_of(text: Str, records: [Record], layout: Layout) -> Text {
  below = records.first_where(record => record.line > layout.header_line) else return text
  text.lines().first_items(below.line - 1).join("\n")
}

fn rows_above(head: Str, header_line: Int, formats: [Profile]) -> List<Mistake> {
  var found = List<Mistake>()
  for separator in layouts.separators {
    records = loose_records(head, separator).filter(record => record.line <= header_line)
    for layout in formats.flat_map(profile => layouts_in(records, profile, separator)) {
      for record in records {
        if record.is_pasted_row(layout) {
          above = "the row is above the header, which is on line {header_line}"
          found.push(record.mistake(if record.line < header_line { above } else { run_together }))
        } else if record.line == layout.header_line and record.has_swallowed_a_row(layout) {
          found.push(record.mistake(run_together))
        }
      }
    }
  }

  found
}

// The text may not be CSV with this separator, so each line is also taken by itself.
fn loose_records(text: Str, separator: csv.Separator) -> List<Record> {
  var records = read_records(text, separator) catch _ { [] }
  for at, line in text.lines() {
    alone = read_records(line, separator) catch _ {
      [Record { cells: without_quotes(pieces_of(line, separator)), line: 1 }]
    }

    records.append(alone.map(record => Record { ..record, line: at + record.line }))
  }

  records
}

fn layouts_in(records: [Record], profile: Profile, separator: csv.Separator) -> List<Layout> {
  if layouts.is_numbered(profile) { return [layouts.by_numbers(profile, separator)] }

  records.filter_map(record => layouts.by_headings(profile, separator, record.cells, record.line))
}

// A letterhead may have dates and amounts too, so a row has to be readable in full. Below its own
// header, it takes less to tell it from the next export's letterhead.
fn Record.is_pasted_row(self, layout: Layout) -> Bool {
  if 0 < layout.header_line < @line {
    if not @has_date_and_amount(layout) { return false }
  } else {
    _ = @row(layout) catch _ { return false }
  }

  not layout.profile.should_skip(@cells)
}
