// A lost line break makes one cell of a line's last and the next line's first.
part of reading

const run_together = "a row has run together with this line"

// Tries each place where the break could have been.
fn Record.has_swallowed_a_row(self, layout: Layout) -> Bool {
  last_filled = @cells.find_last_where(cell => not cell.is_blank()) else return false
  var starts_with_row = false
  for column in 1..=last_filled {
    cell = @cells[column].replace("\"", "")
    for at in unicode.char_indices(cell).map(((start, _)) => start) + [cell.size] {
      first = Record { ..self, cells: @cells[..column] + [Text(cell[..at])] }
      second = Record { ..self, cells: [Text(cell[at..])] + @cells[column + 1..] }
      if first.is_swallowed_row(layout) { starts_with_row = true }
      if second.is_swallowed_row(layout) or (starts_with_row and second.is_line_after_row(layout)) {
        return true
      }
    }
  }

  false
}

// Nothing is lost if the profile would have skipped it anyway.
fn Record.is_swallowed_row(self, layout: Layout) -> Bool {
  @has_date_and_amount(layout) and not layout.profile.should_skip(@cells)
}

// Whether the cells that follow a row were a line of their own, such as a closing balance. A
// skipped row may well have more cells than the others, such as a status. With no header to say how
// many, it takes a date to tell those from a second line.
fn Record.is_line_after_row(self, layout: Layout) -> Bool {
  (@has_amount(layout) or @has_balance(layout)) and (layout.width is not none or @has_date(layout))
}
