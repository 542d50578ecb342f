const named = "date = Date\ndescription = Text\namount = Amount\nbalance = Balance\n"

fn layout_of(text: Str, profile: Str = named) -> Layout { find(text, profiles.parse(profile)) }

test "the header is found below a letterhead, with any separator" {
  separator = each(",", ";", "\t", "|")
  header = ["\"Balance\"", "Other", " DATE ", "amount", "Text"].join(separator)
  layout = layout_of("Account 12, Smith\n\nBalance{separator}5\n{header}\n")
  expect (layout.header_line, layout.date, layout.balance) == (4, 2, 0)
  expect layout.amount == :signed(3) and layout.descriptions == [4]
}

test "the headings choose between profiles" {
  both = "{named}[*.csv]\ndate = Day\ndebit = Out\ncredit = In\nbalance = Balance"
  expect layout_of("Day,In,Out,Balance\n", both).amount == :split(2, 1)
}

test "columns are numbered in a file with no header" {
  layout = layout_of("2026-01-01;5;105\n2026-01-02;5;110\n", "date = 1\namount = 2\nbalance = 3")
  expect (layout.header_line, layout.date, layout.balance) == (0, 0, 2)
  expect layout.separator == ';'
}

test "a heading that's missing or repeated is a mistake" {
  expect layout_of(each("", "Date,Text,Amount\n")) fails Mistake { line: none, .. }
  expect layout_of("Date,Text,Amount,Amount,Balance\n") fails Mistake { line: some(1), .. }
}

test "a description doesn't choose the separator of a file with no header" {
  text = "2026-01-01,5.00,95.00,PAYPAL|REF|12\n2026-01-02,5.00,100.00,PAYPAL|REF|13\n"
  expect layout_of(text, "date = 1\namount = 2\nbalance = 3").separator == ','
}

test "with no header, each separator is found though descriptions have another" {
  (separator, other) = (each(separators), each(separators))
  if other == separator { return }

  date = each("2026-01-01", "2026-01-01 10:30")
  description = "Smith{Char(other)}12".repeat(each(1..=5))
  row = [Text(date), "5.00", "95.00", description].join("{Char(separator)}")
  text = "{row}\n".repeat(each(1, 3))
  expect layout_of(text, "date = 1\namount = 2\nbalance = 3").separator == separator
}

table Naming     | settings: Str {
  same_headings  | named
  other_headings | "date = Day\namount = Sum\nbalance = Left\n"
  numbers        | "date = 1\namount = 3\nbalance = 4\n"
}

test "a file goes to the first section that can read it, and else to the top settings" {
  top: Naming? = each(none, :same_headings, :other_headings, :numbers)
  sections = List.filled_by(each(1..=3), _ => each(Naming.all))
  text = sections.map(naming => "[*.csv]\n{naming.settings}").join("")
  all = profiles.parse("{top?.settings else ""}{text}")

  // The one exception is that the top settings' headings come before a section's column numbers.
  wanted = match (sections.find_where(naming => naming is not :other_headings), top) {
    (some(at), some(:same_headings)) if sections[at] is :numbers => some(all[0])
    (some(at), _) => some(all.last_items(sections.size)[at])
    (none, some(:same_headings | :numbers)) => some(all[0])
    else => none
  }

  file = "Date,Text,Amount,Balance\n2026-01-01,tea,-5,95\n"
  expect (some(find(file, all).profile) catch _ { none }) == wanted
}
