import ./rows { Row }
import ./samples { shown }

const signed = "date = Date\ndescription = Text\namount = Amount\nbalance = Balance\n"
const split = "date = Date\ndebit = Out\ncredit = In\nbalance = Balance\n"

// The file's rows, if it's the only one in its folder.
fn Listing.alone(self) -> List<Row> { @rows([self]) }

fn read_by(text: Str, settings: Str) -> Listing {
  known = profiles.parse(settings)
  read(text, known, known)
}

fn read_signed(body: Str, settings: Str = "") -> Listing {
  read_by("Date,Text,Amount,Balance\n{body}", "{signed}{settings}")
}

fn read_split(body: Str) -> Text { shown(read_by("Date,Out,In,Balance\n{body}", split).alone()) }

test "quotes, parentheses, blank rows and trailing commas are all read" {
  listing = read_signed(
    "2026-01-01,\"a,\nb\",\"(1,000.50)\",(0.50),\r\n,,,\n\n2026-01-02,5\" nails,-1,-1.5"
  )
  expect shown(listing.alone()) == "1 -1000.5 -0.5 a,\nb, 2 -1 -1.5 5\" nails"
  expect listing.alone().map(row => row.line) == [2, 6]
}

test "a file may have decimal commas, and a description in two columns" {
  profile = "{signed}description = More\ndecimal = comma\ndate format = DD.MM.YY"
  text = "Date;Text;Amount;Balance;More\n02.01.26;Miete;-1.200,00;34,5;Januar\n03.01.26;Bus;-2;32,5"
  expect shown(read_by(text, profile).alone()) == "2 -1200 34.5 Miete Januar, 3 -2 32.5 Bus"
}

test "a debit is money out, whichever sign the bank gives it" {
  debit = each("5", "-5", "(5.00)", "5.00 DR")
  blank = each("", "-", "0.00")
  expect read_split("2026-01-01,{debit},{blank},95\n2026-01-01,{blank},7,102") == "1 -5 95, 1 7 102"
}

test "a debit or a credit with the unusual sign is a reversal" {
  (usual, unusual) = each(("5", "-5"), ("-5", "5"))
  expect read_split(
    "2026-01-01,{usual},,95\n2026-01-01,{usual},,90\n2026-01-02,{unusual},,95\n2026-01-03,,-1,94"
  ) == "1 -5 95, 1 -5 90, 2 5 95, 3 -1 94"
}

test "the profile can skip rows that aren't transactions" {
  listing = read_signed(
    ",Opening balance,,100\n2026-01-01,TotalGas,-5,95\nTotal,,-5,",
    "skip = opening*\nskip = Total",
  )
  expect shown(listing.alone()) == "1 -5 95 TotalGas"
  expect listing.skipped_lines == [2, 4]
}

test "a row that can't be read and isn't skipped is a mistake" {
  row = each(
    "Total,,-5,95",
    "2026-01-01,pending,-5,",
    "2026-01-01,opening,,95",
    "2026-01-01,tea,-5.001,95",
    "2026-01-01,tea,-5,1,095.00",
    "2026-01-01,\"tea,-5,95",
    "2026-01-01,tea",
  )
  expect read_signed("2026-01-01,pay,1,100\n{row}") fails Mistake { line: some(3), .. }
}

test "a debit and a credit have to give an amount" {
  most = "9999999999999999"
  expect read_split("2026-01-01,{each(",", "x,", "{most},-{most}")},95") fails Mistake {
    line: some(2),
    ..,
  }
}

test "a card's amounts or balances can be negated" {
  expect shown(read_signed("2026-01-01,tea,-5,105", "negate = balance").alone()) == "1 -5 -105 tea"
  expect shown(read_signed("2026-01-01,tea,5,95", "negate = amount").alone()) == "1 -5 95 tea"
}

test "two stray quotes don't make one row of two" {
  ending = each("\n", "\r\n")
  expect read_signed("2026-01-01,\"tea,-5,95{ending}2026-01-02,nails 5\",-1,94") fails Mistake {
    line: some(2),
    ..,
  }
}

test "a description of several lines may still have a date and a number" {
  expect read_signed("2026-01-01,\"Invoice,12\n2026-01-05\",-5,95").alone().size == 1
}

test "a description of several lines is read, even if the cells after it line up like a row's" {
  text = each(
    "Date,Out,Balance,Text,In,Memo\n2026-01-01,,95,\"Invoice,12\n2026-01-05\",5,ref",
    "Date,In,Text,Balance,Memo,Out\n2026-01-01,5,\"Invoice,12\n2026-01-05\",95,ref,",
  )
  expect refused_line(text, split) is none
}

test "a stray quote in a skipped line doesn't take the rows below with it" {
  body = "2026-01-01,\"Pending tea,-5,\n2026-01-02,bus,-2,93\n2026-01-03,nails 5\",-1,92"
  expect read_signed(body, "skip = Pending*") fails Mistake { line: some(2), .. }
}

test "a row above the header isn't taken for the letterhead, unless the profile skips it" {
  text = "2026-01-01,Brought forward,0,95\nDate,Text,Amount,Balance\n2026-01-02,bus,-2,93"
  expect read_by(text, signed) fails Mistake { line: some(1), .. }
  expect shown(read_by(text, "{signed}skip = Brought*").alone()) == "2 -2 93 bus"
}

test "a row above a header of several lines is refused" {
  text = "2026-01-01,tea,,-5,95\nDate,Text,\"Our\nnote\",Amount,Balance\n2026-01-02,bus,,-2,93"
  expect refused_line(text, signed) == 1
}

const with_export = "{signed}skip = Brought*\n[x.csv]\ndate = Day\namount = Sum\nbalance = Left\n"

// The section isn't for the file's name.
fn refused_above(text: Str) -> Int? {
  known = profiles.parse(with_export)
  _ = read(text, known[..1], known) catch mistake { return mistake.line }
  none
}

test "a row under another format's header is named even if it's damaged" {
  row = each(
    "tea;2026-01-01;-5;",
    "tea;2026-01-01;-5;1;095",
    "tea;2026-01-01;\"-5;95",
    "\"green\ntea\";2026-01-01;-5;95",
  )
  text = "Ref;Memo;Day;Sum;Left\n1;{row}\nDate,Text,Amount,Balance\n2026-01-02,bus,-2,93"
  expect refused_above(text.replace("\n", each("\n", "\r\n"))) == 2
}

test "a line that the file's own profile skips isn't taken for a row of another format" {
  text = "2026-01-01,Brought forward,0,95\nDate,Text,Amount,Balance\n2026-01-02,bus,-2,93"
  listing = read_by(text, "{with_export}[y.csv]\ndate = 1\namount = 3\nbalance = 4")
  expect shown(listing.alone()) == "2 -2 93 bus"
}

table Wording  | cell: Str {
  plain        | "tea"
  opens        | "\"tea"
  closes       | "nails 5\""
  pending      | "Pending"
  pending_open | "\"Pending"
}

test "wherever the header and stray quotes are, each line is read, skipped or refused" {
  wordings = [each(Wording.all), each(Wording.all), each(Wording.all)]
  var lines = List.filled_by(3, at => "2026-01-01,{wordings[at].cell},-1,{99 - at}")
  lines.insert(each(0..=3), "Date,Text,Amount,Balance{each("", ",\"Memo")}")
  listing = read_by(lines.join("\n"), "{signed}skip = Pending*") catch _ { return }
  for at, line in lines {
    expect listing.alone().any(row => row.line == at + 1)
      == (line.starts_with("2026") and not line.contains("Pending"))
  }
}

test "a purchase and its reversal keep their signs, whichever the bank gives a debit" {
  (usual, unusual) = each(("5", "-5"), ("-5", "5"), ("5 DR", "5 CR"))
  expect read_split("2026-01-01,{usual},,95\n2026-01-02,{unusual},,100") == "1 -5 95, 2 5 100"
}

test "if debits tie, the sign that adds up in date order is taken, though each day runs backward" {
  expect read_split("2026-01-01,,10,115\n2026-01-01,5,,105\n2026-01-02,-5,,110")
    == "1 10 115, 1 5 105, 2 -5 110"
}

type Entry = purchase | reversal | deposit

test "split columns give the bank's amounts, unless most debits are reversals" (
  entries: List<Entry>,
  debit_sign_is_minus: Bool,
  is_newest_first: Bool,
) {
  if entries.count(entry => entry is :reversal) > entries.count(entry => entry is :purchase) {
    return
  }

  var lines = List<Text>(), amounts = List<Int>()
  for at, entry in entries {
    amount = if entry is :purchase { -(at + 1) } else { at + 1 }
    debit = if debit_sign_is_minus { amount } else { -amount }
    amounts.push(amount)
    cells = if entry is :deposit { ",{amount}" } else { "{debit}," }
    lines.push("2026-01-01,{cells},{amounts.sum()}")
  }

  if is_newest_first { (lines, amounts) = (lines.reversed(), amounts.reversed()) }
  listing = read_by("Date,Out,In,Balance\n{lines.join("\n")}", split)
  expect listing.alone().map(row => row.amount.units) == amounts.map(amount => 100 * amount)
}

type Damage = lost_line_break | unquoted_thousands

test "a damaged row is refused by its line, with or without a header" {
  names = each(
    "date,amount,balance",
    "date,amount,balance,description",
    "date,description,amount,balance",
    "date,amount,balance,description,reference",
  )
  has_header = each(false, true)
  var settings = "", row = List<Text>()
  for at, name in names.split(',').list() {
    column = if has_header { Text(name) } else { "{at + 1}" }
    if name != "reference" { settings.add("{name} = {column}\n") }
    row.push(match name {
      "date" => "2026-01-01"
      "amount" => "5.00"
      "balance" => "1095.00"
      else => "tea"
    })
  }

  var lines = List.filled(3, row.join(","))
  if has_header { lines.insert(0, names) }
  expect read_by(lines.join("\n"), settings).raw_rows.size == 3

  at = lines.size - each(2, 3)
  match each(Damage.all) {
    :lost_line_break => lines.replace_range(at, at + 2, [lines[at] + lines[at + 1]])
    :unquoted_thousands => lines[at] = lines[at].replace("1095", "1,095")
  }

  expect refused_line(lines.join("\n"), settings) == at + 1
}

fn refused_line(text: Str, settings: Str) -> Int? {
  _ = read_by(text, settings) catch mistake { return mistake.line }
  none
}

test "with no header, it's a short line that isn't a row that's named, and not the others" {
  text = "2026-01-01,-5,95,ref 1\n2026-01-02,-5,90,ref 2\nTotal,-10"
  expect refused_line(text, "date = 1\namount = 2\nbalance = 3") == 3
}

test "with no header, a blank last cell makes a row as long as the others" {
  text = "2026-01-01,-5,95,\n2026-01-02,-5,90,ref 2"
  expect refused_line(text, "date = 1\namount = 2\nbalance = 3") is none
}

test "a header swallows no row, however the two are written" {
  (header, row) = each(
    ("Date,Text,Amount,Balance,", "2026-01-01,tea,-5,95,"),
    ("Date,Text,Amount,Balance,Memo", "2026-01-01,pending,-5,,ref"),
    ("Date,Text,Amount,Balance,Réf 2", "2026-01-01 10:30,tea,-5,95"),
    ("Date,Text,Amount,Balance,Memo", "\"2026-01-01\",\"tea\",\"-5\",\"1,095\",\"\""),
    ("\"Date\",\"Text\",\"Amount\",\"Balance\",\"Memo\"", "\"2026-01-01\",\"tea\",\"-5\",\"95\""),
    ("Ref,Date,Text,Amount,Balance", ",2026-01-01,tea,-5,95"),
  )
  expect refused_line("Account 12\n{header}{row}", signed) == 2
}

test "a pasted export's header swallows no row, and its last row doesn't run into the next header" {
  (text, line) = each(
    ("Day;Sum;Left;Memo2026-01-01;-5;95;tea\nDate,Text,Amount,Balance", 1),
    ("Day,Sum,Left\n2026-01-01,-5,95Ref,Date,Text,Amount,Balance", 2),
  )
  expect refused_above(text) == line
}

test "a header may have a date and numbers after its headings" {
  text = "Date,Text,Amount,Balance,12345678,2026,Made on 2026-01-31\n2026-01-01,tea,-5,95"
  expect refused_line(text, signed) is none
}

test "a skipped line may have more cells than the rows" {
  (header, settings) = each(
    ("Date,Amount,Balance\n", "date = Date\namount = Amount\nbalance = Balance"),
    ("", "date = 1\namount = 2\nbalance = 3"),
  )
  more = if header == "" { each("Pending", "12345,Pending") } else { "Pending" }
  text = "{header}2026-01-01,-5,95\n2026-01-02,-5,90,{more}"
  expect refused_line(text, "{settings}\nskip = Pending") is none
}

test "a skipped line doesn't take the row before it along, even if that breaks a quoted cell" {
  text = "Balance,Amount,Text,Date\n95,-5,tea,2026-01-01{each("1095", "\"1,095\"")},,Closing,"
  expect refused_line(text, "{signed}skip = Closing") == 2
}
