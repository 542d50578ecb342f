import ./rows { Row }
import ./samples { shown }

const signed = "date = Date\ndescription = Text\namount = Amount\nbalance = Balance\n"
const split = "date = Date\ndebit = Out\ncredit = In\nbalance = Balance\n"

// The file's rows, if it's the only one in its folder.
fn Listing.alone(self) -> List<Row> { @rows([self]) }

fn read_by(text: Str, settings: Str) -> Listing {
  known = profiles.parse(settings)
  read(text, known, known)
}

fn read_signed(body: Str, settings: Str = "") -> Listing {
  read_by("Date,Text,Amount,Balance\n{body}", "{signed}{settings}")
}

fn read_split(body: Str) -> Text { shown(read_by("Date,Out,In,Balance\n{body}", split).alone()) }

fn refused_line(text: Str, settings: Str) -> Int? {
  _ = read_by(text, settings) catch mistake { return mistake.line }
  none
}

const with_export = "{signed}skip = Brought*\n[x.csv]\ndate = Day\namount = Sum\nbalance = Left\n"

// The section isn't for the file's name.
fn refused_above(text: Str) -> Int? {
  known = profiles.parse(with_export)
  _ = read(text, known[..1], known) catch mistake { return mistake.line }
  none
}

test "quotes, parentheses, blank rows and trailing commas are all read" {
  listing = read_signed(
    "2026-01-01,\"a,\nb\",\"(1,000.50)\",(0.50),\r\n,,,\n\n2026-01-02,5\" nails,-1,-1.5"
  )
  expect shown(listing.alone()) == "1 -1000.5 -0.5 a,\nb, 2 -1 -1.5 5\" nails"
  expect listing.alone().map(row => row.line) == [2, 6]
}

test "a file may have decimal commas, and a description in two columns" {
  profile = "{signed}description = More\ndecimal = comma\ndate format = DD.MM.YY"
  text = "Date;Text;Amount;Balance;More\n02.01.26;Miete;-1.200,00;34,5;Januar\n03.01.26;Bus;-2;32,5"
  expect shown(read_by(text, profile).alone()) == "2 -1200 34.5 Miete Januar, 3 -2 32.5 Bus"
}

test "a card's amounts or balances can be negated" {
  expect shown(read_signed("2026-01-01,tea,-5,105", "negate = balance").alone()) == "1 -5 -105 tea"
  expect shown(read_signed("2026-01-01,tea,5,95", "negate = amount").alone()) == "1 -5 95 tea"
}

test "the profile can skip rows that aren't transactions" {
  listing = read_signed(
    ",Opening balance,,100\n2026-01-01,TotalGas,-5,95\nTotal,,-5,",
    "skip = opening*\nskip = Total",
  )
  expect shown(listing.alone()) == "1 -5 95 TotalGas"
  expect listing.skipped_lines == [2, 4]
}

test "a row that can't be read and isn't skipped is a mistake" {
  row = each(
    "Total,,-5,95",
    "2026-01-01,pending,-5,",
    "2026-01-01,opening,,95",
    "2026-01-01,tea,-5.001,95",
    "2026-01-01,tea,-5,1,095.00",
    "2026-01-01,\"tea,-5,95",
    "2026-01-01,tea",
  )
  expect read_signed("2026-01-01,pay,1,100\n{row}") fails Mistake { line: some(3), .. }
}

test "a debit is money out, whichever sign the bank gives it" {
  debit = each("5", "-5", "(5.00)", "5.00 DR")
  blank = each("", "-", "0.00")
  expect read_split("2026-01-01,{debit},{blank},95\n2026-01-01,{blank},7,102") == "1 -5 95, 1 7 102"
}

test "a debit or a credit with the unusual sign is a reversal" {
  (usual, unusual) = each(("5", "-5"), ("-5", "5"))
  expect read_split(
    "2026-01-01,{usual},,95\n2026-01-01,{usual},,90\n2026-01-02,{unusual},,95\n2026-01-03,,-1,94"
  ) == "1 -5 95, 1 -5 90, 2 5 95, 3 -1 94"
}

test "a purchase and its reversal keep their signs, whichever the bank gives a debit" {
  (usual, unusual) = each(("5", "-5"), ("-5", "5"), ("5 DR", "5 CR"))
  expect read_split("2026-01-01,{usual},,95\n2026-01-02,{unusual},,100") == "1 -5 95, 2 5 100"
}

test "if debits tie, the sign that adds up in date order is taken, though each day runs backward" {
  expect read_split("2026-01-01,,10,115\n2026-01-01,5,,105\n2026-01-02,-5,,110")
    == "1 10 115, 1 5 105, 2 -5 110"
}

test "a debit and a credit have to give an amount" {
  most = "9999999999999999"
  expect read_split("2026-01-01,{each(",", "x,", "{most},-{most}")},95") fails Mistake {
    line: some(2),
    ..,
  }
}

type Entry = purchase | reversal | deposit

test "split columns give the bank's amounts, unless most debits are reversals" (
  entries: List<Entry>,
  debit_sign_is_minus: Bool,
  is_newest_first: Bool,
) {
  if entries.count(entry => entry is :reversal) > entries.count(entry => entry is :purchase) {
    return
  }

  var lines = List<Text>(), amounts = List<Int>()
  for at, entry in entries {
    amount = if entry is :purchase { -(at + 1) } else { at + 1 }
    debit = if debit_sign_is_minus { amount } else { -amount }
    amounts.push(amount)
    cells = if entry is :deposit { ",{amount}" } else { "{debit}," }
    lines.push("2026-01-01,{cells},{amounts.sum()}")
  }

  if is_newest_first { (lines, amounts) = (lines.reversed(), amounts.reversed()) }
  listing = read_by("Date,Out,In,Balance\n{lines.join("\n")}", split)
  expect listing.alone().map(row => row.amount.units) == amounts.map(amount => 100 * amount)
}

type Damage = lost_line_break | unquoted_thousands

test "a damaged row is refused by its line, with or without a header" {
  names = each(
    "date,amount,balance",
    "date,amount,balance,description",
    "date,description,amount,balance",
    "date,amount,balance,description,reference",
  )
  has_header = each(false, true)
  var settings = "", row = List<Text>()
  for at, name in names.split(',').list() {
    column = if has_header { Text(name) } else { "{at + 1}" }
    if name != "reference" { settings.add("{name} = {column}\n") }
    row.push(match name {
      "date" => "2026-01-01"
      "amount" => "5.00"
      "balance" => "1095.00"
      else => "tea"
    })
  }

  var lines = List.filled(3, row.join(","))
  if has_header { lines.insert(0, names) }
  expect read_by(lines.join("\n"), settings).raw_rows.size == 3

  at = lines.size - each(2, 3)
  match each(Damage.all) {
    :lost_line_break => lines.replace_range(at, at + 2, [lines[at] + lines[at + 1]])
    :unquoted_thousands => lines[at] = lines[at].replace("1095", "1,095")
  }

  expect refused_line(lines.join("\n"), settings) == at + 1
}

test "with no header, it's a short line that isn't a row that's named, and not the others" {
  text = "2026-01-01,-5,95,ref 1\n2026-01-02,-5,90,ref 2\nTotal,-10"
  expect refused_line(text, "date = 1\namount = 2\nbalance = 3") == 3
}

test "with no header, a blank last cell makes a row as long as the others" {
  text = "2026-01-01,-5,95,\n2026-01-02,-5,90,ref 2"
  expect refused_line(text, "date = 1\namount = 2\nbalance = 3") is none
}
