import random
import system { FakeDisk }
import ./samples { shown }

with Fs, Disk, FileInfo, FileControl = FakeDisk.new()

// Reads a folder of just these files, and returns each download's rows by its name.
fn rows_in(settings: Str, files: [(Text, Text)]) -> Map<Text, Text> {
  io.remove_tree("in")
  io.make_folders("in")
  io.save("profile", settings)
  for (name, text) in files { io.save("in/{name}", text) }
  Map.of(read("in", "profile").downloads, download => (download.name, shown(download.rows)))
}

const split = "date = Date\ndebit = Out\ncredit = In\nbalance = Balance\n"

type Posting = purchase | reversal | deposit

// A file, and the rows that the bank meant by it. `lead` is its purchases less its reversals.
data Statement { name: Text, text: Text, meant: Text, lead: Int }

fn statement(edit rng: random.Rng, name: Str, has_minus: Bool) -> Statement {
  postings = List.filled_by(1 + rng.below(4), _ => Posting.all[rng.below(3)])
  var lines = List<Text>(), meant = List<Text>(), balance = 0
  for at, posting in postings {
    // The days are too far apart for the balances to change their order.
    (day, amount) = (1 + 8 * at, if posting is :purchase { -(at + 1) } else { at + 1 })
    balance += amount
    debit = if has_minus { amount } else { -amount }
    cells = if posting is :deposit { "0.00,{amount}" } else { "{debit}," }
    lines.push("2026-01-{day.zero_pad(2)},{cells},{balance}")
    meant.push("{day} {amount} {balance}")
  }

  if rng.chance(0.5) { lines.reverse() }
  Statement {
    name,
    text: "Date,Out,In,Balance\n{lines.join("\n")}",
    meant: meant.join(", "),
    lead: postings.count(one => one is :purchase) - postings.count(one => one is :reversal),
  }
}

test "a profile's debits have one sign in all its downloads, unless they tie" (seed: u64) {
  var rng = random.new(seed)
  settings = "[old*.csv]\n{split}[new*.csv]\n{split}"
  for _ in 0..10 {
    groups = ["old", "new"].map(prefix => {
      has_minus = rng.chance(0.5)
      List.filled_by(1 + rng.below(3), at => statement(edit rng, "{prefix}{at}.csv", has_minus))
    })

    found = rows_in(settings, groups.flat_map(group => group.map(file => (file.name, file.text))))
    for group in groups {
      lead = group.sum(file => file.lead)
      for file in group {
        if lead > 0 { expect found.get(file.name) == file.meant }
        if lead == 0 {
          expect found.get(file.name) == rows_in(settings, [(file.name, file.text)]).get(file.name)
        }
      }
    }
  }
}

test "if a profile's debits tie, each file goes by its own" {
  plus = "Date,Out,In,Balance\n2026-01-01,5,,95"
  minus = "Date,Out,In,Balance\n2026-01-02,-7,,88"
  expect rows_in(split, [("a.csv", plus), ("b.csv", minus)]).values() == ["1 -5 95", "2 -7 88"]
}

test "an amount that's too large with its profile's sign is refused by file and line" {
  most = "9999999999999999"
  usual = "Date,Out,In,Balance\n2026-01-01,5,,95\n2026-01-01,5,,90"
  large = "Date,Out,In,Balance\n2026-01-02,-{most},{most},90"
  expect rows_in(split, [("a.csv", usual), ("b.csv", large)]) fails BadInput {
    message: "b.csv:2: the amount is too large",
  }
}
