import ./samples { sample, shown }

// The downloads are named a, b, c and so on.
fn folder_of(texts: [Str]) -> List<Download> {
  List.filled_by(texts.size, at => Download("{Char(u8('a' + at))}", sample(texts[at])))
}

// Gives "a:2 by b" for the second row of the first download, if the second download replaces it.
fn replaced(days: Days, texts: [Str]) -> Text {
  settle(folder_of(texts), days).replaced
    .map(gone => "{gone.name}:{gone.row.line} by {gone.newer}")
    .join(", ")
}

const held = "1 1 100, 2 -50 50"

test "a newer download replaces the older one's tail, and only when asked to" {
  all = folder_of([held, "1 1 100, 3 -60 40"])
  expect settle(all, 1).downloads.map(download => shown(download.rows))
    == ["1 1 100", "1 1 100, 3 -60 40"]
  expect settle(all, none) == Remains { downloads: all }
}

test "a download may be replaced whole" {
  remains = settle(folder_of(["2 -50 50", "2 -60 40, 3 -1 39"]), 1)
  expect remains.downloads.map(download => download.name) == ["b"] and remains.emptied == 1
}

test "the latest date says which is newer, wherever it is in the download" {
  expect replaced(7, ["1 1 100, 3 -60 40, 2 -1 39", held]) == "b:2 by a"
  expect replaced(7, ["1 1 100, 2 -60 40, 2 -1 39", held]) == ""
}

test "the newer download's earliest date can't be after the older one's latest" {
  expect replaced(7, [held, "3 -60 40, 4 -1 39"]) == ""
  expect replaced(7, [held, "3 -60 40, 2 -1 39, 4 -1 38"]) == "a:2 by b"
}

test "a tail is replaced only if all of it is in the last days" {
  older = each("1 1 100, 2 -50 50, 4 -1 49", "1 1 100, 4 -50 50, 2 -1 49")
  newer = "1 1 100, 5 -60 40"
  expect replaced(2, [older, newer]) == ""
  expect replaced(3, [older, newer]) == "a:2 by b, a:3 by b"
}

test "the download that replaces most counts, then the newest, then the first by name" {
  older = "1 1 100, 2 -5 95, 2 -50 45"
  expect replaced(1, [older, "2 -5 95, 9 -60 35", "1 1 100, 3 -6 94"])
    == "a:2 by c, a:3 by c, c:2 by b"
  expect replaced(1, [held, "1 1 100, 3 -6 94", "1 1 100, 3 -6 94, 4 -1 93"]) == "a:2 by c"
  expect replaced(1, [held, "1 1 100, 3 -6 94", "1 1 100, 3 -6 94"]) == "a:2 by b"
}

test "a row that replaces another may be replaced too" {
  expect replaced(2, [held, "2 -60 40, 3 -1 39", "3 -62 38, 4 -1 37"])
    == "a:2 by b, b:1 by c, b:2 by c"
}

const shop = "1 1 100, 2 -20 80"
const cafe = "2 -5 95, 3 -1 94"

// That goes too beside a hold elsewhere, when the folder as a whole can't be stitched.
fn expect_joined(texts: [Str]) {
  expect replaced(7, texts) == ""

  elsewhere: List<Str> = ["20 1 1000, 21 -50 950", "20 1 1000, 22 -60 940"]
  expect replaced(7, elsewhere + texts) == "a:2 by b"
}

test "nothing is replaced where two downloads join directly" {
  (older, newer) = each(
    ("{shop}, 2 20 100", cafe),
    ("{shop}, 2 20 100, 2 -5 95", cafe),
    // The older one has a break of its own.
    ("0 7 70, {shop}, 2 20 100", cafe),
    // The older one's last row was posted after a loop that it doesn't show.
    ("1 -1 99, 2 -9 90", "1 -1 99, 3 -5 94, 4 5 99, 2 -9 90, 5 -2 88"),
  )
  expect_joined([older, newer])
}

test "nothing is replaced where two downloads join through others" {
  between: List<Str> = each(
    ["2 -20 80, 2 20 100, 2 -5 95"],
    ["2 20 100"],
    ["2 -3 77", "2 -3 77, 2 23 100"],
    ["2 -3 77, 3 23 100"],
  )
  expect replaced(7, [shop, cafe]) == "a:2 by b"
  expect_joined(between + [shop, cafe])
}

test "a download in between may repeat a purchase, or show that the next row was backdated" {
  texts: List<Str> = each(
    ["{shop}, 2 20 100", "2 20 100, 2 -20 80, 2 -1 79", "2 -1 79, 3 -1 78"],
    [shop, "3 20 100, 1 -5 95", "1 -5 95, 3 -1 94"],
  )
  expect_joined(texts)
}

test "two downloads may join through one whose later rows are replaced" {
  expect replaced(7, [shop, "2 20 100, 2 -4 96", cafe]) == "b:2 by c"
}

test "balances that lead to the newer download aren't enough, if stitching wouldn't follow them" {
  expect replaced(7, [shop, cafe, "3 20 100"]) == "a:2 by b"
}

test "a newer download that ends on the older one's opening balance isn't taken to come before it" {
  (older, newer) = ("2 9 9, 2 -9 0, 3 -50 -50", "3 -60 -60, 4 60 0")
  expect replaced(1, ["1 -7 0", older, newer]) == "b:3 by c"

  // By themselves the two are continuous, as if the older one's rows had been backdated.
  expect replaced(1, [older, newer]) == ""
}

test "a day in another order ends on the same balance, but doesn't join" {
  expect replaced(1, ["1 1 100, 2 -10 90, 2 -20 70", "2 -20 80, 2 -10 70, 3 -1 69"])
    == "a:2 by b, a:3 by b"
}

test "of several partings, the fewest rows are replaced" {
  expect replaced(1, ["{shop}, 2 20 100, 2 -50 50", cafe]) == "a:4 by b"
}

test "more rows are replaced if two downloads wouldn't line up otherwise, or else none" {
  older = "1 1 100, 2 -10 90, 2 -20 70, 3 -1 69, 3 -50 19"
  newer = "1 1 100, 2 -20 80, 2 -10 70, 3 -1 69, 4 -60 9"
  expect replaced(2, [older, newer]) == "a:2 by b, a:3 by b, a:4 by b, a:5 by b"
  expect replaced(1, [older, newer]) == ""
}

test "the only parting of two downloads counts, though they still disagree before it" {
  expect replaced(1, ["1 1 100, 2 -10 90, 3 -1 89, 3 -50 39", "1 2 98, 2 -8 90, 3 -1 89, 4 -6 83"])
    == "a:4 by b"
}

fn now(texts: [Str]) -> List<Int?> { settle(folder_of(texts), 1).replaced.map(gone => gone.now) }

test "each replaced row names a row of its amount from where the two part, and none twice" {
  older = "1 -5 100, 2 -5 95, 2 -5 90, 2 -9 81, 2 -5 76"
  expect now([older, "1 -5 100, 2 -9 91, 2 -5 86, 3 -5 81"]) == [3, 4, 2, none]
}

test "a replaced row only names one that's dated within 7 days, either way" {
  older = "8 1 100, 9 -5 95"
  expect now([older, "8 1 100, 9 -1 99, 16 -5 94"]) == [3]
  expect now([older, "8 1 100, 9 -1 99, 17 -5 94"]) == [none]
  expect now([older, "0 3 99, 8 1 100, 1 -5 95, 2 -5 90, 10 -1 89"]) == [4]
}
