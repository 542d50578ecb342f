import ./disagreements { Disagreement }
import ./samples { sample, shown }

fn download(text: Str) -> Download { Download.in_order("", sample(text)) }

fn stitched(texts: [Str]) -> Text { shown(stitch(texts.map(text => download(text))).rows) }

test "a shared row appears once, in the earliest download's words" {
  (early, late) = ("1 -5 95 tea, 2 -5 90 POS 4411", "2 -5 90 Bakery, 3 -5 85 bus")
  expect stitched(each([early, late], [late, early]))
    == "1 -5 95 tea, 2 -5 90 POS 4411, 3 -5 85 bus"
}

test "two identical purchases both survive, though the overlap has only one" {
  expect stitched(["1 -5 95 tea, 1 -5 90 tea", "1 -5 90 tea, 2 -1 89 bus"])
    == "1 -5 95 tea, 1 -5 90 tea, 2 -1 89 bus"
}

test "two rows of one download survive even with the same balance" {
  twice = "1 -5 95 tea, 1 -5 95 tea"
  expect stitched([twice, twice]) == twice
}

test "a missing download leaves a gap, and no row" {
  history = stitch([download("20 -5 50"), download("1 -5 95, 2 -5 90")])
  expect shown(history.rows) == "1 -5 95, 2 -5 90, 20 -5 50"
  expect history.gaps == [none, none, -35.00]
}

test "a download that sees the whole day shows how often the balance looped" {
  day = "2 -5 95, 2 5 100"
  expect stitched(["1 1 100, {day}", "{day}, 3 1 101", "{day}, {day}, 3 1 101"])
    == "1 1 100, {day}, {day}, 3 1 101"
}

test "downloads that contradict each other are refused" {
  expect stitched(["1 -5 95, 2 -5 90, 3 -1 89", "1 -5 95, 2 -6 89, 3 -1 88"]) fails Disagreement {
    first: Place { download: 0, row: 1 },
    second: Place { download: 1, row: 1 },
  }
}

test "downloads that share the start of a day and then differ are refused" {
  expect stitched(["1 -5 95, 2 -5 90, 2 -1 89", "2 -5 90, 2 -2 88, 3 -1 87"]) fails Disagreement {
    first: Place { download: 0, row: 2 },
    second: Place { download: 1, row: 1 },
  }
}

fn places(pairs: [(Int, Int)]) -> List<Place> {
  pairs.map(((index, row)) => Place { download: index, row })
}

test "is_faithful rules out a row that's lost, repeated, moved, altered or invented" {
  all = [download("1 -5 95, 1 -5 95"), download("1 -5 95")]
  (one, two, three) = (all[1].rows, all[0].rows, all[0].rows + all[1].rows)
  (first, second) = (places([(0, 0), (1, 0)]), places([(0, 1)]))
  claim is_faithful(two, [first, second], all)

  claim not is_faithful(one, [first], all)
  claim not is_faithful(one, [first + second], all)
  claim not is_faithful(three, [first, second, places([(1, 0)])], all)
  claim not is_faithful(two.reversed(), [second, first], all)
  claim not is_faithful(sample("1 -5 95, 1 -5 90"), [first, second], all)
  claim not is_faithful(three, [first, second, []], all)
  claim not is_faithful(two, [first, second], [all[0], download("1 -6 95")])
}

test "the pages of one busy day may come in any order" {
  pages = ["1 -1 97, 1 -1 96, 1 -1 95", "1 -1 101, 1 -1 100, 1 -1 99"]
  bridge = each("1 -1 98", "1 -1 99, 1 -1 98, 1 -1 97")
  expect stitched([pages[0], pages[1], bridge])
    == "1 -1 101, 1 -1 100, 1 -1 99, 1 -1 98, 1 -1 97, 1 -1 96, 1 -1 95"
}

test "a download that could run either way is turned to fit its neighbors" {
  unsure = Download("", sample(each("2 -5 95, 2 5 100", "2 5 100, 2 -5 95")))
  neighbor = download(each("1 1 100", "3 1 101", "1 1 100, 2 -5 95, 2 5 100"))
  history = stitch([unsure, neighbor])
  expect history.rows.size == 3 and history.gaps.all(gap => gap is none)
}

test "a backdated row stays where the balances put it" {
  (early, late) = each(
    ("1 -1 99, 4 -1 98, 5 -1 97, 3 -1 96", "5 -1 97, 3 -1 96, 6 -1 95"),
    ("1 -1 99, 4 -1 98, 5 -1 97, 3 -1 96", "3 -1 96, 6 -1 95"),
    ("1 -1 99, 4 -1 98, 5 -1 97", "5 -1 97, 3 -1 96, 6 -1 95"),
    ("1 -1 99, 4 -1 98, 5 -1 97", "3 -1 96, 6 -1 95"),
  )
  expect stitched([late, early]) == "1 -1 99, 4 -1 98, 5 -1 97, 3 -1 96, 6 -1 95"
}

test "among backdated rows, a gap isn't closed by putting later rows first" {
  expect stitched(["20 5 0", "2 -5 -5", "25 1 7, 1 1 8"]).starts_with("2 -5 -5, 20 5 0")
}

test "downloads that differ and then share the end of a day are refused" {
  expect stitched([
    "1 1 100, 2 -1 99, 2 -2 97, 2 -5 92",
    "2 -2 98, 2 -1 97, 2 -5 92, 3 -1 91",
  ]) fails Disagreement { .. }
}

test "a row that matches by chance, away from a gap, is another row" {
  (early, late) = ("1 1 100, 2 -5 95, 2 -1 94", "2 2 100, 2 -5 95, 3 -1 94")
  expect stitched([early, late]) == "{early}, {late}"
}

fn read_and_stitched(texts: [Str]) -> Text {
  shown(stitch(texts.map(text => Download("", sample(text)))).rows)
}

test "a download follows one with later dates if their balances meet, up to 7 days back" {
  expect stitched(["1 -7 88", "8 -5 95"]) == "8 -5 95, 1 -7 88"
  expect stitched(["1 -7 88", "9 -5 95"]) == "1 -7 88, 9 -5 95"
}

test "downloads that add up in several orders keep their date order" {
  expect stitched(["1 -5 95", "2 -7 88", "3 2 90, 3 10 100"])
    == "1 -5 95, 2 -7 88, 3 2 90, 3 10 100"
}

test "a download of one row may be all that joins two pages of a day" {
  expect read_and_stitched(["1 -4 90, 1 -5 85", "1 -1 99, 1 -2 97", "1 -3 94"])
    == "1 -1 99, 1 -2 97, 1 -3 94, 1 -4 90, 1 -5 85"
}

test "a filled break leaves no room for a row that doesn't add up there" {
  (early, late) = ("1 -1 99, 2 -2 97, 2 -4 90", "3 -3 94, 5 -1 89")
  expect stitched([early, late]) == "1 -1 99, 2 -2 97, 3 -3 94, 2 -4 90, 5 -1 89"
  expect stitched([early, "2 -2 97, {late}", "3 7 700"]) fails Disagreement { .. }
}

test "if filling the breaks brings a disagreement, the dates decide" {
  (early, changed) = ("1 -1 99, 3 -3 94, 2 -5 85", "1 -1 99, 3 -3 94, 2 -6 84")
  expect stitched([early, changed, "6 -2 97, 6 -4 90"])
    == "1 -1 99, 3 -3 94, 2 -5 85, 2 -6 84, 6 -2 97, 6 -4 90"
}

test "where a day's balance loops, its longer pages are placed before those of one row" {
  pages = ["1 1 100, 2 -1 99", "2 -9 90", "2 -7 83", "2 -7 76, 2 7 83, 2 7 90", "2 3 93, 2 4 97"]
  expect read_and_stitched(pages) == pages.join(", ")
}

test "a balance that comes back by chance doesn't make room for a contradiction" {
  // The last download ends on the balance that both versions of the 9th start from.
  (settled, pending) = ("9 -20 80, 11 30 110", "9 -19 81, 11 30 111")
  before = each("6 1 100", "6 1 100, 9 -20 80")
  expect stitched([before, settled, pending, "15 -10 100"]) fails Disagreement { .. }

  // These add up to zero, so they'd also join the other way around.
  expect stitched(["1 -1 99, 3 -2 97", "4 1 98, 5 2 100", "2 7 700"]) fails Disagreement { .. }
}

test "a backdated row may be posted after rows that add up to zero, and leave no break" {
  (early, loop_rows) = ("1 -1 99, 2 -9 90", each("3 -5 94, 4 5 99", "3 0 99"))
  late = each("{loop_rows}, 5 -2 88", "{loop_rows}, 2 -9 90, 5 -2 88")
  expect stitched([early, late]) == "1 -1 99, {loop_rows}, 2 -9 90, 5 -2 88"
}

test "a download that lacks a loop from within its own dates is still refused" {
  expect stitched([
    "1 -1 99, 5 -9 90, 4 -1 89",
    "1 -1 99, 2 -5 94, 3 5 99, 5 -9 90",
  ]) fails Disagreement { .. }
}

test "a download that adds up both ways is turned against its dates only to fit another" {
  expect read_and_stitched(["1 1 100, 4 -5 95, 3 5 100, 5 -1 99", "3 5 100, 4 -5 95"])
    == "1 1 100, 4 -5 95, 3 5 100, 5 -1 99"
  expect read_and_stitched(["4 -5 95, 3 5 100"]) == "3 5 100, 4 -5 95"
}

test "a download isn't turned if that brings a disagreement" {
  // Read from the 13th to the 11th, the first download's break could be filled by the second.
  (unsure, filler) = ("11 -5 80, 13 -1 99", "12 -14 85")
  expect read_and_stitched([unsure, filler]) == "13 -1 99, 12 -14 85, 11 -5 80"
  expect read_and_stitched([unsure, filler, "1 1 85, {unsure}"])
    == "1 1 85, 11 -5 80, 12 -14 85, 13 -1 99"
}

test "is_faithful only accepts another order that the download allows" {
  (unsure, sure) = (Download("", sample("1 -5 80, 3 -1 99")), download("1 -5 80, 3 -1 99"))
  (turned, sources) = (sure.rows.reversed(), [places([(0, 1)]), places([(0, 0)])])
  claim is_faithful(turned, sources, [unsure])
  claim not is_faithful(turned, sources, [sure])
}

test "a download with a hole isn't turned by chance, if another has the missing row" {
  holed = "2 -5 95, 4 12 100"
  full = each("2 -5 95, 3 -7 88, 4 12 100", "1 1 100, 2 -5 95, 3 -7 88, 4 12 100, 5 -1 99")
  expect read_and_stitched([holed]) == "4 12 100, 2 -5 95"
  expect read_and_stitched([holed, full]) == full
}

test "a backdated row doesn't make room for two versions of the days that it spans" {
  (days, backdated) = ("2 -1 99, 3 -2 97, 4 -3 94", "1 -4 90")
  other = each("2 -2 98, 3 -2 96, 4 -3 93", "2 -1 99, 3 -3 96, 4 -3 93", "3 7 700")
  expect stitched([days, backdated]) == "{days}, {backdated}"
  expect stitched([days, backdated, other]) fails Disagreement { .. }
}

test "around a missing day, a balance that comes back only joins ends that meet no other row" {
  (first, third) = ("2 -5 95", "4 10 100")
  expect stitched([first, third]) == "{third}, {first}"
  expect stitched(["1 1 100", first, third]) == "1 1 100, {first}, {third}"
  expect stitched([first, third, "5 1 101"]) == "{first}, {third}, 5 1 101"
}

test "joins that are each within 7 days don't add up to more" {
  (first, third) = ("4 -5 90", "11 -10 105")
  expect stitched([first, "8 -10 95", third]) == "{third}, 8 -10 95, {first}"
  expect stitched([first, "8 -10 95", "12 -10 105"]) == "{first}, 8 -10 95, 12 -10 105"
}

test "the limit on a row that fills a break counts from that break alone" {
  expect stitched(["20 -1 99, 14 -2 97, 14 -4 90", "10 -3 94"])
    == "20 -1 99, 14 -2 97, 10 -3 94, 14 -4 90"
}

test "a shared row isn't listed again after a gap, wherever its first copy starts a run" {
  // The second download lacks the rows between its two, so nothing shows that the 14th is first.
  (full, holed) = ("14 4 80, 15 -5 170, 13 -12 158, 20 -4 60", "14 4 80, 13 -12 158")
  expect read_and_stitched([full, holed]) fails Disagreement { .. }
}

test "no gap is reported between two rows that a download shows adding up" {
  // The first download seems to hide a loop, whose rows then turn out to belong elsewhere.
  texts = ["7 -1 1, 8 -1 0", "11 2 2, 12 -1 -1", "9 1 1, 10 2 2, 10 -1 0, 10 1 0"]
  expect read_and_stitched(texts).starts_with(texts[0])
}

test "a pending payment and its settled version are what the claim on two versions is about" {
  (pending, settled) = ("1 -1 99, 1 -5 94", "1 -1 99, 1 -6 93")
  all = [pending, settled].map(text => Download("", sample(text)))
  known = sample("{pending}, 1 -6 93")
  claim never_comes_back(known) and are_drawn_from(all, known)
  claim every index in 0..2 { surely_follows(Place { download: index, row: 1 }, all) }
  expect stitch(all) fails Disagreement { .. }
}

test "two versions of a row are refused, whichever download has the rows before them" {
  (short, long) = ("1 -1 99, 1 -5 94", "1 4 100, 1 -1 99, 1 -6 93")
  expect read_and_stitched(each([short, long], [long, short])) fails Disagreement { .. }
}

test "a disagreement names rows of two different downloads" {
  expect read_and_stitched(["1 0 0, 2 2 2", "2 2 2, 1 0 0, 5 1 1"]) fails Disagreement {
    first: Place { download: 0, row: 1 },
    second: Place { download: 1, row: 2 },
  }
}

test "a download that adds up as it's listed isn't sorted by date against its neighbors" {
  // The card is paid off on the 12th, by a payment that's dated the 11th.
  paid_off = "12 -5 -5, 12 -7 -12, 11 12 0"
  expect read_and_stitched([paid_off, "{paid_off}, 13 -3 -3"]) == "{paid_off}, 13 -3 -3"
  expect read_and_stitched(["2 9 0", paid_off, "20 -3 -3"]) == "2 9 0, {paid_off}, 20 -3 -3"
}

test "a download's days aren't turned around by chance, if another has the missing row" {
  (holed, full) = ("1 1 100, 2 5 100, 2 -5 95", "1 1 100, 2 -2 98, 2 -3 95, 2 5 100, 2 -5 95")
  expect read_and_stitched([holed, each(full, "2 -2 98, 2 -3 95, 2 5 100, 2 -5 95")]) == full
}

test "downloads with holes aren't refused because of a guess at the order of a day" {
  texts = ["1 1 1, 9 4 12, 9 5 17", "1 1 1, 9 2 5", "1 1 1, 9 2 5, 9 4 12, 9 6 30"]
  expect read_and_stitched(texts) == "1 1 1, 9 2 5, 9 4 12, 9 5 17, 9 6 30"
}
