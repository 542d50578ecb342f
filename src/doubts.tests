import ./samples { january, sample }

fn downloads_of(texts: [Str]) -> List<Download> { texts.map(text => Download("", sample(text))) }

fn ambiguous(texts: [Str]) -> List<Date> {
  all = downloads_of(texts)
  ambiguous_days(history.stitch(all), all)
}

test "a day that's listed in two orders starts over" {
  stitched = history.stitch(downloads_of(["1 1 100, 2 -5 95, 2 -1 94", "2 -1 99, 2 -5 94, 3 1 95"]))
  expect stitched.gaps[3] == 6.00 and restarts(stitched).get(3) == 1
}

test "a balance from an earlier day is only a restart within 7 days" {
  expect restarts(history.stitch(downloads_of(["1 -5 95, 2 -5 90", "9 -1 99"]))).is_empty()
  expect restarts(history.stitch(downloads_of(["1 -5 95, 2 -5 90", "8 -1 99"]))).get(2) == 0
}

test "a loop where downloads meet is ambiguous, until one runs through the day" {
  (early, late) = ("1 1 100, 2 -5 95, 2 5 100", "2 -5 95, 2 5 100, 3 1 101")
  expect ambiguous([early, late]) == [january(2)]
  expect ambiguous([early, late, "{early}, 3 1 101"]) == []
  expect ambiguous([early]) == []
}

test "identical purchases aren't a loop" {
  expect ambiguous(["1 1 100, 2 -5 95, 2 -5 90", "2 -5 90, 3 1 91"]) == []
}

test "a bare join has no shared row and no gap" {
  stitched =
    history.stitch(downloads_of(["1 -1 99, 2 -1 98", "2 -1 98, 3 -1 97", "9 -1 96", "20 -1 5"]))
  expect bare_joins(stitched) == [3]
}

test "a repeat is beyond doubt if one download has both rows" {
  (early, late) = ("1 1 100, 2 -5 95, 2 5 100", "2 5 100, 2 -5 95, 3 1 96")
  expect unproven_repeats(history.stitch(downloads_of([early, late]))) == [(1, 3)]
  expect unproven_repeats(history.stitch(downloads_of([early, late, "{early}, 2 -5 95"]))) == []
}
