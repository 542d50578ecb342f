// Why a period's breaks leave out no balance that doesn't add up.
part of excerpts

proof fn whole_has_every_break(excerpt: Excerpt, all: [Row]) {
  require excerpt.is_whole()
  claim (excerpt.breaks(all).size == 0) == is_continuous(all)

  prove every at in 1..all.size {
    missing_cents(all, at - 1, at) == 0 or excerpt.breaks_reached(all, all.size).has((at - 1, at))
  } by {
    break_is_reached(excerpt, all, at)
  }

  prove excerpt.dated_within(all) == range_list(0, all.size)
}

proof fn break_is_reached(excerpt: Excerpt, all: [Row], at: Int) {
  require 1 <= at < all.size, excerpt.has(all[at].date)
  claim missing_cents(all, at - 1, at) == 0
    or excerpt.breaks_reached(all, all.size).has((at - 1, at))

  prove range_list(1, all.size)[at - 1] == at
}

proof fn jump_is_a_break(excerpt: Excerpt, all: [Row], index: Int) {
  spec written = excerpt.dated_within(all)

  require 1 <= index < written.size

  spec (before, after) = (written[index - 1], written[index])
  claim missing_cents(all, before, after) == 0 or excerpt.breaks(all).has((before, after))

  if after == before + 1 {
    break_is_reached(excerpt, all, after)
  } else {
    prove range_list(1, written.size)[index - 1] == index
  }
}
