// Why weaving loses no row and invents none: each strand that's added brings in all of its own
// download, and leaves the places of every other download as they were.
part of weaving

spec fn lacks(entries: [Entry], index: Int) -> Bool {
  every entry in entries {
    every place in entry.places { place.download != index }
  }
}

pub spec fn can_be_woven(waiting: [Strand], all: [Download]) -> Bool {
  every at, strand in waiting {
    strand.is_true_to(all) and every other in 0..at { waiting[other].download != strand.download }
  }
}

pub spec fn has_strand_of(waiting: [Strand], index: Int) -> Bool {
  any strand in waiting { strand.download == index }
}

pub spec fn are_woven_in(added: [Strand], entries: [Entry], all: [Download]) -> Bool {
  every strand in added {
    is_reading(seen_in(entries, strand.download), strand.download, all)
  }
}

// `after` is `before` with one more download in it.
spec fn gains(before: [Entry], after: [Entry], index: Int, all: [Download]) -> Bool {
  are_sound(after, all) and is_reading(seen_in(after, index), index, all) and every other: Int {
    other == index or seen_in(after, other) == seen_in(before, other)
  }
}

spec fn Window.is_on(self, entries: [Entry]) -> Bool {
  0 <= @start <= @end <= entries.size and have_keys(entries[@start..@end], @links)
}

spec fn have_keys(entries: [Entry], links: [Link]) -> Bool {
  entries.size == links.size and every at, link in links { link.key == entries[at].link.key }
}

proof fn lacks_is_unseen(entries: [Entry], index: Int) {
  about lacks(entries, index)
  claim lacks(entries, index) == (seen_in(entries, index).size == 0)
}

proof fn own_entries_are_seen(added: [Entry], origins: [strands.Origin], index: Int) {
  require added.size == origins.size
  require every at, origin in origins {
    if origin.is_own {
      added[at].places == [origin.place] and origin.place.download == index
    } else {
      added[at].places.size == 0
    }
  }

  claim seen_in(added, index) == own_places(origins)

  if added.size > 0 {
    own_entries_are_seen(added[..added.size - 1], origins[..added.size - 1], index)
  }
}

spec fn is_weaving(merged: [Entry], left: [Entry], right: [Entry], moves: [Move]) -> Bool {
  merged.size == moves.size and every at, move in moves {
    match move.step {
      :left => 0 <= move.left < left.size and merged[at] == left[move.left]
      :right => 0 <= move.right < right.size and merged[at] == right[move.right]
      :both => {
        0 <= move.left < left.size
          and 0 <= move.right < right.size
          and merged[at].link.key == left[move.left].link.key
          and merged[at].places == left[move.left].places + right[move.right].places
      }
    }
  }
}

proof fn weaving_gains(
  left: [Entry],
  left_links: [Link],
  right: [Entry],
  right_links: [Link],
  moves: [Move],
  merged: [Entry],
  index: Int,
  all: [Download],
) {
  require have_keys(left, left_links), have_keys(right, right_links)
  require is_alignment(moves, left_links, right_links), is_weaving(merged, left, right, moves)
  require are_sound(left, all), lacks(left, index), are_sound(right, all)
  require every entry in right {
    every place in entry.places { place.download == index }
  }

  require is_reading(seen_in(right, index), index, all)
  claim gains(left, merged, index, all)

  prove are_sound(merged, all)
  prove every other: Int {
    seen_in(merged, other) == seen_in(left, other) + seen_in(right, other)
  } by {
    weaving_keeps_order(left, right, moves, merged, other, moves.size)
  }

  prove every other: Int { other == index or lacks(right, other) }
}

// The first `count` moves keep the order of a download that's on just one side.
proof fn weaving_keeps_order(
  left: [Entry],
  right: [Entry],
  moves: [Move],
  merged: [Entry],
  index: Int,
  count: Int,
) {
  require 0 <= count <= moves.size, is_weaving(merged, left, right, moves)
  require alignment.leads_to(moves, left.size, right.size)
  require alignment.taken_before(moves, 0, left.size, right.size) == (0, 0)
  require lacks(left, index) or lacks(right, index)

  spec taken = alignment.taken_before(moves, count, left.size, right.size)
  claim 0 <= taken.0 <= left.size and 0 <= taken.1 <= right.size
  claim seen_in(merged[..count], index)
    == seen_in(left[..taken.0], index) + seen_in(right[..taken.1], index)

  if count > 0 {
    weaving_keeps_order(left, right, moves, merged, index, count - 1)
    prove lacks(left[..taken.0], index) or lacks(right[..taken.1], index)
    one_more_is_seen(merged, count - 1, index)
  }
}

proof fn one_more_is_seen(entries: [Entry], at: Int, index: Int) {
  require 0 <= at < entries.size
  claim seen_in(entries[..at + 1], index)
    == seen_in(entries[..at], index) + entries[at].places.filter(place => place.download == index)
}

proof fn part_gains(
  entries: [Entry],
  start: Int,
  end: Int,
  merged: [Entry],
  index: Int,
  all: [Download],
) {
  require 0 <= start <= end <= entries.size, are_sound(entries, all), lacks(entries, index)
  require gains(entries[start..end], merged, index, all)
  claim gains(entries, entries[..start] + merged + entries[end..], index, all)
}
