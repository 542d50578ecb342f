// Weaves strands into one sequence, one at a time.
part proofs/weaving

import ./alignment { Cost, Link, Move, is_alignment }
import ./date_ranges { all_time }
import ./disagreements { Disagreement, refuse_broken_runs, refuse_repeats }
import ./downloads { Download }
import ./entries { Entry, are_sound, keys_in, links_in, seen_in, sources_in }
import ./provenance { are_repeats_real, are_runs_whole, is_reading }
import ./schedule
import ./strands { Strand, own_places }

// The part of the history that may change, and a row on each side to show which balances to meet.
data Window { start: Int, end: Int, links: List<Link> }

// What comes of adding a download to a part of the history.
type Fit = fits(List<Entry>, Cost) | clashes(Disagreement)

// The `later` strands wait until all the others are in.
pub fn weave(
  take first: List<Strand>,
  all: ProofOnly<[Download]>,
  take later: List<Strand> = [],
) -> List<Entry> {
  proved require can_be_woven(first, all) and can_be_woven(later, all)
  proved require every strand in later { not has_strand_of(first, strand.download) }
  claim if succeeds { are_repeats_real(keys_in(result), sources_in(result)) }
  claim if succeeds { are_runs_whole(keys_in(result), sources_in(result)) }
  claim if succeeds {
    are_sound(result, all) and every entry in result { entry.places.size > 0 }
  }

  claim if succeeds {
    are_woven_in(old first, result, all) and are_woven_in(old later, result, all)
  }

  var entries = List<Entry>()
  add_all(edit entries, first, all)
  add_all(edit entries, later, all)

  // Where balances loop, a filler's own download may have put it somewhere else.
  spec with_fillers = entries
  entries.retain(entry => not entry.places.is_empty())
  prove every index: Int { seen_in(entries, index) == seen_in(with_fillers, index) } by {
    filter_flat_map(
      with_fillers,
      entry => not entry.places.is_empty(),
      entry => entry.places.filter(place => place.download == index),
    )
  }

  refuse_repeats(entries)
  refuse_broken_runs(entries)
  entries
}

fn add_all(edit entries: List<Entry>, take waiting: List<Strand>, all: ProofOnly<[Download]>) {
  proved require can_be_woven(waiting, all) and are_sound(entries, all)
  proved require every strand in waiting { lacks(entries, strand.download) }
  claim if succeeds {
    are_sound(entries, all) and are_woven_in(old waiting, entries, all)
  }

  claim if succeeds {
    every other: Int {
      has_strand_of(old waiting, other) or seen_in(entries, other) == seen_in(old entries, other)
    }
  }

  schedule.sort(edit waiting)
  while not waiting.is_empty() {
    invariant can_be_woven(waiting, all) and are_sound(entries, all)
    invariant every strand in waiting {
      lacks(entries, strand.download) and has_strand_of(old waiting, strand.download)
    }

    invariant every strand in old waiting {
      has_strand_of(waiting, strand.download)
        or is_reading(seen_in(entries, strand.download), strand.download, all)
    }

    next = waiting.remove(next_due(entries, waiting))
    add(edit entries, next, all)
  }
}

// Returns the index of the strand to add next.
fn next_due(entries: [Entry], waiting: [Strand]) -> Int {
  if not waiting[0].is_page() { return 0 }

  due = schedule.pages_due(waiting)
  schedule.first_to_touch(window_for(entries, due).links, due) else 0
}

// Only rows of the downloads' own blocks, and within their reach, can change. The downloads are
// all of the same blocks, and in order of reach.
fn window_for(entries: [Entry], added: [Strand]) -> Window {
  claim result.is_on(entries)

  var start = entries.partition_point(entry => entry.link.block < added[0].first_block())
  var end = entries.partition_point(entry => entry.link.block <= added[0].last_block())
  while start < end and entries[start].link.key.date < added[0].reach.earliest { start += 1 }
  last = added.map(strand => strand.reach.latest).max() else panic("there's a download")
  while start < end and entries[end - 1].link.key.date > last { end -= 1 }

  // Nothing may pass the row on each side, even if it's of the same block.
  var links = links_in(entries[start..end])
  if start > 0 {
    start -= 1
    links.insert(0, Link { ..entries[start].link, block: all_time.earliest })
  }

  if end < entries.size {
    links.push(Link { ..entries[end].link, block: all_time.latest })
    end += 1
  }

  Window { start, end, links }
}

fn add(edit entries: List<Entry>, strand: Strand, all: ProofOnly<[Download]>) {
  proved require strand.is_true_to(all)
    and are_sound(entries, all)
    and lacks(entries, strand.download)
  claim if succeeds { gains(old entries, entries, strand.download, all) }

  window = window_for(entries, [strand])
  var best = fit(entries, window, strand, all)
  if strand.backward is some(links) {
    backward = Strand { ..strand, links, origins: strand.origins.reversed() }
    best = better(best, fit(entries, window, backward, all))
  }

  match take best {
    :fits(merged, _) => {
      proof part_gains(entries, window.start, window.end, merged, strand.download, all)
      entries.replace_range(window.start, window.end, merged)
    }
    :clashes(disagreement) => fail disagreement
  }
}

fn fit(entries: [Entry], window: Window, strand: Strand, all: ProofOnly<[Download]>) -> Fit {
  proved require window.is_on(entries)
    and are_sound(entries, all)
    and lacks(entries, strand.download)
  proved require strands.are_true_to(strand.links, strand.origins, strand.download, all)
  claim if result is :fits(merged, _) {
    gains(entries[window.start..window.end], merged, strand.download, all)
  }

  aligned = alignment.align(window.links, strand.links, strand.leeway) catch clash {
    return :clashes(Disagreement {
      first: entries[window.start + clash.left].origin,
      second: strand.origins[clash.right].place,
    })
  }

  added = List.filled_by(strand.links.size, at => {
    origin = strand.origins[at]
    Entry {
      link: strand.links[at],
      origin: origin.place,
      places: if origin.is_own { [origin.place] } else { [] },
    }
  })

  known = entries[window.start..window.end]
  merged = woven(known, added, aligned.moves)
  proof own_entries_are_seen(added, strand.origins, strand.download)
  proof weaving_gains(
    known, window.links, added, strand.links, aligned.moves, merged, strand.download, all,
  )
  :fits(merged, aligned.cost)
}

fn better(take first: Fit, take second: Fit) -> Fit {
  :fits(_, second_cost) = second else return first
  if first is :fits(_, first_cost) and first_cost <= second_cost { first } else { second }
}

fn woven(left: [Entry], right: [Entry], moves: [Move]) -> List<Entry> {
  moves.map(move => match move.step {
    :left => left[move.left]
    :right => right[move.right]
    :both => joined(left[move.left], right[move.right])
  })
}

fn joined(a: Entry, b: Entry) -> Entry {
  Entry {
    link: Link { ..a.link, tie: a.link.tie.firmer(b.link.tie) },
    origin: a.origin,
    places: a.places + b.places,
  }
}
