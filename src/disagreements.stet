// Refuses a woven history in which contradictory downloads have only been laid end to end.
import ./downloads { Place, share_a_download }
import ./entries { Entry, keys_in, sources_in }
import ./provenance {
  are_repeats_real, are_runs_whole, are_two_rows, is_joined, is_repeat_real, is_seen_in, keeps_run,
  last_seen,
}
import ./rows { Key }

// No history can hold both of these rows' downloads.
pub data Disagreement { first: Place, second: Place }

// Two downloads may share some rows and then differ, or list them in different orders. They can
// still be laid end to end, with a gap between them, but that would count the shared rows twice.
// The sign of it is that a row at the edge of a stretch is in another stretch too. Other rows of a
// busy day may match by chance.
pub fn refuse_repeats(entries: [Entry]) {
  claim if succeeds { are_repeats_real(keys_in(entries), sources_in(entries)) }

  spec (keys, sources) = (keys_in(entries), sources_in(entries))
  var edges = Set<Key>()
  for at, entry in entries {
    invariant every done in 0..at { is_joined(keys, done) or edges.has(keys[done]) }

    if starts_stretch(entries, at) or starts_stretch(entries, at + 1) { edges.add(entry.link.key) }
  }

  var latest = Map<Key, Int>(), stretch_start = 0
  for at, entry in entries {
    invariant 0 <= stretch_start <= at
      and every done in stretch_start + 1..at { is_joined(keys, done) }
    invariant every key, earlier in latest { 0 <= earlier < at and keys[earlier] == key }
    invariant every done in 0..at { latest.has(keys[done]) or not edges.has(keys[done]) }
    invariant every done in 0..at { is_repeat_real(keys, sources, done) }

    if starts_stretch(entries, at) { stretch_start = at }
    prove if not edges.has(entry.link.key) {
      every earlier in 0..at {
        keys[earlier] != keys[at] or are_two_rows(keys, sources, earlier, at)
      }
    }

    if not edges.has(entry.link.key) { continue }
    if latest.get(entry.link.key) is some(earlier)
        and earlier < stretch_start
        and (at == stretch_start
          or earlier + 1 == stretch_start
          or starts_stretch(entries, earlier))
        and not share_a_download(entries[earlier].places, entry.places) {
      fail first_difference(entries[earlier..stretch_start], entries[at..])
    }

    prove if latest.get(entry.link.key) is some(earlier) {
      are_two_rows(keys, sources, earlier, at)
    }

    latest[entry.link.key] = at
  }
}

// Dropping a filler can leave a gap between two rows that their own download shows adding up.
pub fn refuse_broken_runs(entries: [Entry]) {
  claim if succeeds { are_runs_whole(keys_in(entries), sources_in(entries)) }

  spec (keys, sources) = (keys_in(entries), sources_in(entries))
  var latest = Map<Int, Int>()
  for at, entry in entries {
    invariant every index: Int { latest.get(index) == last_seen(sources, at, index) }
    invariant every done in 0..at {
      every place in sources[done] { keeps_run(keys, sources, done, place.download) }
    }

    if starts_stretch(entries, at) and entry.places.any(place => {
      latest.get(place.download) is some(before)
        and entry.link.key.follows(entries[before].link.key)
    }) {
      fail Disagreement { first: entries[at - 1].origin, second: entry.origin }
    }

    spec known = latest
    for count, place in entry.places {
      invariant every index: Int {
        latest.get(index)
          == if is_seen_in(entry.places[..count], index) { some(at) } else { known.get(index) }
      }

      latest[place.download] = at
    }
  }
}

fn starts_stretch(entries: [Entry], at: Size) -> Bool {
  at == 0 or (at < entries.size and not entries[at].link.key.follows(entries[at - 1].link.key))
}

// Names the first rows at which two runs differ, or the last that they share if one runs out. If
// just one download has both of those, it names the runs' first rows, which no download shares.
fn first_difference(a: [Entry], b: [Entry]) -> Disagreement {
  var at = 0
  while at + 1 < min(a.size, b.size) and a[at].link.key == b[at].link.key { at += 1 }
  second = b[at].places[0]
  first = a[at].places.first_where(place => place.download != second.download)
    else return Disagreement { first: a[0].places[0], second: b[0].places[0] }
  Disagreement { first, second }
}
