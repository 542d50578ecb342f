// Weaves downloads into one sequence, one download at a time.
part proofs/stitching

import time
import ./alignment { Cost, Link, Move, is_alignment }
import ./backdating { can_be_posted_after }
import ./downloads { Download, Place }
import ./money { Money }
import ./provenance {
  are_repeats_real, are_runs_whole, are_sources, are_two_rows, is_joined, is_reading,
  is_repeat_real, is_seen_in, keeps_run, keys_of, last_seen, places_from, show_one_row,
}
import ./rows { Key }
import ./strands { Reach, Settling, Strand, all_time, own_places }
import ./stretches { Stretches }

// No history can hold both of these rows' downloads.
pub data Disagreement { first: Place, second: Place }

// A row of the history so far, and each place where it was seen. One that fills a break has no
// places until its own download is woven in. A disagreement names it by its `origin`.
data Entry { link: Link, origin: Place, places: List<Place> }

// The part of the history that may change, and a row on each side to show which balances to meet.
data Window { start: Int, end: Int, links: List<Link> }

// What comes of adding a download to a part of the history.
type Fit = fits(List<Entry>, Cost) | clashes(Disagreement)

// Returns the places where each row of the history was seen, oldest row first.
//
// Balances may meet by chance. So the dates are trusted first, and are only overruled if that
// settles a disagreement, closes a gap or merges a repeat.
pub fn stitch(all: [Download]) -> List<List<Place>> {
  claim if succeeds {
    are_sources(result, all) and are_repeats_real(keys_of(result, all), result)
  }

  claim if succeeds { are_runs_whole(keys_of(result, all), result) }

  by_dates = weave(strands.by_dates(all), proof_only(all)) catch found {
    entries = settled_by_balances(found, all) catch refusal {
      rewoven(found, all) else fail refusal
    }

    return places_of(entries, proof_only(all))
  }

  is_in_doubt = gaps_in(by_dates) > 0 or all.any(download => not download.other_orders.is_empty())
  if is_in_doubt
      and (weave_by_balances(all) catch _ { none }) is some(by_balances)
      and improves_on(by_balances, by_dates, all.size) {
    return places_of(by_balances, proof_only(all))
  }

  places_of(by_dates, proof_only(all))
}

fn settled_by_balances(found: Disagreement, all: [Download]) -> List<Entry> {
  claim if succeeds { is_complete(result, all) }

  // A filler may clash with its own download, which says nothing of what's wrong.
  entries = (weave_by_balances(all) catch other {
    fail if other.first.download == other.second.download { found } else { other }
  }) else fail found

  refuse_unsettled(entries, all)
  entries
}

// If two downloads agree by themselves, what parts them may be a guess that was made before both
// were woven in. So this weaves them first.
fn rewoven(found: Disagreement, all: [Download]) -> List<Entry>? {
  claim if succeeds and result is some(entries) { is_complete(entries, all) }

  if all.size <= 2 { return none }

  pair = [found.first.download, found.second.download]
  dated =
    strands.by_dates(all).map(strand => Strand { ..strand, goes_first: pair.has(strand.download) })
  _ = weave(dated.filter(strand => strand.goes_first), proof_only(all)) catch _ { return none }
  entries = weave(dated, proof_only(all)) catch _ { return none }

  // Two rows that start from the same balance may be two versions of one.
  if Set.of(entries.map(entry => entry.link.key.opening())).size == entries.size {
    entries
  } else {
    none
  }
}

// A row is never repeated to close a gap, nor put further out of date order than the limit.
fn improves_on(new: [Entry], known: [Entry], download_count: Int) -> Bool {
  (more_rows, more_gaps) = (new.size - known.size, gaps_in(new) - gaps_in(known))
  more_rows <= 0
    and more_gaps <= 0
    and more_rows + more_gaps < 0
    and count_past_limit(new, download_count) <= count_past_limit(known, download_count)
}

// Joins that are each within the limit on backdating may add up to more. Rows that fill a break are
// left out, since their limit is counted within that break.
fn count_past_limit(entries: [Entry], download_count: Int) -> Int {
  var is_filler = List.filled(entries.size, false), latest = List<Int?>.filled(download_count, none)
  for at, entry in entries {
    for place in entry.places {
      if latest[place.download] is some(before)
          and not entry.link.key.follows(entries[before].link.key) {
        for between in before + 1..at { is_filler[between] = true }
      }

      latest[place.download] = at
    }
  }

  var count = 0, ahead = all_time.first
  for at, entry in entries {
    if is_filler[at] { continue }
    if not can_be_posted_after(entry.link.key.date, ahead) { count += 1 }
    ahead = max(ahead, entry.link.key.date)
  }

  count
}

fn places_of(entries: [Entry], all: ProofOnly<[Download]>) -> List<List<Place>> {
  proved require is_complete(entries, all)
  claim are_sources(result, all) and are_repeats_real(keys_of(result, all), result)
  claim are_runs_whole(keys_of(result, all), result)

  sources = entries.map(entry => entry.places)
  prove sources == sources_in(entries) and keys_of(sources, all) == keys_in(entries)
  prove every index in 0..all.size { places_from(sources, index) == seen_in(entries, index) } by {
    flat_map_same(
      sources,
      places => places.filter(place => place.download == index),
      entries,
      entry => entry.places.filter(place => place.download == index),
    )
  }

  sources
}

fn links_in(entries: [Entry]) -> List<Link> { entries.map(entry => entry.link) }
fn gaps_in(entries: [Entry]) -> Int { count_gaps(links_in(entries)) }

fn weave_by_balances(all: [Download]) -> List<Entry>? {
  claim if succeeds and result is some(entries) { is_complete(entries, all) }

  as_listed =
    (weave_settled(all, :as_listed) catch _ { none }) else return weave_settled(all, :by_breaks)
  by_breaks = (weave_settled(all, :by_breaks) catch _ { none }) else return as_listed
  if improves_on(as_listed, by_breaks, all.size) { as_listed } else { by_breaks }
}

fn weave_settled(all: [Download], settling: Settling) -> List<Entry>? {
  claim if succeeds and result is some(entries) { is_complete(entries, all) }

  weave(try strands.by_balances(all, settling), proof_only(all))
}

fn weave(take waiting: List<Strand>, all: ProofOnly<[Download]>) -> List<Entry> {
  proved require can_be_woven(waiting, all)
  claim if succeeds { are_repeats_real(keys_in(result), sources_in(result)) }
  claim if succeeds { are_runs_whole(keys_in(result), sources_in(result)) }
  claim if succeeds {
    are_sound(result, all) and every entry in result { entry.places.size > 0 }
  }

  claim if succeeds {
    every strand in old waiting {
      is_reading(seen_in(result, strand.download), strand.download, all)
    }
  }

  waiting.sort_by(strand => strand.turn())

  var entries = List<Entry>()
  while not waiting.is_empty() {
    invariant can_be_woven(waiting, all) and are_sound(entries, all)
    invariant every strand in waiting { lacks(entries, strand.download) }
    invariant every strand in old waiting {
      (any other in waiting { other.download == strand.download })
        or is_reading(seen_in(entries, strand.download), strand.download, all)
    }

    next = waiting.remove(next_due(entries, waiting))
    add(edit entries, next, all)
  }

  // Where balances loop, a filler's own download may have put it somewhere else.
  spec with_fillers = entries
  entries.retain(entry => not entry.places.is_empty())
  prove every index: Int { seen_in(entries, index) == seen_in(with_fillers, index) } by {
    filter_flat_map(
      with_fillers,
      entry => not entry.places.is_empty(),
      entry => entry.places.filter(place => place.download == index),
    )
  }

  refuse_repeats(entries)
  refuse_broken_runs(entries)
  entries
}

// Longer periods also make room to lay contradictory downloads side by side, with a gap between. So
// where two disagree by their dates, that's only settled if the history joins the rows in question.
fn refuse_unsettled(entries: [Entry], all: [Download]) {
  if gaps_in(entries) == 0 { return }

  (stretches, dated) = (Stretches(entries.map(entry => entry.places), all), strands.by_dates(all))
  dates = dated.map(strand => Reach.around(strand.links, days: 0))
  for a in 0..all.size {
    for b in 0..a {
      if dates[a].last < dates[b].first or dates[b].last < dates[a].first { continue }
      if stretches.hold_together(a, b) { continue }

      _ = weave([dated[b], dated[a]], proof_only(all)) catch found {
        if stretches.have_gap_between(found.first, found.second) { fail found }
      }
    }
  }
}

// Two downloads may share some rows and then differ, or list them in different orders. They can
// still be laid end to end, with a gap between them, but that would count the shared rows twice.
// The sign of it is that a row at the edge of a stretch is in another stretch too. Other rows of a
// busy day may match by chance.
fn refuse_repeats(entries: [Entry]) {
  claim if succeeds { are_repeats_real(keys_in(entries), sources_in(entries)) }

  spec (keys, sources) = (keys_in(entries), sources_in(entries))
  var edges = Set<Key>()
  for at, entry in entries {
    invariant every done in 0..at { is_joined(keys, done) or edges.has(keys[done]) }

    if starts_stretch(entries, at) or starts_stretch(entries, at + 1) { edges.add(entry.link.key) }
  }

  var latest = Map<Key, Int>(), stretch_start = 0
  for at, entry in entries {
    invariant 0 <= stretch_start <= at
      and every done in stretch_start + 1..at { is_joined(keys, done) }
    invariant every key, earlier in latest { 0 <= earlier < at and keys[earlier] == key }
    invariant every done in 0..at { latest.has(keys[done]) or not edges.has(keys[done]) }
    invariant every done in 0..at { is_repeat_real(keys, sources, done) }

    if starts_stretch(entries, at) { stretch_start = at }
    prove if not edges.has(entry.link.key) {
      every earlier in 0..at {
        keys[earlier] != keys[at] or are_two_rows(keys, sources, earlier, at)
      }
    }

    if not edges.has(entry.link.key) { continue }
    if latest.get(entry.link.key) is some(earlier)
        and earlier < stretch_start
        and (at == stretch_start
          or earlier + 1 == stretch_start
          or starts_stretch(entries, earlier))
        and not share_a_download(entries[earlier].places, entry.places) {
      fail parting(entries[earlier..stretch_start], entries[at..])
    }

    prove if latest.get(entry.link.key) is some(earlier) {
      are_two_rows(keys, sources, earlier, at)
    }

    latest[entry.link.key] = at
  }
}

// Dropping a filler can leave a gap between two rows that their own download shows adding up.
fn refuse_broken_runs(entries: [Entry]) {
  claim if succeeds { are_runs_whole(keys_in(entries), sources_in(entries)) }

  spec (keys, sources) = (keys_in(entries), sources_in(entries))
  var latest = Map<Int, Int>()
  for at, entry in entries {
    invariant every index: Int { latest.get(index) == last_seen(sources, at, index) }
    invariant every done in 0..at {
      every place in sources[done] { keeps_run(keys, sources, done, place.download) }
    }

    if starts_stretch(entries, at) and entry.places.any(place => {
      latest.get(place.download) is some(before)
        and entry.link.key.follows(entries[before].link.key)
    }) {
      fail Disagreement { first: entries[at - 1].origin, second: entry.origin }
    }

    spec known = latest
    for count, place in entry.places {
      invariant every index: Int {
        latest.get(index)
          == if is_seen_in(entry.places[..count], index) { some(at) } else { known.get(index) }
      }

      latest[place.download] = at
    }
  }
}

// A stretch is a run of rows with no gap between them.
fn starts_stretch(entries: [Entry], at: Size) -> Bool {
  at == 0 or (at < entries.size and not entries[at].link.key.follows(entries[at - 1].link.key))
}

pub fn share_a_download(a: [Place], b: [Place]) -> Bool {
  a.any(first => b.any(second => first.download == second.download))
}

// Names the first rows at which two runs differ, or the last that they share if one runs out. If
// just one download has both of those, it names the runs' first rows, which no download shares.
fn parting(a: [Entry], b: [Entry]) -> Disagreement {
  var at = 0
  while at + 1 < min(a.size, b.size) and a[at].link.key == b[at].link.key { at += 1 }
  second = b[at].places[0]
  first = a[at].places.first_where(place => place.download != second.download)
    else return Disagreement { first: a[0].places[0], second: b[0].places[0] }
  Disagreement { first, second }
}

// Returns the index of the strand to add next.
//
// Dates can't order the pages of one period. So each waits until it touches the history, and is
// only placed by a guess if none of them does.
fn next_due(entries: [Entry], waiting: [Strand]) -> Int {
  if not waiting[0].is_page() { return 0 }

  pages = waiting[..waiting.partition_point(page => page.group() == waiting[0].group())]
  due = pages[..count_due(pages)]
  links = window_for(entries, due).links
  pages_near(links, due).first_where(at => touches(links, due[at])) else 0
}

// How many of these pages, which are in order of reach, could have been posted before all the rest.
fn count_due(pages: [Strand]) -> Int {
  earliest = pages[0].reach.first
  pages.partition_point(page => time.days_between(earliest, page.reach.first) <= page.leeway)
}

// Returns the indexes of the pages that seem to overlap `links`, and then of those that seem to
// meet them end to end. That's quick to tell, but on a busy day it may be chance.
fn pages_near(links: [Link], pages: [Strand]) -> List<Int> {
  keys = Set.of(links.map(link => link.key))
  ends = Set.of(loose_ends(links))
  openings = Set.of(ends.map(key => key.opening()))
  closings = Set.of(ends.map(key => Money(key.balance)))

  var overlapping = List<Int>(), meeting = List<Int>()
  for at, page in pages {
    page_ends = loose_ends(page.links)
    if page_ends.any(key => keys.has(key)) or page.links.any(link => ends.has(link.key)) {
      overlapping.push(at)
    } else if page_ends.any(key => closings.has(key.opening()) or openings.has(key.balance)) {
      meeting.push(at)
    }
  }

  overlapping + meeting
}

// The first and last row of each run of tied rows.
fn loose_ends(links: [Link]) -> List<Key> {
  var ends = List<Key>()
  for at, link in links {
    if link.tie is :loose or at + 1 == links.size or links[at + 1].tie is :loose {
      ends.push(link.key)
    }
  }

  ends
}

// A page that doesn't touch the history brings one more gap than the two have themselves.
fn touches(links: [Link], page: Strand) -> Bool {
  aligned = alignment.align(links, page.links, page.leeway) catch _ { return false }
  aligned.cost.gaps <= count_gaps(links) + count_gaps(page.links)
}

fn count_gaps(links: [Link]) -> Int {
  var gaps = 0
  for at in 1..links.size {
    if not links[at].key.follows(links[at - 1].key) { gaps += 1 }
  }

  gaps
}

// Only rows of the downloads' own periods, and within their reach, can change. The downloads are
// all of the same periods, and in order of reach.
fn window_for(entries: [Entry], added: [Strand]) -> Window {
  claim result.is_on(entries)

  var start = entries.partition_point(entry => entry.link.period < added[0].first_period())
  var end = entries.partition_point(entry => entry.link.period <= added[0].last_period())
  while start < end and entries[start].link.key.date < added[0].reach.first { start += 1 }
  last = added.map(strand => strand.reach.last).max() else panic("there's a download")
  while start < end and entries[end - 1].link.key.date > last { end -= 1 }

  // Nothing may pass the row on each side, even if it's of the same period.
  var links = links_in(entries[start..end])
  if start > 0 {
    start -= 1
    links.insert(0, Link { ..entries[start].link, period: all_time.first })
  }

  if end < entries.size {
    links.push(Link { ..entries[end].link, period: all_time.last })
    end += 1
  }

  Window { start, end, links }
}

fn add(edit entries: List<Entry>, strand: Strand, all: ProofOnly<[Download]>) {
  proved require strand.is_true_to(all)
    and are_sound(entries, all)
    and lacks(entries, strand.download)
  claim if succeeds { gains(old entries, entries, strand.download, all) }

  window = window_for(entries, [strand])
  var best = fit(entries, window, strand, all)
  if strand.backward is some(links) {
    backward = Strand { ..strand, links, origins: strand.origins.reversed() }
    best = better(best, fit(entries, window, backward, all))
  }

  match take best {
    :fits(merged, _) => {
      proof part_gains(entries, window.start, window.end, merged, strand.download, all)
      entries.replace_range(window.start, window.end, merged)
    }
    :clashes(disagreement) => fail disagreement
  }
}

fn fit(entries: [Entry], window: Window, strand: Strand, all: ProofOnly<[Download]>) -> Fit {
  proved require window.is_on(entries)
    and are_sound(entries, all)
    and lacks(entries, strand.download)
  proved require strands.are_true_to(strand.links, strand.origins, strand.download, all)
  claim if result is :fits(merged, _) {
    gains(entries[window.start..window.end], merged, strand.download, all)
  }

  aligned = alignment.align(window.links, strand.links, strand.leeway) catch clash {
    return :clashes(Disagreement {
      first: entries[window.start + clash.left].origin,
      second: strand.origins[clash.right].place,
    })
  }

  added = List.filled_by(strand.links.size, at => {
    origin = strand.origins[at]
    Entry {
      link: strand.links[at],
      origin: origin.place,
      places: if origin.is_own { [origin.place] } else { [] },
    }
  })

  known = entries[window.start..window.end]
  merged = woven(known, added, aligned.moves)
  proof own_entries_are_seen(added, strand.origins, strand.download)
  proof weaving_gains(
    known, window.links, added, strand.links, aligned.moves, merged, strand.download, all,
  )
  :fits(merged, aligned.cost)
}

fn better(take first: Fit, take second: Fit) -> Fit {
  :fits(_, second_cost) = second else return first
  if first is :fits(_, first_cost) and first_cost <= second_cost { first } else { second }
}

fn woven(left: [Entry], right: [Entry], moves: [Move]) -> List<Entry> {
  moves.map(move => match move.step {
    :left => left[move.left]
    :right => right[move.right]
    :both => joined(left[move.left], right[move.right])
  })
}

fn joined(a: Entry, b: Entry) -> Entry {
  Entry {
    link: Link { ..a.link, tie: a.link.tie.firmer(b.link.tie) },
    origin: a.origin,
    places: a.places + b.places,
  }
}
