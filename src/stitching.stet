// Joins the downloads by weaving them in several ways, and chooses among the results.
//
// Balances may meet by chance, so the dates are trusted first. The attempts come in this order:
// 1. `by_dates` is always made, and is the answer if it leaves no doubt.
// 2. `by_balances` replaces that answer if it closes a gap or merges a repeat. If the dates gave a
//    disagreement, it's the answer unless it only hides one.
// 3. `pair_first` is the last resort, if the dates gave a disagreement and that still stands.
import ./backdating { can_be_posted_after }
import ./date_ranges { DateRange, all_time }
import ./disagreements { Disagreement }
import ./downloads { Download, Place }
import ./entries { Entry, gaps_in, is_complete, places_of }
import ./provenance { are_repeats_real, are_runs_whole, are_sources, keys_of }
import ./strands { Turning }
import ./stretches { Stretches }
import ./weaving { weave }

// What comes of going by the balances. That's `skipped` if it can do no better than the dates.
type Attempt = woven(List<Entry>) | refused(Disagreement) | skipped

spec fn Attempt.is_complete(self, all: [Download]) -> Bool {
  if self is :woven(entries) { is_complete(entries, all) }
}

// Returns the places where each row of the history was seen, oldest row first.
pub fn stitch(all: [Download]) -> List<List<Place>> {
  claim if succeeds {
    are_sources(result, all) and are_repeats_real(keys_of(result, all), result)
  }

  claim if succeeds { are_runs_whole(keys_of(result, all), result) }

  dated = by_dates(all) catch found { return places_of(resolved(found, all), proof_only(all)) }
  places_of(improved(dated, all), proof_only(all))
}

// The dates gave this history.
fn improved(take dated: List<Entry>, all: [Download]) -> List<Entry> {
  proved require is_complete(dated, all)
  claim is_complete(result, all)

  is_in_doubt =
    gaps_in(dated) > 0 or all.any(download => not download.alternatives.orders.is_empty())
  if not is_in_doubt { return dated }

  :woven(entries) = by_balances(all) else return dated
  if improves_on(entries, dated, all.size) { entries } else { dated }
}

// The dates gave this disagreement. If it stands, the balances may name better rows for it.
fn resolved(found: Disagreement, all: [Download]) -> List<Entry> {
  claim if succeeds { is_complete(result, all) }

  refusal = match by_balances(all) {
    :woven(entries) => hidden_disagreement(entries, all) else return entries
    // A filler may clash with its own download, which says nothing of what's wrong.
    :refused(other) => if other.first.download == other.second.download { found } else { other }
    :skipped => found
  }

  pair_first(found, all) else fail refusal
}

fn by_dates(all: [Download]) -> List<Entry> {
  claim if succeeds { is_complete(result, all) }

  weave(strands.by_dates(all), proof_only(all))
}

// There are two ways to choose the downloads' orders. Going by their breaks wins a tie.
fn by_balances(all: [Download]) -> Attempt {
  claim result.is_complete(all)

  as_listed = by_balances_with(:as_listed, all)
  by_breaks = by_balances_with(:by_breaks, all)
  :woven(listed) = as_listed else return by_breaks
  :woven(filled) = by_breaks else return as_listed
  if improves_on(listed, filled, all.size) { as_listed } else { by_breaks }
}

fn by_balances_with(turning: Turning, all: [Download]) -> Attempt {
  claim result.is_complete(all)

  waiting = strands.by_balances(all, turning) else return :skipped
  :woven(weave(waiting, proof_only(all)) catch found { return :refused(found) })
}

// If two downloads agree by themselves, what parts them may be a guess that was made before both
// were woven in. So this goes by the dates again, and weaves those two first.
fn pair_first(found: Disagreement, all: [Download]) -> List<Entry>? {
  claim if result is some(entries) { is_complete(entries, all) }

  if all.size <= 2 { return none }

  (dated, named) = (strands.by_dates(all), [found.first.download, found.second.download])
  pair = dated.filter(strand => named.has(strand.download))
  _ = weave(pair, proof_only(all)) catch _ { return none }

  rest = dated.filter(strand => not named.has(strand.download))
  entries = weave(pair, proof_only(all), later: rest) catch _ { return none }

  // Two rows that start from the same balance may be two versions of one.
  openings = Set.of(entries.map(entry => entry.link.key.opening()))
  if openings.size == entries.size { entries } else { none }
}

// A row is never repeated to close a gap, nor put further out of date order than the limit.
fn improves_on(new: [Entry], known: [Entry], download_count: Int) -> Bool {
  (more_rows, more_gaps) = (new.size - known.size, gaps_in(new) - gaps_in(known))
  more_rows <= 0
    and more_gaps <= 0
    and more_rows + more_gaps < 0
    and count_past_limit(new, download_count) <= count_past_limit(known, download_count)
}

// Joins that are each within the limit on backdating may add up to more. Rows that fill a break are
// left out, since their limit is counted within that break.
fn count_past_limit(entries: [Entry], download_count: Int) -> Int {
  var is_filler = List.filled(entries.size, false), latest = List<Int?>.filled(download_count, none)
  for at, entry in entries {
    for place in entry.places {
      if latest[place.download] is some(before)
          and not entry.link.key.follows(entries[before].link.key) {
        for between in before + 1..at { is_filler[between] = true }
      }

      latest[place.download] = at
    }
  }

  var count = 0, ahead = all_time.earliest
  for at, entry in entries {
    if is_filler[at] { continue }
    if not can_be_posted_after(entry.link.key.date, ahead) { count += 1 }
    ahead = max(ahead, entry.link.key.date)
  }

  count
}

// Longer blocks also make room to lay contradictory downloads side by side, with a gap between. So
// where two disagree by their dates, that stands unless the history joins the rows in question.
fn hidden_disagreement(entries: [Entry], all: [Download]) -> Disagreement? {
  if gaps_in(entries) == 0 { return none }

  (stretches, dated) = (Stretches(entries.map(entry => entry.places), all), strands.by_dates(all))
  dates = all.map(download => DateRange.of_rows(download.rows))
  for a in 0..all.size {
    for b in 0..a {
      if not dates[a].overlaps(dates[b]) or stretches.hold_together(a, b) { continue }

      _ = weave([dated[b], dated[a]], proof_only(all)) catch found {
        if stretches.have_gap_between(found.first, found.second) { return found }
      }
    }
  }

  none
}
