// Joins the downloads by weaving them in several ways, and chooses among the results.
import ./backdating { can_be_posted_after }
import ./disagreements { Disagreement }
import ./downloads { Download, Place }
import ./entries { Entry, gaps_in, is_complete, places_of }
import ./provenance { are_repeats_real, are_runs_whole, are_sources, keys_of }
import ./strands { Reach, Settling, Strand, all_time }
import ./stretches { Stretches }
import ./weaving { weave }

// Returns the places where each row of the history was seen, oldest row first.
//
// Balances may meet by chance. So the dates are trusted first, and are only overruled if that
// settles a disagreement, closes a gap or merges a repeat.
pub fn stitch(all: [Download]) -> List<List<Place>> {
  claim if succeeds {
    are_sources(result, all) and are_repeats_real(keys_of(result, all), result)
  }

  claim if succeeds { are_runs_whole(keys_of(result, all), result) }

  by_dates = weave(strands.by_dates(all), proof_only(all)) catch found {
    entries = settled_by_balances(found, all) catch refusal {
      rewoven(found, all) else fail refusal
    }

    return places_of(entries, proof_only(all))
  }

  is_in_doubt = gaps_in(by_dates) > 0 or all.any(download => not download.other_orders.is_empty())
  if is_in_doubt
      and (weave_by_balances(all) catch _ { none }) is some(by_balances)
      and improves_on(by_balances, by_dates, all.size) {
    return places_of(by_balances, proof_only(all))
  }

  places_of(by_dates, proof_only(all))
}

fn settled_by_balances(found: Disagreement, all: [Download]) -> List<Entry> {
  claim if succeeds { is_complete(result, all) }

  // A filler may clash with its own download, which says nothing of what's wrong.
  entries = (weave_by_balances(all) catch other {
    fail if other.first.download == other.second.download { found } else { other }
  }) else fail found

  refuse_unsettled(entries, all)
  entries
}

// If two downloads agree by themselves, what parts them may be a guess that was made before both
// were woven in. So this weaves them first.
fn rewoven(found: Disagreement, all: [Download]) -> List<Entry>? {
  claim if succeeds and result is some(entries) { is_complete(entries, all) }

  if all.size <= 2 { return none }

  pair = [found.first.download, found.second.download]
  dated =
    strands.by_dates(all).map(strand => Strand { ..strand, goes_first: pair.has(strand.download) })
  _ = weave(dated.filter(strand => strand.goes_first), proof_only(all)) catch _ { return none }
  entries = weave(dated, proof_only(all)) catch _ { return none }

  // Two rows that start from the same balance may be two versions of one.
  if Set.of(entries.map(entry => entry.link.key.opening())).size == entries.size {
    entries
  } else {
    none
  }
}

// A row is never repeated to close a gap, nor put further out of date order than the limit.
fn improves_on(new: [Entry], known: [Entry], download_count: Int) -> Bool {
  (more_rows, more_gaps) = (new.size - known.size, gaps_in(new) - gaps_in(known))
  more_rows <= 0
    and more_gaps <= 0
    and more_rows + more_gaps < 0
    and count_past_limit(new, download_count) <= count_past_limit(known, download_count)
}

// Joins that are each within the limit on backdating may add up to more. Rows that fill a break are
// left out, since their limit is counted within that break.
fn count_past_limit(entries: [Entry], download_count: Int) -> Int {
  var is_filler = List.filled(entries.size, false), latest = List<Int?>.filled(download_count, none)
  for at, entry in entries {
    for place in entry.places {
      if latest[place.download] is some(before)
          and not entry.link.key.follows(entries[before].link.key) {
        for between in before + 1..at { is_filler[between] = true }
      }

      latest[place.download] = at
    }
  }

  var count = 0, ahead = all_time.first
  for at, entry in entries {
    if is_filler[at] { continue }
    if not can_be_posted_after(entry.link.key.date, ahead) { count += 1 }
    ahead = max(ahead, entry.link.key.date)
  }

  count
}

fn weave_by_balances(all: [Download]) -> List<Entry>? {
  claim if succeeds and result is some(entries) { is_complete(entries, all) }

  as_listed =
    (weave_settled(all, :as_listed) catch _ { none }) else return weave_settled(all, :by_breaks)
  by_breaks = (weave_settled(all, :by_breaks) catch _ { none }) else return as_listed
  if improves_on(as_listed, by_breaks, all.size) { as_listed } else { by_breaks }
}

fn weave_settled(all: [Download], settling: Settling) -> List<Entry>? {
  claim if succeeds and result is some(entries) { is_complete(entries, all) }

  weave(try strands.by_balances(all, settling), proof_only(all))
}

// Longer periods also make room to lay contradictory downloads side by side, with a gap between. So
// where two disagree by their dates, that's only settled if the history joins the rows in question.
fn refuse_unsettled(entries: [Entry], all: [Download]) {
  if gaps_in(entries) == 0 { return }

  (stretches, dated) = (Stretches(entries.map(entry => entry.places), all), strands.by_dates(all))
  dates = dated.map(strand => Reach.around(strand.links, days: 0))
  for a in 0..all.size {
    for b in 0..a {
      if dates[a].last < dates[b].first or dates[b].last < dates[a].first { continue }
      if stretches.hold_together(a, b) { continue }

      _ = weave([dated[b], dated[a]], proof_only(all)) catch found {
        if stretches.have_gap_between(found.first, found.second) { fail found }
      }
    }
  }
}
