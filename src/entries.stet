// A history while it's being woven, and the terms for claims about it.
import ./alignment { Link }
import ./downloads { Download, Place }
import ./provenance {
  are_repeats_real, are_runs_whole, are_sources, is_reading, keys_of, places_from, show_one_row,
}
import ./rows { Key }

// A row of the history so far, and each place where it was seen. One that fills a break has no
// places until its own download is woven in. A disagreement names it by its `origin`.
pub data Entry { link: Link, origin: Place, places: List<Place> }

pub fn links_in(entries: [Entry]) -> List<Link> { entries.map(entry => entry.link) }

pub fn gaps_in(entries: [Entry]) -> Int { alignment.count_gaps(links_in(entries)) }

pub fn places_of(entries: [Entry], all: ProofOnly<[Download]>) -> List<List<Place>> {
  proved require is_complete(entries, all)
  claim are_sources(result, all) and are_repeats_real(keys_of(result, all), result)
  claim are_runs_whole(keys_of(result, all), result)

  sources = entries.map(entry => entry.places)
  prove sources == sources_in(entries) and keys_of(sources, all) == keys_in(entries)
  prove every index in 0..all.size { places_from(sources, index) == seen_in(entries, index) } by {
    flat_map_same(
      sources,
      places => places.filter(place => place.download == index),
      entries,
      entry => entry.places.filter(place => place.download == index),
    )
  }

  sources
}

pub spec fn is_complete(entries: [Entry], all: [Download]) -> Bool {
  are_sound(entries, all)
    and are_repeats_real(keys_in(entries), sources_in(entries))
    and are_runs_whole(keys_in(entries), sources_in(entries))
    and (every entry in entries { entry.places.size > 0 })
    and every index in 0..all.size { is_reading(seen_in(entries, index), index, all) }
}

pub spec fn are_sound(entries: [Entry], all: [Download]) -> Bool {
  every entry in entries { show_one_row(entry.places, entry.link.key, all) }
}

// The places of one download's rows, in the order of the history.
pub spec fn seen_in(entries: [Entry], index: Int) -> [Place] {
  entries.flat_map(entry => entry.places.filter(place => place.download == index))
}

pub spec fn keys_in(entries: [Entry]) -> [Key] { entries.map(entry => entry.link.key) }

pub spec fn sources_in(entries: [Entry]) -> [List<Place>] { entries.map(entry => entry.places) }
