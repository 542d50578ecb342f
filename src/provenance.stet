// Terms for claims about where a history's rows came from.
import time { Date }
import ./downloads { Download, Place }
import ./rows { Key, Row }

// `sources` has the places where each row of a history was seen. Every row was seen somewhere, and
// every download is there in full.
pub spec fn are_sources(sources: [List<Place>], all: [Download]) -> Bool {
  (every places in sources {
    places.size > 0 and places[0].row_in(all) is some(row) and show_one_row(places, row.key(), all)
  }) and every index in 0..all.size { is_reading(places_from(sources, index), index, all) }
}

// The rows at these places have the same date, amount and balance, and no two are of one download.
pub spec fn show_one_row(places: [Place], key: Key, all: [Download]) -> Bool {
  every at, place in places {
    place.row_in(all)?.key() == key
      and every other in 0..at { places[other].download != place.download }
  }
}

pub spec fn places_from(sources: [List<Place>], index: Int) -> [Place] {
  sources.flat_map(places => places.filter(place => place.download == index))
}

// These places hold all of a download's rows and no others, in an order in which it can be read.
pub spec fn is_reading(places: [Place], index: Int, all: [Download]) -> Bool {
  download = all.get(index) else return false
  is_reading_of(places, download.rows, download.alternatives.is_reversible, all)
    or any order in download.alternatives.orders {
      is_reading_of(places, order, download.alternatives.is_reversible, all)
    }
}

pub spec fn is_reading_of(
  places: [Place],
  order: [Row],
  is_reversible: Bool,
  all: [Download],
) -> Bool {
  hold(places, order, all) or (is_reversible and hold(places, order.reversed(), all))
}

pub spec fn hold(places: [Place], order: [Row], all: [Download]) -> Bool {
  places.size == order.size and every at, place in places { place.row_in(all) == order[at] }
}

// The key of each row of the history.
pub spec fn keys_of(sources: [List<Place>], all: [Download]) -> [Key] {
  unseen = Key { date: Date { year: 0, month: 1, day: 1 }, amount: 0, balance: 0 }
  sources.map(places => places.first()?.row_in(all)?.key() else unseen)
}

// A date, amount and balance only come up again if something shows that it's a second row: one
// download has both, or the balance comes back with no gap, or each copy follows from another row.
pub spec fn are_repeats_real(keys: [Key], sources: [List<Place>]) -> Bool {
  every at in 0..keys.size { is_repeat_real(keys, sources, at) }
}

pub spec fn is_repeat_real(keys: [Key], sources: [List<Place>], at: Int) -> Bool {
  (every earlier in 0..at { keys.get(earlier) != keys.get(at) })
    or any earlier in 0..at { are_two_rows(keys, sources, earlier, at) }
}

pub spec fn are_two_rows(keys: [Key], sources: [List<Place>], earlier: Int, at: Int) -> Bool {
  0 <= earlier < at < keys.size == sources.size
    and keys[earlier] == keys[at]
    and ((any place in sources[earlier] { is_seen_in(sources[at], place.download) })
      or (every between in earlier + 1..at + 1 { is_joined(keys, between) })
      or (is_joined(keys, earlier) and is_joined(keys, at)))
}

pub spec fn is_joined(keys: [Key], at: Int) -> Bool {
  0 < at < keys.size and keys[at].balance == keys[at - 1].balance + keys[at].amount
}

pub spec fn is_seen_in(places: [Place], index: Int) -> Bool {
  any place in places { place.download == index }
}

// There's no gap before a row that adds up from the previous row of a download that has it.
pub spec fn are_runs_whole(keys: [Key], sources: [List<Place>]) -> Bool {
  every at, places in sources {
    every place in places { keeps_run(keys, sources, at, place.download) }
  }
}

pub spec fn keeps_run(keys: [Key], sources: [List<Place>], at: Int, index: Int) -> Bool {
  previous = last_seen(sources, at, index) else return true
  (some(before), some(key)) = (keys.get(previous), keys.get(at)) else return false
  is_joined(keys, at) or key.balance != before.balance + key.amount
}

// The last of the first `size` rows that was seen in this download.
pub spec fn last_seen(sources: [List<Place>], size: Int, index: Int) -> Int? {
  claim if result is some(at) { 0 <= at < size <= sources.size }

  places = try sources.get(size - 1)
  if is_seen_in(places, index) { size - 1 } else { last_seen(sources, size - 1, index) }
}
