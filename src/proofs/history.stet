// Lemmas for the claims on a history.
part of history

proof fn reordering_keeps_sources(found: [List<Place>], sources: [List<Place>], all: [Download]) {
  require are_sources(found, all), sources.size == found.size
  require every at, places in found { is_permutation(sources[at], places) }
  claim are_sources(sources, all)

  prove every index in 0..all.size { places_from(sources, index) == places_from(found, index) } by {
    prove every at, places in found {
      sources[at].filter(place => place.download == index)
        == places.filter(place => place.download == index)
    } by {
      permutation_filter(sources[at], places, place => place.download == index)
    }

    flat_map_same(
      sources,
      places => places.filter(place => place.download == index),
      found,
      places => places.filter(place => place.download == index),
    )
  }
}

// How many of the history's first `size` rows have this key and were seen in this download.
spec fn copies(stitched: [Row], sources: [List<Place>], size: Int, index: Int, key: Key) -> Int {
  range_list(0, size)
    .count(at => stitched.get(at)?.key() == key and is_seen_in(sources.get(at) else [], index))
}

spec fn count_at(places: [Place], key: Key, all: [Download]) -> Int {
  places.count(place => place.row_in(all)?.key() == key)
}

proof fn copies_are_counted(
  stitched: [Row],
  sources: [List<Place>],
  all: [Download],
  index: Int,
  key: Key,
) {
  require is_faithful(stitched, sources, all), 0 <= index < all.size
  claim copies(stitched, sources, stitched.size, index, key) == count_of(key, all[index].rows)
  claim count_of(key, stitched) >= count_of(key, all[index].rows)

  copies_are_places(stitched, sources, all, index, key, stitched.size)
  spec (download, places) = (all[index], places_from(sources, index))
  prove every order in [download.rows] + download.alternatives.orders {
    if is_reading_of(places, order, download.alternatives.is_reversible, all) {
      count_at(places, key, all) == count_of(key, download.rows)
    }
  } by {
    prove is_permutation(order, download.rows)
    if hold(places, order, all) {
      places_are_rows(places, order, key, all)
    } else {
      places_are_rows(places, order.reversed(), key, all)
    }
  }
}

proof fn places_are_rows(places: [Place], order: [Row], key: Key, all: [Download]) {
  require hold(places, order, all)
  claim count_at(places, key, all) == count_of(key, order)
}

proof fn copies_are_places(
  stitched: [Row],
  sources: [List<Place>],
  all: [Download],
  index: Int,
  key: Key,
  size: Int,
) {
  require is_faithful(stitched, sources, all), 0 <= size <= stitched.size
  claim copies(stitched, sources, size, index, key)
    == count_at(places_from(sources[..size], index), key, all)
  claim copies(stitched, sources, size, index, key) <= count_of(key, stitched[..size])

  if size > 0 {
    copies_are_places(stitched, sources, all, index, key, size - 1)
    one_more_is_seen(stitched, sources, all, size - 1, index)
  }
}

proof fn reordering_keeps_repeats(all: [Key], found: [List<Place>], sources: [List<Place>]) {
  require are_repeats_real(all, found), sources.size == found.size
  require every at, places in found { is_permutation(sources[at], places) }
  claim are_repeats_real(all, sources)
}

// Where this row is in the ledger, or -1.
spec fn rank(row: Row, ledger: [Row]) -> Int {
  claim -1 <= result < ledger.size and (result >= 0) == (count_of(row.key(), ledger) > 0)
  claim if result >= 0 { ledger[result].key() == row.key() }

  ledger.find_where(posted => posted.key() == row.key()) else -1
}

spec fn are_in(stitched: [Row], ledger: [Row]) -> Bool {
  every row in stitched { rank(row, ledger) >= 0 }
}

// With no gap, the history only moves forward in the ledger.
proof fn ranks_rise(stitched: [Row], ledger: [Row], from: Int, to: Int) {
  require never_comes_back(ledger), are_in(stitched, ledger), 0 <= from < to < stitched.size
  require every at in from + 1..to + 1 { is_joined(keys(stitched), at) }
  claim rank(stitched[to], ledger) - rank(stitched[from], ledger) >= to - from

  prove is_joined(keys(stitched), to)

  if from + 1 < to { ranks_rise(stitched, ledger, from, to - 1) }
}

// The first repeat can't be real. No download has a row twice, a run with no gap never comes back,
// and two copies that each follow from a row would make that row an earlier repeat.
proof fn none_is_repeated(
  stitched: [Row],
  sources: [List<Place>],
  all: [Download],
  ledger: [Row],
  size: Int,
) {
  require is_faithful(stitched, sources, all), are_repeats_real(keys(stitched), sources)
  require never_comes_back(ledger), are_drawn_from(all, ledger), are_in(stitched, ledger)
  require 0 <= size <= stitched.size
  claim are_distinct(stitched[..size])

  if size > 0 {
    none_is_repeated(stitched, sources, all, ledger, size - 1)
    spec at = size - 1
    prove every earlier in 0..at { not are_two_rows(keys(stitched), sources, earlier, at) } by {
      if stitched[earlier].key() == stitched[at].key() {
        prove every place in sources[earlier] { not is_seen_in(sources[at], place.download) } by {
          is_seen_once(stitched, sources, all, ledger, earlier, at, place)
        }

        if every between in earlier + 1..at + 1 { is_joined(keys(stitched), between) } {
          ranks_rise(stitched, ledger, earlier, at)
        }
      }
    }
  }
}

proof fn is_seen_once(
  stitched: [Row],
  sources: [List<Place>],
  all: [Download],
  ledger: [Row],
  earlier: Int,
  at: Int,
  place: Place,
) {
  require is_faithful(stitched, sources, all), are_drawn_from(all, ledger)
  require 0 <= earlier < at < stitched.size, stitched[earlier].key() == stitched[at].key()
  require sources[earlier].has(place)
  claim not is_seen_in(sources[at], place.download)

  spec (key, index) = (stitched[at].key(), place.download)
  prove place.row_in(all)?.key() == key
  copies_are_counted(stitched, sources, all, index, key)
  if is_seen_in(sources[at], index) {
    prove copies(stitched, sources, earlier + 1, index, key) >= 1
    prove copies(stitched, sources, at, index, key) >= 1
    prove copies(stitched, sources, stitched.size, index, key) >= 2
  }
}

proof fn is_the_ledger(stitched: [Row], ledger: [Row]) {
  require never_comes_back(ledger), is_continuous(ledger), is_continuous(stitched)
  require are_in(stitched, ledger), every row in ledger { count_of(row.key(), stitched) > 0 }
  claim keys(stitched) == keys(ledger)

  if stitched.size > 0 {
    spec start = rank(stitched[0], ledger)
    prove every at, row in stitched { rank(row, ledger) == start + at }

    spec (first, last) = (rank(ledger[0], stitched), rank(ledger[ledger.size - 1], stitched))
    prove rank(stitched[first], ledger) == 0
    prove rank(stitched[last], ledger) == ledger.size - 1
    prove rank(stitched[stitched.size - 1], ledger) < ledger.size
    prove start == 0 and stitched.size == ledger.size
    prove every at, row in stitched { row.key() == ledger[at].key() } by {
      prove rank(row, ledger) == at
    }
  }
}

proof fn reordering_keeps_runs(all: [Key], found: [List<Place>], sources: [List<Place>]) {
  require are_runs_whole(all, found), sources.size == found.size
  require every at, places in found { is_permutation(sources[at], places) }
  claim are_runs_whole(all, sources)

  prove every at, places in sources {
    every place in places { keeps_run(all, sources, at, place.download) }
  } by {
    prove found[at].has(place)
  }
}

// Where in the history a download's row is, if that download was read in its own order.
spec fn index_of(sources: [List<Place>], place: Place) -> Int {
  nth_seen(sources, sources.size, place)
}

spec fn nth_seen(sources: [List<Place>], size: Int, place: Place) -> Int {
  if size <= 0 or size > sources.size { return -1 }
  if places_from(sources[..size - 1], place.download).size > place.row {
    nth_seen(sources, size - 1, place)
  } else {
    size - 1
  }
}

proof fn stays_joined(stitched: [Row], sources: [List<Place>], all: [Download], place: Place) {
  require is_faithful(stitched, sources, all), are_runs_whole(keys(stitched), sources)
  require surely_follows(place, all)

  spec at = index_of(sources, place)
  claim is_joined(keys(stitched), at)
    and stitched[at].key() == all[place.download].rows[place.row].key()

  spec (index, places) = (place.download, places_from(sources, place.download))
  prove hold(places, all[index].rows, all)
  nth_is_seen(stitched, sources, all, sources.size, place)
  last_is_seen(stitched, sources, all, at, index)
}

proof fn nth_is_seen(
  stitched: [Row],
  sources: [List<Place>],
  all: [Download],
  size: Int,
  place: Place,
) {
  require is_faithful(stitched, sources, all), 0 <= size <= sources.size

  spec (at, places) = (nth_seen(sources, size, place), places_from(sources[..size], place.download))

  require 0 <= place.row < places.size

  claim 0 <= at < size and is_seen_in(sources[at], place.download)
  claim places_from(sources[..at], place.download).size == place.row
  claim places[place.row].row_in(all)?.key() == stitched[at].key()

  one_more_is_seen(stitched, sources, all, size - 1, place.download)
  if places_from(sources[..size - 1], place.download).size > place.row {
    nth_is_seen(stitched, sources, all, size - 1, place)
  }
}

proof fn last_is_seen(
  stitched: [Row],
  sources: [List<Place>],
  all: [Download],
  size: Int,
  index: Int,
) {
  require is_faithful(stitched, sources, all), 0 <= size <= sources.size
  claim if places_from(sources[..size], index).last() is some(place) {
    last_seen(sources, size, index) is some(at) and place.row_in(all)?.key() == stitched[at].key()
  }

  if size > 0 {
    one_more_is_seen(stitched, sources, all, size - 1, index)
    last_is_seen(stitched, sources, all, size - 1, index)
  }
}

proof fn one_more_is_seen(
  stitched: [Row],
  sources: [List<Place>],
  all: [Download],
  at: Int,
  index: Int,
) {
  require is_faithful(stitched, sources, all), 0 <= at < sources.size

  spec own = sources[at].filter(place => place.download == index)
  claim places_from(sources[..at + 1], index) == places_from(sources[..at], index) + own
  claim own.size == if is_seen_in(sources[at], index) { 1 } else { 0 }
  claim every place in own { place.row_in(all)?.key() == stitched[at].key() }

  prove show_one_row(sources[at], stitched[at].key(), all)
}
