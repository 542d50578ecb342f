// Lemmas for the claims on a history.
part of history

proof fn reordering_keeps_sources(found: [List<Place>], sources: [List<Place>], all: [Download]) {
  require are_sources(found, all), sources.size == found.size
  require every at, places in found { is_permutation(sources[at], places) }
  claim are_sources(sources, all)

  prove every at, places in found {
    if places[0].row_in(all) is some(row) { show_one_row(sources[at], row.key(), all) }
  }

  prove every index in 0..all.size { places_from(sources, index) == places_from(found, index) } by {
    prove every at, places in found {
      sources[at].filter(place => place.download == index)
        == places.filter(place => place.download == index)
    } by {
      permutation_filter(sources[at], places, place => place.download == index)
      prove places.filter(place => place.download == index).size <= 1
    }

    flat_map_same(
      sources,
      places => places.filter(place => place.download == index),
      found,
      places => places.filter(place => place.download == index),
    )
  }
}

spec fn is_seen_in(places: [Place], index: Int) -> Bool {
  any place in places { place.download == index }
}

// How many of the history's first `size` rows have this key and were seen in this download.
spec fn copies(stitched: [Row], sources: [List<Place>], size: Int, index: Int, key: Key) -> Int {
  range_list(0, size)
    .count(at => stitched.get(at)?.key() == key and is_seen_in(sources.get(at) else [], index))
}

spec fn count_at(places: [Place], key: Key, all: [Download]) -> Int {
  places.count(place => place.row_in(all)?.key() == key)
}

proof fn copies_are_counted(
  stitched: [Row],
  sources: [List<Place>],
  all: [Download],
  index: Int,
  key: Key,
) {
  require is_faithful(stitched, sources, all), 0 <= index < all.size
  claim copies(stitched, sources, stitched.size, index, key) == count_of(key, all[index].rows)
  claim count_of(key, stitched) >= count_of(key, all[index].rows)

  copies_are_places(stitched, sources, all, index, key, stitched.size)
  spec (download, places) = (all[index], places_from(sources, index))
  prove every order in [download.rows] + download.other_orders {
    if is_reading_of(places, order, download.is_reversible, all) {
      count_at(places, key, all) == count_of(key, download.rows)
    }
  } by {
    prove is_permutation(order, download.rows)
    if hold(places, order, all) {
      places_are_rows(places, order, key, all)
    } else {
      places_are_rows(places, order.reversed(), key, all)
    }
  }
}

proof fn places_are_rows(places: [Place], order: [Row], key: Key, all: [Download]) {
  require hold(places, order, all)
  claim count_at(places, key, all) == count_of(key, order)
}

proof fn copies_are_places(
  stitched: [Row],
  sources: [List<Place>],
  all: [Download],
  index: Int,
  key: Key,
  size: Int,
) {
  require is_faithful(stitched, sources, all), 0 <= size <= stitched.size
  claim copies(stitched, sources, size, index, key)
    == count_at(places_from(sources[..size], index), key, all)
  claim copies(stitched, sources, size, index, key) <= count_of(key, stitched[..size])

  if size > 0 {
    copies_are_places(stitched, sources, all, index, key, size - 1)
    spec own = sources[size - 1].filter(place => place.download == index)
    prove show_one_row(sources[size - 1], stitched[size - 1].key(), all)
    prove own.size == if is_seen_in(sources[size - 1], index) { 1 } else { 0 }
    prove places_from(sources[..size], index) == places_from(sources[..size - 1], index) + own
    prove count_at(own, key, all) == if stitched[size - 1].key() == key { own.size } else { 0 }
  }
}
