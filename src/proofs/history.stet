// Lemmas for the claims on a history.
part of history

proof fn reordering_keeps_sources(found: [List<Place>], sources: [List<Place>], all: [Download]) {
  require are_sources(found, all), sources.size == found.size
  require every at, places in found { is_permutation(sources[at], places) }
  claim are_sources(sources, all)

  prove every at, places in found {
    if places[0].row_in(all) is some(row) { show_one_row(sources[at], row.key(), all) }
  }

  prove every index in 0..all.size { places_from(sources, index) == places_from(found, index) } by {
    prove every at, places in found {
      sources[at].filter(place => place.download == index)
        == places.filter(place => place.download == index)
    } by {
      permutation_filter(sources[at], places, place => place.download == index)
      prove places.filter(place => place.download == index).size <= 1
    }

    flat_map_same(
      sources,
      places => places.filter(place => place.download == index),
      found,
      places => places.filter(place => place.download == index),
    )
  }
}
