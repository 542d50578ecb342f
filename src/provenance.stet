// Terms for claims about where a history's rows came from.
import ./downloads { Download, Place }
import ./rows { Key, Row }

// `sources` has the places where each row of a history was seen. Every row was seen somewhere, and
// every download is there in full.
pub spec fn are_sources(sources: [List<Place>], all: [Download]) -> Bool {
  (every places in sources {
    places.size > 0 and places[0].row_in(all) is some(row) and show_one_row(places, row.key(), all)
  }) and every index in 0..all.size { is_reading(places_from(sources, index), index, all) }
}

// The rows at these places have the same date, amount and balance, and no two are of one download.
pub spec fn show_one_row(places: [Place], key: Key, all: [Download]) -> Bool {
  every at, place in places {
    place.row_in(all)?.key() == key
      and every other in 0..at { places[other].download != place.download }
  }
}

pub spec fn places_from(sources: [List<Place>], index: Int) -> [Place] {
  sources.flat_map(places => places.filter(place => place.download == index))
}

// These places hold all of a download's rows and no others, in an order in which it can be read.
pub spec fn is_reading(places: [Place], index: Int, all: [Download]) -> Bool {
  download = all.get(index) else return false
  is_reading_of(places, download.rows, download.is_reversible, all)
    or any order in download.other_orders {
      is_reading_of(places, order, download.is_reversible, all)
    }
}

pub spec fn is_reading_of(
  places: [Place],
  order: [Row],
  is_reversible: Bool,
  all: [Download],
) -> Bool {
  hold(places, order, all) or (is_reversible and hold(places, order.reversed(), all))
}

pub spec fn hold(places: [Place], order: [Row], all: [Download]) -> Bool {
  places.size == order.size and every at, place in places { place.row_in(all) == order[at] }
}
