// Gets downloads ready to be woven, either by their dates or by their balances.
part proofs/strands

import time { Date }
import ./alignment { Link }
import ./backdating
import ./blocks { Blocks }
import ./breaks { Fillers }
import ./date_ranges { DateRange, all_time }
import ./downloads { Download, Place, are_turned }
import ./provenance { is_reading, is_reading_of }
import ./signs { Neighbors }

// A download, with any rows that fill its breaks. `origins` has the place of each link's row, and
// `leeway` is for alignment. Only a reversible page has `backward`.
//
// `reach` has the dates of the rows that it may be woven among. On a busy account with backdated
// rows, one block can last for years, and it would be slow to go through all of it for each
// download.
pub data Strand {
  download: Int,
  links: List<Link>,
  origins: List<Origin>,
  backward: List<Link>?,
  leeway: Int = 0,
  reach: DateRange = all_time,
}

// A row that isn't the strand's own is a filler.
pub data Origin { place: Place, is_own: Bool }

// Whichever way the strand is woven in, its own rows are exactly those of its download.
pub spec fn Strand.is_true_to(self, all: [Download]) -> Bool {
  are_true_to(@links, @origins, @download, all)
    and if @backward is some(links) { are_true_to(links, @origins.reversed(), @download, all) }
}

pub spec fn are_true_to(links: [Link], origins: [Origin], index: Int, all: [Download]) -> Bool {
  is_reading(own_places(origins), index, all) and are_keyed(links, origins, index, all)
}

pub spec fn are_keyed(links: [Link], origins: [Origin], index: Int, all: [Download]) -> Bool {
  links.size == origins.size and every at, origin in origins {
    if origin.is_own {
      origin.place.download == index and origin.place.row_in(all)?.key() == links[at].key
    }
  }
}

pub spec fn own_places(origins: [Origin]) -> [Place] {
  origins.filter(origin => origin.is_own).map(origin => origin.place)
}

pub spec fn are_strands_of(strands: [Strand], all: [Download]) -> Bool {
  strands.size == all.size
    and every index, strand in strands { strand.download == index and strand.is_true_to(all) }
}

// Trusts the dates, except where the downloads themselves show that they step back.
pub fn by_dates(all: [Download]) -> List<Strand> {
  claim are_strands_of(result, all)

  (calendar, neighbors) = (Blocks.of(all), Neighbors.of(all))
  List.filled_by(all.size, index => Strand(index, all, calendar, neighbors))
}

// How to choose among a download's orders.
pub type Turning = by_breaks | as_listed

// Fills the downloads' breaks, and lets any row be backdated within the limit. Returns none if that
// can do no better than `by_dates`.
pub fn by_balances(given: [Download], turning: Turning) -> List<Strand>? {
  claim if result is some(strands) { are_strands_of(strands, given) }

  // Every row would be a break, to be searched for at length and filled only by chance.
  if given.any(download => download.has_wrong_signs()) { return none }

  reordered = match turning {
    :by_breaks => breaks.turned_to_be_filled(given)
    :as_listed => some(try downloads.as_listed(given))
  }

  all = if reordered is some(turned) { turned[..] } else { given }
  fillers = breaks.fillers(all)
  calendar = Blocks.of(all, fillers, backdating.max_days)
  if calendar.are_single_days()
      and fillers.all(found => found.is_empty())
      and all.all(download => download.rows.size > 1) {
    return none
  }

  List.filled_by(all.size, index => {
    strand = Strand(index, all, calendar).filled(fillers[index], all, calendar)
    if reordered is none { strand } else { strand.as_given(all, given) }
  })
}

fn Strand.as_given(self, turned: [Download], given: [Download]) -> Strand {
  proved require are_turned(turned, given) and @is_true_to(turned)
  claim result.download == @download and result.is_true_to(given)

  origins =
    @origins.map(origin => Origin { ..origin, place: place_as_given(origin.place, turned, given) })
  proof same_rows_stay_true(@links, @origins, origins, @download, turned, given)
  proof if @backward is some(links) {
    same_rows_stay_true(links, @origins.reversed(), origins.reversed(), @download, turned, given)
  }

  Strand { ..self, origins }
}

fn place_as_given(place: Place, turned: [Download], given: [Download]) -> Place {
  claim result.download == place.download and result.row_in(given) == place.row_in(turned)

  (row, own) = (turned[place.download].rows[place.row], given[place.download].rows)
  if own[place.row] == row { return place }
  Place { ..place, row: own.find(row) else panic("turning a download keeps its rows") }
}

fn Strand.new(
  index: Int,
  all: [Download],
  calendar: Blocks,
  neighbors: Neighbors = Neighbors.unknown(),
) -> Strand {
  claim result.download == index and result.is_true_to(all)

  download = all[index]
  links = alignment.links_of(download.rows, calendar, neighbors)
  Strand {
    download: index,
    links,
    origins: List.filled_by(download.rows.size, row => Origin {
      place: Place { download: index, row },
      is_own: true,
    }),
    backward: if download.alternatives.is_reversible
        and links.all(link => link.block == links[0].block) {
      alignment.links_of(download.rows.reversed(), calendar, neighbors)
    } else {
      none
    },
  }
}

fn Strand.filled(self, fillers: Fillers, all: [Download], calendar: Blocks) -> Strand {
  proved require @is_true_to(all)
  claim result.download == @download and result.is_true_to(all)

  var links = List<Link>(), origins = List<Origin>()
  for row, link in @links {
    invariant own_places(origins) == own_places(@origins[..row])
    invariant are_keyed(links, origins, @download, all)
    invariant links.size >= row and if links.size == row { origins == @origins[..row] }

    // A loop that may be hidden here could belong elsewhere too, so it's only given room.
    if link.tie is :loose and fillers.get(row) is some(places) {
      for place in places {
        invariant own_places(origins) == own_places(@origins[..row])
        invariant are_keyed(links, origins, @download, all)
        invariant links.size >= row and if links.size == row { origins == @origins[..row] }

        key = place.key_in(all)
        links.push(Link { key, block: calendar.start_of(key.date), tie: :by_balance })
        origins.push(Origin { place, is_own: false })
      }
    }

    links.push(if fillers.has(row) { Link { ..link, tie: :by_balance } } else { link })
    origins.push(@origins[row])
  }

  // A filled break fixes the direction. One row has none, and mustn't wait with the reversible
  // downloads if it's all that joins two pages.
  is_reversible = links.size == @links.size and links.size > 1
  Strand {
    download: @download,
    links,
    origins,
    backward: if is_reversible { @backward } else { none },
    leeway: backdating.max_days,
    reach: DateRange.of(links.map(link => link.key.date)).widened(backdating.max_days),
  }
}

pub fn Strand.first_block(self) -> Date { @links[0].block }
pub fn Strand.last_block(self) -> Date { @links[@links.size - 1].block }

// A page is a download that lies within one block, such as part of a busy day.
pub fn Strand.is_page(self) -> Bool { @first_block() == @last_block() }
