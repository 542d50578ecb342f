// Gets downloads ready to be woven, either by their dates or by their balances.
import time { Date }
import ./alignment { Link }
import ./backdating
import ./breaks { Fillers }
import ./downloads { Download, Place }
import ./periods { Periods }

// A download, with any rows that fill its breaks. `origins` has the place of each link's row, and
// `leeway` is for alignment. Only a reversible page has `backward`.
pub data Strand {
  download: Int,
  links: List<Link>,
  origins: List<Place>,
  backward: List<Link>?,
  leeway: Int = 0,
  reach: Reach = all_time,
}

// The dates of the rows that a download may be woven among. On a busy account with backdated rows,
// one period can last for years, and it would be slow to go through all of it for each download.
pub data Reach { first: Date, last: Date }

pub const all_time = Reach {
  first: Date { year: 0, month: 1, day: 1 },
  last: Date { year: 9999, month: 12, day: 31 },
}

// Trusts the dates, except where the downloads themselves show that they step back.
pub fn by_dates(all: [Download]) -> List<Strand> {
  calendar = Periods.of(all)
  List.filled_by(all.size, index => Strand(index, all[index], calendar))
}

// Fills the downloads' breaks, and lets any row be backdated within the limit. Returns none if that
// can do no better than `by_dates`.
pub fn by_balances(given: [Download]) -> List<Strand>? {
  // Every row would be a break, to be searched for at length and filled only by chance.
  if given.any(download => download.has_wrong_signs()) { return none }

  settled = breaks.settle_directions(given)
  all = if settled is some(turned) { turned[..] } else { given }
  fillers = breaks.fillers(all)
  calendar = Periods.of(all, fillers, backdating.max_days)
  if calendar.are_single_days()
      and fillers.all(found => found.is_empty())
      and all.all(download => download.rows.size > 1) {
    return none
  }

  List.filled_by(all.size, index => {
    strand = Strand(index, all[index], calendar).filled(fillers[index], all, calendar)
    Strand { ..strand, origins: strand.origins.map(place => place_as_given(place, all, given)) }
  })
}

fn place_as_given(place: Place, turned: [Download], given: [Download]) -> Place {
  (row, own) = (turned[place.download].rows[place.row], given[place.download].rows)
  if own[place.row] == row { return place }
  Place { ..place, row: own.find(row) else panic("turning a download keeps its rows") }
}

fn Strand.new(index: Int, download: Download, calendar: Periods) -> Strand {
  links = alignment.links_of(download.rows, calendar)
  Strand {
    download: index,
    links,
    origins: List.filled_by(download.rows.size, row => Place { download: index, row }),
    backward: if download.is_reversible and links.all(link => link.period == links[0].period) {
      alignment.links_of(download.rows.reversed(), calendar)
    } else {
      none
    },
  }
}

fn Strand.filled(self, fillers: Fillers, all: [Download], calendar: Periods) -> Strand {
  var links = List<Link>(), origins = List<Place>()
  for row, link in @links {
    // A loop that may be hidden here could belong elsewhere too, so it's only given room.
    if link.tie is :loose and fillers.get(row) is some(places) {
      for place in places {
        key = place.key_in(all)
        links.push(Link { key, period: calendar.start_of(key.date), tie: :by_balance })
        origins.push(place)
      }
    }

    links.push(if fillers.has(row) { Link { ..link, tie: :by_balance } } else { link })
    origins.push(@origins[row])
  }

  // A filled break settles the direction. One row has none, and mustn't wait with the reversible
  // downloads if it's all that joins two pages.
  is_reversible = links.size == @links.size and links.size > 1
  Strand {
    download: @download,
    links,
    origins,
    backward: if is_reversible { @backward } else { none },
    leeway: backdating.max_days,
    reach: Reach.around(links, backdating.max_days),
  }
}

pub fn Reach.around(links: [Link], days: Int) -> Reach {
  dates = links.map(link => link.key.date)
  Reach {
    first: dates.min()?.plus_days(-days) else all_time.first,
    last: dates.max()?.plus_days(days) else all_time.last,
  }
}

pub fn Strand.first_period(self) -> Date { @links[0].period }
pub fn Strand.last_period(self) -> Date { @links[@links.size - 1].period }

// A page is a download that lies within one period, such as part of a busy day.
pub fn Strand.is_page(self) -> Bool { @first_period() == @last_period() }

// Downloads that see more of a day go first. Two partial views of a day whose balance loops could
// otherwise be overlapped too far, and leave no room for the whole day. A reversible download goes
// last, when there's most to show which way it runs.
pub fn Strand.turn(self) -> (Bool, Bool, Date, Int) {
  start = @first_period()
  (@is_page(), @backward is not none, start, -@links.partition_point(link => link.period == start))
}
