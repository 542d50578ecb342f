// Chooses, for each download, the newer one that replaces its tail, and where that tail starts.
import time { Date }
import ./breaks { Pool }
import ./chains
import ./date_ranges { DateRange, is_latest }
import ./downloads { Download }
import ./joins
import ./partings { Indexed, Parting }
import ./rows { Row, adds_up }

// From where they part, a download gives way to the one whose index is `by`.
pub data Cut { by: Int, parting: Parting }

// Where a newer download parts from an older one's last days, and the most that it could replace.
data Offer { partings: List<Parting>, at_most: Cut }

// The lists run side by side.
type Folder { all: [Download], dates: List<DateRange>, indexed: List<Indexed>, pool: Pool }
  claim @dates.size == @all.size
    and every index, range in @dates { is_latest(range.latest, @all[index].rows) }

// The tail is all in its download's last days, and gives way to a download with a later date.
pub spec fn Cut.is_allowed(self, index: Int, all: [Download], days: Int) -> Bool {
  (some(older), some(newer)) = (all.get(index), all.get(@by)) else return false
  is_newer(newer, older)
    and every at, row in older.rows { at < @parting.older or is_in_last_days(row, older, days) }
}

pub spec fn are_allowed(found: [Cut?], all: [Download], days: Int) -> Bool {
  found.size == all.size and every index in 0..found.size {
    if found[index] is some(cut) { cut.is_allowed(index, all, days) }
  }
}

pub spec fn is_newer(newer: Download, older: Download) -> Bool {
  any late in newer.rows {
    every row in older.rows { row.date < late.date }
  }
}

// The latest date is day 1.
pub spec fn is_in_last_days(row: Row, download: Download, days: Int) -> Bool {
  every other in download.rows { time.days_between(row.date, other.date) + 1 <= days }
}

// The downloads are in order of name.
pub fn find(all: [Download], days: Int) -> List<Cut?> {
  claim are_allowed(result, all, days)

  folder = Folder {
    all,
    dates: all.map(download => DateRange.of_rows(download.rows)),
    indexed: List.filled_by(all.size, index => Indexed(all[index].rows)),
    pool: Pool.without_loops(all),
  }

  List.filled_by(all.size, index => folder.cut_for(index, days))
}

// Weighing an offer takes stitching, so it's only done for one that could beat the best so far.
fn Folder.cut_for(self, index: Int, days: Int) -> Cut? {
  claim if result is some(cut) { cut.is_allowed(index, @all, days) }

  var best: Cut? = none
  for offer in @offers_for(index, days).sorted_by(offer => @rank(offer.at_most)) {
    if best is some(known) and @rank(known) < @rank(offer.at_most) { break }
    cut = @weigh(index, offer) else continue
    if best is some(known) and @rank(known) < @rank(cut) { continue }
    best = cut
  }

  best
}

fn Folder.offers_for(self, index: Int, days: Int) -> List<Offer> {
  claim every offer in result {
    offer.at_most.is_allowed(index, @all, days)
      and every parting in offer.partings { parting.older >= offer.at_most.parting.older }
  }

  (older, latest) = (@indexed[index], @dates[index].latest)
  from = start_of_last_days(@all[index].rows, latest, days)
  posted = if adds_up(@all[index].rows) { none } else { chains.only_order(@all[index].rows) }
  var offers = List<Offer>()
  for by, range in @dates {
    if not (range.earliest <= latest < range.latest) { continue }
    newer = @indexed[by]
    var found = partings.find(older, newer, max(from, partings.agreed_size(older, newer)))
    if posted is some(order) {
      found.retain(parting => is_first_of_tail(parting.older, order))
    }

    earliest = found.last() else continue
    offers.push(Offer { at_most: Cut { by, parting: earliest }, partings: found })
  }

  offers
}

// A file that's sorted by date may list a row below one that it was posted before.
fn is_first_of_tail(start: Int, posted: [Int]) -> Bool {
  posted.first_where(at => at >= start) == start
}

// The cut that replaces most counts, then that of the newest download, then the first by name.
fn Folder.rank(self, cut: Cut) -> (Int, Int, Int) {
  (cut.parting.older, time.days_between(@dates[cut.by].latest, @dates[0].latest), cut.by)
}

// Of several partings, the latest that lets the two line up counts, if it's in the last days.
fn Folder.weigh(self, index: Int, offer: Offer) -> Cut? {
  claim if result is some(cut) {
    cut == offer.at_most or (cut.by == offer.at_most.by and offer.partings.has(cut.parting))
  }

  by = offer.at_most.by
  (older, newer) = (@all[index], @all[by])
  if joins.are_joined(older, newer, @pool) { return none }
  if partings.find(@indexed[index], @indexed[by], 0).size == 1 { return offer.at_most }

  parting = try offer.partings.first_where(parting => joins.line_up(older, parting.older, newer))
  Cut { by, parting }
}

// Returns the index from which every row is dated in the last `days` days.
fn start_of_last_days(all: [Row], latest: Date, days: Int) -> Int {
  before = all.find_last_where(row => time.days_between(row.date, latest) >= days) else return 0
  before + 1
}
