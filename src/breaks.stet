// Finds the rows of other downloads that belong in a download's breaks.
//
// A download holds the rows of certain dates, but its balances run in the order of posting. So
// where a row is backdated, each of two downloads may have a break that the other's rows fill.
//
// Rows that add up to zero, such as a purchase and its refund, leave no break in a download that
// lacks them. Such a loop may be hidden between any two of its rows if it's dated outside them all.
import time { Date }
import ./backdating { can_be_posted_after }
import ./date_ranges { DateRange }
import ./downloads { Download, Place, Rows, are_turned }
import ./money { Money }
import ./rows { Key, Row, adds_up, count_gaps, count_shared }

// The rows that fill a download's breaks, or the loops that it may hide, by the index of the row
// that they go before.
pub type Fillers = Map<Int, List<Place>>

// Every row of every download. `openings` is sorted by balance, and then by date.
// `loops` has each download's hidden loops.
pub type Pool { all: [Download], openings: List<Opening>, loops: List<Fillers> }
data Opening { balance: Money, date: Date, place: Place }

// A way into a break, as far as the row `last`. That has no place if it's the row before the break.
// `strays` counts its rows that are out of date order.
data Trail {
  last: Key,
  latest_date: Date,
  place: Place? = none,
  previous: Place? = none,
  strays: Int = 0,
  size: Int = 0,
}

// Returns each download's fillers.
pub fn fillers(all: [Download]) -> List<Fillers> {
  if all.all(
    download => adds_up(download.rows) and download.rows.map(row => row.date).is_sorted()
  ) {
    return all.map(_ => Map())
  }

  pool = Pool(all)
  List.filled_by(all.size, index => {
    var found = pool.fillers(all[index].rows)
    for at, places in pool.loops[index] { found[at] = places }
    found
  })
}

// With few rows side by side, a download may show its direction only by which way its breaks can
// be filled. This returns the downloads, each in the order that leaves the fewest breaks open, or
// none if no download has another order.
pub fn turned_to_be_filled(all: [Download]) -> List<Download>? {
  claim if result is some(turned) { are_turned(turned, all) }

  if all.all(download => download.alternatives.orders.is_empty()) { return none }

  pool = Pool(all)
  all.map(
    download => Download.in_order(
      download.name,
      pool.order_to_fill(download),
      download.alternatives.is_reversible,
    )
  )
}

// A download may add up against its dates by chance, if the balance comes back around a missing
// row. So date order wins if its breaks can all be filled.
fn Pool.order_to_fill(self, download: Download) -> Rows {
  claim result == download.rows or download.alternatives.orders.has(result)

  if download.alternatives.orders.is_empty() { return download.rows }

  var best = download.rows, fewest = count_gaps(best) - @fillers(best).size
  for order in download.alternatives.orders {
    filled = @fillers(order).size
    left_open = count_gaps(order) - filled
    is_better = left_open < fewest or (left_open == 0 and adds_up(best))
    if filled > 0 and is_better { (best, fewest) = (order, left_open) }
  }

  best
}

fn Pool.new(all: [Download]) -> Pool {
  var pool = Pool.without_loops(all)
  pool.loops = all.map(download => pool.loops_hidden_in(download.rows))
  pool
}

// Looking for hidden loops is slow where the balance keeps coming back.
pub fn Pool.without_loops(all: [Download]) -> Pool {
  var openings = List<Opening>()
  for index, download in all {
    for at, row in download.rows {
      place = Place { download: index, row: at }
      openings.push(Opening { balance: row.key().opening(), date: row.date, place })
    }
  }

  openings.sort_by(opening => (opening.balance, opening.date))
  Pool { all, openings, loops: all.map(_ => Map()) }
}

fn Pool.loops_hidden_in(self, own: Rows) -> Fillers {
  dates = DateRange.of_rows(own)
  var found: Fillers = Map()
  for at in 1..own.size {
    (start, end) = (own[at - 1].key(), own[at].key())
    is_near_an_end =
      can_be_posted_after(dates.earliest, start.date) or can_be_posted_after(end.date, dates.latest)
    if not is_near_an_end or not end.follows(start) { continue }
    found[at] = @fill(start, end, key => not dates.has(key.date)) else continue
  }

  found
}

fn Pool.fillers(self, own: [Row]) -> Fillers {
  var found: Fillers = Map()
  if adds_up(own) { return found }

  var taken = Set.of(own.map(row => row.key()))
  for at in 1..own.size {
    if own[at].follows(own[at - 1]) { continue }
    places = @fill(own[at - 1].key(), own[at].key(), key => not taken.has(key)) else continue
    taken.extend(places.map(place => place.key_in(@all)))
    found[at] = places
  }

  found
}

// Returns the downloads whose rows lead from `start` to the first of `after`, each as far as it's
// needed. The last goes on for as long as it agrees with `after`.
pub fn Pool.bridge(self, start: Key, after: Rows) -> List<Download>? {
  places = try @fill(start, after[0].key(), _ => true, can_part: true)
  var sizes = Map.of(places, place => (place.download, place.row + 1))
  last = places[places.size - 1]
  sizes[last.download] += count_shared(@all[last.download].rows[last.row + 1..], after)
  sizes.map((index, size) => Download.in_order(@all[index].name, @all[index].rows[..size]))
}

// Looks for rows that lead from `start` to `end`, and tries those closest to date order first.
// With `can_part`, the last one's own download may go on with another row than `end`.
fn Pool.fill(
  self,
  start: Key,
  end: Key,
  can_use: fn(Key) -> Bool,
  can_part: Bool = false,
) -> List<Place>? {
  if not can_be_posted_after(end.date, start.date) { return none }

  var previous_places = Map<Place, Place?>(), queue = Heap<Trail>()
  var best_queued = Map<Place, (Int, Int)>()
  queue.push(Trail { last: start, latest_date: start.date }, (a, b) => @is_better(a, b))
  while queue.pop((a, b) => @is_better(a, b)) is some(trail) {
    if trail.place is some(place) {
      if previous_places.has(place) { continue }
      previous_places[place] = trail.previous
      if end.follows(trail.last)
          and (can_part or (@tied_after(place)?.key_in(@all) else end) == end) {
        return places_to(place, previous_places)
      }
    }

    for next in @successors(trail, end) {
      key = next.key_in(@all)
      longer = trail.extended(next, key, end)

      // If the balance keeps coming back, each of many trails leads to each of many rows.
      if best_queued.get(next) is some(best) and best <= (longer.strays, longer.size) { continue }
      if can_use(key)
          and can_be_posted_after(key.date, trail.latest_date)
          and can_be_posted_after(end.date, key.date) {
        best_queued[next] = (longer.strays, longer.size)
        queue.push(longer, (a, b) => @is_better(a, b))
      }
    }
  }

  none
}

// Rows that a download shows side by side stay so. Otherwise any balance that comes up twice could
// draw a row away from where it belongs.
fn Pool.successors(self, trail: Trail, end: Key) -> List<Place> {
  if trail.place is some(place) and @tied_after(place) is some(next) { return [next] }

  @starting_from(trail.last.balance, trail.latest_date, end.date)
    .map(opening => opening.place)
    .filter(place => (@tied_before(place)?.key_in(@all) else trail.last) == trail.last)
}

// Returns the rows that start from this balance, and could be posted between rows of these dates.
fn Pool.starting_from(self, balance: Money, after: Date, before: Date) -> [Opening] {
  start = @openings.partition_point(opening => {
    opening.balance < balance
      or (opening.balance == balance and not can_be_posted_after(opening.date, after))
  })

  size = @openings[start..].partition_point(opening => {
    opening.balance == balance and can_be_posted_after(before, opening.date)
  })

  @openings[start..start + size]
}

// Whether this row's download shows that nothing comes between it and the one before.
fn Pool.is_tied(self, place: Place) -> Bool {
  own = @all[place.download].rows
  0 < place.row < own.size
    and own[place.row].follows(own[place.row - 1])
    and not @loops[place.download].has(place.row)
}

fn Pool.tied_before(self, place: Place) -> Place? {
  if @is_tied(place) { Place { ..place, row: place.row - 1 } } else { none }
}

fn Pool.tied_after(self, place: Place) -> Place? {
  next = Place { ..place, row: place.row + 1 }
  if @is_tied(next) { next } else { none }
}

fn Trail.extended(self, place: Place, key: Key, end: Key) -> Trail {
  Trail {
    last: key,
    latest_date: max(@latest_date, key.date),
    place,
    previous: @place,
    strays: @strays + if @last.date <= key.date <= end.date { 0 } else { 1 },
    size: @size + 1,
  }
}

// Among equals, earlier rows go first, since the later ones may be needed for a later break.
fn Pool.is_better(self, a: Trail, b: Trail) -> Bool {
  (some(first), some(second)) = (a.place, b.place) else return a.place is none
  (a.strays, a.size, @all[first.download].first_date(), first.row)
    < (b.strays, b.size, @all[second.download].first_date(), second.row)
}

fn places_to(end: Place, previous_places: Map<Place, Place?>) -> List<Place> {
  var places = List<Place>(), at: Place? = end
  while at is some(place) {
    places.push(place)
    at = previous_places.get(place) else panic("each place on the way was visited")
  }

  places.reverse()
  places
}
