// The order in which strands are woven in.
//
// They're sorted by Priority. But dates can't order the pages of one block. So each of those waits
// until it touches the history, and is only placed by a guess if none of them does.
import time { Date }
import ./alignment { Link, count_gaps }
import ./money { Money }
import ./rows { Key }
import ./strands { Strand }

// A strand that's reversible goes last, when there's most to show which way it runs.
data Group { is_page: Bool, is_reversible: Bool, first_block: Date }
Group is Ordered

// The least goes first. The pages of a group are in order of reach. Then downloads that see more of
// their first block go first. Two partial views of a day whose balance loops could otherwise be
// overlapped too far, and leave no room for the whole day.
data Priority { group: Group, start: Date, negated_row_count: Int }
Priority is Ordered

pub fn sort(edit waiting: List<Strand>) {
  claim is_permutation(waiting, old waiting)

  waiting.sort_by(strand => priority_of(strand))
}

fn priority_of(strand: Strand) -> Priority {
  block = strand.first_block()
  Priority {
    group: group_of(strand),
    start: if strand.is_page() { strand.reach.earliest } else { block },
    negated_row_count: -strand.links.partition_point(link => link.block == block),
  }
}

fn group_of(strand: Strand) -> Group {
  Group {
    is_page: strand.is_page(),
    is_reversible: strand.backward is not none,
    first_block: strand.first_block(),
  }
}

// Takes sorted strands of which the first is a page. Returns the pages of its group that could have
// been posted before all the rest.
pub fn pages_due(waiting: [Strand]) -> [Strand] {
  (group, earliest) = (group_of(waiting[0]), waiting[0].reach.earliest)
  pages = waiting[..waiting.partition_point(page => group_of(page) == group)]
  pages[
    ..pages.partition_point(page => time.days_between(earliest, page.reach.earliest) <= page.leeway)
  ]
}

// Returns the index of a page that overlaps `links`, or else of one that meets them end to end.
pub fn first_to_touch(links: [Link], pages: [Strand]) -> Int? {
  pages_near(links, pages).first_where(at => touches(links, pages[at]))
}

// Returns the indexes of the pages that seem to overlap `links`, and then of those that seem to
// meet them end to end. That's quick to tell, but on a busy day it may be chance.
fn pages_near(links: [Link], pages: [Strand]) -> List<Int> {
  keys = Set.of(links.map(link => link.key))
  ends = Set.of(loose_ends(links))
  openings = Set.of(ends.map(key => key.opening()))
  closings = Set.of(ends.map(key => Money(key.balance)))

  var overlapping = List<Int>(), meeting = List<Int>()
  for at, page in pages {
    page_ends = loose_ends(page.links)
    if page_ends.any(key => keys.has(key)) or page.links.any(link => ends.has(link.key)) {
      overlapping.push(at)
    } else if page_ends.any(key => closings.has(key.opening()) or openings.has(key.balance)) {
      meeting.push(at)
    }
  }

  overlapping + meeting
}

// The first and last row of each run of tied rows.
fn loose_ends(links: [Link]) -> List<Key> {
  var ends = List<Key>()
  for at, link in links {
    if link.tie is :loose or at + 1 == links.size or links[at + 1].tie is :loose {
      ends.push(link.key)
    }
  }

  ends
}

// A page that doesn't touch the history brings one more gap than the two have themselves.
fn touches(links: [Link], page: Strand) -> Bool {
  aligned = alignment.align(links, page.links, page.leeway) catch _ { return false }
  aligned.cost.gaps <= count_gaps(links) + count_gaps(page.links)
}
