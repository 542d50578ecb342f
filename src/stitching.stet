// Weaves downloads into one sequence, one download at a time.
import ./alignment { Link, Step }
import ./downloads { Download }

// The index of a download, and of a row in it.
pub data Place { download: Int, row: Int }

// No history can hold both of these rows' downloads.
pub data Disagreement { first: Place, second: Place }

// A row of the history so far, and each place where it was seen.
data Entry { link: Link, places: List<Place> }

// Returns the places where each row of the history was seen, oldest row first.
pub fn stitch(all: [Download]) -> List<List<Place>> {
  var entries = List<Entry>()
  for index in stitching_order(all) { add(edit entries, index, all[index]) }
  entries.map(entry => entry.places)
}

// Downloads that see more of a day go first. Two partial views of a day whose balance loops could
// otherwise be overlapped too far, and leave no room for the whole day.
fn stitching_order(all: [Download]) -> List<Int> {
  List.filled_by(all.size, index => index).sorted_by(index => {
    start = all[index].first_date()
    (start == all[index].last_date(), start, -all[index].rows.count(row => row.date == start))
  })
}

fn add(edit entries: List<Entry>, index: Int, download: Download) {
  // Only the download's own days can change. A row on each side shows which balances it has to
  // meet.
  start = max(entries.partition_point(entry => entry.link.key.date < download.first_date()) - 1, 0)
  end = min(
    entries.partition_point(entry => entry.link.key.date <= download.last_date()) + 1,
    entries.size,
  )
  window = entries[start..end]

  links = alignment.links_of(download.rows)
  aligned = alignment.align(window.map(entry => entry.link), links) catch clash {
    fail Disagreement {
      first: window[clash.left].places[0],
      second: Place { download: index, row: clash.right },
    }
  }

  added = List.filled_by(links.size, row => Entry {
    link: links[row],
    places: [Place { download: index, row }],
  })

  entries.replace_range(start, end, woven(window, added, aligned.steps))
}

fn woven(left: [Entry], right: [Entry], steps: [Step]) -> List<Entry> {
  var entries = List<Entry>(), left_at = 0, right_at = 0
  for step in steps {
    entries.push(match step {
      :left => left[left_at]
      :right => right[right_at]
      :both => joined(left[left_at], right[right_at])
    })

    left_at += step.left_rows()
    right_at += step.right_rows()
  }

  entries
}

fn joined(a: Entry, b: Entry) -> Entry {
  Entry {
    link: Link { key: a.link.key, is_tied: a.link.is_tied or b.link.is_tied },
    places: a.places + b.places,
  }
}
