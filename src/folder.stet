// Reads the profile file and the folder of downloads.
import file_details
import io
import ./downloads { Download, is_way_to_read }
import ./encodings
import ./listings { Listing }
import ./profiles { Mistake, Profile }
import ./reading
import ./rows { Row }
import ./vouching

// `notes` tells of each file and line that was left out.
pub data Contents { downloads: List<Download>, notes: List<Text> }

// The files so far that have rows. `names` and `listings` run side by side.
data Files { names: List<Text> = [], listings: List<Listing> = [], notes: List<Text> = [] }

pub data BadInput { message: Text }

pub fn read(folder: Path, profile_path: Path) -> Contents {
  // A download that can't be read stops the run, and the rows of one that can are all kept.
  claim if succeeds { reading.read never failed and read_text never failed }
  claim if succeeds {
    any downloads_of(_, all) returned made { result.downloads == made and are_all_listed(all) }
  }

  // Every file that a profile is for is read, unless it's hidden or is the profile itself.
  claim if succeeds {
    any profiles.parse(_) returned parsed {
      any io.list_names(_) returned listed { are_read(listed, parsed) }
    }
  }

  known = profiles.parse(read_text(profile_path)) catch Mistake(mistake) {
    fail bad_input("{profile_path}", mistake)
  }

  var files = Files {}
  names = io.list_names(folder)
  for at, name in names {
    invariant are_read(names[..at], known) and are_all_listed(files.listings)

    path: Path = "{folder}/{name}"
    if name.starts_with(".") { continue }

    is_covered = known.any(profile => profile.covers(name))

    // A link may lead out of the folder, or nowhere, so it's only followed if it's to be read.
    can_follow = is_covered or not is_link(path)
    if can_follow and is_profile(folder, name, profile_path) { continue }
    if not is_covered {
      files.notes.push("note: {name} wasn't read, since no profile is for that name")
    } else if is_subfolder(folder, name) {
      files.notes.push("note: {name} wasn't read, since it's a folder")
    } else {
      files.add(name, read_text(path), known)
    }
  }

  if files.listings.is_empty() {
    fail BadInput { message: "{folder} has no download with any rows" }
  }

  Contents { downloads: downloads_of(files.names, files.listings), notes: files.notes }
}

fn downloads_of(names: [Text], all: [Listing]) -> List<Download> {
  // Each download is the rows of its file, in orders in which that file can be read.
  claim if succeeds {
    result.size == all.size and every at, download in result { comes_from(download, all[at], all) }
  }

  claim if succeeds {
    any vouching.turn_vouched(_) returned turned { result == turned }
  }

  var made = List<Download>()
  for at, listing in all {
    invariant made.size == at
      and every done, download in made { comes_from(download, all[done], all) }

    listed = listing.rows(all) catch mistake { fail bad_input(names[at], mistake) }
    made.push(Download(names[at], listed))
  }

  vouching.turn_vouched(made)
}

fn is_profile(folder: Path, name: Str, profile_path: Path) -> Bool {
  io.is_same_file("{folder}/{name}", profile_path)
}

fn is_link(path: Path) -> Bool { file_details.metadata(path, follow: false)?.kind == :link }

fn is_subfolder(folder: Path, name: Str) -> Bool { io.stat("{folder}/{name}")?.kind == :folder }

spec fn are_read(names: [Text], known: [Profile]) -> Bool {
  every name in names {
    name.starts_with(".")
      or not known.any(profile => profile.covers(name))
      or is_profile(_, name, _) returned true
      or is_subfolder(_, name) returned true
      or Files.add(_, name, _, _) returned _
  }
}

// These are just the files that were read and have rows.
spec fn are_all_listed(all: [Listing]) -> Bool {
  (every reading.read(_, _) returned listing { listing.raw_rows.size == 0 or all.has(listing) })
    and every listing in all {
      any reading.read(_, _) returned found { found == listing }
    }
}

spec fn comes_from(download: Download, listing: Listing, all: [Listing]) -> Bool {
  any Listing.rows(_, _) returned listed {
    listing.gives(listed, all) and is_made_of(download, listed)
  }
}

spec fn is_made_of(download: Download, listed: [Row]) -> Bool {
  is_permutation(download.rows, listed)
    and (every order in [download.rows] + download.alternatives.orders {
      is_way_to_read(order, listed)
    })
    and if download.alternatives.if_vouched is some(order) { is_way_to_read(order, listed) }
}

fn Files.add(edit self, name: Str, text: Str, known: [Profile]) {
  claim if succeeds { reading.read(text, _) returned _ }

  candidates = known.filter(profile => profile.covers(name))
  listing = reading.read(text, candidates, known) catch mistake { fail bad_input(name, mistake) }
  if not listing.skipped_lines.is_empty() {
    lines = listing.skipped_lines.map(line => "{line}").join(", ")
    @notes.push(
      "note: {name}: skipped {if listing.skipped_lines.size == 1 { "line" } else { "lines" }} {lines}"
    )
  }

  if listing.raw_rows.is_empty() {
    @notes.push("note: {name} has no rows")
  } else {
    @names.push(name)
    @listings.push(listing)
  }
}

fn read_text(path: Path) -> Text {
  encodings.decode(io.read(path)) else fail BadInput { message: "{path}: the text is damaged" }
}

fn bad_input(name: Str, mistake: Mistake) -> BadInput {
  place = if mistake.line is some(line) { "{name}:{line}" } else { "{name}" }
  BadInput { message: "{place}: {mistake.message}" }
}
