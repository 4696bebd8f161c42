// Tells from their names which files have a later version, usable or not.
import ./copies
import ./cover_list { Expected }
import ./fit
import ./labels { LabelReader, LaterVersion }
import ./received { Identity, Received, Unusable }

// The versions of one file share a `name`, which is a path without its mark and its extension.
pub data Version { name: Text, number: Int where it >= unmarked }

// The number of a name that has no mark. Even v0 is later.
const unmarked = -1

// Whether `later` is a later version of `name`, and that file has no other name that's as late.
spec fn supersedes(later: Str, name: Received, files: [Received], numbered: Set<Text>) -> Bool {
  (own, other) = (own_version(name.path, numbered), version_of(later))
  own.name == other.name and own.number < other.number and every link in files {
    if link.identity() == name.identity() and version_of(link.path).name == other.name {
      version_of(link.path).number < other.number
    }
  }
}

// Whether a file has a later version, under any of its names.
pub spec fn is_outdated(file: Received, files: [Received], numbered: Set<Text>) -> Bool {
  any name in files {
    name.identity() == file.identity()
      and any later in files { supersedes(later.path, name, files, numbered) }
  }
}

// Whether a later version of a file, under any of its names, is empty, broken or partly downloaded.
pub spec fn has_unusable_later_version(
  file: Received,
  files: [Received],
  unusable: [Unusable],
  numbered: Set<Text>,
) -> Bool {
  any name in files {
    name.identity() == file.identity() and any failed in unusable {
      failed.intended_path() is some(later) and supersedes(later, name, files, numbered)
    }
  }
}

// Whether no version of it is later, or as late and before it by name.
spec fn is_latest(path: Str, files: [Received]) -> Bool {
  every other in files {
    if version_of(other.path).name == version_of(path).name {
      version_of(other.path).number < version_of(path).number
        or (version_of(other.path).number == version_of(path).number and path <= other.path)
    }
  }
}

// Whether `path` is that of the latest version of a file that's outdated.
pub spec fn replaces(path: Str, file: Received, files: [Received], numbered: Set<Text>) -> Bool {
  is_latest(path, files) and any name in files {
    name.identity() == file.identity() and any later in files {
      later.path == path and supersedes(later.path, name, files, numbered)
    }
  }
}

// Returns the later version of each file that has one, under all of its names. A usable one comes
// first. `numbered` is from numbered_by_mark.
pub fn later_versions(
  files: [Received],
  unusable: [Unusable],
  numbered: Set<Text>,
) -> List<LaterVersion?> {
  claim result.size == files.size

  // Just the outdated files are replaced, each by its latest version.
  claim every at, file in files {
    if is_outdated(file, files, numbered) { result[at] is some(:usable(_)) }
  }

  claim every at, file in files {
    if result[at] is some(:usable(path)) { replaces(path, file, files, numbered) }
  }

  claim every at, file in files {
    if not is_outdated(file, files, numbered) {
      (result[at] is not none) == has_unusable_later_version(file, files, unusable, numbered)
    }
  }

  usable =
    files.map(file => Arrival { path: file.path, intended: file.path, file: file.identity() })
  failed = unusable.filter_map(each => {
    Arrival { path: each.path, intended: try each.intended_path(), file: none }
  })

  // If no usable version is later than a file, then any that's later is unusable.
  among_usable = later_paths(files, usable, numbered)
  among_all = later_paths(files, usable + failed, numbered)
  List.filled_by(files.size, at => match (among_usable[at], among_all[at]) {
    (some(path), _) => some(LaterVersion.usable(path))
    (none, some(path)) => some(LaterVersion.unusable(path))
    (none, none) => none
  })
}

// Something in the folder that stands for a version. A partial download was `intended` to have a
// shorter path than it does, and only what's usable is a `file`.
data Arrival { path: Text, intended: Text, file: Identity? }

// Whether the usable arrivals are just these files.
spec fn has_files(arrivals: [Arrival], files: [Received]) -> Bool {
  (every file in files {
    arrivals.any(each => each.intended == file.path and each.file == file.identity())
  })
    and every each in arrivals {
      each.file is none
        or files.any(file => each.intended == file.path and each.file == file.identity())
    }
}

// Whether `path` is that of the latest of the arrivals that supersede `name`, and the first by name
// in a tie.
spec fn is_latest_after(
  path: Str,
  name: Received,
  files: [Received],
  arrivals: [Arrival],
  numbered: Set<Text>,
) -> Bool {
  any later in arrivals {
    version = version_of(later.intended)
    later.path == path
      and supersedes(later.intended, name, files, numbered)
      and every other in arrivals {
        if version_of(other.intended).name == version.name {
          version_of(other.intended).number < version.number
            or (version_of(other.intended).number == version.number and path <= other.path)
        }
      }
  }
}

// Returns, for each name of a file that has a later version among the `arrivals`, the path of the
// latest one. One of a file's names is enough for that, but it's never later than itself.
fn later_paths(files: [Received], arrivals: [Arrival], numbered: Set<Text>) -> List<Text?> {
  proved require has_files(arrivals, files)
  claim result.size == files.size
  claim every at, file in files {
    every name in files {
      if result[at] is none and name.identity() == file.identity() {
        every later in arrivals { not supersedes(later.intended, name, files, numbered) }
      }
    }
  }

  claim every at, file in files {
    if result[at] is some(path) {
      any name in files {
        name.identity() == file.identity()
          and is_latest_after(path, name, files, arrivals, numbered)
      }
    }
  }

  latest = latest_by_name(arrivals)
  under_every_name(files.map(name => later_path(name, files, arrivals, numbered, latest)), files)
}

// Only its claims look at `files` and `arrivals`.
fn later_path(
  name: Received,
  files: [Received],
  arrivals: [Arrival],
  numbered: Set<Text>,
  by_name: Map<Text, Latest>,
) -> Text? {
  proved require are_latest(by_name, arrivals) and has_files(arrivals, files) and files.has(name)
  claim if result is none {
    every later in arrivals { not supersedes(later.intended, name, files, numbered) }
  }

  claim if result is some(path) { is_latest_after(path, name, files, arrivals, numbered) }

  latest = try by_name.get(own_version(name.path, numbered).name)
  if latest.files.has(name.identity()) { none } else { latest.path }
}

// Several arrivals may tie for the latest version. `path` is the first of them by name, and `files`
// has the usable ones.
data Latest { number: Int, path: Text, files: Set<Identity> = Set() }

spec fn are_latest(by_name: Map<Text, Latest>, arrivals: [Arrival]) -> Bool {
  (every each in arrivals {
    version = version_of(each.intended)
    version.number == unmarked
      or (by_name.get(version.name) is some(latest)
        and (version.number < latest.number
          or (version.number == latest.number
            and latest.path <= each.path
            and (each.file is not some(file) or latest.files.has(file)))))
  })
    and every name, latest in by_name {
      latest.number > unmarked
        and arrivals.any(
          each => each.path == latest.path and has_version(each, name, latest.number)
        )
        and every file in latest.files {
          arrivals.any(each => each.file == file and has_version(each, name, latest.number))
        }
    }
}

spec fn has_version(arrival: Arrival, name: Str, number: Int) -> Bool {
  version_of(arrival.intended).name == name and version_of(arrival.intended).number == number
}

// A path without a mark is later than nothing, so it's left out.
fn latest_by_name(arrivals: [Arrival]) -> Map<Text, Latest> {
  claim are_latest(result, arrivals)

  var found = Map<Text, Latest>()
  for at, each in arrivals {
    invariant are_latest(found, arrivals[..at])

    version = version_of(each.intended)
    if version.number == unmarked { continue }
    own = Latest { number: version.number, path: each.path }
    edit latest = found.get_or_insert(version.name, own)
    if own.number < latest.number { continue }
    if own.number > latest.number { latest = own }
    if each.path < latest.path { latest.path = each.path }
    if each.file is some(file) { latest.files.add(file) }
  }

  found
}

// Gives each name that has no path the one that another name of its file has.
fn under_every_name(by_own_name: [Text?], files: [Received]) -> List<Text?> {
  require by_own_name.size == files.size
  claim result.size == files.size
  claim every at, file in files {
    every other, name in files {
      if name.identity() == file.identity() and by_own_name[other] is not none {
        result[at] is not none
      }
    }
  }

  claim every at, file in files {
    result[at] is none or any other, name in files {
      name.identity() == file.identity() and by_own_name[other] == result[at]
    }
  }

  var by_file = Map<Identity, Text>()
  for at, file in files {
    invariant every done in 0..at {
      by_own_name[done] is none or by_file.has(files[done].identity())
    }

    invariant every identity, path in by_file {
      any done in 0..at {
        files[done].identity() == identity and by_own_name[done] == path
      }
    }

    if by_own_name[at] is some(path) { by_file[file.identity()] = path }
  }

  List.filled_by(files.size, at => by_own_name[at] else by_file.get(files[at].identity()))
}

const digits = ascii_set("0123456789")
const separators = ascii_set(" -_")
const mark_words: List<Text> = ["v", "rev", "version"]

pub fn version_of(path: Str) -> Version {
  stem = copies.stem_of(path)
  cut_mark(stem) else Version { name: stem, number: unmarked }
}

// A mark that's a document's number doesn't make it older than its neighbors.
fn own_version(path: Str, numbered: Set<Text>) -> Version {
  if numbered.has(path) {
    Version { name: copies.stem_of(path), number: unmarked }
  } else {
    version_of(path)
  }
}

// Returns the paths whose marks make them listed documents, as the one in "inv V12.pdf" does if the
// list has invoice V12.
pub fn numbered_by_mark(files: [Received], items: [Expected], reader: LabelReader) -> Set<Text> {
  Set.of(files.filter(file => needs_its_mark(file.path, items, reader)).map(file => file.path))
}

fn needs_its_mark(path: Str, items: [Expected], reader: LabelReader) -> Bool {
  version = cut_mark(copies.stem_of(path)) else return false

  // Any extension keeps the end of the name from being taken for one.
  readings = reader.label("{version.name}.pdf").offers.flat_map(offer => offer.readings)
  without_mark = Set.of(readings.filter_map(reading => reading.reference?.key))
  label = reader.label(path)
  label.offers.any(
    offer => fit.listed_as(items, offer, label) is :itself(key) and not without_mark.has(key)
  )
}

fn cut_mark(stem: Str) -> Version? {
  before_digits = stem.trim_end_chars(digits)
  written = stem[before_digits.size..]
  if written.size > 2 { return none }
  number = try written.parse_digits(10)

  worded = before_digits.strip_suffix(" ") else before_digits.trim_suffix(".")
  for word in mark_words {
    if not worded.last_bytes(word.size).equals_no_case_ascii(word) { continue }
    before_word = worded[..worded.size - word.size]
    name = before_word.trim_end_chars(separators)
    if name.size < before_word.size { return Version { name, number } }
  }

  none
}
