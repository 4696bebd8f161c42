// Tells from their names which files are older versions of others.
import ./copies
import ./cover_list { Expected }
import ./fit
import ./labels { LabelReader }
import ./received { Identity, Received, Unusable }

// The versions of one file share a `name`, which is a path without its mark and its extension.
pub data Version { name: Text, number: Int where it >= unmarked }

// The number of a name that has no mark. Even v0 is later.
const unmarked = -1

// Whether `later` is a later version of `name`, and that file has no other name that's as late.
spec fn supersedes(later: Str, name: Received, files: [Received], numbered: Set<Text>) -> Bool {
  (own, other) = (own_version(name.path, numbered), version_of(later))
  own.name == other.name and own.number < other.number and every link in files {
    if link.identity() == name.identity() and version_of(link.path).name == other.name {
      version_of(link.path).number < other.number
    }
  }
}

// Whether a file has a later version, under any of its names.
pub spec fn is_outdated(file: Received, files: [Received], numbered: Set<Text>) -> Bool {
  any name in files {
    name.identity() == file.identity()
      and any later in files { supersedes(later.path, name, files, numbered) }
  }
}

// Whether a later version of a file, under any of its names, failed to arrive.
pub spec fn has_failed_update(
  file: Received,
  files: [Received],
  unusable: [Unusable],
  numbered: Set<Text>,
) -> Bool {
  any name in files {
    name.identity() == file.identity() and any failed in unusable {
      failed.intended_path() is some(later) and supersedes(later, name, files, numbered)
    }
  }
}

// Whether no version of it is later, or as late and before it by name.
spec fn is_latest(path: Str, files: [Received]) -> Bool {
  every other in files {
    if version_of(other.path).name == version_of(path).name {
      version_of(other.path).number < version_of(path).number
        or (version_of(other.path).number == version_of(path).number and path <= other.path)
    }
  }
}

// Whether `path` is that of the latest version of a file that's outdated.
pub spec fn replaces(path: Str, file: Received, files: [Received], numbered: Set<Text>) -> Bool {
  is_latest(path, files) and any name in files {
    name.identity() == file.identity() and any later in files {
      later.path == path and supersedes(later.path, name, files, numbered)
    }
  }
}

// Returns, for each name of a file that has a later version, the path of the latest one. One of a
// file's names is enough for that, but it never replaces itself. `numbered` is from
// numbered_by_mark.
pub fn replacements(files: [Received], numbered: Set<Text>) -> List<Text?> {
  claim result.size == files.size
  claim every at, file in files {
    if is_outdated(file, files, numbered) { result[at] is not none }
  }

  // No other file is replaced.
  claim every at, file in files {
    if result[at] is some(path) { replaces(path, file, files, numbered) }
  }

  latest = latest_by_name(files)
  under_every_name(files.map(file => later_path(file, files, numbered, latest)), files)
}

// Gives each name that has no path the one that another name of its file has.
fn under_every_name(by_own_name: [Text?], files: [Received]) -> List<Text?> {
  require by_own_name.size == files.size
  claim result.size == files.size
  claim every at, file in files {
    every other, name in files {
      if name.identity() == file.identity() and by_own_name[other] is not none {
        result[at] is not none
      }
    }
  }

  claim every at, file in files {
    result[at] is none or any other, name in files {
      name.identity() == file.identity() and by_own_name[other] == result[at]
    }
  }

  var by_file = Map<Identity, Text>()
  for at, file in files {
    invariant every done in 0..at {
      by_own_name[done] is none or by_file.has(files[done].identity())
    }

    invariant every identity, path in by_file {
      any done in 0..at {
        files[done].identity() == identity and by_own_name[done] == path
      }
    }

    if by_own_name[at] is some(path) { by_file[file.identity()] = path }
  }

  List.filled_by(files.size, at => by_own_name[at] else by_file.get(files[at].identity()))
}

// Several `files` may tie for the latest version, and `path` is the first of them by name.
data Latest { number: Int, path: Text, files: Set<Identity> = Set() }

spec fn are_latest(by_name: Map<Text, Latest>, files: [Received]) -> Bool {
  (every file in files {
    version = version_of(file.path)
    version.number == unmarked
      or (by_name.get(version.name) is some(latest)
        and (version.number < latest.number
          or (version.number == latest.number
            and latest.path <= file.path
            and latest.files.has(file.identity()))))
  })
    and every name, latest in by_name {
      latest.number > unmarked
        and files.any(file => file.path == latest.path and has_version(file, name, latest.number))
        and every identity in latest.files {
          files.any(file => file.identity() == identity and has_version(file, name, latest.number))
        }
    }
}

spec fn has_version(file: Received, name: Str, number: Int) -> Bool {
  version_of(file.path).name == name and version_of(file.path).number == number
}

// A path without a mark replaces nothing, so it's left out.
fn latest_by_name(files: [Received]) -> Map<Text, Latest> {
  claim are_latest(result, files)

  var found = Map<Text, Latest>()
  for at, file in files {
    invariant are_latest(found, files[..at])

    version = version_of(file.path)
    if version.number == unmarked { continue }
    own = Latest { number: version.number, path: file.path }
    edit latest = found.get_or_insert(version.name, own)
    if own.number < latest.number { continue }
    if own.number > latest.number { latest = own }
    if file.path < latest.path { latest.path = file.path }
    latest.files.add(file.identity())
  }

  found
}

// Only its claims look at `files`.
fn later_path(
  name: Received,
  files: [Received],
  numbered: Set<Text>,
  by_name: Map<Text, Latest>,
) -> Text? {
  proved require are_latest(by_name, files) and files.has(name)
  claim if result is none {
    every later in files { not supersedes(later.path, name, files, numbered) }
  }

  claim if result is some(path) {
    is_latest(path, files) and any later in files {
      later.path == path and supersedes(later.path, name, files, numbered)
    }
  }

  latest = try by_name.get(own_version(name.path, numbered).name)
  if latest.files.has(name.identity()) { none } else { latest.path }
}

// Returns, for each name of a file, the path of an unusable version that's later than all of the
// usable ones. It's the latest of those, and the first by name in a tie.
pub fn failed_updates(files: [Received], unusable: [Unusable], numbered: Set<Text>) -> List<Text?> {
  claim result.size == files.size
  claim every at, file in files {
    if not is_outdated(file, files, numbered) {
      (result[at] is not none) == has_failed_update(file, files, unusable, numbered)
    }
  }

  (latest, failed) = (latest_by_name(files), failed_by_name(unusable))
  under_every_name(
    files.map(file => failed_path(file, files, unusable, numbered, latest, failed)),
    files,
  )
}

data Failed { number: Int, path: Text }

spec fn are_latest_failed(by_name: Map<Text, Failed>, unusable: [Unusable]) -> Bool {
  (every each in unusable {
    if each.intended_path() is some(path) {
      by_name.get(version_of(path).name) is some(failed)
        and version_of(path).number <= failed.number
    }
  })
    and every name, failed in by_name {
      any each in unusable {
        each.intended_path() is some(path)
          and version_of(path).name == name
          and version_of(path).number == failed.number
      }
    }
}

fn failed_by_name(unusable: [Unusable]) -> Map<Text, Failed> {
  claim are_latest_failed(result, unusable)

  var found = Map<Text, Failed>()
  for at, each in unusable {
    invariant are_latest_failed(found, unusable[..at])

    version = version_of(each.intended_path() else continue)
    own = Failed { number: version.number, path: each.path }
    edit failed = found.get_or_insert(version.name, own)
    if own.number > failed.number or (own.number == failed.number and own.path < failed.path) {
      failed = own
    }
  }

  found
}

// Only its claims look at `files` and `unusable`.
fn failed_path(
  name: Received,
  files: [Received],
  unusable: [Unusable],
  numbered: Set<Text>,
  usable: Map<Text, Latest>,
  by_name: Map<Text, Failed>,
) -> Text? {
  proved require are_latest(usable, files) and are_latest_failed(by_name, unusable)
  claim if every later in files { not supersedes(later.path, name, files, numbered) } {
    (result is not none) == any each in unusable {
      each.intended_path() is some(later) and supersedes(later, name, files, numbered)
    }
  }

  own = own_version(name.path, numbered)
  failed = try by_name.get(own.name)
  is_last = failed.number > max(own.number, usable.get(own.name)?.number else unmarked)
  if is_last { failed.path } else { none }
}

const digits = ascii_set("0123456789")
const separators = ascii_set(" -_")
const mark_words: List<Text> = ["v", "rev", "version"]

pub fn version_of(path: Str) -> Version {
  stem = copies.stem_of(path)
  cut_mark(stem) else Version { name: stem, number: unmarked }
}

// A mark that's a document's number doesn't make it older than its neighbors.
fn own_version(path: Str, numbered: Set<Text>) -> Version {
  if numbered.has(path) {
    Version { name: copies.stem_of(path), number: unmarked }
  } else {
    version_of(path)
  }
}

// Returns the paths whose marks make them listed documents, as the one in "inv V12.pdf" does if the
// list has invoice V12.
pub fn numbered_by_mark(files: [Received], items: [Expected], reader: LabelReader) -> Set<Text> {
  Set.of(files.filter(file => needs_its_mark(file.path, items, reader)).map(file => file.path))
}

fn needs_its_mark(path: Str, items: [Expected], reader: LabelReader) -> Bool {
  version = cut_mark(copies.stem_of(path)) else return false

  // Any extension keeps the end of the name from being taken for one.
  readings = reader.label("{version.name}.pdf").offers.flat_map(offer => offer.readings)
  without_mark = Set.of(readings.filter_map(reading => reading.reference?.key))
  label = reader.label(path)
  label.offers.any(
    offer => fit.listed_as(items, offer, label) is :itself(key) and not without_mark.has(key)
  )
}

fn cut_mark(stem: Str) -> Version? {
  before_digits = stem.trim_end_chars(digits)
  written = stem[before_digits.size..]
  if written.size > 2 { return none }
  number = try written.parse_digits(10)

  worded = before_digits.strip_suffix(" ") else before_digits.trim_suffix(".")
  for word in mark_words {
    if not worded.last_bytes(word.size).equals_no_case_ascii(word) { continue }
    before_word = worded[..worded.size - word.size]
    name = before_word.trim_end_chars(separators)
    if name.size < before_word.size { return Version { name, number } }
  }

  none
}
