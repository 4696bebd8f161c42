// Tells from their names which files are older versions of others.
import ./copies
import ./cover_list { Expected }
import ./fit
import ./labels { LabelReader }
import ./received { Identity, Received }

// The versions of one file share a `name`, which is a path without its mark and its extension.
pub data Version { name: Text, number: Int }

// The number of a name that has no mark. Even v0 is later.
const unmarked = -1

// Returns, for each name of a file that has a later version, the path of the latest one. One of a
// file's names is enough for that, but it never replaces itself. `numbered` is from
// numbered_by_mark.
pub fn replacements(files: [Received], numbered: Set<Text>) -> List<Text?> {
  latest = latest_by_name(files)
  by_own_name =
    files.map(file => later_path(own_version(file.path, numbered), file.identity(), latest))
  var by_file = Map<Identity, Text>()
  for at, file in files {
    if by_own_name[at] is some(path) { by_file[file.identity()] = path }
  }

  List.filled_by(files.size, at => by_own_name[at] else by_file.get(files[at].identity()))
}

// Several `files` may tie for the latest version, and `path` is the first of them by name.
data Latest { number: Int, path: Text, files: Set<Identity> = Set() }

// A path without a mark replaces nothing, so it's left out.
fn latest_by_name(files: [Received]) -> Map<Text, Latest> {
  var found = Map<Text, Latest>()
  for file in files {
    version = version_of(file.path)
    if version.number == unmarked { continue }
    own = Latest { number: version.number, path: file.path }
    edit latest = found.get_or_insert(version.name, own)
    if own.number < latest.number { continue }
    if own.number > latest.number { latest = own }
    if file.path < latest.path { latest.path = file.path }
    latest.files.add(file.identity())
  }

  found
}

fn later_path(version: Version, file: Identity, by_name: Map<Text, Latest>) -> Text? {
  latest = try by_name.get(version.name)
  if latest.files.has(file) { none } else { latest.path }
}

const digits = ascii_set("0123456789")
const separators = ascii_set(" -_")
const mark_words: List<Text> = ["v", "rev", "version"]

pub fn version_of(path: Str) -> Version {
  stem = copies.stem_of(path)
  cut_mark(stem) else Version { name: stem, number: unmarked }
}

// A mark that's a document's number doesn't make it older than its neighbors.
fn own_version(path: Str, numbered: Set<Text>) -> Version {
  if numbered.has(path) {
    Version { name: copies.stem_of(path), number: unmarked }
  } else {
    version_of(path)
  }
}

// Returns the paths whose marks make them listed documents, as the one in "inv V12.pdf" does if the
// list has invoice V12.
pub fn numbered_by_mark(files: [Received], items: [Expected], reader: LabelReader) -> Set<Text> {
  Set.of(files.filter(file => needs_its_mark(file.path, items, reader)).map(file => file.path))
}

fn needs_its_mark(path: Str, items: [Expected], reader: LabelReader) -> Bool {
  version = cut_mark(copies.stem_of(path)) else return false

  // Any extension keeps the end of the name from being taken for one.
  readings = reader.label("{version.name}.pdf").offers.flat_map(offer => offer.readings)
  without_mark = Set.of(readings.filter_map(reading => reading.reference?.key))
  label = reader.label(path)
  label.offers.any(
    offer => fit.listed_as(items, offer, label) is :itself(key) and not without_mark.has(key)
  )
}

fn cut_mark(stem: Str) -> Version? {
  before_digits = stem.trim_end_chars(digits)
  written = stem[before_digits.size..]
  if written.size > 2 { return none }
  number = try written.parse_digits(10)

  worded = before_digits.strip_suffix(" ") else before_digits.trim_suffix(".")
  for word in mark_words {
    if not worded.last_bytes(word.size).equals_no_case_ascii(word) { continue }
    before_word = worded[..worded.size - word.size]
    name = before_word.trim_end_chars(separators)
    if name.size < before_word.size { return Version { name, number } }
  }

  none
}
