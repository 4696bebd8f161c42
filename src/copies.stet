// Tells from their names which files may be copies of others.
import ./labels
import ./received { Received }

// Returns the path of the original for the identity of each file that may be a copy. One of a
// file's names is enough for that, but it's never a copy of itself.
pub fn originals(files: [Received]) -> Map<(Int, Int), Text> {
  firsts = first_by_stem(files)
  var found = Map<(Int, Int), Text>()
  for file in files {
    own = firsts.get(stem_of(file.path)) else panic("every stem has a first file")
    first = if unmarked_stem_of(file.path) is some(stem) { firsts.get(stem) else own } else { own }
    if files[first].identity() != file.identity() { found[file.identity()] = files[first].path }
  }

  found
}

// Returns the position of the first by name, among the files that differ only in extension.
fn first_by_stem(files: [Received]) -> Map<Text, Size> {
  var firsts = Map<Text, Size>()
  for at, file in files {
    edit first = firsts.get_or_insert(stem_of(file.path), at)
    if file.path < files[first].path { first = at }
  }

  firsts
}

// A path without its extension.
fn stem_of(path: Str) -> Text {
  (folder, some(name)) = path.cut_last('/') else return labels.without_extension(path)
  "{folder}/{labels.without_extension(name)}"
}

// The stem of PL.pdf, for "PL (1).pdf", "PL - Copy.pdf" or "PL.pdf (1)".
fn unmarked_stem_of(path: Str) -> Text? {
  stem = stem_of(path)
  unmarked = try without_mark(stem)
  if stem == path { stem_of(unmarked) } else { Text(unmarked) }
}

const marks: List<Text> = List.filled_by(9, at => "({at + 1})") + ["- copy"]

fn without_mark(stem: Str) -> Str? {
  lower = stem.lower_ascii()
  mark = try marks.first_where(each => lower.ends_with(each))
  stem[..stem.size - mark.size].trim_suffix(" ")
}
