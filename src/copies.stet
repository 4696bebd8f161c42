// Tells from their names which files may be copies of others.
import ./english
import ./labels
import ./received { Identity, Received }

// Whether `path` differs from `other` only in its extension, or in that and a mark such as "(1)".
pub spec fn repeats(path: Str, other: Str) -> Bool {
  stem_of(path) == stem_of(other) or without_mark(stem_of(path)) == stem_of(other)
}

// Returns the path of the original for the identity of each file that may be a copy. One of a
// file's names is enough for that, but it's never a copy of itself.
pub fn originals(files: [Received]) -> Map<Identity, Text> {
  claim every a in files {
    every b in files {
      if a.identity() != b.identity() and repeats(a.path, b.path) {
        result.has(a.identity()) or result.has(b.identity())
      }
    }
  }

  // No other file is taken for a copy.
  claim every identity, path in result {
    any a in files {
      a.identity() == identity and any b in files {
        b.path == path and b.identity() != identity and repeats(a.path, b.path)
      }
    }
  }

  firsts = first_by_stem(files)
  var found = Map<Identity, Text>()
  for at, file in files {
    invariant every done in files[..at] {
      found.has(done.identity()) or is_its_own_source(done, files, firsts)
    }

    first = source_of(stem_of(file.path), firsts) else panic("every stem has a first file")
    if files[first].identity() != file.identity() { found[file.identity()] = files[first].path }
  }

  found
}

spec fn is_its_own_source(file: Received, files: [Received], firsts: Map<Text, Size>) -> Bool {
  source_of(stem_of(file.path), firsts) is some(first)
    and files.get(first)?.identity() == file.identity()
}

// Returns the position of the file that a name with this stem repeats, which may be itself.
fn source_of(stem: Str, firsts: Map<Text, Size>) -> Size? {
  if without_mark(stem) is some(unmarked) and firsts.get(unmarked) is some(first) { return first }
  firsts.get(stem)
}

// Returns the position of the first by name, among the files that differ only in extension.
fn first_by_stem(files: [Received]) -> Map<Text, Size> {
  claim every stem, at in result { at < files.size and stem_of(files[at].path) == stem }
  claim every file in files { result.has(stem_of(file.path)) }

  var firsts = Map<Text, Size>()
  for at, file in files {
    edit first = firsts.get_or_insert(stem_of(file.path), at)
    if file.path < files[first].path { first = at }
  }

  firsts
}

// A path without its extension, which may come before a mark, as in "PL.pdf (1)".
pub fn stem_of(path: Str) -> Text {
  start = if path.find_last('/') is some(slash) { slash + 1 } else { 0 }
  end = without_mark(path)?.size else path.size
  "{path[..start]}{without_any_extension(path[start..end])}{path[end..]}"
}

// A label keeps these rarer ones, since each may instead be a word or a number of the name.
fn without_any_extension(name: Str) -> Str {
  (stem, some(ending)) = name.cut_last('.') else return name
  is_long = ending.size > 4 and ending.bytes.all(byte => byte is 'a'..='z')
  is_rare = ending == "7z" or (is_long and not english.warnings.has(ending))
  if is_rare { stem } else { labels.without_extension(name) }
}

const marks: List<Text> = List.filled_by(9, at => "({at + 1})") + ["- copy"]

fn without_mark(stem: Str) -> Text? {
  lower = stem.lower_ascii()
  mark = try marks.first_where(each => lower.ends_with(each))
  Text(stem[..stem.size - mark.size].trim_suffix(" "))
}
