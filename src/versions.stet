// Tells from their names which files are older versions of others.
import ./copies

// The versions of one file share a `name`, which is a path without its mark and its extension.
pub data Version { name: Text, number: Int }

// The number of a name that has no mark. Even v0 is later.
const unmarked = -1

const digits = ascii_set("0123456789")
const separators = ascii_set(" -_")
const mark_words: List<Text> = ["v", "rev", "version"]

pub fn version_of(path: Str) -> Version {
  stem = copies.stem_of(path)
  cut_mark(stem) else Version { name: stem, number: unmarked }
}

fn cut_mark(stem: Str) -> Version? {
  before_digits = stem.trim_end_chars(digits)
  written = stem[before_digits.size..]
  if written.size > 2 { return none }
  number = try written.parse_digits(10)

  worded = before_digits.strip_suffix(" ") else before_digits.trim_suffix(".")
  for word in mark_words {
    if not worded.last_bytes(word.size).equals_no_case_ascii(word) { continue }
    before_word = worded[..worded.size - word.size]
    name = before_word.trim_end_chars(separators)
    if name.size < before_word.size { return Version { name, number } }
  }

  none
}
