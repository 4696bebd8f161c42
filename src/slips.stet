// The typing slips that the check allows for, in words and in numbers.

// Whether swapping two characters, which needn't be neighbors, turns one text into the other.
pub fn is_swap(a: [u8], b: [u8]) -> Bool {
  if a.size != b.size { return false }
  (first, last) = difference(a, b)
  if last - first < 2 { return false }
  a[first] == b[last - 1]
    and a[last - 1] == b[first]
    and a[first + 1..last - 1] == b[first + 1..last - 1]
}

// Whether the texts differ by one character that's wrong, missing or extra.
pub fn is_one_edit(a: [u8], b: [u8]) -> Bool {
  if a.size < b.size { return is_one_edit(b, a) }
  if a.size > b.size + 1 { return false }
  (first, last) = difference(a, b)
  last - first == 1
}

// Returns the part of `longer` that's left once the start and the end that both share are removed.
fn difference(longer: [u8], shorter: [u8]) -> (Size, Size) {
  require longer.size >= shorter.size

  var start: Size = 0, end = shorter.size
  extra = longer.size - shorter.size
  while start < end and longer[start] == shorter[start] { start += 1 }
  while start < end and longer[end + extra - 1] == shorter[end - 1] { end -= 1 }
  (start, end + extra)
}

// From a shorter word, one slip too often makes another real one, as "landing" is from "lading".
const min_misspelled_size = 7

pub fn is_misspelling(typed: Str, word: Str) -> Bool {
  word.size >= min_misspelled_size and (is_swap(typed, word) or is_one_edit(typed, word))
}
