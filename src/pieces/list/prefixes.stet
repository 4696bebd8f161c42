// On the list, a kind's own abbreviation may start a number in its run, as in "invoices INV-4410,
// INV-4411". It then doesn't name the kind anew.
part of pieces

// Reads such a number, or the range that it starts, and returns where that ends.
fn Reader.read_prefixed(edit self, at: Int) -> Int? {
  (phrase, start) = (try @kinds[at], try @after_prefix(at))
  is_own = @current_kind() == phrase.meaning.kind
  if not is_own and @cited_kind() != phrase.meaning.kind { return none }

  // What's only referred to, as in "4412 for INV-4410", needn't be expected.
  is_referred_to =
    @is_cited_by_per(at) or (@is_mention(at, start) and @pieces.last() is not some(:kind(_)))
  numbers = try @numbers_on_line(start, lead: at)
  if is_own and not is_referred_to { @pieces.push(:prefix(phrase.meaning)) }
  @add_numbers(numbers)
}

// The gap between a prefix and its number. With a space or a slash, the kind is named anew.
fn ties_prefix(gap: Str) -> Bool { gap is "" | "-" }

// If a kind is joined to a number here, returns where the number starts.
fn Reader.after_prefix(self, at: Int) -> Int? {
  if not @starts_kind(at) or @starts_plural(at) { return none }
  start = at + (try @kinds[at]).token_count
  if ties_prefix(try @gap_before(start)) and @reference_end(start) is not none {
    start
  } else {
    none
  }
}

// If a kind is joined to the `digits` at that position, returns where it starts, and the kind.
//
// This is for a range that wraps, which is mended before its lines are read. It differs from
// after_prefix since all that's known by then is where the digits are, so it misses the INV in
// INV-A12. And it takes a plural too, since a range's end may repeat the kind in any form.
pub fn prefix_before(words: [Token], digits: Size, known: Vocabulary) -> (Size, Kind)? {
  if not ties_prefix(words[digits].gap) { return none }
  for start in 0..digits {
    phrase = known.phrase_at_start(words[start..]) else continue
    if start + phrase.token_count == digits { return (start, phrase.meaning.kind) }
  }

  none
}

fn Reader.starts_prefix_of(self, at: Int, kind: Kind?) -> Bool {
  @after_prefix(at) is not none and @kinds[at]?.meaning.kind == kind
}

// Returns the kind that's referred to, if its numbers are being given, as in "for invoices 4410,".
fn Reader.cited_kind(self) -> Kind? {
  at = try @pieces.find_last_where(piece => piece is not :comma | :joiner and not is_number(piece))
  :mention(meaning) = @pieces[at] else return none
  is_next = @pieces.get(at + 1) is not some(first) or (meaning.is_plural and is_number(first))
  if is_next { meaning.kind } else { none }
}
