// Finds where the sentences on a line of the list end.
part of pieces

// Cuts a line after each full stop, "!" or "?" that a space follows, unless the sentence goes on.
pub fn sentences(line: Str, known: Vocabulary) -> List<Str> {
  stops = spaces_after_stops(line)
  if stops.is_empty() { return [line] }

  reader = Reader(line, known, :list(none))
  var found = List<Str>(), start = 0, first_word = 0, previous_stop = 0, at = 0
  for stop in stops {
    at += tokens.split(line[previous_stop..stop]).size
    previous_stop = stop
    is_between_words = first_word < at < reader.words.size
    is_numbering = at == first_word + 1 and numbering.is_label(reader.words[first_word])
    if not is_between_words or is_numbering or reader.goes_on_at(at) { continue }
    if reader.closes_before_kind(at) and last_bracket(line[..stop]) is some('(' | '[') { continue }
    found.push(line[start..stop])
    start = stop
    first_word = at
  }

  found.push(line[start..])
  found
}

fn spaces_after_stops(line: Str) -> List<Size> {
  var found = List<Size>()
  for (at, c) in unicode.char_indices(line) {
    if c.is_space() and line.get(at - 1) is some('.' | '!' | '?') { found.push(at) }
  }

  found
}

// Whether the stop before the word at `at` belongs to a range, a date or an abbreviation.
fn Reader.goes_on_at(self, at: Int) -> Bool {
  (last, next) = (@words[at - 1], @words[at])
  if last.is_number and next.gap.trim() is ".." | "..." {
    return @reference_end(at) is not none or @repeats_kind(at)
  }

  if not next.gap.starts_with(". ") { return false }
  if last.is_number { return @is_short_number(at - 1) and @goes_on_with_date(at) }

  // The ends of "1st" and "D/N" aren't words of their own.
  is_whole_word = not @is_glued(at - 1) and last.gap != "/"
  if is_whole_word and english.abbreviations.has(last.text) { return true }
  if @end_of_short_kind(at - 1) is some(end) { return @goes_on_after_kind(at, end) }

  // These are often a sentence's last word too.
  if english.months.has(last.text) { return @goes_on_after_month(at) or @links_back(at) }
  if english.units.has(last.text) { return @links_back(at) }

  last.text == "pls" or @follows_initial(at)
}

// If the word at `at` is short for all or part of a kind's name, returns where that name ends.
fn Reader.end_of_short_kind(self, at: Int) -> Int? {
  for start in 0..=at {
    phrase = @kinds[start] else continue
    end = start + phrase.token_count
    is_in_full =
      end <= at or phrase.meaning.kind.words().any(word => @words[at].text.starts_with(word))
    if not is_in_full { return end }
  }

  none
}

// Tells "P.O. 7788" and "Phyto. Certificate" from "the B/L. 2 invoices" and "Phyto. Certificate of
// origin". The kind's name stops at `end`.
fn Reader.goes_on_after_kind(self, at: Int, end: Int) -> Bool {
  next_kind = @next_kind(at) else return true
  phrase = @kinds[next_kind] else panic("a kind starts there")
  is_counted = @count_in_digits(at) is some((count, _)) and (count < 10 or phrase.meaning.is_plural)
  if end > at {
    starts_anew = next_kind == at or (is_counted and next_kind == end)
    return not starts_anew or next_kind + phrase.token_count <= end
  }

  // The number in "the B/L. 4410 invoice" is the invoice's, unlike that in "P.O. 7788 invoice".
  is_before_kind = next_kind == at + 1 and @gap_before(next_kind) is some(" " | ". ")
  is_for_next = is_counted or (is_before_kind and @words[at - 1].gap != ".")
  @links_back(at) or (not is_for_next and @words[at..next_kind].any(word => word.is_number))
}

// Whether no sentence would start this way, as with "and" in lower case or "/ 4411".
fn Reader.links_back(self, at: Int) -> Bool {
  word = @words[at]
  if word.is_number { return word.gap.trim() != "." }
  is_link =
    word_piece(word) is some(:joiner | :relation(_) | :exception(_)) or word.text is "each" | "as"
  word.typed == word.text and is_link and word.text != "re"
}

// As in "e.g." and "J. Smith", but not "Form E. Invoice 4410".
fn Reader.follows_initial(self, at: Int) -> Bool {
  last = @words[at - 1]
  is_dotted = last.gap == "." and @words.get(at - 2)?.text.size == 1
  is_before_name =
    word_piece(@words[at]) is some(:word(_)) and not @words[at].is_number and not @starts_kind(at)
  last.text.size == 1 and not @is_glued(at - 1) and (is_dotted or is_before_name)
}

// Whether a bracket closes after the word at `at`, before any kind is named.
fn Reader.closes_before_kind(self, at: Int) -> Bool {
  next_kind = @next_kind(at) else return false
  @words[at..=next_kind].any(word => word.gap.has(')') or word.gap.has(']'))
}

fn Reader.next_kind(self, at: Int) -> Int? {
  at + (try @kinds[at..].find_where(kind => kind is not none))
}

// Whether a kind starts here that was named before.
fn Reader.repeats_kind(self, at: Int) -> Bool {
  phrase = @kinds[at] else return false
  @kinds[..at].any(earlier => earlier?.meaning.kind == phrase.meaning.kind)
}
