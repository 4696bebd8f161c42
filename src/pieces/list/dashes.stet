// On the list, a spaced slash or dash between a description or a date and the next number is a
// comma. That's settled before the rest is read, since a date could take that number for its year.
part of pieces

const spaced_marks: List<Text> = [" / ", " - ", " -- "]

fn Reader.turn_dashes_into_commas(edit self) {
  for at in 1..@words.size {
    mark = spaced_marks.first_where(each => @words[at].gap.contains(each)) else continue
    if @starts_plain_number(at) and @follows_description(at) {
      @words[at].gap = @words[at].gap.replace(mark, ", ")
    }
  }
}

// Whether a number starts here, and not a count, a date, an amount or a version.
fn Reader.starts_plain_number(self, start: Int) -> Bool {
  if @after_prefix(start) is not none {
    return @repeats_kind(start) or @starts_prefix_of(start, @current_kind())
  }

  at = if @is_word_in(start, english.number_signs) { start + 1 } else { start }
  is_count = @count_in_digits(at) is some((_, end)) and (end > at + 1 or @starts_kind(end))
  @reference_end(at) is not none
    and not is_count
    and @aside_end(at) is none
    and @detail_end(at, []) is none
    and not @starts_counter(at)
}

// Whether a document's description or date ends just before the word at `at`.
fn Reader.follows_description(self, at: Int) -> Bool {
  // The marks in "14 - Feb - 27" are part of the date.
  last = @words[at - 1]
  if is_date_part(last) and last.gap == @words[at].gap and @is_short_number(at - 2) { return false }

  for start in 0..at {
    if @is_date_between(start, at) { return @follows_document(start) }
  }

  is_part = any start in 0..at {
    (@words[start].is_number and @reference_end(start) == at)
      or (@kinds[start] is some(phrase) and start + phrase.token_count == at)
  }

  is_link = word_piece(last) is some(:joiner | :relation(_) | :exception(_))
    or [english.range_words, english.number_signs].any(set => set.has(last.text))
  is_unit = [english.units, english.currencies].any(set => set.has(last.text))
  not is_part and not is_link and not is_unit and @follows_document(at)
}

fn Reader.follows_document(self, at: Int) -> Bool {
  @words[..at].any(word => word.is_number) or @kinds[..at].any(kind => kind is not none)
}

// Whether the words from `start` up to `end` are a date, in any form.
fn Reader.is_date_between(self, start: Int, end: Int) -> Bool {
  if (@written_date_end(start) else @port_date_end(start, [])) is some(found) {
    if found == end or (found == end + 1 and is_year(@words[end])) { return true }
  }

  if not @words[start].is_number or @reference_end(start) != end { return false }
  is_day = @is_short_number(start) and end > start + 1
  if is_day and (@is_month(start + 1) or @is_word_in(start + 1, english.date_endings)) {
    return true
  }

  // What comes before another of its form starts a range, as in "27-01-05 - 27-01-09".
  (own, next) = (@joined(start, end), @joined(end, @reference_end(end) else end))
  is_alike = own.key.count("-") == next.key.count("-") and (own.key.size - next.key.size).abs() <= 2
  is_dated = is_day and @is_word_in(start - 1, english.date_words)
  (own.is_like_date() or is_dated) and not is_alike
}
