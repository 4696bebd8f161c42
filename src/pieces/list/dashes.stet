// On the list, a spaced slash or dash between a description or a date and the next number is a
// comma. That's settled before the rest is read, since a date could take that number for its year.
part of pieces

const spaced_marks: List<Text> = [" / ", " - ", " -- "]

fn Reader.turn_dashes_into_commas(edit self) {
  for at in 1..@words.size {
    mark = spaced_marks.first_where(each => @words[at].gap.contains(each)) else continue
    if @starts_plain_number(at) and @follows_description(at) {
      @words[at].gap = @words[at].gap.replace(mark, ", ")
    }
  }
}

// Whether a number starts here, and not a count, a date, an amount or a version.
fn Reader.starts_plain_number(self, start: Int) -> Bool {
  if @after_prefix(start) is not none {
    return @repeats_kind(start) or @starts_prefix_of(start, @current_kind())
  }

  at = if @is_word_in(start, english.number_signs) { start + 1 } else { start }
  is_count = @count_in_digits(at) is some((_, end)) and (end > at + 1 or @starts_kind(end))
  @reference_end(at) is not none
    and not is_count
    and @aside_end(at) is none
    and @detail_end(at, []) is none
    and not @starts_counter(at)
}

// Whether a document's description or date ends just before the word at `at`.
fn Reader.follows_description(self, at: Int) -> Bool {
  if @repeats_date_mark(at) { return false }
  for start in 0..at {
    if @is_date_between(start, at) { return @follows_document(start) }
  }

  is_part = any start in 0..at {
    (@words[start].is_number and @reference_end(start) == at)
      or (@kinds[start] is some(phrase) and start + phrase.token_count == at)
  }

  last = @words[at - 1]
  is_link = word_piece(last) is some(:joiner | :relation(_) | :exception(_))
    or [english.range_words, english.number_signs].any(set => set.has(last.text))
  is_unit = [english.units, english.currencies].any(set => set.has(last.text))
  not is_part and not is_link and not is_unit and @follows_document(at)
}

fn Reader.follows_document(self, at: Int) -> Bool {
  @words[..at].any(word => word.is_number) or @kinds[..at].any(kind => kind is not none)
}
