// Reads the name of a file or a folder.
part of pieces

// A name is read in the light of the list, whose numbers' keys are `listed`. That's how 2027_0041
// is known to be one number.
pub fn read_name(text: Str, known: Vocabulary, listed: Set<Text>) -> List<Piece> {
  var reader = Reader(text, known, :name(listed)), at = 0
  _ = reader.take_out_details(known)
  while at < reader.words.size { at = reader.read_in_name(at, listed) }
  take reader.pieces
}

// Reads what starts at the word `at`, and returns where that ends. The first step that fits has it.
fn Reader.read_in_name(edit self, at: Int, listed: Set<Text>) -> Int {
  @read_punctuation(at)
  if @read_kind(at) is some(end) { return end }
  if (@aside_end(at) else @copy_mark_end(at)) is some(end) { return end }
  if @count_in_name(at) is some((count, end)) { return @add_count(:count(count), end) }
  if @read_parts(at) is some(end) { return end }

  // What the list gives as one number is one, even if it looks like a version or a range.
  number = @reference_at(at)
  is_listed = number is some(found) and listed.has(found.reference.key)
  is_counter = @starts_counter(at) and not is_listed
  if not is_counter and number is some(first) {
    numbers = @range_from(first, lead: at)
      else if is_listed { @just_one(first) } else { @one_or_several(at, first) }
    return @add_numbers(numbers)
  }

  @read_word(at)
  if is_counter { at + 2 } else { at + 1 }
}

// Finds a copy's "(2)".
fn Reader.copy_mark_end(self, at: Int) -> Int? {
  if @is_short_number(at) and @words[at].gap.ends_with("(") { at + 1 } else { none }
}

// Bare digits only count a plural, since the 2 in "2 invoice.pdf" may just put the files in order.
fn Reader.count_in_name(self, at: Int) -> (Int, Int)? {
  if (@count_in_words(at) else @count_with_times_sign(at)) is some(found) { return found }
  count = try @small_number(at)
  if @awaits_number() { return none }
  if @counted_by(at) is some(:kind(meaning)) and meaning.is_plural { (count, at + 1) } else { none }
}
