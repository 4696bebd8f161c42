// Reads the name of a file or a folder.
part of pieces

// A name is read in the light of the list, whose numbers' keys are `listed`. That's how 2027_0041
// is known to be one number.
pub fn read_name(text: Str, known: Vocabulary, listed: Set<Text>) -> List<Piece> {
  var reader = Reader(text, known, :name(listed)), at = 0
  _ = reader.take_out_details(known)
  while at < reader.words.size { at = reader.read_in_name(at, listed) }
  take reader.pieces
}

// Reads what starts at the word `at`, and returns where that ends. The first step that fits has it.
fn Reader.read_in_name(edit self, at: Int, listed: Set<Text>) -> Int {
  @read_punctuation(at)
  if @read_kind(at) is some(end) { return end }
  if @aside_end(at) is some(end) { return end }
  if @read_count(at) is some(end) { return end }
  if @read_parts(at) is some(end) { return end }

  // V2 is a version, unless the list has a document with that number.
  is_counter = @starts_counter(at)
    and not (@reference_at(at) is some(found) and listed.has(found.reference.key))
  if not is_counter and @read_numbers(at, lead: at) is some(end) { return end }
  @read_word(at)
  if is_counter { at + 2 } else { at + 1 }
}
