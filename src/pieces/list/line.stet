// Reads a line of the list.
part of pieces

// If there's a `run`, the text is read as going on with that kind's numbers.
pub fn read_line(text: Str, known: Vocabulary, run: Kind? = none) -> List<Piece> {
  var reader = Reader(text, known, :list(run))
  reader.turn_dashes_into_commas()
  TakenOut { details, lead_ins } = reader.take_out_details(known)
  figures = details.flat_map(detail => figures_in(detail))

  var line = LineReader { reader, lead_ins, figures }, at = 0
  line.row.reserve(line.reader.words.size)
  while at < line.reader.words.size { at = line.read_next(at) }

  // If the line ends by closing brackets, the one below may go on with the numbers before them.
  if last_bracket(text) is some(')' | ']') and line.resumption() is some(piece) {
    line.row.push(piece)
  }

  line.row.append(take line.figures)
  take line.row
}

type LineReader {
  reader: Reader,
  lead_ins: List<LeadIn>,
  // The reader's pieces, with full stops among them. The reader goes by the pieces before a word,
  // and a stop mustn't come between those, so it isn't shown any.
  row: List<Piece> = [],
  figures: List<Piece>,
  outer_kind: Kind? = none,  // inside brackets, the kind that was named before them
  run_end: Int? = none,      // the word after the last number or kind
}

// Adds what starts at the word `at` to the row, and returns where that ends.
fn LineReader.read_next(edit self, at: Int) -> Int {
  if @reader.follows_full_stop(at) { @row.push(:full_stop) }
  earlier = @reader.pieces.size
  @follow_brackets(at)
  follows_run = @follows_run(at)
  end = @reader.read_on_line(at, follows_run)

  added = @reader.pieces[earlier..]
  @row.extend(added)
  if added.any(piece => is_number(piece) or piece is :kind(_) | :mention(_)) {
    @run_end = end
  } else {
    @figures.append(figures_in(@reader.words[at..end]))
  }

  end
}

// Reads what starts at the word `at`, and returns where that ends. The first step that fits has it.
fn Reader.read_on_line(edit self, at: Int, follows_run: Bool) -> Int {
  @read_punctuation(at)
  if @each_at(at) is some(piece) { @pieces.push(piece) }
  if @read_prefixed(at) is some(end) { return end }
  is_cited = @starts_kind(at) and @is_cited_by_per(at)
  if @read_kind(at, is_cited) is some(end) { return end }
  if @aside_end(at) is some(end) { return end }
  if @read_count_on_line(at) is some(end) { return end }
  if @read_parts(at) is some(end) { return end }

  is_counter = @starts_counter(at) and not @names_number(at)
  if not is_counter and @numbers_on_line(at, lead: at) is some(found) { return @add_numbers(found) }
  if not @refers_to_each(at) { @read_word(at, follows_run) }
  if is_counter { at + 2 } else { at + 1 }
}

// Finds the numbers that start at the word `at`, or at `lead` along with any prefix.
fn Reader.numbers_on_line(self, at: Int, lead: Int) -> Numbers? {
  first = try @reference_at(at)
  @range_from(first, lead) else @mistyped_range(first) else @one_or_several(at, first)
}

// Ends of about one length, as in "invoices 4410 - 4146", were meant for a range.
fn Reader.mistyped_range(self, first: Found) -> Numbers? {
  last = try @number_after_dash(first.end)
  (a, b) = (first.reference.key.size, last.reference.key.size)
  is_slip = min(a, b) >= 3 and (a - b).abs() <= 1 and @range_between(first, last) is none
  if not is_slip or @aside_end(first.end) is not none or not @follows_plural() { return none }
  Numbers { pieces: [:bad_range(first.reference, last.reference)], end: last.end }
}

// "Invoice V12" and "invoice DOC-0041" give the invoice's number.
fn Reader.names_number(self, at: Int) -> Bool {
  @pieces.last() is some(:kind(_)) and @gap_before(at + 1) != " "
}

fn LineReader.follow_brackets(edit self, at: Int) {
  lead_in = @lead_ins[at]
  if lead_in.opens_bracket {
    if @outer_kind is none { @outer_kind = @reader.current_kind() }
  } else if lead_in.closes_bracket {
    if @reader.goes_on_with_numbers(at, @outer_kind) and @resumption() is some(piece) {
      @reader.pieces.push(piece)
    }

    @outer_kind = none
  }
}

// Whether a number that may be of that kind comes next, perhaps after "and" or "to".
fn Reader.goes_on_with_numbers(self, at: Int, kind: Kind?) -> Bool {
  is_link = @is_word_in(at, english.joiners) or @is_word_in(at, english.range_words)
  next = if is_link { at + 1 } else { at }
  @reference_end(next) is not none or @starts_prefix_of(next, kind)
}

// Returns the piece that goes back to the kind before the brackets, if they named another.
fn LineReader.resumption(self) -> Piece? {
  kind = try @outer_kind
  if kind == @reader.current_kind() { none } else { :resumed(kind) }
}

// Whether only punctuation is between the last number or kind and this word, or its "but not".
fn LineReader.follows_run(self, at: Int) -> Bool {
  start = if @reader.is_text(at - 1, "but") { at - 1 } else { at }
  @run_end == start and not @lead_ins[start].has_aside
}

// Those in "No. 4410", "excl. VAT", "Co. Ltd" and "4410 (St. Louis)" don't count.
fn Reader.follows_full_stop(self, at: Int) -> Bool {
  (before, some(_)) = @words[at].gap.cut_text(". ") else return false
  is_number_sign = @is_word_in(at - 1, english.number_signs) and @reference_end(at) is not none
  is_first = @pieces.is_empty() and @continued_kind() is none
  if is_first or is_number_sign { return false }
  if @pieces.last() is not some(:word(_)) { return true }
  if @is_text(at - 1, "excl") or @is_word_in(at, english.company_forms) { return false }
  start = (@words[..at].find_last_where(word => word.is_number) else return true) + 1
  gaps = @words[start..at].map(word => word.gap).join("") + before
  last_bracket(gaps) is not some('(' | '[')
}

// Returns the long numbers among words that were read as something else. A date's own don't count,
// unless they're set apart from it, as the 2051 in "2050 (5 Jan), 2051" is.
fn figures_in(words: [Token]) -> List<Piece> {
  is_date = has_month(words) or english.port_dates.has(words[0].text)
  words
    .filter(word => word.is_number and word.text.size >= references.min_long_digits)
    .filter(word => not is_date or is_set_apart(word))
    .map(word => Piece.figure(Reference { key: word.text, typed: word.typed }))
}

fn is_set_apart(word: Token) -> Bool { word.follows_joiner() or last_bracket(word.gap) is not none }
