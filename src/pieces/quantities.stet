// The numbers that aren't reference numbers: counts of documents, amounts and page numbers.
part of pieces

// Adds a count that stops at `end`, unless it only counts pages or the like. Returns where to go
// on.
fn Reader.add_count(edit self, take count: Piece, end: Int) -> Int {
  if @is_word_in(end, english.units) or @is_text(end, "page") { return end + 1 }
  @pieces.push(count)
  end
}

fn Reader.is_bracketed(self, at: Int) -> Bool {
  @words[at].gap.ends_with("(") and (@gap_before(at + 1) else ")").starts_with(")")
}

// Finds "two" or "twenty-one", and returns it with its end.
fn Reader.count_in_words(self, at: Int) -> (Int, Int)? {
  count = try english.number_word(@words[at].text)

  // A carrier's code, as in ONE123456, isn't a count.
  if @digit_count(at + 1) > 2 { return none }
  is_tens = count >= 20 and at + 1 < @words.size
  if is_tens and english.number_word(@words[at + 1].text) is some(ones) and ones < 10 {
    return (count + ones, at + 2)
  }

  // "Two (2) packing lists" gives one count twice.
  is_restated = @small_number(at + 1) == count and @is_bracketed(at + 1)
  (count, if is_restated { at + 2 } else { at + 1 })
}

// The same for "2x" or "x2".
fn Reader.count_with_times_sign(self, at: Int) -> (Int, Int)? {
  if @is_times_sign(at) { return (try @small_number(at + 1), at + 2) }
  count = try @small_number(at)
  if @is_times_sign(at + 1) and @digit_count(at + 2) == 0 { (count, at + 2) } else { none }
}

fn Reader.is_times_sign(self, at: Int) -> Bool {
  @words.get(at) is some(word)
    and (word.typed == "x" or (word.typed == "X" and @gap_before(at + 1) == " "))
}

// Returns a number from 1 to 999 that has no zeros in front.
fn Reader.small_number(self, at: Int) -> Int? {
  if not (1 <= @digit_count(at) <= 3) or @words[at].text.starts_with("0") { return none }
  @words[at].text.to_int()
}

// Whether digits that came next would be a kind's number, as in "invoice 12 packing list 13".
fn Reader.awaits_number(self) -> Bool { @pieces.last() is some(:kind(_) | :mention(_)) }

type Counted = kind(Meaning) | other_words

// Returns what the digits at `at` could be a count of, as in "2 signed packing lists".
fn Reader.counted_by(self, at: Int) -> Counted? {
  if @is_word_in(at - 1, english.number_signs) { return none }
  var has_words = false
  for next in at + 1..@words.size {
    word = @words[next]
    if word.gap is not " " | "_" and not (word.gap == "" and @starts_kind(next)) { break }
    if @kinds[next] is some(phrase) { return :kind(phrase.meaning) }
    if word.is_number or word_piece(word) is not none | some(:word(_)) { break }
    if @amount_end(next) is not none { break }
    if word_piece(word) is not none { has_words = true }
  }

  if has_words { :other_words } else { none }
}

// Reads "cartons 101-150" or "pages 1 and 2" as a description, and returns where it ends.
fn Reader.read_parts(edit self, at: Int) -> Int? {
  if not @is_word_in(at, english.parts) or @follows_plural() or @has_number() { return none }
  start = if @is_word_in(at + 1, english.number_signs) { at + 2 } else { at + 1 }
  if @digit_count(start) == 0 { return none }
  var end = start + 1
  while @next_part(end) is some(next) { end = next + 1 }
  if end == start + 1 { return none }

  var typed = copy @words[start].typed
  for word in @words[start + 1..end] { typed.add("{word.gap}{word.typed}") }
  text = @words[start..end].filter(word => word.is_number).map(word => word.text).join("-")
  @pieces.extend([:word(@words[at]), :word(Token { ..@words[start], text, typed })])
  end
}

// Whether a number has been read since the last kind.
fn Reader.has_number(self) -> Bool {
  @pieces.last_where(piece => piece is not :word(_) | :relation(_)) is some(last)
    and is_number(last)
}

// Returns the position of the number that goes on with the parts that end at `end`.
fn Reader.next_part(self, end: Int) -> Int? {
  is_range_word = @is_word_in(end, english.range_words)
  next = if is_range_word or @is_text(end, "and") { end + 1 } else { end }
  if @digit_count(next) == 0 or @starts_full_date(next) { return none }
  if is_range_word { return next }

  // A longer number is the document's own, as in "PL pallet 3 - 4410".
  (size, last_size) = (@digit_count(next), @digit_count(end - 1))
  if size > 3 and last_size < 3 { return none }
  if @words[next].gap.trim() == "-" { return next }
  is_joined = next > end or @words[next].follows_joiner() or size == last_size
  if is_joined and size <= 3 and not @starts_plural(next + 1) { next } else { none }
}

// Returns the end of a date, an amount or the like that starts here.
fn Reader.aside_end(self, at: Int) -> Int? {
  @written_date_end(at) else @amount_end(at) else @counter_end(at)
}

// Finds "USD 12,500.00", "$80" or "3 pages".
fn Reader.amount_end(self, at: Int) -> Int? {
  if @is_word_in(at, english.currencies) and @gap_before(at + 1) == " " {
    return @figure_end(at + 1)
  }

  end = try @figure_end(at)
  if ["$", "€", "£"].any(sign => @words[at].gap.contains(sign)) { return end }

  // Nobody sends a hundred copies, so the 103 in "invoice 103 originals" is the invoice's.
  is_short = if @is_word_in(end, english.copies) {
    end == at + 1 and @is_short_number(at) and not @continues_short_series(at)
  } else {
    end > at + 1 or @digit_count(at) <= 3
  }

  is_unit = @is_word_in(end, english.units)
    or (@is_text(at, "1") and @words.get(end)?.text is some("page" | "copy" | "original" | "set"))
  has_unit = is_unit or (@names_things(end) and @follows_longer_number(at))
  if not is_short or not has_unit or (@is_glued(end) and @is_glued(end + 1)) { return none }
  if @gap_before(end) is not some("" | " " | "_") { return none }

  // The word in "2 drafts" still warns.
  if not is_unit and english.warnings.has(@words[end].text) { end } else { end + 1 }
}

// As the 12 in "invoices 10, 11, 12 originals" does.
fn Reader.continues_short_series(self, at: Int) -> Bool {
  [.., :number(before), :comma | :joiner] = @pieces[..] else return false
  before.key.size == 2
    and Range.between(before, @joined(at, at + 1)) is some(range)
    and not range.is_shortened
}

fn Reader.follows_longer_number(self, at: Int) -> Bool {
  before = if @is_word_in(at - 1, english.joiners) { at - 2 } else { at - 1 }
  @digit_count(before) > @digit_count(at)
}

fn Reader.figure_end(self, at: Int) -> Int? {
  if @digit_count(at) == 0 { return none }
  var end = at + 1
  while 1 <= @digit_count(end) <= 3 and @gap_before(end) is some("," | ".") { end += 1 }
  end
}

// Finds the "of 3" in "1 of 3", and the 3/3 of a full set of originals.
fn Reader.counter_end(self, at: Int) -> Int? {
  if @is_text(at, "of") and @is_short_number(at - 1) and @is_short_number(at + 1) { return at + 2 }

  is_full_set = @digit_count(at) == 1
    and @gap_before(at + 1) == "/"
    and @is_text(at + 1, @words[at].text)
    and @digit_count(at + 2) == 0
  if is_full_set { at + 2 } else { none }
}

// Whether it's the word in "v2", "page 1" or "scan0007".
fn Reader.starts_counter(self, at: Int) -> Bool {
  if not @is_word_in(at, english.counters) or @digit_count(at + 1) == 0 { return false }
  @is_short_number(at + 1)
    or (@words[at + 1].text.starts_with("0") and @words[at].text != "copy")
    or @words[at].text is "img" | "dsc"
}
