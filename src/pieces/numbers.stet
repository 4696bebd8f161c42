// Finds where a reference number starts and ends, and whether it begins a range.
part of pieces

data Found { reference: Reference, end: Int }

// Reads a number, a range or a series such as 4410/4411/4412, and returns where it ends. `lead` is
// where it starts along with any prefix.
fn Reader.read_numbers(edit self, at: Int, lead: Int) -> Int? {
  first = try @reference_at(at)
  if @range_end_after(lead, first.end) is some(last) {
    @pieces.push(match Range.between(@completed(first.reference, last.end), last.reference) {
      some(range) => :range(range)
      none => :bad_range(first.reference, last.reference)
    })

    return last.end
  }

  if @dashed_range(first) is some((piece, end)) {
    @pieces.push(piece)
    return end
  }

  is_listed = @source is :name(listed) and listed.has(first.reference.key)
  several = if is_listed { none } else { @as_several(at, first) }
  @pieces.append(several else [:number(@completed(first.reference, first.end))])
  first.end
}

// Reads the 11 in "4410, 11 and 12" or "4410, 11-14" as 4411. It or its range stops at `end`.
fn Reader.completed(self, number: Reference, end: Int) -> Reference {
  before = match @pieces[..] {
    [.., :number(last), :comma | :joiner] => copy last
    [.., :range(range), :comma | :joiner] => range.last()
    else => return number
  }

  // "4410, 14-16 pallets" has nothing to do with 4414.
  if @is_word_in(end, english.cargo) { return number }
  range = Range.between(before, number) else return number
  is_shorthand = range.is_shortened and number.key.size == 2 and before.key.size >= 4
  if is_shorthand { range.last() } else { number }
}

// Finds the second number in "4410 to 4416", "4410..4416" or "between 4410 and 4416".
fn Reader.range_end_after(self, start: Int, end: Int) -> Found? {
  gap = try @gap_before(end)
  if gap.trim_chars(padding) is ".." | "..." | "~" { return @number_of_same_kind(end) }
  if @is_text(start - 1, "between") and @is_text(end, "and") {
    return @number_of_same_kind(end + 1)
  }

  for next in reverse end + 1..=min(end + max_link_words, @words.size) {
    if english.is_range_link(@words[end..next]) { return @number_of_same_kind(next) }
  }

  none
}

// As in "up through to and including".
const max_link_words = 5

// Finds a range such as "4410 - 4416" or INV4410-INV4416, whose ends were read as two numbers.
fn Reader.dashed_range(self, first: Found) -> (Piece, Int)? {
  dash = (try @gap_before(first.end)).trim_chars(padding)
  if dash is not "-" | "--" | "->" | "-->" | "=>" | ">" | "→" { return none }
  last = try @number_of_same_kind(first.end)
  if Range.between(@completed(first.reference, last.end), last.reference) is some(range) {
    // The 3 in "4410 - 3 pages" isn't short for 4413.
    is_quantity = @aside_end(first.end) is not none or @starts_plural(first.end + 1)
    if range.is_shortened and is_quantity { return none }
    return if range.is_close() or @follows_plural() { (:range(range), last.end) } else { none }
  }

  // Ends of about one length, as in "invoices 4410 - 4146", were meant for a range.
  (a, b) = (first.reference.key.size, last.reference.key.size)
  is_slip = min(a, b) >= 3 and (a - b).abs() <= 1 and @aside_end(first.end) is none
  if not is_slip or @source is not :list(_) or not @follows_plural() { return none }
  (:bad_range(first.reference, last.reference), last.end)
}

const spacing = ascii_set(" _")
const padding = ascii_set(" _#")

// The end of a range may repeat the kind, as in "invoice no. 4410 to invoice no. 4416".
fn Reader.number_of_same_kind(self, start: Int) -> Found? {
  var at = start
  if @starts_kind(at) and @kinds[at] is some(phrase) {
    if @last_meaning()?.kind != phrase.meaning.kind { return none }
    at += phrase.token_count
  }

  @reference_at(if @is_word_in(at, english.number_signs) { at + 1 } else { at })
}

fn Reader.last_meaning(self) -> Meaning? {
  match @pieces.last_where(piece => piece is :kind(_) | :mention(_)) {
    some(:kind(meaning) | :mention(meaning)) => meaning
    else => Meaning { kind: try @continued_kind(), is_plural: false }
  }
}

fn Reader.follows_plural(self) -> Bool { @last_meaning() is some(meaning) and meaning.is_plural }

// Decides whether what looks like one number, such as 4410-4416, is a range or a series.
fn Reader.as_several(self, start: Int, whole: Found) -> List<Piece>? {
  if whole.reference.is_like_date() { return none }
  var cuts: List<Int> = [start]
  for at in start + 1..whole.end {
    if @words[at].gap != "" and @words[at - 1].is_number { cuts.push(at) }
  }

  cuts.push(whole.end)
  parts = @parts_between(cuts)

  is_series = every i in 1..parts.size { references.is_close_after(parts[i - 1], parts[i]) }
  is_dashed_pair = parts.size == 2 and @words[cuts[1]].gap == "-"
  if parts.size > 1 and is_series and not is_dashed_pair {
    return parts.map(part => Piece.number(part))
  }

  // 2027-041/2027-042 is two numbers that start alike.
  slashed =
    @parts_between(cuts.filter(cut => cut == start or cut == whole.end or @words[cut].gap == "/"))
  if slashed.size > 1
      and slashed[0].stem() is some(stem)
      and slashed.all(part => part.stem() == stem) {
    return slashed.flat_map(part => [Piece.comma, :number(part)])[1..]
  }

  // The ends of 2027/0041-2027/0045 have several parts each.
  for cut in cuts[1..cuts.size - 1] {
    if @words[cut].gap != "-" { continue }
    first = @completed(@joined(start, cut), whole.end)
    last = @joined(cut, whole.end)
    var range = Range.between(first, last) else continue
    if last.stem() is none { range.whole = whole.reference }
    if range.is_close() or @follows_plural() { return [:range(range)] }
    if range.size <= 100 { return [:maybe_range(whole.reference, range)] }
  }

  none
}

fn Reader.parts_between(self, cuts: [Int]) -> List<Reference> {
  List.filled_by(cuts.size - 1, i => @joined(cuts[i], cuts[i + 1]))
}

// A listed number is looked for across at most this many spaces and underscores.
const max_listed_parts = 4

fn Reader.reference_at(self, start: Int) -> Found? {
  var end = @reference_end(start)
  if @source is :name(listed) {
    var next = start
    for _ in 0..max_listed_parts {
      if next >= @words.size or @starts_kind(next) { break }
      if next > start and @words[next].follows_joiner() { break }
      next = @reference_end(next) else next + 1
      if listed.has(@joined(start, next).key) { end = next }
    }
  }

  found = try end
  Found { reference: @joined(start, found), end: found }
}

// Returns the end of the number that starts here, going by its punctuation alone.
fn Reader.reference_end(self, start: Int) -> Int? {
  if start >= @words.size or @starts_kind(start) { return none }
  if @is_word_in(start, english.number_signs) { return none }

  // A date in a name stands apart, as in 2027-01-08-invoice-4410-2027-01-09.
  if @source is :name(_) and @starts_date(start) { return start + 3 }

  var end = start, has_digits = false
  loop {
    if @words[end].is_number { has_digits = true }
    end += 1
    if end == @words.size or @starts_kind(end) or not @continues_reference(end, has_digits) {
      break
    }
  }

  if has_digits { end } else { none }
}

// Whether the word at `at` belongs with the one before it.
fn Reader.continues_reference(self, at: Int, has_digits: Bool) -> Bool {
  (previous, word) = (@words[at - 1], @words[at])
  if has_digits and @starts_counter(at) { return false }
  if word.gap == "" { return word.is_number or previous.is_number }
  if @source is :name(_) and @starts_date(at) { return false }

  if not has_digits {
    is_tied =
      word.gap is "-" | "/" or (word.gap == " " and @source is :list(_) and is_code(previous))
    return is_tied and @can_be_in_number(previous) and (word.is_number or word.gap != " ")
  }

  if word.is_number {
    return word.gap is "-" | "/" | "." or (word.gap == "_" and word.text.size <= 2)
  }

  if word.gap is "-" | "/" { return @can_be_in_number(word) }
  is_article = @source is :list(_) and word.typed == "a"
  word.gap is " " | "_" and word.text.size == 1 and word.text != "x" and not is_article
}

// Whether it looks like the letters in ABC-4410 or 4410 B.
fn is_code(word: Token) -> Bool {
  word.typed.size <= 4 and word.typed.bytes.all(byte => byte is 'A'..='Z')
}

// A file's name has hyphens in place of spaces, so there they tie only a code to a number.
fn Reader.can_be_in_number(self, word: Token) -> Bool {
  if word.text.size == 1 { return word.text != "x" }
  word_piece(word) is some(:word(_)) and (@source is :list(_) or is_code(word))
}

fn Reader.joined(self, start: Int, end: Int) -> Reference {
  var key = "", typed = ""
  for index, word in @words[start..end] {
    references.add_to_key(edit key, word.text)
    if index > 0 { typed.add(word.gap) }
    typed.add(word.typed)
  }

  Reference { key, typed }
}
