// Finds where a reference number starts and ends, and whether it begins a range.
part of pieces

data Found { reference: Reference, end: Int }

// A number, a range or a series such as 4410/4411/4412, and the word after it.
data Numbers { pieces: List<Piece>, end: Int }

fn Reader.add_numbers(edit self, take numbers: Numbers) -> Int {
  @pieces.append(take numbers.pieces)
  numbers.end
}

// Finds the range that `first` begins. `lead` is where that starts along with any prefix.
fn Reader.range_from(self, first: Found, lead: Int) -> Numbers? {
  last = @range_end_after(lead, first.end) else return @dashed_range(first)
  piece = match @range_between(first, last) {
    some(range) => Piece.range(range)
    none => :bad_range(first.reference, last.reference)
  }

  Numbers { pieces: [piece], end: last.end }
}

fn Reader.range_between(self, first: Found, last: Found) -> Range? {
  Range.between(@completed(first.reference, last.end), last.reference)
}

// Takes what's `found` at `start` for several numbers if it looks like that, or else for one.
fn Reader.one_or_several(self, start: Int, found: Found) -> Numbers {
  Numbers { pieces: @as_several(start, found) else return @just_one(found), end: found.end }
}

fn Reader.just_one(self, found: Found) -> Numbers {
  Numbers { pieces: [:number(@completed(found.reference, found.end))], end: found.end }
}

// Reads the 11 in "4410, 11 and 12" or "4410, 11-14" as 4411. It or its range stops at `end`.
fn Reader.completed(self, number: Reference, end: Int) -> Reference {
  before = match @pieces[..] {
    [.., :number(last), :comma | :joiner] => copy last
    [.., :range(range), :comma | :joiner] => range.last()
    else => return number
  }

  // "4410, 14-16 pallets" has nothing to do with 4414.
  if @is_word_in(end, english.cargo) { return number }
  range = Range.between(before, number) else return number
  is_shorthand = range.is_shortened and number.key.size == 2 and before.key.size >= 4
  if is_shorthand { range.last() } else { number }
}

// Finds the second number in "4410 to 4416", "4410..4416" or "between 4410 and 4416".
fn Reader.range_end_after(self, start: Int, end: Int) -> Found? {
  gap = try @gap_before(end)
  if gap.trim_chars(padding) is ".." | "..." | "~" { return @number_of_same_kind(end) }
  if @is_text(start - 1, "between") and @is_text(end, "and") {
    return @number_of_same_kind(end + 1)
  }

  for next in reverse end + 1..=min(end + max_link_words, @words.size) {
    if english.is_range_link(@words[end..next]) { return @number_of_same_kind(next) }
  }

  none
}

// As in "up through to and including".
const max_link_words = 5

// Finds a range such as "4410 - 4416" or INV4410-INV4416, whose ends were read as two numbers.
fn Reader.dashed_range(self, first: Found) -> Numbers? {
  last = try @number_after_dash(first.end)
  range = try @range_between(first, last)

  // The 3 in "4410 - 3 pages" isn't short for 4413.
  is_quantity = @aside_end(first.end) is not none or @starts_plural(first.end + 1)
  if range.is_shortened and is_quantity { return none }
  if not range.is_close() and not @follows_plural() { return none }
  Numbers { pieces: [:range(range)], end: last.end }
}

fn Reader.number_after_dash(self, at: Int) -> Found? {
  dash = (try @gap_before(at)).trim_chars(padding)
  if dash is not "-" | "--" | "->" | "-->" | "=>" | ">" | "→" { return none }
  @number_of_same_kind(at)
}

const spacing = ascii_set(" _")
const padding = ascii_set(" _#")

// The end of a range may repeat the kind, as in "invoice no. 4410 to invoice no. 4416".
fn Reader.number_of_same_kind(self, start: Int) -> Found? {
  var at = start
  if @starts_kind(at) and @kinds[at] is some(phrase) {
    if @last_meaning()?.kind != phrase.meaning.kind { return none }
    at += phrase.token_count
  }

  @reference_at(if @is_word_in(at, english.number_signs) { at + 1 } else { at })
}

fn Reader.last_meaning(self) -> Meaning? {
  match @pieces.last_where(piece => piece is :kind(_) | :mention(_)) {
    some(:kind(meaning) | :mention(meaning)) => meaning
    else => Meaning { kind: try @continued_kind(), is_plural: false }
  }
}

fn Reader.follows_plural(self) -> Bool { @last_meaning() is some(meaning) and meaning.is_plural }

// Decides whether what looks like one number, such as 4410-4416, is a range or a series.
fn Reader.as_several(self, start: Int, whole: Found) -> List<Piece>? {
  if whole.reference.is_like_date() { return none }
  var cuts: List<Int> = [start]
  for at in start + 1..whole.end {
    if @words[at].gap != "" and @words[at - 1].is_number { cuts.push(at) }
  }

  cuts.push(whole.end)
  parts = @parts_between(cuts)

  is_series = every i in 1..parts.size { references.is_close_after(parts[i - 1], parts[i]) }
  is_dashed_pair = parts.size == 2 and @words[cuts[1]].gap == "-"
  if parts.size > 1 and is_series and not is_dashed_pair {
    return parts.map(part => Piece.number(part))
  }

  // 2027-041/2027-042 is two numbers that start alike.
  slashed =
    @parts_between(cuts.filter(cut => cut == start or cut == whole.end or @words[cut].gap == "/"))
  if slashed.size > 1
      and slashed[0].stem() is some(stem)
      and slashed.all(part => part.stem() == stem) {
    return slashed.flat_map(part => [Piece.comma, :number(part)])[1..]
  }

  // The ends of 2027/0041-2027/0045 have several parts each.
  for cut in cuts[1..cuts.size - 1] {
    if @words[cut].gap != "-" { continue }
    first = @completed(@joined(start, cut), whole.end)
    last = @joined(cut, whole.end)
    var range = Range.between(first, last) else continue
    if last.stem() is none { range.whole = whole.reference }
    if range.is_close() or @follows_plural() { return [:range(range)] }
    if range.size <= 100 { return [:maybe_range(whole.reference, range)] }
  }

  none
}

fn Reader.parts_between(self, cuts: [Int]) -> List<Reference> {
  List.filled_by(cuts.size - 1, i => @joined(cuts[i], cuts[i + 1]))
}

fn Reader.reference_at(self, start: Int) -> Found? {
  end = try (@listed_number_end(start) else @reference_end(start))
  Found { reference: @joined(start, end), end }
}

// Returns the end of the number that starts here, going by its punctuation alone.
fn Reader.reference_end(self, start: Int) -> Int? {
  if start >= @words.size or @starts_kind(start) { return none }
  if @is_word_in(start, english.number_signs) { return none }
  if @starts_separate_date(start) { return start + 3 }

  var end = start, has_digits = false
  loop {
    if @words[end].is_number { has_digits = true }
    end += 1
    if end == @words.size or @starts_kind(end) or not @continues_reference(end, has_digits) {
      break
    }
  }

  if has_digits { end } else { none }
}

// Whether the word at `at` belongs with the one before it.
fn Reader.continues_reference(self, at: Int, has_digits: Bool) -> Bool {
  (previous, word) = (@words[at - 1], @words[at])
  if has_digits and @starts_counter(at) { return false }
  if word.gap == "" { return word.is_number or previous.is_number }
  if @starts_separate_date(at) { return false }

  if not has_digits {
    is_tied = word.gap is "-" | "/" or (word.gap == " " and @is_tied_by_space(previous))
    return is_tied and @can_be_in_number(previous) and (word.is_number or word.gap != " ")
  }

  if word.is_number {
    return word.gap is "-" | "/" | "." or (word.gap == "_" and word.text.size <= 2)
  }

  if word.gap is "-" | "/" { return @can_be_in_number(word) }
  word.gap is " " | "_" and word.text.size == 1 and word.text != "x" and not @is_article(word)
}

fn Reader.joined(self, start: Int, end: Int) -> Reference {
  var key = "", typed = ""
  for index, word in @words[start..end] {
    references.add_to_key(edit key, word.text)
    if index > 0 { typed.add(word.gap) }
    typed.add(word.typed)
  }

  Reference { key, typed }
}
