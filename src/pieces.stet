// Reads a line of the list, or the name of a file or a folder, as a row of meaningful pieces.
part pieces/list/dashes
part pieces/details
part pieces/numbers
part pieces/list/prefixes
part pieces/quantities
part pieces/list/sentences

import unicode
import ./english
import ./references { Range, Reference }
import ./tokens { Token }
import ./vocabulary { Kind, Meaning, Phrase, Vocabulary }

pub type Piece =
  | kind(Meaning)
  | mention(Meaning)  // a kind that's referred to, as in "for invoice 4410"
  | number(Reference)
  | range(Range)
  | maybe_range(Reference, Range)    // 4410-16, which is one number or seven
  | bad_range(Reference, Reference)  // 4410 to 4146
  | count(Int)
  | late_count(Int)  // on the list, the "x2" or "(2)" that usually comes after what it counts
  | word(Token)
  | relation(Token)
  | joiner
  | comma
  | exception(follows_run: Bool)  // true if only punctuation is between it and a number or a kind
  | each  // before the joiner in "each with", or the relation in "for each" and "per"
  | unclear_each  // in "3 containers, each with", or another wording that doesn't settle the number
  | resumed(Kind)  // on the list, the invoices after the brackets in "invoices 10 (PO 77), 11"
  | full_stop  // on the list, one that may end a sentence
  | prefix(Meaning)  // on the list, the INV before the number in "invoices INV-4410"
  | figure(Reference)  // on the list, a long number that was read as part of an amount or the like

// A file's name is read in the light of the list, whose numbers' keys are `listed`. That's how
// 2027_0041 is known to be one number.
pub type Source = list | name(listed: read Set<Text>)

type Reader {
  words: List<Token>,
  kinds: List<Phrase?>,  // the kind that starts at each word
  source: Source,
  pieces: List<Piece> = [],
  outer_kind: Kind? = none,  // inside brackets, the kind that was named before them
  run_end: Int? = none,      // the word after the last number or kind
}

// If there's a `run`, the text is read as going on with that kind's numbers.
pub fn read_pieces(text: Str, known: Vocabulary, source: Source, run: Kind? = none) -> List<Piece> {
  var reader = Reader(tokens.split(text), known, source), at = 0
  if run is some(kind) {
    reader.pieces = [:kind(Meaning { kind, is_plural: false }), :comma]
  }

  lead_in = copy reader.pieces
  if source is :list { reader.turn_dashes_into_commas() }
  var (words, figures) = reader.without_details()
  if words.size < reader.words.size {
    reader = Reader { ..Reader(words, known, source), pieces: lead_in }
  }

  var stops = List<Size>()
  while at < reader.words.size {
    if source is :list and reader.follows_full_stop(at) { stops.push(reader.pieces.size) }
    (start, earlier) = (at, reader.pieces.size)
    at = reader.read_piece(start)
    if reader.pieces[earlier..].any(piece => is_number(piece) or piece is :kind(_) | :mention(_)) {
      reader.run_end = at
    } else {
      figures.append(figures_in(reader.words[start..at]))
    }
  }

  // If the line ends by closing brackets, the one below may go on with the numbers before them.
  if last_bracket(text) is some(')' | ']') { reader.resume() }

  // They go in last, since they change the meaning of no other piece.
  for stop in reverse stops { reader.pieces.insert(stop, :full_stop) }
  if source is :list { reader.pieces.append(figures) }
  reader.pieces.split_off(lead_in.size)
}

pub fn is_number(piece: Piece) -> Bool {
  piece is :number(_) | :range(_) | :maybe_range(_, _) | :bad_range(_, _)
}

// Returns the long numbers among words that were read as something else. A date's own don't count,
// unless they're set apart from it, as the 2051 in "2050 (5 Jan), 2051" is.
fn figures_in(words: [Token]) -> List<Piece> {
  is_date = has_month(words) or english.port_dates.has(words[0].text)
  words
    .filter(word => word.is_number and word.text.size >= references.min_long_digits)
    .filter(word => not is_date or is_set_apart(word))
    .map(word => Piece.figure(Reference { key: word.text, typed: word.typed }))
}

fn is_set_apart(word: Token) -> Bool { word.follows_joiner() or last_bracket(word.gap) is not none }

fn Reader.new(take words: List<Token>, known: Vocabulary, source: Source) -> Reader {
  kinds = List.filled_by(words.size, at => kind_at(words, at, known))
  Reader { words, kinds, source }
}

fn kind_at(words: [Token], at: Size, known: Vocabulary) -> Phrase? {
  phrase = try known.phrase_at_start(words[at..])
  next = words.get(at + phrase.token_count)

  // The letters in 12CI34 are part of a number.
  follows_digits = at > 0 and words[at - 1].is_number and words[at].gap == ""
  if follows_digits and next is some(word) and word.is_number and word.gap == "" { return none }

  // "Pls find" isn't about packing lists.
  if words[at].text == "pls" and next?.text is some("find" | "see") { return none }
  phrase
}

// Reads what starts at the word `at`, and returns where that ends.
fn Reader.read_piece(edit self, at: Int) -> Int {
  if @source is :list { @follow_brackets(at) }
  word = @words[at]
  if word.gap.trim() == "/" and @starts_kind(at) { @pieces.push(:joiner) }
  if word.follows_joiner() {
    @pieces.push(if word.gap.has(',') or word.gap.has(';') { :comma } else { :joiner })
  }

  if @source is :list and @each_at(at) is some(piece) { @pieces.push(piece) }
  if @read_prefixed(at) is some(end) { return end }
  if @kinds[at] is some(phrase) {
    end = at + phrase.token_count
    @pieces.push(
      if @is_mention(at, end) { :mention(phrase.meaning) } else { :kind(phrase.meaning) }
    )
    return end
  }

  if @aside_end(at) is some(end) { return end }
  if @read_count(at) is some(end) { return end }
  if @read_parts(at) is some(end) { return end }

  // V2 is a version, unless the list has a document with that number.
  is_listed = @source is :name(listed)
    and @reference_at(at) is some(found)
    and listed.has(found.reference.key)
  is_counter = @starts_counter(at) and not is_listed and not @names_number(at)
  if not is_counter and @read_numbers(at, lead: at) is some(end) { return end }
  if @word_piece_at(at) is some(piece) { @pieces.push(piece) }
  if is_counter { at + 2 } else { at + 1 }
}

// Those in "No. 4410", "excl. VAT", "Co. Ltd" and "4410 (St. Louis)" don't count.
fn Reader.follows_full_stop(self, at: Int) -> Bool {
  (before, some(_)) = @words[at].gap.cut_text(". ") else return false
  is_number_sign = @is_word_in(at - 1, english.number_signs) and @reference_end(at) is not none
  if @pieces.is_empty() or is_number_sign { return false }
  if @pieces.last() is not some(:word(_)) { return true }
  if @is_text(at - 1, "excl") or @is_word_in(at, english.company_forms) { return false }
  start = (@words[..at].find_last_where(word => word.is_number) else return true) + 1
  gaps = @words[start..at].map(word => word.gap).join("") + before
  last_bracket(gaps) is not some('(' | '[')
}

fn last_bracket(text: Str) -> u8? { text.bytes.last_where(byte => byte is '(' | '[' | ')' | ']') }

fn Reader.follow_brackets(edit self, at: Int) {
  // Empty ones stand for a detail that was taken out.
  gap = @words[at].gap.replace("()", "")
  (opens, closes) = (gap.has('(') or gap.has('['), gap.has(')') or gap.has(']'))
  if opens and @outer_kind is none { @outer_kind = @current_kind() }
  if closes and not opens {
    is_link = @is_word_in(at, english.joiners) or @is_word_in(at, english.range_words)
    next = if is_link { at + 1 } else { at }
    if @reference_end(next) is not none or @starts_prefix_of(next, @outer_kind) { @resume() }
    @outer_kind = none
  }
}

fn Reader.resume(edit self) {
  if @outer_kind is some(kind) and kind != @current_kind() { @pieces.push(:resumed(kind)) }
}

fn Reader.current_kind(self) -> Kind? {
  match try @pieces.last_where(piece => piece is :kind(_) | :resumed(_)) {
    :kind(meaning) => meaning.kind
    :resumed(kind) => kind
    else => none
  }
}

fn Reader.each_at(self, at: Int) -> Piece? {
  is_each = match @words[at].text {
    "per" => not @is_text(at - 1, "as") and not @is_word_in(at + 1, english.ways_to_send)
    "with" | "incl" | "including" =>
      @is_word_in(at - 1, english.each_words) and not @words[at].follows_joiner()
    // "With one packing list each", but not "B/L 3 originals each".
    "each" => @pieces.last() is some(:kind(_))
      and not @is_word_in(at - 1, english.units)
      and not @is_word_in(at - 1, english.fillers)
      and (@gap_before(at + 1) else ",").has(',')
    // As in "for each" and "to every".
    else => @is_word_in(at, english.relations) and @is_word_in(at + 1, english.each_words)
  }

  if @starts_kind(at) {
    return if @follows_unread_each(at) { :unclear_each } else { none }
  }

  if not is_each { return none }
  last_kind = @kinds[..at].find_last_where(kind => kind is not none) else 0
  is_cargo = @words[last_kind..at].any(word => english.cargo.has(word.text))
  if is_cargo and @is_word_in(at, english.joiners) { :unclear_each } else { :each }
}

// Whether it's the kind in "each has a packing list" or "with every invoice". The "each" in "3
// originals each" is about something else.
fn Reader.follows_unread_each(self, at: Int) -> Bool {
  for before in reverse 0..at {
    if @words[before + 1].follows_joiner() or @is_text(before, "and") { break }
    if not @is_word_in(before, english.each_words) { continue }
    is_read = @is_word_in(before - 1, english.relations) or @is_word_in(before + 1, english.joiners)
    return not is_read and not @is_word_in(before - 1, english.units)
  }

  false
}

fn Reader.word_piece_at(self, at: Int) -> Piece? {
  word = @words[at]

  // "Not 4413" leaves a document out, but "not signed" describes one.
  is_negation = word.text == "not" and (@digit_count(at + 1) > 0 or @starts_kind(at + 1))
  if @says_what_it_lacks(at) { return :word(word) }
  if is_negation or english.exceptions.has(word.text) { return :exception(@follows_run(at)) }

  // "Each with its own packing list" doesn't describe the packing list.
  if @pieces[..] is [.., :each, :joiner] and word.text is "its" | "their" | "own" { return none }

  // The A in "packing list A" isn't an article.
  if word.typed == "A" and @pieces.last() is some(:kind(_) | :word(_)) { return :word(word) }
  word_piece(word)
}

// "But not" is one phrase. Empty brackets stand for a detail that was taken out.
fn Reader.follows_run(self, at: Int) -> Bool {
  start = if @is_text(at - 1, "but") { at - 1 } else { at }
  @run_end == start and not @words[start].gap.contains("()")
}

// "Without prices" describes a document, while "4410-4416 without the damaged 4413" leaves one out.
fn Reader.says_what_it_lacks(self, at: Int) -> Bool {
  if not @is_word_in(at, english.lacks) { return false }
  follows_kind = @current_kind() is not none
  has_numbers = @words[..at].any(word => word.is_number)
  var has_words = false
  for next in at + 1..@words.size {
    if @words[next].follows_joiner() or @is_word_in(next, english.joiners) { break }
    if @starts_kind(next) { return has_words and follows_kind and not has_numbers }
    if @reference_end(next) is not none { return has_words and not has_numbers }

    if word_piece(@words[next]) is some(:word(_)) { has_words = true }
  }

  has_words
}

fn word_piece(word: Token) -> Piece? {
  if english.fillers.has(word.text) or word.text == "pls" { return none }
  if english.joiners.has(word.text) { return :joiner }
  if english.relations.has(word.text) { return :relation(word) }
  if english.exceptions.has(word.text) { return :exception(false) }
  :word(word)
}

fn Reader.is_mention(self, at: Int, end: Int) -> Bool {
  link = @words[..at].find_last_where(word => not english.fillers.has(word.text)) else 0
  if @is_text(link, "of") and @is_word_in(link - 1, english.reproductions) { return false }

  match @pieces[..] {
    // Something has to do the referring, which "re invoice 4410" lacks.
    [.., :kind(_) | :word(_) | :number(_) | :range(_) | :maybe_range(_, _), :relation(_)] => true
    [.., :kind(_) | :word(_) | :number(_) | :range(_) | :maybe_range(_, _), :each, :relation(_)] =>
      true
    [.., :number(_) | :range(_) | :maybe_range(_, _), :comma, :relation(_)] => @follows_as_per(at)
    [.., :each, :relation(_), :mention(_), :relation(_)] => @follows_as_per(at)
    [.., :exception(_)] => true
    // In "packing list INV-4410", the second kind is only the start of the number.
    [.., :kind(_)] => @words.get(end) is some(next)
      and next.is_number
      and next.gap is "" | "-" | "/"
      and next.gap != @words[at].gap
    else => false
  }
}

fn Reader.follows_as_per(self, at: Int) -> Bool {
  @source is :list and @is_text(at - 2, "as") and @is_text(at - 1, "per")
}

fn Reader.is_word_in(self, at: Int, set: Set<Text>) -> Bool {
  @words.get(at) is some(word) and set.has(word.text)
}

fn Reader.is_text(self, at: Int, text: Str) -> Bool {
  @words.get(at) is some(word) and word.text == text
}

// Returns how many digits the word has, which is 0 if it isn't a number or the text has ended.
fn Reader.digit_count(self, at: Int) -> Int {
  if @words.get(at) is some(word) and word.is_number { word.text.size } else { 0 }
}

fn Reader.gap_before(self, at: Int) -> Str? { (try @words.get(at)).gap[..] }

fn Reader.starts_kind(self, at: Int) -> Bool { at < @kinds.size and @kinds[at] is not none }

fn Reader.starts_plural(self, at: Int) -> Bool {
  @starts_kind(at) and @kinds[at]?.meaning.is_plural == true
}
