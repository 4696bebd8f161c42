// Reads a line of the list, or the name of a file or a folder, as a row of meaningful pieces.
//
// A line is read by list/line.stet, with the other files in pieces/list/, and a name by name.stet.
// This file and the other parts have the steps that both take.
part pieces/dates, pieces/details, pieces/name, pieces/numbers, pieces/quantities, pieces/sources
part pieces/list/counts, pieces/list/dashes, pieces/list/each, pieces/list/line
part pieces/list/prefixes, pieces/list/sentences

import unicode
import ./english
import ./numbering
import ./references { Range, Reference }
import ./tokens { Token }
import ./vocabulary { Kind, Meaning, Phrase, Vocabulary }

pub type Piece =
  | kind(Meaning)
  | mention(Meaning)  // a kind that's referred to, as in "for invoice 4410"
  | number(Reference)
  | range(Range)
  | maybe_range(Reference, Range)    // 4410-16, which is one number or seven
  | bad_range(Reference, Reference)  // 4410 to 4146
  | count(Int)
  | late_count(Int)  // on the list, the "x2" or "(2)" that usually comes after what it counts
  | word(Token)
  | relation(Token)
  | joiner
  | comma
  | exception(follows_run: Bool)  // true if only punctuation is between it and a number or a kind
  | each  // before the joiner in "each with", or the relation in "for each" and "per"
  | unclear_each  // in "3 containers, each with", or another wording that doesn't settle the number
  | resumed(Kind)  // on the list, the invoices after the brackets in "invoices 10 (PO 77), 11"
  | full_stop  // on the list, one that may end a sentence
  | prefix(Meaning)  // on the list, the INV before the number in "invoices INV-4410"
  | figure(Reference)  // on the list, a long number that was read as part of an amount or the like

type Reader {
  words: List<Token>,
  kinds: List<Phrase?>,  // the kind that starts at each word
  source: Source,
  pieces: List<Piece>,  // those that have been read so far
}

pub fn is_number(piece: Piece) -> Bool {
  piece is :number(_) | :range(_) | :maybe_range(_, _) | :bad_range(_, _)
}

fn Reader.new(text: Str, known: Vocabulary, source: Source) -> Reader {
  words = tokens.split(text)
  kinds = kinds_in(words, known)
  var pieces = List<Piece>()
  pieces.reserve(words.size)
  Reader { words, kinds, source, pieces }
}

fn kinds_in(words: [Token], known: Vocabulary) -> List<Phrase?> {
  List.filled_by(words.size, at => kind_at(words, at, known))
}

fn kind_at(words: [Token], at: Size, known: Vocabulary) -> Phrase? {
  phrase = try known.phrase_at_start(words[at..])
  next = words.get(at + phrase.token_count)

  // The letters in 12CI34 are part of a number.
  follows_digits = at > 0 and words[at - 1].is_number and words[at].gap == ""
  if follows_digits and next is some(word) and word.is_number and word.gap == "" { return none }

  // "Pls find" isn't about packing lists.
  if words[at].text == "pls" and next?.text is some("find" | "see") { return none }
  phrase
}

// Reads any comma or joiner in the gap before the word `at`.
fn Reader.read_punctuation(edit self, at: Int) {
  word = @words[at]
  if word.gap.trim() == "/" and @starts_kind(at) { @pieces.push(:joiner) }
  if word.follows_joiner() {
    @pieces.push(if word.gap.has(',') or word.gap.has(';') { :comma } else { :joiner })
  }
}

// Reads a kind's name, and returns where it ends. If it `is_cited`, it's only a mention.
fn Reader.read_kind(edit self, at: Int, is_cited: Bool = false) -> Int? {
  phrase = try @kinds[at]
  end = at + phrase.token_count
  is_mention = is_cited or @is_mention(at, end)
  @pieces.push(if is_mention { :mention(phrase.meaning) } else { :kind(phrase.meaning) })
  end
}

fn last_bracket(text: Str) -> u8? { text.bytes.last_where(byte => byte is '(' | '[' | ')' | ']') }

fn Reader.current_kind(self) -> Kind? {
  match @pieces.last_where(piece => piece is :kind(_) | :resumed(_)) {
    some(:kind(meaning)) => meaning.kind
    some(:resumed(kind)) => kind
    else => @continued_kind()
  }
}

// Reads a word that's part of nothing longer. `follows_run` is for an exception, and only the
// list's has any use for it.
fn Reader.read_word(edit self, at: Int, follows_run: Bool = false) {
  if @word_piece_at(at, follows_run) is some(piece) { @pieces.push(piece) }
}

fn Reader.word_piece_at(self, at: Int, follows_run: Bool) -> Piece? {
  word = @words[at]

  // "Not 4413" leaves a document out, but "not signed" describes one.
  is_negation = word.text == "not" and (@digit_count(at + 1) > 0 or @starts_kind(at + 1))
  if @says_what_it_lacks(at) { return :word(word) }
  if is_negation or english.exceptions.has(word.text) { return :exception(follows_run) }

  // The A in "packing list A" isn't an article.
  if word.typed == "A" and @pieces.last() is some(:kind(_) | :word(_)) { return :word(word) }
  word_piece(word)
}

// "Without prices" describes a document, while "4410-4416 without the damaged 4413" leaves one out.
fn Reader.says_what_it_lacks(self, at: Int) -> Bool {
  if not @is_word_in(at, english.lacks) { return false }
  follows_kind = @current_kind() is not none
  has_numbers = @words[..at].any(word => word.is_number)
  var has_words = false
  for next in at + 1..@words.size {
    if @words[next].follows_joiner() or @is_word_in(next, english.joiners) { break }
    if @starts_kind(next) { return has_words and follows_kind and not has_numbers }
    if @reference_end(next) is not none { return has_words and not has_numbers }

    if word_piece(@words[next]) is some(:word(_)) { has_words = true }
  }

  has_words
}

fn word_piece(word: Token) -> Piece? {
  if english.fillers.has(word.text) or word.text == "pls" { return none }
  if english.joiners.has(word.text) { return :joiner }
  if english.relations.has(word.text) { return :relation(word) }
  if english.exceptions.has(word.text) { return :exception(false) }
  :word(word)
}

// Whether the kind from `at` up to `end` is only referred to.
fn Reader.is_mention(self, at: Int, end: Int) -> Bool {
  if @follows_copy_of(at) { return false }
  match @pieces[..] {
    // Something has to do the referring, which "re invoice 4410" lacks.
    [.., :kind(_) | :word(_) | :number(_) | :range(_) | :maybe_range(_, _), :relation(_)] => true
    [.., :exception(_)] => true
    // In "packing list INV-4410", the second kind is only the start of the number.
    [.., :kind(_)] => @words.get(end) is some(next)
      and next.is_number
      and next.gap is "" | "-" | "/"
      and next.gap != @words[at].gap
    else => false
  }
}

// A "copy of the invoice" is the invoice.
fn Reader.follows_copy_of(self, at: Int) -> Bool {
  link = @words[..at].find_last_where(word => not english.fillers.has(word.text)) else 0
  @is_text(link, "of") and @is_word_in(link - 1, english.reproductions)
}

fn Reader.is_word_in(self, at: Int, set: Set<Text>) -> Bool {
  @words.get(at) is some(word) and set.has(word.text)
}

fn Reader.is_text(self, at: Int, text: Str) -> Bool {
  @words.get(at) is some(word) and word.text == text
}

// Returns how many digits the word has, which is 0 if it isn't a number or the text has ended.
fn Reader.digit_count(self, at: Int) -> Int {
  if @words.get(at) is some(word) and word.is_number { word.text.size } else { 0 }
}

// Whether the word is a number of one or two digits, as a day, a version or a count of copies is.
fn Reader.is_short_number(self, at: Int) -> Bool { 1 <= @digit_count(at) <= 2 }

fn Reader.gap_before(self, at: Int) -> Str? { (try @words.get(at)).gap[..] }

fn Reader.starts_kind(self, at: Int) -> Bool { at < @kinds.size and @kinds[at] is not none }

fn Reader.starts_plural(self, at: Int) -> Bool {
  @starts_kind(at) and @kinds[at]?.meaning.is_plural == true
}
