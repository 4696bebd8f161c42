// Divides a line such as "invoices 4410 to 4416 and two packing lists" into one clause for each
// kind of document.
import ./english
import ./pieces { Piece }
import ./references { Reference }
import ./tokens { Token }
import ./vocabulary { Kind, Meaning }

pub data Numbered { reference: Reference, words: List<Token> = [] }

// A count of nothing would drop the document that it counts.
pub type Count = Int where it >= 1

pub data Clause {
  meaning: Meaning? = none,
  count: Count? = none,
  words: List<Token> = [],  // those that describe all of its documents
  numbers: List<Numbered> = [],
  is_after_and: Bool = false,
  is_after_comma: Bool = false,  // which may have an "and" after it
  each: Each? = none,
  oddities: List<Oddity> = [],
  positions: List<Size> = [],  // those of its pieces in the line
}

// The documents that a clause asks for one of its own to go with.
pub type Each =
  | of_kind(Kind)  // "a packing list for each invoice" or "one packing list per invoice"
  | just_named     // "invoices 4410 to 4412, each with packing list"
  | unclear        // "one packing list per container"

pub type Oddity =
  | omitted(Reference, Omission)
  | bad_range(Reference, Reference)
  | maybe_range(Reference)
  | maybe_document(List<Token>)  // the description in "invoice 4410. Test report"

// Why a number that a clause gives isn't expected.
pub type Omission =
  | unexplained     // it stands where a document's own would, as in "invoice 4410 resp. 9000"
  | idle_exception  // it's to be left out, but the clause doesn't have it
  | passed_over     // it was taken for something else, so it only matters if it's close to one

fn Clause.omit(edit self, numbers: [Reference], why: Omission) {
  for number in numbers { @oddities.push(:omitted(number, why)) }
}

fn Clause.is_blank(self) -> Bool {
  @meaning is none and @count is none and @words.is_empty() and @numbers.is_empty()
}

// What a number would mean at this point in a clause.
type Mode =
  | listing                       // it's a document's own
  | referring                     // it's another document's, as in "invoice 4410 for PO 7788"
  | excepting(follows_run: Bool)  // it isn't expected after all

// Another kind that a clause refers to, and the last number that it has been given.
data Citation { is_plural: Bool, last: Reference? = none }

type Splitter {
  clauses: List<Clause> = [],
  clause: Clause = Clause {},
  mode: Mode = :listing,
  previous: Piece? = none,
  is_after_comma: Bool = false,
  is_plural: Bool = false,
  // How many of the clause's numbers came before its kind, as in "4410 invoice".
  early_numbers: Size = 0,
  // What an "each with" says of the next document to be named.
  coming_each: Each? = none,
  // Where the clause belongs among the others, if it was taken up again.
  place: Size? = none,
  // The words since a full stop that came after the clause's number.
  sentence: List<Token>? = none,
  // Whether the last number or kind was part of the clause's own run.
  is_in_run: Bool = false,
  // Whether the next number starts with the abbreviation of the clause's kind.
  is_prefixed: Bool = false,
  citation: Citation? = none,
}

// "Invoices 2027-041 and 2027-042" has no ranges, since its numbers start alike. Which numbers go
// together shows when the line is divided as if it had none.
pub fn split(line: [Piece]) -> List<Clause> {
  wholes = line.map(piece => as_one_number(piece))
  var settled = copy line
  for clause in divide(wholes) {
    stems = shared_stems(clause.numbers)
    for at in clause.positions {
      if wholes[at] is :number(number) and number.stem() is some(stem) and stems.has(stem) {
        settled[at] = wholes[at]
      }
    }
  }

  divide(settled)
}

fn as_one_number(piece: Piece) -> Piece {
  (:range(range) | :maybe_range(_, range)) = piece else return piece
  :number(range.whole else return piece)
}

fn shared_stems(numbers: [Numbered]) -> Set<Text> {
  var first_keys = Map<Text, Text>(), shared_ones = Set<Text>()
  for number in numbers {
    (key, some(stem)) = (number.reference.key, number.reference.stem()) else continue
    if first_keys.get_or_insert(stem, key) != key { shared_ones.add(stem) }
  }

  shared_ones
}

fn divide(line: [Piece]) -> List<Clause> {
  var splitter = Splitter {}, done = 0
  without_marks = line.filter(piece => not is_mark(piece))
  for at, piece in line {
    if not is_mark(piece) { done += 1 }
    splitter.add(piece, without_marks[done..])
    if is_mark(piece) { continue }
    splitter.clause.positions.push(at)
    splitter.previous = piece
    splitter.is_prefixed = false
    if piece is not :joiner { splitter.is_after_comma = piece is :comma }
  }

  splitter.start_clause()
  spread_each(edit splitter.clauses)
  take splitter.clauses
}

// These don't come between the pieces on either side of them.
fn is_mark(piece: Piece) -> Bool { piece is :full_stop | :prefix(_) | :figure(_) }

// "Each with packing list and COO" asks for both each time. Whether the COO is meant too isn't
// clear in "each with packing list, COO and DN", or in "a COO and a packing list for each invoice".
fn spread_each(edit line: List<Clause>) {
  for at in 1..line.size {
    if line[at - 1].each is not some(:just_named) or not line[at].is_bare() { continue }
    if line[at].is_joined() {
      line[at].each = :just_named
    } else if line[at + 1..].any(later => later.is_after_and and later.is_bare()) {
      line[at].each = :unclear
    }
  }

  for at in 1..line.size {
    is_pair = line[at].is_joined() and line[at - 1].count == line[at].count
    if is_pair and line[at].each is some(:of_kind(_)) and line[at - 1].is_bare() {
      line[at - 1].each = :unclear
    }
  }
}

fn Clause.is_bare(self) -> Bool { @numbers.is_empty() and @each is none }

fn Clause.is_joined(self) -> Bool { @is_after_and and not @is_after_comma }

fn Splitter.start_sentence(edit self) {
  @end_sentence()
  is_named = @clause.meaning is not none or not @clause.words.is_empty()

  // A document that goes with each of several others will get their numbers.
  is_numbered = not @clause.numbers.is_empty() or @clause.each is not none
  if is_named and is_numbered { @sentence = [] }
}

fn Splitter.end_sentence(edit self) {
  if @sentence.take() is some(words) and not words.is_empty() {
    @clause.oddities.push(:maybe_document(words))
  }
}

fn Splitter.start_clause(edit self) {
  @end_sentence()
  next = Clause { is_after_and: @previous is some(:joiner), is_after_comma: @is_after_comma }
  finished = replace(edit @clause, next)
  place = @place.take() else @clauses.size
  if not finished.is_blank() { @clauses.insert(place, finished) }
  @mode = :listing
  @is_plural = false
  @early_numbers = 0
  @citation = none
}

// Goes on with the numbers of the last clause of that kind, if it has any.
fn Splitter.resume(edit self, kind: Kind) {
  place = @clauses.find_last_where(clause => clause.meaning?.kind == kind) else return
  if @clauses[place].numbers.is_empty() { return }
  @start_clause()
  @clause = @clauses.remove(place)
  @place = place
}

fn Splitter.follows_joiner(self) -> Bool { @previous is some(:joiner | :comma) }

fn Splitter.add(edit self, piece: Piece, rest: [Piece]) {
  match piece {
    :kind(meaning) => @add_kind(meaning)
    :mention(meaning) => {
      @is_plural = @is_plural or meaning.is_plural
      @is_in_run = @clause.numbers.is_empty()
      is_other = meaning.kind != @clause.meaning?.kind
      @citation = if is_other { Citation { is_plural: meaning.is_plural } } else { none }

      // In "one packing list per invoice as per PO 7788", the number is only the order's.
      is_aside =
        @clause.each is not none | some(:unclear) and @clause.each != :of_kind(meaning.kind)
      if is_aside and @previous is some(:relation(_)) { @mode = :referring }
    }
    :count(count) => @add_count(count, rest)
    :late_count(count) => if @awaits_count(rest) {
      @clause.count = count
    } else {
      @add_count(count, rest)
    }
    :number(reference) => if @is_date(reference) and not @is_prefixed {
      @skip_date(reference)
    } else {
      @add_numbers([reference], rest)
    }
    :range(range) => @add_numbers(range.references(), rest)
    :maybe_range(whole, _) => {
      @add_numbers([whole], rest)
      @clause.oddities.push(:maybe_range(whole))
    }
    :bad_range(first, last) => {
      @add_numbers([first, last], rest)
      @clause.oddities.push(:bad_range(first, last))
    }
    :word(word) => @add_word(word)
    :relation(_) => {
      if not @clause.numbers.is_empty() { @mode = :referring }
      if @citation?.last is not none { @citation = none }
    }
    :exception(follows_run) => {
      @mode = :excepting(follows_run and @is_in_run)
      @citation = none
    }
    :resumed(kind) => @resume(kind)
    :each => @add_each(rest)
    :unclear_each => @coming_each = :unclear
    :comma => @coming_each = none
    :full_stop => @start_sentence()
    :prefix(meaning) => {
      // The run may have ended, as in "invoice 4410, test report 55, INV-4411".
      if @clause.meaning?.kind != meaning.kind or @early_numbers > 0 { @add_kind(meaning) }
      @is_prefixed = true
    }
    :figure(number) => @clause.omit([number], :passed_over)
    :joiner => {}
  }
}

fn Splitter.add_count(edit self, count: Int, rest: [Piece]) {
  is_trailing = @clause.count is none
    and rest is [] | [:joiner | :comma, ..] | [:each | :unclear_each, :joiner, ..]
  if not is_trailing and (@follows_joiner() or @clause.meaning is not none) {
    if rest.first() is some(:kind(_) | :word(_)) or @follows_joiner() { @start_clause() }
  }

  @clause.count = count
}

// Whether an "x2" counts what's before it. It doesn't in "invoice 4410 x2 packing lists".
fn Splitter.awaits_count(self, rest: [Piece]) -> Bool {
  is_for_next = rest is [:kind(next), ..] and next.is_plural and rest is not [_, :late_count(_), ..]
  @clause.count is none and not @follows_joiner() and not is_for_next
}

fn Splitter.add_each(edit self, rest: [Piece]) {
  if rest is [:joiner, ..] {
    @coming_each = :just_named
    return
  }

  // "Invoice 4410 per PO" and "invoice per contract 7788" only say what it's based on.
  is_basis = rest is [:relation(link), :word(_), :number(_), ..] and link.text == "per"
  if not @clause.numbers.is_empty() or (is_basis and @clause.count is none) { return }
  @clause.each = if rest is [:relation(_), :mention(meaning), ..] {
    :of_kind(meaning.kind)
  } else {
    :unclear
  }
}

fn Splitter.add_kind(edit self, meaning: Meaning) {
  // "Bill of lading (B/L)" names one kind twice.
  is_restated = @previous is some(:kind(before)) and before.kind == meaning.kind
  if is_restated { return }

  has_subject = @clause.meaning is not none or (@follows_joiner() and not @clause.words.is_empty())
  if has_subject { @start_clause() }
  @clause.meaning = meaning
  @clause.each = @coming_each.take() else @clause.each
  @is_plural = meaning.is_plural
  @mode = :listing
  @early_numbers = @clause.numbers.size
  @is_in_run = true
  @citation = none
}

fn Splitter.add_word(edit self, word: Token) {
  if @follows_joiner() { @start_clause() }
  @clause.each = @coming_each.take() else @clause.each
  if edit @sentence is some(words) { words.push(word) }
  if @clause.numbers.size > @early_numbers and @clause.meaning is not none {
    @clause.numbers[@clause.numbers.size - 1].words.push(word)
    return
  }

  // This keeps "letter of indemnity" readable.
  if @previous is some(:relation(link)) and not @clause.words.is_empty() {
    @clause.words.push(link)
  }

  @clause.words.push(word)
}

// Some shippers number their documents by the date, so one counts if nothing marks it as a date.
fn Splitter.is_date(self, reference: Reference) -> Bool {
  is_dated = @previous is some(:relation(word)) and english.date_words.has(word.text)
  if is_dated and reference.key.has('-') { return true }
  if not reference.is_like_date() { return false }
  if @previous is some(:relation(_)) { return true }
  @clause.numbers.any(number => not number.reference.is_like_date())
    and not @clause.numbers.any(
      number => references.have_one_form(number.reference.key, reference.key)
    )
}

// The 4411/27 in "invoices 4410/27 dated 5 Jan 4411/27" only stands where a date would.
fn Splitter.skip_date(edit self, reference: Reference) {
  starts_with_day = reference.key.cut('-').0.size <= 2
  if not reference.is_like_date() and not starts_with_day {
    @clause.omit([reference], :passed_over)
  }

  @is_in_run = false
}

fn Splitter.add_numbers(edit self, numbers: [Reference], rest: [Piece]) {
  if @early_numbers > 0 and @follows_joiner() { @start_clause() }
  if @kind_continued_by(numbers[0]) is some(kind) { @resume(kind) }

  // In "shipment 8841: invoice 4410", the first number turns out not to be the invoice's.
  @clause.omit(@clause.numbers[..@early_numbers].map(number => number.reference), :unexplained)
  @clause.numbers.remove_range(0, @early_numbers)
  @early_numbers = 0

  is_cited = @cite(numbers, rest)
  @is_in_run = if @mode is :excepting(follows_run) { follows_run } else { @accepts(numbers[0]) }
  if not @is_in_run and not is_cited { @clause.omit(numbers, :passed_over) }

  if @mode is :excepting(_) {
    for number in numbers { @leave_out(number) }
  } else if @is_in_run {
    @clause.numbers.append(numbers.map(reference => Numbered { reference }))
    @mode = :listing
    @end_sentence()
  } else if @mode is :listing or @follows_joiner() or @may_end_range(numbers[0]) {
    @clause.omit(numbers[..1], :unexplained)
  }
}

// Returns whether the numbers are given as another kind's. The 4413 in "credit note 4412 for
// invoice 4410 / 4413 for invoice 4411" isn't.
fn Splitter.cite(edit self, numbers: [Reference], rest: [Piece]) -> Bool {
  edit citation = @citation else return false
  if citation.last is some(last) {
    has_own_relation = not citation.is_plural and rest is [:relation(_), ..]
    if has_own_relation or not references.is_close_after(last, numbers[0]) { return false }
  }

  citation.last = numbers.last()
  true
}

// In "invoices 4410 PO 7788, 4411", nothing sets the order apart, and 4411 follows on from 4410.
fn Splitter.kind_continued_by(self, next: Reference) -> Kind? {
  is_set_apart = @clause.is_after_and or @clause.is_after_comma or @is_plural or @place is not none
  if is_set_apart or @is_prefixed or @mode is not :listing or not @follows_joiner() { return none }
  earlier = try @clauses.last()
  (cited, last) = (try @clause.numbers.last(), try earlier.numbers.last())
  if references.is_close_after(cited.reference, next) { return none }
  if references.is_close_after(last.reference, next) { earlier.meaning?.kind } else { none }
}

// As the 4412 in "invoices 4410 (Acme) to 4412" does.
fn Splitter.may_end_range(self, number: Reference) -> Bool {
  @previous is some(:relation(link))
    and english.range_words.has(link.text)
    and @clause.numbers.last() is some(last)
    and references.is_close_after(last.reference, number)
}

fn Splitter.accepts(self, next: Reference) -> Bool {
  // Where a bare number would be in doubt, its prefix says whose it is.
  if @is_prefixed { return true }

  last = @clause.numbers.last() else return @mode is :listing or @clause.each is none
  is_in_series = references.is_close_after(last.reference, next)
  if @mode is :referring { return @follows_joiner() and is_in_series }

  // A word between two numbers may make a range of them, in a language that isn't known here.
  @follows_joiner() or ((is_in_series or @is_plural) and @previous is not some(:word(_)))
}

fn Splitter.leave_out(edit self, unwanted: Reference) {
  if @clause.numbers.all(number => number.reference.key != unwanted.key) {
    @clause.omit([unwanted], :idle_exception)
  }

  @clause.numbers.retain(number => number.reference.key != unwanted.key)
}
