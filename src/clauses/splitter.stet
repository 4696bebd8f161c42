// Goes along a line's pieces, and decides where each clause ends and what belongs to it.
part of clauses

fn divide(line: [Piece]) -> List<Clause> {
  var splitter = Splitter {}, done = 0
  unmarked = line.filter(piece => not is_mark(piece))
  for at, piece in line {
    next = if is_mark(piece) { done } else { done + 1 }
    is_prefixed = line.get(at - 1) is some(:prefix(_))
    splitter.add(piece, Context { before: unmarked[..done], rest: unmarked[next..], is_prefixed })
    if not is_mark(piece) { splitter.draft.clause.positions.push(at) }
    done = next
  }

  splitter.finish_clause(Draft {})
  spread_each(edit splitter.clauses)
  take splitter.clauses
}

// These don't come between the pieces on either side of them.
fn is_mark(piece: Piece) -> Bool { piece is :full_stop | :prefix(_) | :figure(_) }

// The pieces on either side of one, without the marks.
data Context {
  before: [Piece],
  rest: [Piece],
  is_prefixed: Bool,  // whether it's a number that starts with its kind's abbreviation
}

fn Context.previous(self) -> read Piece? { @before.last() }

fn Context.follows_joiner(self) -> Bool { @previous() is some(:joiner | :comma) }

type Splitter {
  clauses: List<Clause> = [],
  draft: Draft = Draft {},
  ownership: Ownership = Ownership {},
  coming_each: Each? = none,  // what an "each with" says of the next document to be named
}

// The clause that's being read, and what only matters until it ends.
data Draft {
  clause: Clause = Clause {},
  is_plural: Bool = false,
  early_numbers: Size = 0,        // how many came before its kind, as in "4410 invoice"
  place: Size? = none,            // where it belongs among the others, if it was taken up again
  sentence: List<Token>? = none,  // the words since a full stop that came after its number
}

fn Splitter.add(edit self, piece: Piece, context: Context) {
  match piece {
    :kind(meaning) => @add_kind(meaning, context)
    :mention(meaning) => {
      if meaning.is_plural { @draft.is_plural = true }
      @ownership.pass_mention(meaning, @draft.clause, context)
    }
    :count(count) => @add_count(count, context)
    :late_count(count) => if @draft.awaits_count(context) {
      @draft.clause.count = count
    } else {
      @add_count(count, context)
    }
    :number(reference) => if @draft.is_date(reference, context) {
      @skip_date(reference)
    } else {
      @add_numbers([reference], context)
    }
    :range(range) => @add_numbers(range.references(), context)
    :maybe_range(whole, _) => {
      @add_numbers([whole], context)
      @draft.clause.oddities.push(:maybe_range(whole))
    }
    :bad_range(first, last) => {
      @add_numbers([first, last], context)
      @draft.clause.oddities.push(:bad_range(first, last))
    }
    :word(word) => @add_word(word, context)
    :relation(_) => @ownership.pass_relation(@draft.clause)
    :exception(follows_run) => @ownership.pass_exception(follows_run)
    :resumed(kind) => @resume(kind)
    :each => @add_each(context.rest)
    :unclear_each => @coming_each = :unclear
    :comma => @coming_each = none
    :full_stop => @draft.start_sentence()
    // The run may have ended, as in "invoice 4410, test report 55, INV-4411".
    :prefix(meaning) => if @draft.clause.meaning?.kind != meaning.kind or @draft.early_numbers > 0 {
      @add_kind(meaning, context)
    }
    :figure(number) => @draft.clause.omit([number], :passed_over)
    :joiner => {}
  }
}

fn Splitter.start_clause(edit self, context: Context) {
  clause = Clause {
    is_after_and: context.previous() is some(:joiner),
    is_after_comma: context.before.last_where(piece => piece is not :joiner) is some(:comma),
  }

  @finish_clause(Draft { clause })
}

fn Splitter.finish_clause(edit self, take next: Draft) {
  var finished = replace(edit @draft, next)
  finished.end_sentence()
  place = finished.place else @clauses.size
  if not finished.clause.is_blank() { @clauses.insert(place, take finished.clause) }
  @ownership.pass_end_of_clause()
}

// Goes on with the numbers of the last clause of that kind, if it has any.
fn Splitter.resume(edit self, kind: Kind) {
  place = @clauses.find_last_where(clause => clause.meaning?.kind == kind) else return
  if @clauses[place].numbers.is_empty() { return }
  @finish_clause(Draft { place })
  @draft.clause = @clauses.remove(place)
}

fn Splitter.add_kind(edit self, meaning: Meaning, context: Context) {
  // "Bill of lading (B/L)" names one kind twice.
  is_restated = context.previous() is some(:kind(before)) and before.kind == meaning.kind
  if is_restated { return }

  has_subject = @draft.clause.meaning is not none
    or (context.follows_joiner() and not @draft.clause.words.is_empty())
  if has_subject { @start_clause(context) }
  @take_coming_each()
  @draft.clause.meaning = meaning
  @draft.is_plural = meaning.is_plural
  @draft.early_numbers = @draft.clause.numbers.size
  @ownership.pass_kind()
}

fn Splitter.add_word(edit self, word: Token, context: Context) {
  if context.follows_joiner() { @start_clause(context) }
  @take_coming_each()
  @draft.describe(word, context)
}

fn Splitter.add_count(edit self, count: Int, context: Context) {
  is_trailing = @draft.clause.count is none
    and context.rest is [] | [:joiner | :comma, ..] | [:each | :unclear_each, :joiner, ..]
  is_for_next = @draft.clause.meaning is not none and context.rest is [:kind(_) | :word(_), ..]
  if not is_trailing and (context.follows_joiner() or is_for_next) { @start_clause(context) }
  @draft.clause.count = count
}

fn Splitter.add_each(edit self, rest: [Piece]) {
  if rest is [:joiner, ..] {
    @coming_each = :just_named
    return
  }

  // "Invoice 4410 per PO" and "invoice per contract 7788" only say what it's based on.
  edit clause = @draft.clause
  is_basis = rest is [:relation(link), :word(_), :number(_), ..] and link.text == "per"
  if not clause.numbers.is_empty() or (is_basis and clause.count is none) { return }
  clause.each = if rest is [:relation(_), :mention(meaning), ..] {
    :of_kind(meaning.kind)
  } else {
    :unclear
  }
}

fn Splitter.take_coming_each(edit self) {
  if @coming_each.take() is some(each) { @draft.clause.each = each }
}

// The 4411/27 in "invoices 4410/27 dated 5 Jan 4411/27" only stands where a date would.
fn Splitter.skip_date(edit self, reference: Reference) {
  starts_with_day = reference.key.cut('-').0.size <= 2
  if not reference.is_like_date() and not starts_with_day {
    @draft.clause.omit([reference], :passed_over)
  }

  @ownership.pass_date()
}

fn Splitter.add_numbers(edit self, numbers: [Reference], context: Context) {
  if @draft.early_numbers > 0 and context.follows_joiner() { @start_clause(context) }
  if @kind_continued_by(numbers[0], context) is some(kind) { @resume(kind) }
  @draft.drop_early_numbers()
  verdict = @ownership.pass_numbers(numbers, @draft, context)
  @draft.add_numbers(numbers, verdict)
}

// In "invoices 4410 PO 7788, 4411", nothing sets the order apart, and 4411 follows on from 4410.
fn Splitter.kind_continued_by(self, next: Reference, context: Context) -> Kind? {
  if @draft.is_set_apart() or @ownership.mode is not :listing { return none }
  if context.is_prefixed or not context.follows_joiner() { return none }
  earlier = try @clauses.last()
  (cited, last) = (try @draft.clause.numbers.last(), try earlier.numbers.last())
  if references.is_close_after(cited.reference, next) { return none }
  if references.is_close_after(last.reference, next) { earlier.meaning?.kind } else { none }
}

fn Draft.is_set_apart(self) -> Bool {
  @clause.is_after_and or @clause.is_after_comma or @is_plural or @place is not none
}

// Whether an "x2" counts what's before it. It doesn't in "invoice 4410 x2 packing lists".
fn Draft.awaits_count(self, context: Context) -> Bool {
  rest = context.rest
  is_for_next = rest is [:kind(next), ..] and next.is_plural and rest is not [_, :late_count(_), ..]
  @clause.count is none and not context.follows_joiner() and not is_for_next
}

// Some shippers number their documents by the date, so one counts if nothing marks it as a date.
fn Draft.is_date(self, reference: Reference, context: Context) -> Bool {
  if context.is_prefixed { return false }
  is_dated = context.previous() is some(:relation(word)) and english.date_words.has(word.text)
  if is_dated and reference.key.has('-') { return true }
  if not reference.is_like_date() { return false }
  if context.previous() is some(:relation(_)) { return true }
  @clause.numbers.any(number => not number.reference.is_like_date())
    and not @clause.numbers.any(
      number => references.have_one_form(number.reference.key, reference.key)
    )
}

fn Draft.describe(edit self, word: Token, context: Context) {
  if edit @sentence is some(words) { words.push(word) }
  if @clause.numbers.size > @early_numbers and @clause.meaning is not none {
    @clause.numbers[@clause.numbers.size - 1].words.push(word)
    return
  }

  // This keeps "letter of indemnity" readable.
  if context.previous() is some(:relation(link)) and not @clause.words.is_empty() {
    @clause.words.push(link)
  }

  @clause.words.push(word)
}

// In "shipment 8841: invoice 4410", the first number turns out not to be the invoice's.
fn Draft.drop_early_numbers(edit self) {
  @clause.omit(@clause.numbers[..@early_numbers].map(number => number.reference), :unexplained)
  @clause.numbers.remove_range(0, @early_numbers)
  @early_numbers = 0
}

fn Draft.add_numbers(edit self, numbers: [Reference], verdict: Verdict) {
  if verdict.is_passed_over { @clause.omit(numbers, :passed_over) }
  match verdict.role {
    :own => {
      @clause.numbers.append(numbers.map(reference => Numbered { reference }))
      @end_sentence()
    }
    :excepted => for number in numbers { @leave_out(number) }
    :unexplained => @clause.omit(numbers[..1], :unexplained)
    :aside => {}
  }
}

fn Draft.leave_out(edit self, unwanted: Reference) {
  if @clause.numbers.all(number => number.reference.key != unwanted.key) {
    @clause.omit([unwanted], :idle_exception)
  }

  @clause.numbers.retain(number => number.reference.key != unwanted.key)
}

fn Draft.start_sentence(edit self) {
  @end_sentence()
  is_named = @clause.meaning is not none or not @clause.words.is_empty()

  // A document that goes with each of several others will get their numbers.
  is_numbered = not @clause.numbers.is_empty() or @clause.each is not none
  if is_named and is_numbered { @sentence = [] }
}

fn Draft.end_sentence(edit self) {
  if @sentence.take() is some(words) and not words.is_empty() {
    @clause.oddities.push(:maybe_document(words))
  }
}
