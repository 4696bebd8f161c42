// Follows whose a number would be at each point of a line. Only the pass_ methods here change that,
// and the splitter calls one for each piece that bears on it.
part of clauses

type Ownership {
  mode: Mode = :listing,
  is_in_run: Bool = false,  // whether the last number or kind was part of a clause's own run
  citation: Citation? = none,
}

// What a number would mean.
type Mode =
  | listing                       // it's a document's own
  | referring                     // it's another document's, as in "invoice 4410 for PO 7788"
  | excepting(follows_run: Bool)  // it isn't expected after all

// Another kind that a clause refers to, and the last number that it has been given.
data Citation { is_plural: Bool, last: Reference? = none }

// What some numbers are to the clause that they're in.
type Role =
  | own
  | excepted
  | unexplained  // they stand where its own would, but don't fit its run
  | aside

// Numbers are passed over unless they're plainly part of the run, or plainly another kind's.
data Verdict { role: Role, is_passed_over: Bool }

fn Ownership.pass_end_of_clause(edit self) { self = Ownership { is_in_run: @is_in_run } }

fn Ownership.pass_kind(edit self) { self = Ownership { is_in_run: true } }

fn Ownership.pass_date(edit self) { @is_in_run = false }

fn Ownership.pass_mention(edit self, meaning: Meaning, clause: Clause, context: Context) {
  @is_in_run = clause.numbers.is_empty()
  is_other = meaning.kind != clause.meaning?.kind
  @citation = if is_other { Citation { is_plural: meaning.is_plural } } else { none }

  // In "one packing list per invoice as per PO 7788", the number is only the order's.
  is_aside = clause.each is not none | some(:unclear) and clause.each != :of_kind(meaning.kind)
  if is_aside and context.previous() is some(:relation(_)) { @mode = :referring }
}

fn Ownership.pass_relation(edit self, clause: Clause) {
  if not clause.numbers.is_empty() { @mode = :referring }
  if @citation?.last is not none { @citation = none }
}

fn Ownership.pass_exception(edit self, follows_run: Bool) {
  @mode = :excepting(follows_run and @is_in_run)
  @citation = none
}

fn Ownership.pass_numbers(
  edit self,
  numbers: [Reference],
  draft: Draft,
  context: Context,
) -> Verdict {
  is_cited = @is_cited(numbers[0], context)
  if is_cited and edit @citation is some(citation) { citation.last = numbers.last() }

  role = @role_of(numbers[0], draft, context)
  @is_in_run = role is :own or @mode is :excepting(true)
  if role is :own { @mode = :listing }
  Verdict { role, is_passed_over: not @is_in_run and not is_cited }
}

// Whether a number is given as another kind's. The 4413 in "credit note 4412 for invoice 4410 /
// 4413 for invoice 4411" isn't.
fn Ownership.is_cited(self, number: Reference, context: Context) -> Bool {
  citation = @citation else return false
  last = citation.last else return true
  has_own_relation = not citation.is_plural and context.rest is [:relation(_), ..]
  not has_own_relation and references.is_close_after(last, number)
}

fn Ownership.role_of(self, number: Reference, draft: Draft, context: Context) -> Role {
  if @mode is :excepting(_) { return :excepted }
  if @fits_run(number, draft, context) { return :own }
  is_in_place = @mode is :listing or context.follows_joiner()
  if is_in_place or may_end_range(number, draft.clause, context) { :unexplained } else { :aside }
}

fn Ownership.fits_run(self, next: Reference, draft: Draft, context: Context) -> Bool {
  // Where a bare number would be in doubt, its prefix says whose it is.
  if context.is_prefixed { return true }

  last = draft.clause.numbers.last() else return @mode is :listing or draft.clause.each is none
  is_in_series = references.is_close_after(last.reference, next)
  if @mode is :referring { return context.follows_joiner() and is_in_series }

  // A word between two numbers may make a range of them, in a language that isn't known here.
  context.follows_joiner()
    or ((is_in_series or draft.is_plural) and context.previous() is not some(:word(_)))
}

// As the 4412 in "invoices 4410 (Acme) to 4412" does.
fn may_end_range(number: Reference, clause: Clause, context: Context) -> Bool {
  context.previous() is some(:relation(link))
    and english.range_words.has(link.text)
    and clause.numbers.last() is some(last)
    and references.is_close_after(last.reference, number)
}
