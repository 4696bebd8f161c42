// Numbers the documents that go with others, as in "one packing list per invoice".
import ./clauses { Clause, Each, Numbered, Oddity }
import ./tokens { Token }

// Gives each such clause the numbers of the documents that it refers to, and marks it as unclear if
// those may not be all. `lines` has the clauses of every entry of the list.
pub fn settle(edit lines: List<List<Clause>>) {
  var begun = Set<Place>()
  for place in all_places(lines) { settle_at(edit lines, place, edit begun) }
}

data Place { line: Size, clause: Size }

fn places_on(lines: [List<Clause>], line: Size) -> List<Place> {
  List.filled_by(lines[line].size, clause => Place { line, clause })
}

fn all_places(lines: [List<Clause>]) -> List<Place> {
  var places = List<Place>()
  for line in 0..lines.size { places.append(places_on(lines, line)) }
  places
}

fn clause_at(lines: [List<Clause>], place: Place) -> read Clause { lines[place.line][place.clause] }

fn settle_at(edit lines: List<List<Clause>>, place: Place, edit begun: Set<Place>) {
  each = clause_at(lines, place).each else return
  if begun.has(place) { return }
  begun.add(place)

  // The documents that it refers to may go with others in turn.
  places = subjects_of(lines, place, each)
  for subject in places { settle_at(edit lines, subject, edit begun) }
  subjects = places.map(subject => copy clause_at(lines, subject))
  edit clause = lines[place.line][place.clause]
  if not take_numbers(edit clause, each, subjects) { clause.each = :unclear }
}

fn subjects_of(lines: [List<Clause>], place: Place, each: Each) -> List<Place> {
  match each {
    :of_kind(kind) => all_places(lines).filter(other => {
      other != place and clause_at(lines, other).meaning?.kind == kind
    })
    :just_named => named_before(lines, place)
    :unclear => []
  }
}

// Returns the run of clauses of one kind that comes just before a place. It's on the same line,
// unless the place starts its line.
fn named_before(lines: [List<Clause>], place: Place) -> List<Place> {
  var top = place.line
  while place.clause == 0 and top > 0 and not lines[top - 1].is_empty() { top -= 1 }
  var before = List<Place>()
  for line in top..place.line { before.append(places_on(lines, line)) }
  before.extend(places_on(lines, place.line)[..place.clause])

  last = clause_at(lines, before.last() else return [])
  other = before.find_last_where(each => not is_same_kind(clause_at(lines, each), last))
  start = (other else return before) + 1

  // "Each" is about more than the last document in "invoice 4410 and credit note 77, each with",
  // and in "invoices 4410 to 4412 (PO 7788), each with".
  is_alone = start == before.size - 1 and last.numbers.size == 1 and last.each is none
  has_rival = last.is_after_and or clause_at(lines, before[start - 1]).numbers.size > 1
  if is_alone and has_rival { [] } else { before[start..] }
}

fn is_same_kind(a: Clause, b: Clause) -> Bool {
  a.meaning?.kind == b.meaning?.kind and (a.meaning is not none or texts(a.words) == texts(b.words))
}

fn texts(words: [Token]) -> List<Text> { words.map(word => word.text) }

// Returns whether the clause now has all the documents that it asks for.
fn take_numbers(edit clause: Clause, each: Each, subjects: [Clause]) -> Bool {
  numbers = distinct_numbers(subjects)
  is_one_each = clause.count is none | some(1)
  if clause.numbers.is_empty() {
    kept = numbers.filter(number => not clause.oddities.any(oddity => leaves_out(oddity, number)))
    if kept.is_empty() or not is_one_each { return false }
    clause.oddities.retain(oddity => not numbers.any(number => leaves_out(oddity, number)))
    clause.count = kept.size
    clause.numbers = kept
    return subjects.all(subject => subject.numbers.size >= (subject.count else 1))
  }

  // It has numbers of its own, as "one packing list per invoice 4410 to 4412" does.
  match each {
    :of_kind(_) => {
      if clause.count == 1 { clause.count = none }
      is_one_each or clause.numbers.size == 1
    }
    :just_named => clause.numbers.size >= numbers.size
    :unclear => false
  }
}

// The "except 4411" in "each with packing list except 4411" had no number to leave out until now.
fn leaves_out(oddity: Oddity, number: Numbered) -> Bool {
  oddity is :omitted(unwanted, :idle_exception) and unwanted.key == number.reference.key
}

// Returns a number for each document. It keeps its description only where that tells two documents
// apart, as in "invoice 10 (Acme)" and "invoice 10 (Bolt)".
fn distinct_numbers(subjects: [Clause]) -> List<Numbered> {
  var mentions = Map<Text, List<Numbered>>()
  for subject in subjects {
    for number in subject.numbers {
      // A companion's own words stay with it, or they would pile up along a chain of companions.
      words = if subject.each is none { subject.words + number.words } else { copy number.words }
      edit same = mentions.get_or_insert(number.reference.key, [])
      if same.all(other => texts(other.words) != texts(words)) {
        same.push(Numbered { reference: number.reference, words })
      }
    }
  }

  mentions.values().flat_map(same => {
    described = same.filter(number => not number.words.is_empty())
    if described.size > 1 { described } else { [Numbered { reference: same[0].reference }] }
  })
}
