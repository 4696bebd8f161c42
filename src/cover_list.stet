// Expands the shipper's list into the documents that it leads the desk to expect.
import ./clauses { Clause, Numbered, Oddity }
import ./companions
import ./english
import ./entries { Entry }
import ./references { Reference }
import ./vocabulary { Kind, Vocabulary }

pub data Expected {
  line: Int,
  title: Text,
  kind: Kind?,        // none if the list uses words that the desk doesn't know
  words: List<Text>,  // those words, or any that describe a known kind further
  reference: Reference?,
  ordinal: Int? = none,  // which one it is of several that are alike
}

// Something that the clerk should know about how a line was read.
pub data Remark {
  line: Int,
  text: Text,
  // Whether the line may expect a document that isn't among the expected ones.
  is_serious: Bool,
}

pub data CoverList { expected: List<Expected> = [], remarks: List<Remark> = [] }

pub fn parse(text: Str, known: Vocabulary) -> CoverList {
  all = entries.split(text, known)
  var lines = all.map(entry => clauses_of(entry))
  companions.settle(edit lines)

  var list = CoverList {}
  for at, entry in all {
    if lines[at].is_empty() {
      list.remark(entry.line, "\"{entry.text}\" isn't read as a document")
    }

    for clause in lines[at] { list.add_clause(clause, entry.line) }
  }

  list.remove_repeats()
  list
}

fn clauses_of(entry: Entry) -> List<Clause> {
  var found = if entry.is_about_documents { clauses.split(entry.pieces) } else { [] }
  for at in 1..found.size {
    if shares_numbers(found[at - 1], found[at]) { found[at - 1].numbers = copy found[at].numbers }
  }

  found
}

fn shares_numbers(clause: Clause, next: Clause) -> Bool {
  next.is_after_and
    and clause.numbers.is_empty()
    and clause.count is none
    and clause.each is none | some(:unclear)
    and vocabulary.share_numbers(clause.meaning?.kind, next.meaning?.kind)
}

// A numbered document is one document, however often it's listed.
fn CoverList.remove_repeats(edit self) {
  var mentions = replace(edit @expected, [])
  firsts = first_mentions(mentions)
  for at, first in firsts {
    if first == at { continue }
    @remark(mentions[at].line, "{mentions[at].title} is listed again, and is expected only once")

    // A later description helps to choose the file, but mustn't let a draft pass for the document.
    words = mentions[at].words.filter(word => not english.warnings.has(word))
    for word in words { mentions[first].words.push_unique(word) }
  }

  for at, mention in take mentions {
    if firsts[at] == at { @expected.push(mention) }
  }

  @remarks.sort_by(remark => remark.line)
}

// Returns the position at which each mention's document was first listed.
fn first_mentions(mentions: [Expected]) -> List<Size> {
  var firsts = List<Size>(), seen = Map<(Kind?, Text, Int), Map<List<Text>, Size>>()
  for at, mention in mentions {
    reference = mention.reference else {
      firsts.push(at)
      continue
    }

    edit by_words = seen.get_or_insert((mention.kind, reference.key, mention.ordinal else 1), Map())

    // It takes two differing descriptions to make two documents. The words of an unknown kind are
    // its name, so they always matter.
    is_undescribed = mention.words.is_empty() or by_words.all((words, _) => words.is_empty())
    is_same = mention.kind is not none and is_undescribed
    first = if is_same { by_words.values().first() else at } else { at }
    firsts.push(by_words.get_or_insert(mention.words, first))
  }

  firsts
}

fn CoverList.remark(edit self, line: Int, text: Str, is_serious: Bool = false) {
  @remarks.push(Remark { line, text, is_serious })
}

fn CoverList.add_clause(edit self, clause: Clause, line: Int) {
  for oddity in clause.oddities { @remarks.push(remark_on(oddity, line)) }
  if clause.meaning is none and not clause.words.is_empty() {
    @remark(line, "\"{document(clause, none, line).title}\" isn't a known kind of document")
  }

  if clause.each is some(:unclear) {
    title = document(clause, none, line).title
    @remark(line, "the list doesn't settle how many of \"{title}\" are due", is_serious: true)
  }

  numbers = clause.numbers
  count = clause.count else max(numbers.size, 1)
  if clause.count is none and count == 1 and clause.meaning is some(meaning) and meaning.is_plural {
    @remark(line, "it doesn't say how many, so one {meaning.kind} is expected", is_serious: true)
  }

  if numbers.size <= 1 {
    @add_alike(document(clause, numbers.first(), line), count)
    return
  }

  mentions = numbers.map(number => document(clause, number, line))
  given = Set.of(first_mentions(mentions)).size
  @expected.append(mentions)
  if clause.count is not none and count != given {
    @remark(line, "it counts {count}, but gives {given} numbers", is_serious: true)
    @add_alike(document(clause, none, line), max(count - given, 0))
  }
}

fn CoverList.add_alike(edit self, document: Expected, count: Int) {
  if count == 1 {
    @expected.push(document)
    return
  }

  for ordinal in 1..=count {
    @expected.push(Expected {
      ..document,
      ordinal,
      title: "{document.title} ({ordinal} of {count})",
    })
  }
}

fn document(clause: Clause, number: Numbered?, line: Int) -> Expected {
  words = clause.words + (number?.words else [])
  description = words.map(word => word.typed).join(" ")
  suffix = if number is some(given) { " {given.reference.typed}" } else { "" }
  title = match clause.meaning {
    some(meaning) if words.is_empty() => "{meaning.kind}{suffix}"
    some(meaning) => "{meaning.kind}{suffix} ({description})"
    none if words.is_empty() => "document{suffix}"
    none => "{description}{suffix}"
  }

  Expected {
    line,
    title,
    kind: clause.meaning?.kind,
    words: words.map(word => word.text).filter(word => not english.relations.has(word)),
    reference: number?.reference,
  }
}

fn remark_on(oddity: Oddity, line: Int) -> Remark {
  text = match oddity {
    :unused_number(number) | :unused_exception(number) =>
      "{number.typed} isn't taken as the number of an expected document"
    :bad_range(first, last) =>
      "{first.typed} to {last.typed} isn't a likely range, so only those two are expected"
    :maybe_range(number) => "{number.typed} is taken as one number, and not as a range"
  }

  Remark { line, text, is_serious: oddity is not :maybe_range(_) }
}
