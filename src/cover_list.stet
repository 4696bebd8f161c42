// Expands the shipper's list into the documents that it leads the desk to expect.
import ./clauses { Clause, Numbered, Oddity }
import ./companions
import ./english
import ./entries { Entry }
import ./omissions
import ./references { Reference }
import ./vocabulary { Kind, Vocabulary }

pub data Expected {
  line: Int,
  title: Text,
  kind: Kind?,        // none if the list uses words that the desk doesn't know
  words: List<Text>,  // those words, or any that describe a known kind further
  reference: Reference?,
  ordinal: Int? = none,  // which one it is of several that are alike
  // The differing descriptions of the other documents with its kind and number.
  rivals: List<List<Text>> = [],
}

// Something that the clerk should know about how a line was read.
pub data Remark {
  line: Int,
  text: Text,
  // Whether the line may expect a document that isn't among the expected ones.
  is_serious: Bool,
}

pub data CoverList { expected: List<Expected> = [], remarks: List<Remark> = [] }

// Whether each number of a clause is expected, with the clause's kind.
spec fn has_numbers(documents: [Expected], clause: Clause) -> Bool {
  every number in clause.numbers {
    documents.any(
      each => each.kind == clause.meaning?.kind and each.reference?.key == number.reference.key
    )
  }
}

// Whether a document has a clause's kind, and no number but one of the clause's.
spec fn is_from(document: Expected, clause: Clause) -> Bool {
  document.kind == clause.meaning?.kind
    and (document.reference is none
      or clause.numbers.any(number => document.reference == number.reference))
}

// A clause mentions as many documents as it counts, or as it has numbers for.
spec fn least_due(clause: Clause) -> Int { max(clause.count else 1, clause.numbers.size) }

// But a number that it gives again doesn't go toward its count.
spec fn most_due(clause: Clause) -> Int {
  numbers = clause.numbers
  are_distinct = every j in 0..numbers.size {
    every i in 0..j { numbers[i].reference.key != numbers[j].reference.key }
  }

  if clause.count is some(count) and not are_distinct {
    count + numbers.size
  } else {
    least_due(clause)
  }
}

spec fn speaks_of(list: CoverList, line: Int) -> Bool {
  list.expected.any(each => each.line == line) or list.remarks.any(remark => remark.line == line)
}

spec fn has_all_rivals(documents: [Expected]) -> Bool {
  every a in documents {
    every b in documents {
      is_namesake = a.kind is not none
        and a.kind == b.kind
        and a.reference is not none
        and a.reference?.key == b.reference?.key
      if is_namesake and not b.words.is_empty() and a.words != b.words { a.rivals.has(b.words) }
    }
  }
}

pub fn parse(text: Str, known: Vocabulary) -> CoverList {
  spec typed = entries.split(text, known)
  spec read_as = settled_clauses(typed)
  spec mentions = expand(typed, read_as).expected

  // Each document that the list mentions is expected exactly once, in the list's order.
  claim are_alike(result.expected, without_repeats(mentions, mentions.size))
  claim loses_none(result.expected, mentions) and doubles_none(result.expected, mentions)

  // No number that's read from a line is lost.
  claim every line in read_as {
    every clause in line { has_numbers(result.expected, clause) }
  }

  // Documents that share a known kind and a number have each other's descriptions as rivals.
  claim has_all_rivals(result.expected)

  // No entry is dropped without a word.
  claim every entry in typed { speaks_of(result, entry.line) }

  all = entries.split(text, known)
  var list = expand(all, settled_clauses(all))
  list.remove_repeats()
  list.expected = with_rivals(list.expected)
  list
}

// Returns the clauses of each entry.
fn settled_clauses(all: [Entry]) -> List<List<Clause>> {
  var lines = all.map(entry => clauses_of(entry))
  companions.settle(edit lines)
  for edit line in lines { omissions.keep_checks(edit line) }
  lines
}

// Lists every mention of a document, even if it's a repeat.
fn expand(all: [Entry], lines: [List<Clause>]) -> CoverList {
  require lines.size == all.size
  claim every entry in all { speaks_of(result, entry.line) }
  claim every line in lines {
    every clause in line { has_numbers(result.expected, clause) }
  }

  // No document is made up, and no count is cut short or overrun.
  claim every each in result.expected {
    lines.any(line => line.any(clause => is_from(each, clause)))
  }

  claim result.expected.size >= lines.sum(line => line.sum(clause => least_due(clause)))
  claim result.expected.size <= lines.sum(line => line.sum(clause => most_due(clause)))

  var list = CoverList {}
  for at, entry in all {
    invariant every done in all[..at] { speaks_of(list, done.line) }
    invariant every line in lines[..at] {
      every clause in line { has_numbers(list.expected, clause) }
    }

    invariant every each in list.expected {
      lines.any(line => line.any(clause => is_from(each, clause)))
    }

    invariant list.expected.size >= lines[..at].sum(line => line.sum(clause => least_due(clause)))

    list.add_entry(entry, lines[at])
  }

  list
}

fn CoverList.add_entry(edit self, entry: Entry, line: [Clause]) {
  spec start = (old @expected).size
  claim (old @expected).is_prefix_of(@expected)
  claim (old @remarks).is_prefix_of(@remarks) and speaks_of(self, entry.line)
  claim every clause in line { has_numbers(@expected[start..], clause) }
  claim every each in @expected[start..] { line.any(clause => is_from(each, clause)) }
  claim line.sum(clause => least_due(clause)) <= @expected.size - start
  claim @expected.size - start <= line.sum(clause => most_due(clause))

  if line.is_empty() {
    @remark(entry.line, "\"{entry.text}\" isn't read as a document")
  }

  for at, clause in line {
    invariant (at == 0 and not line.is_empty()) or speaks_of(self, entry.line)
    invariant @expected.size - start <= line[..at].sum(done => most_due(done))

    @add_clause(clause, entry.line)
  }
}

fn clauses_of(entry: Entry) -> List<Clause> {
  var found = if entry.is_about_documents { clauses.split(entry.pieces) } else { [] }
  for at in 1..found.size {
    if shares_numbers(found[at - 1], found[at]) { found[at - 1].numbers = copy found[at].numbers }
  }

  found
}

fn shares_numbers(clause: Clause, next: Clause) -> Bool {
  next.is_after_and
    and clause.numbers.is_empty()
    and clause.count is none
    and clause.each is none | some(:unclear)
    and vocabulary.share_numbers(clause.meaning?.kind, next.meaning?.kind)
}

// Whether two mentions give one kind and number. "2 packing lists 4410" makes two that don't.
spec fn have_one_number(a: Expected, b: Expected) -> Bool {
  a.reference is not none
    and a.reference?.key == b.reference?.key
    and a.kind == b.kind
    and (a.ordinal else 1) == (b.ordinal else 1)
}

// Whether a mention names a document that's already listed. It takes two differing descriptions to
// make two documents. The words of an unknown kind are its name, so they always matter.
spec fn is_repeat(mentions: [Expected], at: Int) -> Bool {
  mention = mentions.get(at) else return false
  is_undescribed = mention.words.is_empty() or every before in 0..at {
    not have_one_number(mentions[before], mention) or mentions[before].words.is_empty()
  }

  any before in 0..at {
    have_one_number(mentions[before], mention)
      and (mentions[before].words == mention.words or (mention.kind is not none and is_undescribed))
  }
}

// Those among the first `count` mentions that aren't repeats.
spec fn without_repeats(mentions: [Expected], count: Int) -> [Expected] {
  mention = mentions.get(count - 1) else return []
  earlier = without_repeats(mentions, count - 1)
  if is_repeat(mentions, count - 1) { earlier } else { earlier + [mention] }
}

// Whether they're the same documents, apart from the words that repeats have added.
spec fn are_alike(documents: [Expected], others: [Expected]) -> Bool {
  documents.size == others.size and every at, each in documents { is_alike(each, others[at]) }
}

spec fn is_alike(a: Expected, b: Expected) -> Bool {
  a.line == b.line
    and a.title == b.title
    and a.kind == b.kind
    and a.reference == b.reference
    and a.ordinal == b.ordinal
}

// Whether every mention is among the documents, or one with its kind and number is.
spec fn loses_none(documents: [Expected], mentions: [Expected]) -> Bool {
  every mention in mentions {
    documents.any(each => is_alike(each, mention) or have_one_number(each, mention))
  }
}

// Whether two documents only have one kind and number where the list words them differently.
spec fn doubles_none(documents: [Expected], mentions: [Expected]) -> Bool {
  every j in 0..documents.size {
    every i in 0..j {
      if have_one_number(documents[i], documents[j]) { is_worded_twice(documents[j], mentions) }
    }
  }
}

spec fn is_worded_twice(document: Expected, mentions: [Expected]) -> Bool {
  any a in mentions {
    any b in mentions {
      have_one_number(a, document) and have_one_number(b, document) and a.words != b.words
    }
  }
}

// A numbered document is one document, however often it's listed.
fn CoverList.remove_repeats(edit self) {
  claim are_alike(@expected, without_repeats(old @expected, (old @expected).size))
  claim loses_none(@expected, old @expected) and doubles_none(@expected, old @expected)
  claim every line: Int {
    if speaks_of(old self, line) { speaks_of(self, line) }
  }

  spec listed = @expected
  var mentions = replace(edit @expected, [])
  firsts = first_mentions(mentions)
  for at, first in firsts {
    invariant every done in 0..at {
      firsts[done] == done or @remarks.any(remark => remark.line == listed[done].line)
    }

    if first == at { continue }
    @remark(mentions[at].line, "{mentions[at].title} is listed again, and is expected only once")

    // A later description helps to choose the file, but mustn't let a draft pass for the document.
    words = mentions[at].words.filter(word => not english.warnings.has(word))
    for word in words { mentions[first].words.push_unique(word) }
  }

  for at, mention in take mentions {
    invariant are_alike(@expected, without_repeats(listed, at))
    invariant every done in 0..at {
      if firsts[done] == done { @expected.any(each => is_alike(each, listed[done])) }
    }

    invariant every each in @expected {
      any done in 0..at { is_alike(each, listed[done]) }
    }

    if firsts[at] == at { @expected.push(mention) }
  }

  @remarks.sort_by(remark => remark.line)
}

// Returns the position at which each mention's document was first listed.
fn first_mentions(mentions: [Expected]) -> List<Size> {
  claim result.size == mentions.size
  claim every at, first in result { (first != at) == is_repeat(mentions, at) }
  claim every at, first in result {
    first == at
      or (first < at and result[first] == first and have_one_number(mentions[first], mentions[at]))
  }

  var firsts = List<Size>(), described = Set<Id>()
  var by_id = Map<Id, Size>(), by_words = Map<(Id, List<Text>), Size>()
  for at, mention in mentions {
    invariant firsts.size == at
    invariant every done, first in firsts { (first != done) == is_repeat(mentions, done) }
    invariant every done, first in firsts {
      first == done
        or (first < done
          and firsts[first] == first
          and have_one_number(mentions[first], mentions[done]))
    }

    invariant every id, first in by_id {
      first < at and firsts[first] == first and mentions[first].id() == id
    }

    invariant every key, first in by_words {
      first < at
        and firsts[first] == first
        and mentions[first].id() == key.0
        and any done in 0..at {
          mentions[done].id() == key.0 and mentions[done].words == key.1
        }
    }

    invariant every id in described {
      any done in 0..at {
        mentions[done].id() == id and not mentions[done].words.is_empty()
      }
    }

    invariant every done in 0..at {
      if mentions[done].id() is some(id) {
        by_id.has(id)
          and by_words.has((id, mentions[done].words))
          and (mentions[done].words.is_empty() or described.has(id))
      }
    }

    id = mention.id() else {
      firsts.push(at)
      continue
    }

    earliest = by_id.get_or_insert(id, at)
    is_same = mention.kind is not none and (mention.words.is_empty() or not described.has(id))
    firsts.push(by_words.get_or_insert((id, mention.words), if is_same { earliest } else { at }))
    if not mention.words.is_empty() { described.add(id) }
  }

  firsts
}

// A document's kind, the key of its number, and its ordinal.
type Id = (Kind?, Text, Int)

fn Expected.id(self) -> Id? { (@kind, (try @reference).key, @ordinal else 1) }

fn with_rivals(documents: [Expected]) -> List<Expected> {
  claim are_alike(result, documents) and has_all_rivals(result)

  var descriptions = Descriptions()
  for at, each in documents {
    invariant every done in documents[..at] {
      if done.reference is some(number) and not done.words.is_empty() {
        descriptions.get((done.kind, number.key)) is some(all) and all.has(done.words)
      }
    }

    if each.reference is some(number) and not each.words.is_empty() {
      descriptions.get_or_insert((each.kind, number.key), []).push_unique(each.words)
    }
  }

  documents.map(each => Expected { ..each, rivals: rivals_of(each, descriptions) })
}

// The descriptions that the list gives for each kind and number.
type Descriptions = Map<(Kind?, Text), List<List<Text>>>

fn rivals_of(document: Expected, descriptions: Descriptions) -> List<List<Text>> {
  number = document.reference else return []
  all = descriptions.get((document.kind, number.key)) else return []

  // An unknown kind is among the words, so two documents of one such kind have a word in common.
  all.filter(words => {
    words != document.words
      and (document.kind is not none or words.any(word => document.words.has(word)))
  })
}

fn CoverList.remark(edit self, line: Int, text: Str, is_serious: Bool = false) {
  @remarks.push(Remark { line, text, is_serious })
}

fn CoverList.add_clause(edit self, clause: Clause, line: Int) {
  spec start = (old @expected).size
  claim (old @expected).is_prefix_of(@expected)
  claim (old @remarks).is_prefix_of(@remarks)
  claim has_numbers(@expected[start..], clause)
  claim every each in @expected[start..] { each.line == line and is_from(each, clause) }
  claim least_due(clause) <= @expected.size - start <= most_due(clause)

  for oddity in clause.oddities { @remarks.push(remark_on(oddity, line)) }
  if clause.meaning is none and not clause.words.is_empty() {
    @remark(line, "\"{document(clause, none, line).title}\" isn't a known kind of document")
  }

  if clause.each is some(:unclear) {
    title = document(clause, none, line).title
    @remark(line, "the list doesn't settle how many of \"{title}\" are due", is_serious: true)
  }

  numbers = clause.numbers
  count = clause.count else max(numbers.size, 1)
  if clause.count is none and count == 1 and clause.meaning is some(meaning) and meaning.is_plural {
    @remark(line, "it doesn't say how many, so one {meaning.kind} is expected", is_serious: true)
  }

  if numbers.size <= 1 {
    @add_alike(document(clause, numbers.first(), line), count)
    return
  }

  mentions = numbers.map(number => document(clause, number, line))
  given = document_count(mentions)
  @expected.append(mentions)
  if clause.count is not none and count != given {
    @remark(line, "it counts {count}, but gives {given} numbers", is_serious: true)
    @add_alike(document(clause, none, line), max(count - given, 0))
  }
}

fn document_count(mentions: [Expected]) -> Size {
  claim result <= mentions.size
  claim if every at in 0..mentions.size { not is_repeat(mentions, at) } { result == mentions.size }

  var count = 0
  for at, first in first_mentions(mentions) {
    if first == at { count += 1 }
  }

  count
}

fn CoverList.add_alike(edit self, document: Expected, count: Int) {
  spec start = (old @expected).size
  claim (old @expected).is_prefix_of(@expected) and @expected.size == start + max(count, 0)

  // Their ordinals differ, so that none is taken for a repeat of another.
  claim every at, each in @expected[start..] {
    each.line == document.line
      and each.kind == document.kind
      and each.reference == document.reference
      and (count == 1 or each.ordinal == at + 1)
  }

  if count == 1 {
    @expected.push(document)
    return
  }

  for ordinal in 1..=count {
    @expected.push(Expected {
      ..document,
      ordinal,
      title: "{document.title} ({ordinal} of {count})",
    })
  }
}

// Whether they differ only in which of several they are, as "(1 of 2)" and "(2 of 2)" do. Those
// with one number are counted together even if the list gives them several counts.
pub fn Expected.is_counted_with(self, other: Expected) -> Bool {
  (own, others) = (@title_parts(), other.title_parts())
  own.0 == others.0 and (@reference is not none or own.1 == others.1)
}

// Returns the title's parts on either side of its ordinal.
fn Expected.title_parts(self) -> (Str, Str?) {
  ordinal = @ordinal else return (@title[..], none)
  @title.cut_text(" ({ordinal} of ")
}

fn document(clause: Clause, number: Numbered?, line: Int) -> Expected {
  words = clause.words + (number?.words else [])
  description = words.map(word => word.typed).join(" ")
  suffix = if number is some(given) { " {given.reference.typed}" } else { "" }
  title = match clause.meaning {
    some(meaning) if words.is_empty() => "{meaning.kind}{suffix}"
    some(meaning) => "{meaning.kind}{suffix} ({description})"
    none if words.is_empty() => "document{suffix}"
    none => "{description}{suffix}"
  }

  Expected {
    line,
    title,
    kind: clause.meaning?.kind,
    words: words.map(word => word.text).filter(word => not english.relations.has(word)),
    reference: number?.reference,
  }
}

fn remark_on(oddity: Oddity, line: Int) -> Remark {
  text = match oddity {
    :omitted(number, _) => "{number.typed} isn't taken as the number of an expected document"
    :bad_range(first, last) =>
      "{first.typed} to {last.typed} isn't a likely range, so only those two are expected"
    :maybe_range(number) => "{number.typed} is taken as one number, and not as a range"
    :maybe_document(words) =>
      "\"{words.map(word => word.typed).join(" ")}\" may be another document"
  }

  Remark { line, text, is_serious: oddity is not :maybe_range(_) }
}
