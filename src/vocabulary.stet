// The kinds of document, and the abbreviations that stand for them.
import ./slips
import ./tokens { Token }

// A kind's full name, such as "packing list".
pub type Kind = Text

// Whether it's a special sort of the kind, as a house bill of lading is of a bill of lading.
pub fn is_sort_of(sort: Kind, kind: Kind) -> Bool { sort.ends_with(" {kind}") }

pub fn are_related(a: Kind, b: Kind) -> Bool { is_sort_of(a, b) or is_sort_of(b, a) }

// A packing list usually bears its invoice's number, so "invoice and packing list 4410" gives both
// theirs. "Invoice and B/L 77" doesn't.
pub fn share_numbers(a: Kind?, b: Kind?) -> Bool {
  a != b and [a, b].all(kind => kind is some("invoice" | "packing list"))
}

pub data Meaning { kind: Kind, is_plural: Bool }

// A phrase's key is its tokens run together, so B/L, b.l. and BL are one abbreviation.
pub type Vocabulary { meanings: Map<Text, Meaning> }

const built_in_kinds: [u8] = embed "kinds.txt"

pub fn Vocabulary.built_in() -> Vocabulary {
  var vocabulary = Vocabulary { meanings: Map() }
  text = built_in_kinds.utf8() else panic("kinds.txt isn't UTF-8")
  vocabulary.learn(text) catch _ { panic("kinds.txt has a mistake") }
  vocabulary
}

pub type BadEntry { pub line: Int, pub problem: Problem }

pub table Problem | message: Str {
  malformed       | "expected abbreviations and a kind, as in: pl, pack = packing list"
  repeated        | "an earlier line gives this abbreviation another meaning"
  full_name       | "the abbreviation goes on the left, and the kind's full name on the right"
}

// Adds lines such as "pl, pack = packing list". They replace any abbreviations that were known.
pub fn Vocabulary.learn(edit self, text: Str) {
  var defined = Map<Text, Kind>()
  for index, whole_line in text.lines() {
    entry = whole_line.cut('#').0
    if entry.is_blank() { continue }
    @learn_entry(entry, edit defined) catch problem { fail BadEntry { line: index + 1, problem } }
  }
}

fn Vocabulary.learn_entry(edit self, entry: Str, edit defined: Map<Text, Kind>) {
  (abbreviations, some(name)) = entry.cut('=') else fail Problem.malformed
  if name.has('=') or name.has(',') { fail Problem.malformed }
  name_words = words_of(name)
  kind: Kind =
    @meanings.get(name_words.join(""))?.kind else name.words().list().join(" ").lower_ascii()
  @define(words_of(kind), kind)

  for abbreviation in abbreviations.split(',') {
    words = words_of(abbreviation)
    key = words.join("")
    if defined.get(key) is some(earlier) and earlier != kind { fail Problem.repeated }
    if @meanings.get(key) is some(known)
        and known.kind != kind
        and words_of(known.kind).join("") == key {
      fail Problem.full_name
    }

    defined[key] = kind
    @define(words, kind)
  }
}

fn words_of(phrase: Str) -> List<Text> {
  words = tokens.split(phrase)
  if words.all(word => word.is_number) { fail Problem.malformed }
  words.map(word => word.text)
}

fn Vocabulary.define(edit self, words: [Text], kind: Kind) {
  @meanings[words.join("")] = Meaning { kind, is_plural: false }

  // A plural never hides an abbreviation that ends in s.
  key = plural(words).join("")
  if @meanings.get(key)?.is_plural else true { @meanings[key] = Meaning { kind, is_plural: true } }
}

// The noun is the word before "of", as in "bills of lading", or else the last one.
fn plural(words: [Text]) -> List<Text> {
  var changed = copy words
  noun = (words[1..].find_where(word => word == "of") else words.size - 1)
  changed[noun] = if words[noun].strip_suffix("cy") is some(stem) {
    "{stem}cies"
  } else {
    "{words[noun]}s"
  }

  changed
}

pub data Phrase { meaning: Meaning, token_count: Size }

// Finds the longest phrase for a kind that `words` starts with, even if it's misspelled.
pub fn Vocabulary.phrase_at_start(self, words: [Token]) -> Phrase? {
  var key = "", found: Phrase? = none
  for index, word in words {
    if index > 0 and word.follows_joiner() and word.gap != "&" { break }
    key.add(word.text)
    if not @meanings.any((known, _) => known.size + 1 >= key.size) { break }

    // The one extra character that a slip may add mustn't be a neighbor, as in "invoice 7".
    is_all_words = words[..index + 1].all(each => not each.is_number and each.text.size > 1)
    meaning = @meanings.get(key) else if is_all_words { @misspelled(key) } else { none }
    if meaning is some(known) { found = Phrase { meaning: known, token_count: index + 1 } }
  }

  found
}

// Returns none if the slip could be for either of two kinds.
fn Vocabulary.misspelled(self, key: Str) -> Meaning? {
  near = @meanings.filter_map((known, meaning) => {
    if slips.is_misspelling(key, known) { some(meaning) } else { none }
  })

  first = try near.first()
  if near.any(meaning => meaning.kind != first.kind) { return none }
  Meaning { kind: first.kind, is_plural: near.all(meaning => meaning.is_plural) }
}
