// Judges how well one document in a file answers one item of the list.
import ./assignment { Score }
import ./cover_list { Expected }
import ./doubts { Doubt }
import ./labels { Label, LaterVersion, Offer, Reading }
import ./references { Reference }
import ./slips
import ./vocabulary

pub type Fit {
  pub readonly wanted: Reference?,  // the list's number
  pub readonly found: Reference?,   // the number in the file's path
  pub readonly doubts: List<Doubt>,
  shared_words: Size,
  kinds_after: Size,
}
  // A match is only confirmed if the file has exactly the number that the list gives.
  claim if @doubts.is_empty() and @wanted is some(number) {
    @found is some(other) and other.key == number.key
  }

pub fn Fit.is_confirmed(self) -> Bool { @doubts.is_empty() }

// Whether a reading is free of doubt, and gives the item's kind and number where it has those.
pub spec fn agrees(reading: Reading, item: Expected) -> Bool {
  reading.doubts.is_empty()
    and (item.kind is none or reading.kind == item.kind)
    and (item.reference is none or reading.reference?.key == item.reference?.key)
}

// Whether a path says exactly what the item does, with nothing against it.
pub spec fn is_plainly(offer: Offer, label: Label, item: Expected) -> Bool {
  offer.readings.any(reading => is_plain_reading(reading, label, item))
}

spec fn is_plain_reading(reading: Reading, label: Label, item: Expected) -> Bool {
  is_described = match (item.kind, item.reference) {
    (some(_), some(_)) => true
    (none, none) => not item.words.is_empty() and has_words(label, item)
    else => has_words(label, item)
  }

  is_described
    and agrees(reading, item)
    and reading.kind == item.kind
    and has_nothing_against(label, item)
    and not is_a_rivals(item, label)
}

pub spec fn has_nothing_against(label: Label, item: Expected) -> Bool {
  label.warnings.all(word => item.words.has(word))
    and label.original is none
    and label.later is none
}

pub spec fn names_replacement(found: Fit, replacement: Text?) -> Bool {
  replacement is not some(path) or found.doubts.has(:replaced(path))
}

// Whether a path has every word of a rival's description, and nothing like one of the item's words.
pub spec fn is_clearly_a_rivals(item: Expected, label: Label) -> Bool {
  item.rivals.any(rival => rival.all(word => label.all_words.has(word)))
    and item.words.any(
      word => not label.all_words.has(word)
        and label.words.all(typed => not is_same_word(word, typed))
    )
}

// Returns none if the offer can't be that document.
pub fn best(item: Expected, offer: Offer, label: Label) -> Fit? {
  claim if result is some(fit) { fit.wanted == item.reference }
  claim if result is some(fit) {
    offer.readings.any(reading => reading.reference == fit.found)
  }

  claim if result is some(fit) and fit.is_confirmed() {
    offer.readings.any(reading => agrees(reading, item)) and has_nothing_against(label, item)
  }

  claim if is_clearly_a_rivals(item, label) { result is none }

  claim if result is some(fit) { names_replacement(fit, label.replacement()) }

  claim if is_plainly(offer, label, item) { result is some(fit) and fit.is_confirmed() }

  var chosen: Fit? = none
  for reading in offer.readings {
    fit = judge(item, reading, label) else continue
    if chosen is some(other) and other.rank() >= fit.rank() { continue }
    chosen = fit
  }

  chosen
}

// The fit of a file that the clerk accepts, though its name can't be that document.
pub fn mismatch(item: Expected, label: Label) -> Fit {
  var doubts: List<Doubt> = [:name_mismatch]
  if label.later is some(later) { doubts.push(doubt_from(later)) }
  Fit { wanted: item.reference, found: none, doubts, shared_words: 0, kinds_after: 0 }
}

pub fn Fit.rank(self) -> (Bool, Int) { (@is_confirmed(), @score()) }

// The keys of the listed numbers that a document in a file has exactly, with their kinds.
pub type ListedAs =
  | itself(Text)           // it's that listed document, or a copy of it
  | mentioned(List<Text>)  // its name at most mentions some, as "invoice 9000 PO 7788" does

// Whether a reading of a path gives just this item's kind and number. For a kind that the desk
// doesn't know, the path has to have all of the item's words.
pub spec fn is_named_as(reading: Reading, label: Label, item: Expected) -> Bool {
  item.reference is some(number)
    and reading.reference?.key == number.key
    and if item.kind is none { has_words(label, item) } else { reading.kind == item.kind }
}

spec fn has_words(label: Label, item: Expected) -> Bool {
  every word in item.words { label.words.has(word) or label.folder_words.has(word) }
}

// Whether answering the number `key` leaves a document as what it is. If its name or its folders
// make it a listed one, it has to keep that number, or one that its path puts first, as the 1 in
// "Invoice 4410/1.pdf" is.
pub spec fn keeps_its_number(offer: Offer, label: Label, key: Text, items: [Expected]) -> Bool {
  every at, reading in offer.readings {
    if at < offer.own_count and items.any(item => is_named_as(reading, label, item)) {
      any likelier in 0..=at { offer.readings[likelier].reference?.key == key }
    }
  }
}

pub fn listed_as(items: [Expected], offer: Offer, label: Label) -> ListedAs {
  claim match result {
    :itself(key) => keeps_its_number(offer, label, key, items)
    :mentioned(_) => every at, reading in offer.readings {
      at >= offer.own_count or not items.any(item => is_named_as(reading, label, item))
    }
  }

  var mentioned = List<Text>()
  for at, reading in offer.readings {
    number = reading.reference else continue
    if not items.any(item => is_exactly(item, reading, label)) { continue }
    if at < offer.own_count { return :itself(number.key) }
    mentioned.push(number.key)
  }

  :mentioned(mentioned)
}

fn is_exactly(item: Expected, reading: Reading, label: Label) -> Bool {
  claim if is_named_as(reading, label, item) { result }

  (some(wanted), some(found)) = (item.reference, reading.reference) else return false
  if wanted.key != found.key { return false }
  if item.kind is not none { return reading.kind == item.kind }

  // Its words are its kind, even if a folder's name gives the reading a known one.
  item.words.all(word => mentions(label, word))
}

// Whether the match would pass a listed document off as one with another number, which would then
// not be requested.
pub fn Fit.hides_number(self, listed: ListedAs) -> Bool {
  wanted = @wanted else return false
  match listed {
    :itself(key) => key != wanted.key
    :mentioned(keys) => @found is some(found) and found.key != wanted.key and keys.has(found.key)
  }
}

fn judge(item: Expected, reading: Reading, label: Label) -> Fit? {
  claim if result is some(fit) {
    fit.wanted == item.reference and fit.found == reading.reference
  }

  claim if result is some(fit) and fit.is_confirmed() {
    agrees(reading, item) and has_nothing_against(label, item)
  }

  claim if is_clearly_a_rivals(item, label) { result is none }

  claim if result is some(fit) { names_replacement(fit, label.replacement()) }

  claim if is_plain_reading(reading, label, item) { result is some(fit) and fit.is_confirmed() }

  of_kind = try kind_doubts(item, reading, label)
  of_number = try number_doubts(item.reference, reading.reference)
  if is_a_rivals(item, label) { return none }
  var doubts = of_number + of_kind + reading.doubts + word_doubts(item, label)
  if label.original is some(path) { doubts.push(:maybe_copy(path)) }
  if label.later is some(later) { doubts.push(doubt_from(later)) }
  Fit {
    wanted: item.reference,
    found: reading.reference,
    doubts,
    shared_words: shared_words(item, reading, label),
    kinds_after: reading.kinds_after,
  }
}

fn doubt_from(later: LaterVersion) -> Doubt {
  match later {
    :usable(path) => :replaced(path)
    :unusable(path) => :unusable_later_version(path)
  }
}

// Whether the path is that of another listed document with the item's kind and number.
fn is_a_rivals(item: Expected, label: Label) -> Bool {
  claim if is_clearly_a_rivals(item, label) { result }

  // An item always keeps a path that has its whole description.
  claim if item.rivals.is_empty() or item.words.all(word => label.all_words.has(word)) {
    not result
  }

  item.rivals.any(rival => {
    has_description(label, rival, item.words) and not has_description(label, item.words, rival)
  })
}

// A word of the `other` description is never a slip of this one's, as Bolt might be of Bolton.
fn has_description(label: Label, words: [Text], other: [Text]) -> Bool {
  words.all(word => {
    label.all_words.has(word)
      or label.words.any(typed => is_same_word(word, typed) and not other.has(typed))
  })
}

fn number_doubts(wanted: Reference?, found: Reference?) -> List<Doubt>? {
  number = wanted else return []
  other = found else return [:no_number]
  if number.key == other.key { return [] }
  [:number_differs(other.typed, try number.difference(other))]
}

fn kind_doubts(item: Expected, reading: Reading, label: Label) -> List<Doubt>? {
  wanted = item.kind else return unknown_kind_doubts(item, reading, label)
  found = reading.kind else {
    // Only its number can tie such a file to the item, and a neighboring number is too little.
    is_neighbor = (try item.reference).difference(try reading.reference) is some(:one_character)
    return if is_neighbor { none } else { [:no_kind] }
  }

  if wanted == found { return [] }
  if vocabulary.are_related(wanted, found) { [:other_kind(found)] } else { none }
}

// A kind that the desk doesn't know is recognized by its words, or by its number.
fn unknown_kind_doubts(item: Expected, reading: Reading, label: Label) -> List<Doubt>? {
  has_numbers = item.reference is not none and reading.reference is not none
  if item.words.is_empty() {
    return if has_numbers { [] } else { none }
  }

  has_most_words = 2 * item.words.count(word => mentions(label, word)) > item.words.size
  match reading.kind {
    some(found) => if has_most_words { [:other_kind(found)] } else { none }
    none => if has_most_words or has_numbers { [] } else { none }
  }
}

fn word_doubts(item: Expected, label: Label) -> List<Doubt> {
  claim if result.is_empty() { label.warnings.all(word => item.words.has(word)) }
  claim if label.warnings.all(word => item.words.has(word))
      and (has_words(label, item) or (item.kind is not none and item.reference is not none)) {
    result.is_empty()
  }

  var doubts = List<Doubt>()

  // A kind and a number are enough to tell a document by. Without both, the other words matter.
  if item.kind is none or item.reference is none {
    for word in item.words {
      if not mentions(label, word) { doubts.push(:word_missing(word)) }
    }
  }

  for word in label.warnings {
    if not item.words.has(word) { doubts.push(:warning_word(word)) }
  }

  doubts
}

fn mentions(label: Label, word: Str) -> Bool {
  label.folder_words.has(word) or label.words.any(other => is_same_word(word, other))
}

// Allows for a slip, a plural, or a word that's cut short, as "cert" is. But the figures in
// "cartons 1-50" have to be exact.
fn is_same_word(a: Str, b: Str) -> Bool {
  if a.bytes.any(byte => byte.is_digit()) { return a == b }
  a == b
    or slips.is_misspelling(a, b)
    or (min(a.size, b.size) >= 4 and (a.starts_with(b) or b.starts_with(a)))
}

// Counts the small signs that settle a tie, such as which of two packing lists is Hamburg's.
fn shared_words(item: Expected, reading: Reading, label: Label) -> Size {
  is_in_folder = item.reference is some(number) and label.folder_words.has(number.key)
  is_same_ordinal = item.ordinal is some(ordinal) and reading.reference?.key == "{ordinal}"
  item.words.count(word => mentions(label, word)) + [is_in_folder, is_same_ordinal].count(it => it)
}

// Says how good a match is beside others. One with the exact number outweighs two without, and if
// it's confirmed, it outweighs a doubtful one with that number as well as one without. Each doubt
// outweighs all the small signs, and so does each later kind in the name.
pub fn Fit.score(self) -> Score {
  has_exact_number = @wanted is some(number) and @found?.key == number.key
  base = if not has_exact_number { 1000 } else if @is_confirmed() { 5000 } else { 3000 }
  outranked = if @is_confirmed() { 0 } else { 10 * @kinds_after }
  base - min(@doubts.sum(doubt => Int(penalty(doubt))) + outranked, 900) + min(@shared_words, 9)
}

fn penalty(doubt: Doubt) -> u8 {
  match doubt {
    :number_differs(_, :written_differently) => 30
    :number_differs(_, :swapped_digits) | :unusable_later_version(_) => 40
    :no_number => 120
    :number_differs(_, :one_character) => 140
    :side_number | :side_kind | :maybe_combined | :word_missing(_) | :warning_word(_) => 50
    :no_kind | :other_kind(_) | :only_folder | :maybe_copy(_) | :replaced(_) => 110
    :name_mismatch => 250
  }
}
