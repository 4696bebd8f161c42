// Works out from a file's path which documents it may hold.
import ./cover_list { Expected }
import ./doubts { Doubt }
import ./english
import ./further { Evidence, ListedKinds }
import ./pieces { Piece }
import ./references { Reference }
import ./sections { Run, Section }
import ./tokens
import ./vocabulary { Kind, Vocabulary }

// One way to take a name.
pub data Reading {
  kind: Kind?,
  reference: Reference?,
  doubts: List<Doubt> = [],
  kinds_after: Size = 0,  // how many kinds are later in the name, and so likelier
}

// One document in a file, which can answer one item. Its likeliest reading is first.
pub data Offer {
  readings: List<Reading>,
  // How many readings say what it is. The rest come from other things that its name mentions.
  own_count: Int where it >= 1 = 1,
}

// Whether no reading that's free of doubt follows a likelier one with another number.
pub spec fn has_no_rival_numbers(readings: [Reading]) -> Bool {
  every j in 0..readings.size {
    every i in 0..j {
      if readings[j].doubts.is_empty()
          and readings[j].reference is some(sure)
          and readings[i].reference is some(likelier) {
        likelier.key == sure.key
      }
    }
  }
}

// Whether all that its name merely mentions is doubtful.
pub spec fn doubts_mentions(offer: Offer) -> Bool {
  every at, reading in offer.readings { at < offer.own_count or not reading.doubts.is_empty() }
}

pub fn Offer.is_sure(self) -> Bool { @readings[0].doubts.is_empty() }

pub fn Offer.title(self) -> Text {
  kind = @readings[0].kind else "document"
  if @readings[0].reference is some(number) { "{kind} {number.typed}" } else { kind }
}

pub data Label {
  offers: List<Offer>,
  words: List<Text>,        // those of the file's own name that are neither kinds nor fillers
  folder_words: Set<Text>,  // the same for the folders above it, and the keys of their numbers
  all_words: Set<Text>,     // both of those, and any other in the path, as the Bolt in Bolt2027
  warnings: List<Text>,     // any words in the path that warn against the file, such as "draft"
  original: Text? = none,   // the path of the file that it may be a copy of
  later: LaterVersion? = none,
}

// The path of a file's latest usable version, if it's an older one, or else that of a later version
// that's empty, broken or partly downloaded.
pub type LaterVersion = usable(Text) | unusable(Text)

pub spec fn Label.replacement(self) -> Text? {
  if @later is some(:usable(path)) { path } else { none }
}

// Reads the names in one folder, in the light of one list.
pub type LabelReader {
  known: read Vocabulary,
  listed: Set<Text>,
  listed_kinds: ListedKinds,
  lists_dates: Bool,
}

pub fn LabelReader.new(known: Vocabulary, items: [Expected]) -> LabelReader {
  from known

  var listed_kinds = ListedKinds()
  for item in items {
    if item.reference is some(number) {
      listed_kinds.get_or_insert(number.key, []).push_unique(item.kind)
    }
  }

  LabelReader {
    known,
    listed: Set.of(listed_kinds.keys()),
    listed_kinds,
    lists_dates: items.any(item => item.reference?.is_like_date() == true),
  }
}

pub fn LabelReader.label(self, path: Str) -> Label {
  // A path is sure of at most one number for each document, whatever others it has.
  claim every offer in result.offers {
    has_no_rival_numbers(offer.readings) and doubts_mentions(offer)
  }

  parts = path.split('/').list()
  name = @pieces_of(without_extension(parts[parts.size - 1]))
  var folders = Folders {}, warnings = @warnings_in(name)
  for part in parts[..parts.size - 1] {
    folder = @pieces_of(part)
    folders.enter(folder)
    for word in @warnings_in(folder) { warnings.push_unique(word) }
  }

  words = words_in(name)
  names_kind = name.any(piece => piece is :kind(_) | :mention(_))
  offers =
    offers_in(name, folders, @listed_kinds).map(offer => folders.fill_in(offer, names_kind, words))
  all_words = folders.words.union(Set.of(words + tokens.split(path).map(run => run.text)))

  Label { offers, words, folder_words: folders.words, all_words, warnings }
}

// One may be run together with digits, as in "draft2", unless the list has that number.
fn LabelReader.warnings_in(self, name: [Piece]) -> List<Text> {
  var words = words_in(name)
  for piece in name {
    number = sections.numbers_in(piece).first() else continue
    if not @listed.has(number.key) {
      words.append(tokens.split(number.typed).map(run => run.text))
    }
  }

  english.warnings.filter(word => words.has(word))
}

// What the folders above a file say. They fill in what its name leaves out, with the nearest one
// winning, but they never make one file into several documents.
data Folders {
  kinds: List<Kind> = [],
  kinds_have_number: Bool = false,  // as in "PI 77", but not "01 Proforma"
  number: Reference? = none,
  words: Set<Text> = Set(),
}

fn Folders.enter(edit self, name: [Piece]) {
  var kinds = List<Kind>()
  for piece in name {
    if piece is :kind(meaning) { kinds.push_unique(meaning.kind) }
  }

  numbers = name.flat_map(piece => sections.numbers_in(piece))
  if not kinds.is_empty() {
    @kinds = kinds
    @kinds_have_number = name is [.., :kind(_), :number(_)]
  }

  if numbers.any(number => not sections.is_like_counter(number)) or numbers.size == 1 {
    @number = if numbers.size == 1 { some(numbers[0]) } else { none }
  }

  @words.extend(words_in(name) + numbers.map(number => number.key))
}

// `offer` is read from the file's own name, which has these `words`.
fn Folders.fill_in(self, offer: Offer, names_kind: Bool, words: [Text]) -> Offer {
  proved require offer.own_count == 1 and doubts_mentions(offer)
  claim has_no_rival_numbers(result.readings) and doubts_mentions(result)

  // If the name has no number, the folder's counts as the document's own, and no other does.
  claim if offer.readings.first() is some(named) and named.reference is none {
    result.own_count <= result.readings.size
      and result.readings[..result.own_count].any(reading => reading.reference == @number)
      and every reading in result.readings[..result.own_count] {
        reading.reference is none or reading.reference == @number
      }
  }

  // If it has one, that comes first.
  claim result.readings.first()?.reference == offer.readings.first()?.reference

  var own = @with_number(offer.readings[0]), others = copy offer.readings[1..]
  if not names_kind {
    has_own_words = words.any(word => word.size > 1) and offer.readings[0].reference is none
    own = @with_kinds(own, has_own_words)
    others = @with_kinds(others, has_own_words)
  }

  Offer { readings: own + others, own_count: own.size }
}

// The folder's number may be the shipment's, and a name's short number may only put the files in
// order. So such a file can also be read as having no number.
fn Folders.with_number(self, reading: Reading) -> List<Reading> {
  var readings: List<Reading> = [reading]
  if reading.reference is some(own) and not sections.is_like_counter(own) { return readings }
  if reading.reference is not none { readings.push(Reading { ..reading, reference: none }) }
  if @number is some(reference) {
    extra: List<Doubt> = if reading.reference is none { [] } else { [:side_number] }
    readings.push(Reading { ..reading, reference, doubts: reading.doubts + extra })
  }

  readings
}

fn Folders.with_kinds(self, readings: [Reading], has_own_words: Bool) -> List<Reading> {
  claim if has_no_rival_numbers(readings) { has_no_rival_numbers(result) }
  claim result.first()?.reference == readings.first()?.reference
  claim every reading in readings { result.any(each => each.reference == reading.reference) }
  claim every each in result { readings.any(reading => comes_from(each, reading)) }

  var all = List<Reading>()
  for at, reading in readings {
    invariant every each in all { readings[..at].any(earlier => comes_from(each, earlier)) }

    all.append(@with_kind(reading, has_own_words))
  }

  all
}

// A folder's kind changes no number, and removes no doubt.
spec fn comes_from(reading: Reading, original: Reading) -> Bool {
  reading.reference == original.reference
    and (original.doubts.is_empty() or not reading.doubts.is_empty())
}

// Invoices/4410.pdf and Invoices/scan1.pdf are invoices, but Invoices/terms.pdf may not be.
fn Folders.with_kind(self, reading: Reading, has_own_words: Bool) -> List<Reading> {
  claim not result.is_empty() and every each in result { comes_from(each, reading) }

  if @kinds.is_empty() { return [reading] }
  var doubts = copy reading.doubts
  if @kinds.size > 1 { doubts.push(:side_kind) }
  if has_own_words { doubts.push(:only_folder) }

  // A name with words of its own may be a kind that only the list knows.
  unchanged: List<Reading> = if has_own_words { [reading] } else { [] }
  @kinds.map(kind => Reading { ..reading, kind, doubts }) + unchanged
}

// A date in a name is only a date, unless the shipper numbers documents that way.
fn LabelReader.pieces_of(self, name: Str) -> List<Piece> {
  pieces.read_name(name, @known, @listed)
    .filter(piece => not (piece is :number(number) and @is_date(number)))
}

fn LabelReader.is_date(self, number: Reference) -> Bool {
  number.is_like_date()
    and not @lists_dates
    and not @listed.any(key => references.have_one_form(key, number.key))
}

pub fn without_extension(name: Str) -> Str {
  (stem, some(extension)) = name.cut_last('.') else return name
  is_extension = 2 <= extension.size <= 4 and extension.bytes.count(byte => byte.is_letter()) >= 2
  if is_extension and not english.warnings.has(extension.lower_ascii()) { stem } else { name }
}

fn words_in(name: [Piece]) -> List<Text> {
  name.filter_map(piece => if piece is :word(word) { some(word.text) } else { none })
}

fn offers_in(name: [Piece], folders: Folders, listed: ListedKinds) -> List<Offer> {
  claim every offer in result { offer.own_count == 1 and doubts_mentions(offer) }

  (all, evidence) = (sections.split(name), Evidence(listed, folders.kinds, name))
  numbered = List.filled_by(all.size, index => with_its_numbers(index, all, evidence))
  var offers = List<Offer>(), seen = Set<(Kind?, Text)>()
  for section in evidence.without_repeats(numbered) {
    for offer in offers_of(section, folders) {
      // "Invoice 4410 and 4410" is still one document.
      first = offer.readings[0]
      if first.reference is some(reference) {
        if seen.has((first.kind, reference.key)) { continue }
        seen.add((first.kind, reference.key))
      }

      offers.push(offer)
    }
  }

  offers
}

// Settles the numbers of the section at `index`. Both kinds in "CI+PL 4410" get the number.
fn with_its_numbers(index: Int, all: [Section], evidence: Evidence) -> Section {
  section = evidence.with_runs_cut(all[index], all[index].meaning?.kind)
  meaning = section.meaning else return section
  if not section.runs.is_empty() or section.count > 1 { return section }
  for at in [index + 1, index - 1] {
    other = evidence.with_runs_cut(all.get(at) else continue, meaning.kind)
    run = other.runs[other.main_run() else continue]

    // The packing list in "inv 4410 and packing list, PL 777" has a number of its own.
    if other.meaning?.kind == meaning.kind { break }

    // "Invoices 4410-4416 and packing list" has just one packing list.
    fits = at > index or meaning.is_plural or run.references.size == 1
    if fits and vocabulary.share_numbers(meaning.kind, other.meaning?.kind) {
      return Section { ..section, runs: [Run { ..run, owner: meaning.kind }] }
    }
  }

  section
}

// Whether the path may call the document a special sort of its kind, as "invoice 4410 proforma" and
// "Proforma/invoice 4410" do. If each has its own number, the other one is only cited.
fn may_be_special(section: Section, folders: Folders) -> Bool {
  kind = section.meaning?.kind else return false
  is_numbered = section.has_number_of(kind) or section.has_number_of(none)
  in_name = section.side_kinds.any(sort => {
    section.is_narrowed_by(sort) and not (is_numbered and section.has_number_of(sort))
  })

  in_folder =
    folders.kinds.any(sort => section.is_narrowed_by(sort)) and not folders.kinds.has(kind)
  in_name or (in_folder and not (is_numbered and folders.kinds_have_number))
}

fn offers_of(section: Section, folders: Folders) -> List<Offer> {
  claim every offer in result { offer.own_count == 1 and doubts_mentions(offer) }

  kind = section.meaning?.kind
  main = section.main_run().map(at => section.runs[at])
  is_sure = section.is_sure and main?.whole is none and (main is not none or section.count == 1)
  var doubts: List<Doubt> = if is_sure { [] } else { [:maybe_combined] }
  if may_be_special(section, folders) { doubts.push(:side_kind) }
  numbers: List<Reference?> = match main {
    some(run) => run.references.map(number => some(number))
    none => List.filled(section.count, none)
  }

  var offers = if section.later_kinds.is_empty() {
    numbers.map(reference => Offer { readings: [Reading { kind, reference, doubts }] })
  } else {
    [offer_of_any_kind(section, numbers, doubts)]
  }

  offers[0].readings.append(side_readings(section, numbers[0]))
  offers
}

// INV4410_PL is one document, which may be of either kind. So is INV4410-4412_PL, with any one of
// its numbers. The `doubts` are those about its first kind.
fn offer_of_any_kind(section: Section, numbers: [Reference?], doubts: [Doubt]) -> Offer {
  var readings = List<Reading>(), own = copy doubts
  own.push_unique(:side_kind)
  count = section.later_kinds.size
  for reference in numbers {
    readings.push(Reading {
      kind: section.meaning?.kind,
      reference,
      doubts: own,
      kinds_after: count,
    })

    for at, kind in section.later_kinds {
      readings.push(Reading { kind, reference, doubts: [:side_kind], kinds_after: count - at - 1 })
    }
  }

  Offer { readings }
}

// The other things that a name mentions may be what the file really is, but only one of them.
fn side_readings(section: Section, main_number: Reference?) -> List<Reading> {
  claim every reading in result { not reading.doubts.is_empty() }

  (kind, kinds_after) = (section.meaning?.kind, section.later_kinds.size)
  var readings = List<Reading>()
  for at, run in section.runs {
    if run.whole is some(reference) {
      readings.push(Reading { kind, reference, doubts: [:side_number], kinds_after })
    }

    for reference in run.references {
      if at != section.main_run() {
        readings.push(Reading { kind, reference, doubts: [:side_number], kinds_after })
      }

      if run.owner is some(owner)
          and owner != kind
          and (kind is none or section.side_kinds.has(owner)) {
        readings.push(Reading { kind: owner, reference, doubts: [:side_kind] })
      }
    }
  }

  for side_kind in section.side_kinds {
    if not section.has_number_of(side_kind) and not section.later_kinds.has(side_kind) {
      readings.push(Reading { kind: side_kind, reference: main_number, doubts: [:side_kind] })
    }
  }

  readings
}
