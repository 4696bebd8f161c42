// Divides a file's name, such as "invoices 4410-4416 and packing list", into one section for each
// kind of document that it says the file holds.
import ./pieces { Piece }
import ./references { Reference }
import ./vocabulary { Kind, Meaning }

// Numbers that the name gives together, as a range or a series.
pub data Run {
  references: List<Reference>,
  owner: Kind?,              // the last kind that's named before it
  whole: Reference? = none,  // the one number that it may be instead of a range
}

pub data Section {
  meaning: Meaning? = none,
  side_kinds: List<Kind> = [],  // such as the PO in "invoice 4410 PO 7788"
  // Those that follow a number, with none of their own and no joining word, as in INV4410_PL.
  later_kinds: List<Kind> = [],
  runs: List<Run> = [],
  words: List<Text> = [],  // those after its kind
  count: Int = 1,
  // Whether the name clearly sets it apart from the section before.
  is_sure: Bool = true,
}

// The result has at least one section.
pub fn split(name: [Piece]) -> List<Section> {
  var sections = List<Section>(), section = Section {}, owner: Kind? = none
  end = name.find_where(piece => piece is :exception(_)) else name.size
  for index, piece in name[..end] {
    before = name[..index]
    match piece {
      :kind(meaning) => {
        if section.meaning is none {
          section.meaning = meaning
        } else if section.break_before(meaning, before) is some(is_sure) {
          sections.push(replace(edit section, Section { meaning, is_sure }))
        } else if meaning.kind != section.meaning?.kind {
          section.side_kinds.push(meaning.kind)
          if section.runs_on(before) { section.later_kinds.push_unique(meaning.kind) }
        }

        if before.last() is some(:count(count))
            and meaning.is_plural
            and section.meaning == meaning {
          section.count = count
        }

        owner = meaning.kind
      }
      :mention(meaning) => owner = meaning.kind
      :maybe_range(whole, range) =>
        section.runs.push(Run { references: range.references(), owner, whole })
      :number(_) | :range(_) => section.add_numbers(numbers_in(piece), owner, before.last())
      :bad_range(first, last) => for reference in [first, last] {
        section.runs.push(Run { references: [reference], owner })
      }
      :word(word) => if section.meaning is not none { section.words.push(word.text) }
      :count(_)
        | :late_count(_)
        | :relation(_)
        | :joiner
        | :comma
        | :exception(_)
        | :resumed(_)
        | :full_stop
        | :prefix(_)
        | :figure(_)
        | :each
        | :unclear_each => {}
    }
  }

  sections.push(section)
  left_out = Set.of(name[end..].flat_map(piece => numbers_in(piece).map(number => number.key)))
  for edit each in sections {
    for edit run in each.runs {
      run.references.retain(number => not left_out.has(number.key))
    }

    each.runs.retain(run => not run.references.is_empty())
    each.later_kinds = each.later_kinds.filter(kind => not each.has_number_of(kind))
  }

  sections
}

pub fn numbers_in(piece: Piece) -> List<Reference> {
  match piece {
    :number(reference) | :maybe_range(reference, _) => [reference]
    :range(range) => range.references()
    :bad_range(first, last) => [first, last]
    else => []
  }
}

// Returns none if `next` doesn't start a new section, or else whether it surely does.
fn Section.break_before(self, next: Meaning, before: [Piece]) -> Bool? {
  is_same_kind = next.kind == @meaning?.kind
  match before {
    [.., :joiner] | [.., :joiner | :comma, :count(_)] => true
    [.., :comma] => is_same_kind or @runs.is_empty()
    [.., :kind(_)] if not is_same_kind and @runs.is_empty() and not @is_narrowed_by(next.kind) =>
      false
    else => none
  }
}

// Whether the section has a number, and nothing joins what comes next to it.
fn Section.runs_on(self, before: [Piece]) -> Bool {
  last = before.last_where(piece => piece is :joiner | :comma or not numbers_in(piece).is_empty())
  not @runs.is_empty() and last is not some(:joiner | :comma)
}

pub fn Section.is_narrowed_by(self, sort: Kind) -> Bool {
  @meaning is some(meaning) and vocabulary.is_sort_of(sort, meaning.kind)
}

// Whether the number of a document of that kind is in the section.
pub fn Section.has_number_of(self, kind: Kind?) -> Bool { @runs.any(run => run.owner == kind) }

fn Section.add_numbers(edit self, numbers: [Reference], owner: Kind?, previous: Piece?) {
  if edit @runs.last() is some(run) and run.whole is none and run.owner == owner {
    is_in_series = references.is_close_after(run.references[run.references.size - 1], numbers[0])
    is_next = previous is some(:number(_) | :range(_) | :kind(_)) and is_in_series
    if is_next or previous is some(:joiner | :comma) {
      run.references.extend(numbers)
      return
    }
  }

  @runs.push(Run { references: numbers, owner })
}

// Returns the position of the run that numbers the section's own documents.
pub fn Section.main_run(self) -> Size? {
  kind = @meaning?.kind
  @runs.find_min_by(run => {
    if run.owner is none and run.references.size > 1 { return 0 }
    if run.owner is not none and run.owner == kind { return 1 }
    if run.owner is none and not is_like_counter(run.references[0]) { return 2 }
    if run.owner is not none { 3 } else { 4 }
  })
}

// Whether it may only put files in order, as in "01 invoice.pdf".
pub fn is_like_counter(number: Reference) -> Bool {
  number.key.size <= 3 and number.key.to_int() is some(value) and value < 100
}
