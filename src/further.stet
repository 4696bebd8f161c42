// Tells a further document in a file's name, as in "PL 4410, 4411", from a further number that's
// something else, as in "PL 4410, 1 of 2".
import ./pieces { Piece }
import ./references { Reference }
import ./sections { Run, Section }
import ./vocabulary { Kind }

// The kinds that the list expects with each number's key. An unknown kind is none.
pub type ListedKinds = Map<Text, List<Kind?>>

// What there is to go by for one name.
pub type Evidence { listed: read ListedKinds, folder_kinds: List<Kind>, in_ranges: Set<Text> }

pub fn Evidence.new(listed: ListedKinds, folder_kinds: [Kind], name: [Piece]) -> Evidence {
  from listed

  var in_ranges = Set<Text>()
  for piece in name {
    if piece is :range(range) | :maybe_range(_, range) {
      in_ranges.extend(range.references().map(number => number.key))
    }
  }

  Evidence { listed, folder_kinds, in_ranges }
}

fn Evidence.kinds_of(self, number: Reference) -> List<Kind?> { @listed.get(number.key) else [] }

// Whether `next` numbers another document of one of these `kinds`, beside the `first`.
fn Evidence.is_further(self, next: Reference, first: Reference, kinds: [Kind?]) -> Bool {
  @kinds_of(next).any(kind => kinds.has(kind))
    or @in_ranges.has(next.key)
    or next.has_length_and_letters_of(first)
}

// Returns the kinds that a run's numbers may be listed for, if the section holds that `kind`.
fn Evidence.kinds_for(self, kind: Kind?, run: Run, section: Section) -> List<Kind?> {
  var kinds: List<Kind?> = [kind]
  if run.owner != section.meaning?.kind { kinds.push(run.owner) }
  if kind is not none { return kinds }

  // The name doesn't say, so its folder does, or else its first number.
  if @folder_kinds.is_empty() { return kinds + @kinds_of(run.references[0]) }
  kinds + @folder_kinds.map(each => some(each))
}

// Starts a new run at each number that isn't a further document of that kind, as a space would.
pub fn Evidence.with_runs_cut(self, section: Section, kind: Kind?) -> Section {
  var runs = List<Run>()
  for run in section.runs {
    kinds = @kinds_for(kind, run, section)
    runs.push(Run { ..run, references: [run.references[0]] })
    for number in run.references[1..] {
      edit last = runs[runs.size - 1]
      if [run.references[0], last.references[0]].all(first => @is_further(number, first, kinds)) {
        last.references.push(number)
      } else {
        runs.push(Run { references: [number], owner: run.owner })
      }
    }
  }

  Section { ..section, runs }
}

// Makes one section of those that name a kind again without giving a further document.
pub fn Evidence.without_repeats(self, all: [Section]) -> List<Section> {
  var kept = List<Section>()
  for section in all {
    if edit kept.first_where(each => each.meaning?.kind == section.meaning?.kind) is some(first)
        and not @adds_document(section, first) {
      absorb(edit first, section)
    } else {
      kept.push(section)
    }
  }

  kept
}

fn Evidence.adds_document(self, later: Section, first: Section) -> Bool {
  // "PL + 2 PLs" gives a count, though only as a hint.
  if [first, later].any(section => section.count > 1 and section.runs.is_empty()) { return true }

  match (own_run(first), own_run(later)) {
    (some(earlier), some(run)) => {
      kinds = @kinds_for(later.meaning?.kind, run, later)
      @is_further(run.references[0], earlier.references[0], kinds)
    }
    // As in "PL Hamburg and PL Oslo".
    (none, none) =>
      not first.words.is_empty() and not later.words.is_empty() and first.words != later.words
    else => false
  }
}

// The 01 in "01 packing list" isn't the packing list's number.
fn own_run(section: Section) -> Run? {
  run = section.runs[try section.main_run()]
  is_counter = run.references.size == 1 and sections.is_like_counter(run.references[0])
  if run.owner is none and is_counter { none } else { run }
}

fn absorb(edit first: Section, later: Section) {
  if own_run(first) is none { first.is_sure = first.is_sure or later.is_sure }
  first.runs.extend(later.runs)
  first.words.extend(later.words)
  first.side_kinds.extend(later.side_kinds)
  for kind in later.later_kinds { first.later_kinds.push_unique(kind) }
}
