// Divides a line such as "invoices 4410 to 4416 and two packing lists" into one clause for each
// kind of document.
part clauses/ownership, clauses/splitter

import ./english
import ./pieces { Piece }
import ./references { Reference }
import ./tokens { Token }
import ./vocabulary { Kind, Meaning }

pub data Numbered { reference: Reference, words: List<Token> = [] }

// A count of nothing would drop the document that it counts.
pub type Count = Int where it >= 1

pub data Clause {
  meaning: Meaning? = none,
  count: Count? = none,
  words: List<Token> = [],  // those that describe all of its documents
  numbers: List<Numbered> = [],
  is_after_and: Bool = false,
  is_after_comma: Bool = false,  // which may have an "and" after it
  each: Each? = none,
  oddities: List<Oddity> = [],
  positions: List<Size> = [],  // those of its pieces in the line
}

// The documents that a clause asks for one of its own to go with.
pub type Each =
  | of_kind(Kind)  // "a packing list for each invoice" or "one packing list per invoice"
  | just_named     // "invoices 4410 to 4412, each with packing list"
  | unclear        // "one packing list per container"

pub type Oddity =
  | omitted(Reference, Omission)
  | bad_range(Reference, Reference)
  | maybe_range(Reference)
  | maybe_document(List<Token>)  // the description in "invoice 4410. Test report"

// Why a number that a clause gives isn't expected.
pub type Omission =
  | unexplained     // it stands where a document's own would, as in "invoice 4410 resp. 9000"
  | idle_exception  // it's to be left out, but the clause doesn't have it
  | passed_over     // it was taken for something else, so it only matters if it's close to one

fn Clause.omit(edit self, numbers: [Reference], why: Omission) {
  for number in numbers { @oddities.push(:omitted(number, why)) }
}

fn Clause.is_blank(self) -> Bool {
  @meaning is none and @count is none and @words.is_empty() and @numbers.is_empty()
}

// "Invoices 2027-041 and 2027-042" has no ranges, since its numbers start alike. Which numbers go
// together shows when the line is divided as if it had none.
pub fn split(line: [Piece]) -> List<Clause> {
  wholes = line.map(piece => as_one_number(piece))
  var settled = copy line
  for clause in divide(wholes) {
    stems = shared_stems(clause.numbers)
    for at in clause.positions {
      if wholes[at] is :number(number) and number.stem() is some(stem) and stems.has(stem) {
        settled[at] = wholes[at]
      }
    }
  }

  divide(settled)
}

fn as_one_number(piece: Piece) -> Piece {
  (:range(range) | :maybe_range(_, range)) = piece else return piece
  :number(range.whole else return piece)
}

fn shared_stems(numbers: [Numbered]) -> Set<Text> {
  var first_keys = Map<Text, Text>(), shared_ones = Set<Text>()
  for number in numbers {
    (key, some(stem)) = (number.reference.key, number.reference.stem()) else continue
    if first_keys.get_or_insert(stem, key) != key { shared_ones.add(stem) }
  }

  shared_ones
}

// "Each with packing list and COO" asks for both each time. Whether the COO is meant too isn't
// clear in "each with packing list, COO and DN", or in "a COO and a packing list for each invoice".
fn spread_each(edit line: List<Clause>) {
  for at in 1..line.size {
    if line[at - 1].each is not some(:just_named) or not line[at].is_bare() { continue }
    if line[at].is_joined() {
      line[at].each = :just_named
    } else if line[at + 1..].any(later => later.is_after_and and later.is_bare()) {
      line[at].each = :unclear
    }
  }

  for at in 1..line.size {
    is_pair = line[at].is_joined() and line[at - 1].count == line[at].count
    if is_pair and line[at].each is some(:of_kind(_)) and line[at - 1].is_bare() {
      line[at - 1].each = :unclear
    }
  }
}

fn Clause.is_bare(self) -> Bool { @numbers.is_empty() and @each is none }

fn Clause.is_joined(self) -> Bool { @is_after_and and not @is_after_comma }
