// Warns of a number that a line gives but doesn't expect, if it's close to one that it does. The
// wording has then most likely been misread.
import ./clauses { Clause }
import ./references { Reference, min_long_digits }

const max_distance = 20

// Gives each such number on a line exactly one CHECK.
pub fn add_checks(edit line: List<Clause>) {
  if line.all(clause => clause.passed_over.is_empty() and clause.oddities.is_empty()) { return }
  expected = Series(line.flat_map(clause => clause.numbers.map(number => number.reference)))
  var checked = Set<Text>()
  for edit clause in line {
    for oddity in replace(edit clause.oddities, []) {
      if oddity is :unused_number(number) | :unused_exception(number) {
        if checked.has(number.key) and not expected.lost_in(number).is_empty() { continue }
        checked.add(number.key)
      }

      clause.oddities.push(oddity)
    }
  }

  for edit clause in line {
    for number in clause.passed_over.filter(each => not checked.has(each.key)) {
      for lost in expected.lost_in(number) {
        if not checked.has(lost.key) { clause.oddities.push(:unused_number(lost)) }
        checked.add(lost.key)
      }
    }
  }
}

// The numbers that a line expects. `values` has those with just one run of digits.
type Series { keys: Set<Text>, forms: Set<Form>, values: Set<Int> }

// AB-2027-041 has the letters "ab-", and the values 2027 and 41.
data Form { letters: List<u8>, values: List<Int> }

fn Form.new(number: Reference) -> Form {
  Form { letters: number.letters(), values: number.digit_runs().filter_map(run => run.to_int()) }
}

fn Series.new(numbers: [Reference]) -> Series {
  forms = numbers.map(number => Form(number))
  Series {
    keys: Set.of(numbers.map(number => number.key)),
    forms: Set.of(forms),
    values: Set.of(forms.filter(form => form.values.size == 1).map(form => form.values[0])),
  }
}

// Returns what needs a CHECK. That's all of AB-4412 beside AB-4410, but just the 4412 of Acme/4412
// beside 4410.
fn Series.lost_in(self, number: Reference) -> List<Reference> {
  runs = number.digit_runs()
  if @keys.has(number.key) or runs.sum(run => run.size) < min_long_digits { return [] }
  if @has_neighbor_of(Form(number)) { return [number] }
  lost = runs.filter(run => {
    run.size >= min_long_digits
      and run.to_int() is some(value)
      and not @values.has(value)
      and neighbors(value).any(other => @values.has(other))
  })

  lost.map(run => Reference { key: run, typed: run })
}

fn Series.has_neighbor_of(self, form: Form) -> Bool {
  var other = copy form
  for at, value in form.values {
    for neighbor in neighbors(value) {
      other.values[at] = neighbor
      if @forms.has(other) { return true }
    }

    other.values[at] = value
  }

  false
}

fn neighbors(value: Int) -> List<Int> {
  distances = List.filled_by(max_distance, at => at + 1)
  distances.flat_map(by => [value.checked_sub(by), value.checked_add(by)].filter_map(it => it))
}
