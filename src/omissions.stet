// Warns of a number that a line gives but doesn't expect, if it's close to one that it does. The
// wording has then most likely been misread.
import ./clauses { Clause, Oddity }
import ./references { Reference, min_long_digits }

const max_distance = 20

// Leaves just those omitted numbers on a line that need a CHECK, and a close one only once.
pub fn keep_checks(edit line: List<Clause>) {
  if line.all(clause => clause.oddities.is_empty()) { return }
  expected = Series(line.flat_map(clause => clause.numbers.map(number => number.reference)))
  sure = Set.of(line.flat_map(clause => clause.oddities.filter_map(oddity => sure_check(oddity))))

  var checked = Set<Text>()
  for edit clause in line {
    var close = List<Oddity>()
    for oddity in replace(edit clause.oddities, []) {
      match oddity {
        :omitted(number, :passed_over) => for lost in expected.lost_in(number) {
          is_sure = sure.has(number.key) or sure.has(lost.key)
          if not is_sure and checked.add(lost.key) { close.push(:omitted(lost, :passed_over)) }
        }
        :omitted(number, _) => if checked.add(number.key) or expected.lost_in(number).is_empty() {
          clause.oddities.push(oddity)
        }
        else => clause.oddities.push(oddity)
      }
    }

    clause.oddities.append(close)
  }
}

// Returns the key of an omitted number that gets a CHECK however far it is from the expected ones.
fn sure_check(oddity: Oddity) -> Text? {
  if oddity is :omitted(number, :unexplained | :idle_exception) { number.key } else { none }
}

// The numbers that a line expects. `values` has those with just one run of digits.
type Series { keys: Set<Text>, forms: Set<Form>, values: Set<Int> }

// AB-2027-041 has the letters "ab-", and the values 2027 and 41.
data Form { letters: List<u8>, values: List<Int> }

fn Form.new(number: Reference) -> Form {
  Form { letters: number.letters(), values: number.digit_runs().filter_map(run => run.to_int()) }
}

fn Series.new(numbers: [Reference]) -> Series {
  forms = numbers.map(number => Form(number))
  Series {
    keys: Set.of(numbers.map(number => number.key)),
    forms: Set.of(forms),
    values: Set.of(forms.filter(form => form.values.size == 1).map(form => form.values[0])),
  }
}

// Returns what needs a CHECK. That's all of AB-4412 beside AB-4410, but just the 4412 of Acme/4412
// beside 4410.
fn Series.lost_in(self, number: Reference) -> List<Reference> {
  runs = number.digit_runs()
  if @keys.has(number.key) or runs.sum(run => run.size) < min_long_digits { return [] }
  if @has_neighbor_of(Form(number)) { return [number] }
  lost = runs.filter(run => {
    run.size >= min_long_digits
      and run.to_int() is some(value)
      and not @values.has(value)
      and neighbors(value).any(other => @values.has(other))
  })

  lost.map(run => Reference { key: run, typed: run })
}

fn Series.has_neighbor_of(self, form: Form) -> Bool {
  var other = copy form
  for at, value in form.values {
    for neighbor in neighbors(value) {
      other.values[at] = neighbor
      if @forms.has(other) { return true }
    }

    other.values[at] = value
  }

  false
}

fn neighbors(value: Int) -> List<Int> {
  distances = List.filled_by(max_distance, at => at + 1)
  distances.flat_map(by => [value.checked_sub(by), value.checked_add(by)].filter_map(it => it))
}
