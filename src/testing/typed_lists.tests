// Generated lists, and a plain model of the documents that they expect. It's written from README.md
// and NOTES.md, and calls none of the program's code.

// These few numbers are swaps and neighbors of each other, so most files resemble several items.
pub table Number | value: Int {
  a              | 4412
  b              | 4413
  c              | 4414
  d              | 4421
  e              | 4431
}

pub table Sort | title: Str     | short: Str {
  invoice      | "invoice"      | "INV"
  packing      | "packing list" | "PL"
}

pub type Description = acme | bolt
pub type Wording = to | dash | shortened | counted | commas
pub type Several = Int where 2 <= it <= 4
pub data Series { first: Number, size: Several, wording: Wording }

pub type Line =
  | single(Sort, Number, Description?)
  | series(Sort, Series)
  | all_but_second(Sort, Series)
  | unnumbered(Sort, Several?)
  | each_with(Series)
  | per_invoice

pub type Lines = List<Line> where 1 <= it.size <= 5

fn Series.numbers(self) -> List<Int> { List.filled_by(@size, offset => @first.value + offset) }

fn Series.typed(self, sort: Sort) -> Text {
  (first, last) = (@first.value, @first.value + @size - 1)
  match @wording {
    :to => "{sort.title}s {first} to {last}"
    :dash => "{sort.short} {first}-{last}"
    :shortened => "{sort.title}s {first} to {last % 100}"
    :counted => "{@size} {sort.title}s {first}-{last}"
    :commas => "{sort.short} {@numbers().map(number => "{number}").join(", ")}"
  }
}

pub fn Line.typed(self) -> Text {
  match self {
    :single(sort, number, description) => title_of(sort, number.value, description)
    :series(sort, series) => series.typed(sort)
    :all_but_second(sort, series) =>
      "{Series { ..series, wording: :to }.typed(sort)} except {series.first.value + 1}"
    :unnumbered(sort, none) => "a {sort.title}"
    :unnumbered(sort, some(count)) => "{count} {sort.title}s"
    :each_with(series) => "{series.typed(:invoice)}, each with packing list"
    :per_invoice => "one packing list per invoice"
  }
}

pub fn title_of(sort: Sort, number: Int, description: Description? = none) -> Text {
  "{sort.title} {number}{if description is some(word) { " ({word.name})" } else { "" }}"
}

pub data Due { title: Text, sort: Sort, number: Int? = none, description: Description? = none }

// The documents that a list expects, and whether it leaves their number open.
pub data Model { documents: List<Due> = [], needs_check: Bool = false }

pub fn Model.new(lines: [Line]) -> Model {
  var model = Model {}
  for line in lines {
    if line is :per_invoice { model.add_per_invoice(lines) } else { model.add(line) }
  }

  model
}

fn Model.add(edit self, line: Line) {
  match line {
    :single(sort, number, description) => @mention(sort, number.value, description)
    :series(sort, series) => for number in series.numbers() { @mention(sort, number) }
    :all_but_second(sort, series) => {
      for at, number in series.numbers() {
        if at != 1 { @mention(sort, number) }
      }

      // That leaves a plural with one number.
      if series.size == 2 { @needs_check = true }
    }
    :unnumbered(sort, none) => @documents.push(Due { title: sort.title, sort })
    :unnumbered(sort, some(count)) => for ordinal in 1..=count {
      @documents.push(Due { title: "{sort.title} ({ordinal} of {count})", sort })
    }
    :each_with(series) => for sort in [Sort.invoice, :packing] { @add(:series(sort, series)) }
    :per_invoice => {}
  }
}

fn Model.add_per_invoice(edit self, lines: [Line]) {
  var others = Model {}
  for line in lines { others.add(line) }
  invoices = others.documents.filter(due => due.sort is :invoice)
  if invoices.is_empty() or invoices.any(due => due.number is none) { @needs_check = true }
  if invoices.all(due => due.number is none) { @add(:unnumbered(:packing, none)) }

  for invoice in invoices {
    number = invoice.number else continue
    is_shared = invoices.count(other => other.number == number) > 1
    @mention(:packing, number, if is_shared { invoice.description } else { none })
  }
}

fn Model.mention(edit self, sort: Sort, number: Int, description: Description? = none) {
  for edit due in @documents {
    if due.sort != sort or due.number != number { continue }
    if due.description is none { due.description = description }
    if description is none or due.description == description { return }
  }

  @documents.push(Due { title: title_of(sort, number, description), sort, number, description })
}
