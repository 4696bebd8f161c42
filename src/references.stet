// Reference numbers, such as 4410, MAEU123456789 or 2027/0041: how two of them compare, and which
// lie between two others.
import ./slips

// `key` is what's compared. It has the letters in lower case and the digits, and no punctuation but
// a hyphen between two runs of digits. So ABC-4410 is abc4410, but 441-0 isn't 4410.
pub data Reference { key: Text, typed: Text }

// Adds a run of letters or digits to a key.
pub fn add_to_key(edit key: Text, run: Str) {
  if key.bytes.last() is some(last)
      and last.is_digit()
      and run.get(0) is some(first)
      and first.is_digit() {
    key.push('-')
  }

  key.add(run)
}

// The ways in which two numbers can differ and still be meant for the same document.
pub table Difference  | explanation: Str {
  written_differently | "it's written differently"
  swapped_digits      | "two digits are swapped"
  one_character       | "one character differs"
}

// Returns none if the numbers are the same, or are too unlike for a slip to explain it.
pub fn Reference.difference(self, other: Reference) -> Difference? {
  if @key == other.key { return none }
  if slips.is_swap(@key, other.key) { return :swapped_digits }
  if @is_main_number_of(other) or other.is_main_number_of(self) { return :written_differently }

  // One digit is all that sets most short numbers apart, so it's no sign of a slip there.
  is_long = min(@key.size, other.key.size) >= 3
  if is_long and slips.is_one_edit(@key, other.key) { :one_character } else { none }
}

const not_digits = ascii_set_where(c => not c.is_digit())

// What's left of its key without the digits.
pub fn Reference.letters(self) -> List<u8> { @key.bytes.filter(byte => not byte.is_digit()) }

pub fn Reference.has_length_and_letters_of(self, other: Reference) -> Bool {
  @key.size == other.key.size and @letters() == other.letters()
}

// A number with this many digits is long enough to warn of, if the list leaves it unexplained.
pub const min_long_digits = 4

pub fn Reference.digit_runs(self) -> List<Str> {
  @key.split_in(not_digits).filter(run => not run.is_empty())
}

// Whether these digits are all of the other's digits, or a run of three or more among them, apart
// from zeros in front. That holds for 4410 in 004410, A4410, 44/10 and 4410/27.
fn Reference.is_main_number_of(self, other: Reference) -> Bool {
  digits = significant_digits(@key)
  digits == significant_digits(other.key)
    or other.key.split_in(not_digits)
      .any(run => run.size >= 3 and significant_digits(run) == digits)
}

fn significant_digits(key: Str) -> List<u8> {
  var digits = List<u8>()
  for byte in key.bytes {
    if byte.is_digit() and (byte != '0' or not digits.is_empty()) { digits.push(byte) }
  }

  digits
}

// Whether it could be a date, such as 2027-01-08, 8.1.27 or 20270108.
pub fn Reference.is_like_date(self) -> Bool {
  match @key.split('-').list() {
    [run] => run.size == 8 and run.is_ascii() and is_date(run[..4], run[4..6], run[6..])
    [a, b, c] => is_date(a, b, c) or is_date(c, b, a) or is_date(c, a, b)
    else => false
  }
}

// What comes before its last hyphen, such as the year in 2027-041.
pub fn Reference.stem(self) -> Text? {
  (before, some(_)) = @typed.cut_last('-') else return none
  before.lower_ascii()
}

// Whether the two could come from one shipper's numbering, as 20261299 and 20270101 could.
pub fn have_one_form(a: Str, b: Str) -> Bool {
  a.first_bytes(2) == b.first_bytes(2)
    and a.count("-") == b.count("-")
    and (a.has('-') or a.size == b.size)
}

fn is_date(year: Str, month: Str, day: Str) -> Bool {
  is_year = if year.size == 2 { is_between(year, 0, 99) } else { is_between(year, 1990, 2099) }
  is_year
    and month.size <= 2
    and is_between(month, 1, 12)
    and day.size <= 2
    and is_between(day, 1, 31)
}

fn is_between(digits: Str, low: Int, high: Int) -> Bool {
  digits.to_int() is some(number) and low <= number <= high
}

// A text cut around its last run of digits, which is the one that counts up in a series.
data Serial { before: Str, digits: Str, after: Str }

fn Serial.new(text: Str) -> Serial {
  var end = text.size
  while end > 0 and not text[end - 1].is_digit() { end -= 1 }
  var start = end
  while start > 0 and text[start - 1].is_digit() { start -= 1 }
  Serial { before: text[..start], digits: text[start..end], after: text[end..] }
}

fn Serial.with_digits(self, digits: Str) -> Text { "{@before}{digits}{@after}" }

// A longer range is taken for a slip, as in "4410 to 44160", and isn't expanded.
pub const max_range_size = 1000

// Two or more numbers in a row.
pub type Range {
  first: Reference,
  start: Int,
  pub readonly size: Int where 2 <= it <= max_range_size,
  // Whether the end gave only its last digits, as in "4410 to 16".
  pub readonly is_shortened: Bool,
  // The one number that it may be instead, as 2027-041 may.
  pub whole: Reference? = none,
}

// Returns none unless `last` comes after `first` in one series. It may leave out the series'
// letters.
pub fn Range.between(first: Reference, last: Reference) -> Range? {
  from = Serial(first.key)
  to = Serial(last.key)
  if not to.before.is_empty() and to.before != from.before { return none }
  if not to.after.is_empty() and to.after != from.after { return none }

  is_shortened = to.digits.size < from.digits.size
  left_out = from.digits[..max(from.digits.size - to.digits.size, 0)]
  start = try from.digits.to_int()
  end = try "{left_out}{to.digits}".to_int()

  // In 27-0041, the zeros show that the second number isn't the end of a range from the first.
  if to.digits.size > from.digits.size and to.digits.starts_with("0") { return none }
  if start < 0 or end <= start or end - start >= max_range_size { return none }
  Range { first, start, size: end - start + 1, is_shortened }
}

pub fn Range.references(self) -> List<Reference> {
  claim result.size == @size

  key = Serial(@first.key)
  typed = Serial(@first.typed)
  List.filled_by(@size, offset => {
    digits = (@start + offset).zero_pad(key.digits.size)
    Reference { key: key.with_digits(digits), typed: typed.with_digits(digits) }
  })
}

pub fn Range.last(self) -> Reference { @references()[@size - 1] }

// Whether the ends look like numbers that one shipper gave out at about the same time, so that
// they need no word to show that they belong together.
pub fn Range.is_close(self) -> Bool {
  not @is_shortened and @size <= 100 and Serial(@first.key).digits.size >= 3
}

pub fn is_close_after(first: Reference, next: Reference) -> Bool {
  Range.between(first, next) is some(range) and range.is_close()
}
