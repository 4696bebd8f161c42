// Finds dates among the words. Most forms of a date could as well be a reference number, so each
// way of finding one is as strict as its place calls for:
//
// - written_date_end is tried at every word, with nothing to announce a date. So it needs a month's
//   name.
// - starts_full_date cuts a date out of other figures. So it needs a day, a month and all four
//   digits of the year.
// - announced_date_end is only tried after an ETA or the like. So it takes any form, and a time.
// - is_date_between only settles whether the dash after it is a comma, and takes no number away. So
//   it also takes figures that are merely shaped like a date.
// - goes_on_with_date and goes_on_after_month only say that a full stop is inside a date. So they
//   look at just the words beside the stop.
//
// Any other date in figures is read as a number. Whether it's a date after all depends on the
// list's other numbers, so that's left to clauses.stet and labels.stet.
part of pieces

// Finds "8 Jan 2027", "8th of January", "8-10 Jan" or "Jan 8, 2027".
fn Reader.written_date_end(self, at: Int) -> Int? {
  var end = at
  if @is_short_number(at) and @pieces.last() is not some(:kind(_)) {
    end = @day_end(at)
    last_day = if @is_word_in(end, english.range_words) { end + 1 } else { end }
    is_span = last_day > end or @gap_before(end) == "-"
    if is_span and @is_short_number(last_day) { end = @day_end(last_day) }
    if @is_text(end, "of") { end += 1 }
    if not @is_month(end) { return none }
    end += 1
  } else {
    // MAR-0412 may be a reference number, so a space has to follow the month.
    if not @is_word_in(at, english.months) or @gap_before(at + 1) is not some(" " | ". ") {
      return none
    }

    end = if @is_short_number(at + 1) { @day_end(at + 1) } else { at + 1 }
  }

  if @words.get(end) is some(next) and is_year(next) { end + 1 } else { end }
}

// The other date_endings are those of a time, which only an announced date may have.
fn Reader.day_end(self, at: Int) -> Int {
  if @words.get(at + 1)?.text is some("st" | "nd" | "rd" | "th") { at + 2 } else { at + 1 }
}

// Whether a date such as 2027-01-08 starts here.
fn Reader.starts_full_date(self, at: Int) -> Bool {
  @digit_count(at) > 0
    and @digit_count(at + 1) > 0
    and @digit_count(at + 2) > 0
    and @words[at + 1].gap == @words[at + 2].gap
    and max(@digit_count(at), @digit_count(at + 2)) == 4
    and @joined(at, at + 3).is_like_date()
}

// As in "ETA Hong Kong on 14 Feb".
const max_words_before_date = 3

// Finds ETA, ETD, ATA or ATD with its date. `earlier` has the words before it that aren't details.
fn Reader.port_date_end(self, at: Int, earlier: [Token]) -> Int? {
  if not @is_word_in(at, english.port_dates) { return none }

  // "Invoice ATA-14/02" gives the invoice's number.
  is_tied = @digit_count(at + 1) > 0 and @gap_before(at + 1) is some("" | "-" | "/")
  lacks_number = not earlier.is_empty() and earlier.all(word => not word.is_number)
  if is_tied and lacks_number and not @words[at].follows_joiner() { return none }

  for start in at + 1..=at + 1 + max_words_before_date {
    word = try @words.get(start)
    if @announced_date_end(start, earlier) is some(end) { return end }
    is_place = word.typed[0] is 'A'..='Z'
      and not english.port_documents.has(word.text)
      and not english.warnings.has(word.text)
    if not is_place and not english.before_dates.has(word.text) { break }
    if word.follows_joiner() or @starts_kind(start) { break }
  }

  none
}

// Finds a date in any usual form, such as 14/02, 14FEB27, "14-16 Feb" or "Feb 14, 2027 10:30".
fn Reader.announced_date_end(self, start: Int, earlier: [Token]) -> Int? {
  if @joined(start, start + 1).is_like_date() { return start + 1 }
  if not is_date_part(@words[start]) { return none }
  var end = start + 1
  while end < @words.size and @continues_date(start, end, earlier) { end += 1 }
  if not @words[start].is_number { return end }

  // It takes more than one number to make a date.
  has_more =
    end > start + 1 and (not @words[start + 1].is_number or is_date_part(@words[start + 1]))
  if has_more { end } else { none }
}

// Whether the word at `at` belongs to the date that runs from `start` up to it.
fn Reader.continues_date(self, start: Int, at: Int, earlier: [Token]) -> Bool {
  (previous, word) = (@words[at - 1], @words[at])
  if is_year(word) {
    date = @words[start..at]
    if date.any(each => is_year(each)) or @measures(at) { return false }
    return not word.follows_joiner()
      or (word.gap.trim() == "," and has_month(date) and not ends_in_number_like_year(earlier))
  }

  if word.follows_joiner() { return false }
  if not word.is_number {
    return english.months.has(word.text)
      or (word.text == "of" and @is_word_in(at + 1, english.months))
      or (english.date_endings.has(word.text) and (word.gap == "" or previous.gap == ":"))
  }

  if word.text.size > 2 { return false }
  if at == start + 1 { return true }
  if @measures(at) { return false }
  is_time = @gap_before(at + 1) == ":" and @digit_count(at + 1) == 2
  if is_time or word.gap is "" | "/" | "." | "-" | ":" | "'" { return true }

  // What's left is a short year, as in "14 Feb 27", unless it's a count, as in "14 Feb 12
  // invoices".
  is_count = @starts_plural(at + 1)
  is_third = english.months.has(previous.text) or (at == start + 2 and word.gap == previous.gap)
  word.text.size == 2 and is_third and not (is_count and @gap_before(at + 1) == " ")
}

// In "invoices 2010 ETD 14 Jan, 2011 ETD 15 Jan", the first number shows that the second is no
// year.
fn ends_in_number_like_year(words: [Token]) -> Bool {
  last = words.last() else return false
  is_year(last) and last.gap is not "/" | "-" | "." and not has_month(words)
}

fn Reader.measures(self, at: Int) -> Bool {
  @weight_end(at) is not none or @amount_end(at) is not none
}

// Whether the words from `start` up to `end` are a date, in any form.
fn Reader.is_date_between(self, start: Int, end: Int) -> Bool {
  if (@written_date_end(start) else @port_date_end(start, [])) is some(found) {
    if found == end or (found == end + 1 and is_year(@words[end])) { return true }
  }

  if not @words[start].is_number or @reference_end(start) != end { return false }
  is_day = @is_short_number(start) and end > start + 1
  if is_day and (@is_month(start + 1) or @is_word_in(start + 1, english.date_endings)) {
    return true
  }

  // What comes before another of its form starts a range, as in "27-01-05 - 27-01-09".
  (own, next) = (@joined(start, end), @joined(end, @reference_end(end) else end))
  is_alike = own.key.count("-") == next.key.count("-") and (own.key.size - next.key.size).abs() <= 2
  is_dated = is_day and @is_word_in(start - 1, english.date_words)
  (own.is_like_date() or is_dated) and not is_alike
}

// Whether the gap before the word at `at` is the second in "14 - Feb - 27".
fn Reader.repeats_date_mark(self, at: Int) -> Bool {
  last = @words[at - 1]
  is_date_part(last) and last.gap == @words[at].gap and @is_short_number(at - 2)
}

// As in "5. Jan" and "5. 1. 2027".
fn Reader.goes_on_with_date(self, at: Int) -> Bool {
  year = if @is_short_number(at) { at + 1 } else { at }
  @is_month(at)
    or (@words.get(year) is some(word)
      and is_year(word)
      and @is_short_number(year - 2)
      and @words[year - 1].gap.trim() == ".")
}

// As in "5 Jan. 2027" and "Jan. 5", but not "in Jan. 2 invoices".
fn Reader.goes_on_after_month(self, at: Int) -> Bool {
  has_day = @is_short_number(at - 2) or @is_word_in(at - 2, english.date_endings)
  is_count = @count_in_digits(at) is some((count, _)) and (count == 1 or @starts_plural(at + 1))
  is_year(@words[at]) or (not has_day and @is_short_number(at) and not is_count)
}

// "12 may follow" isn't a date. An announced date needn't ask this, since "ETA 12 may" is one.
fn Reader.is_month(self, at: Int) -> Bool {
  is_verb =
    @words.get(at)?.typed == "may" and @gap_before(at + 1) == " " and @digit_count(at + 1) == 0
  @is_word_in(at, english.months) and not is_verb
}

fn has_month(words: [Token]) -> Bool { words.any(word => english.months.has(word.text)) }

fn is_year(word: Token) -> Bool {
  word.is_number and word.text.size == 4 and word.text.starts_with("20")
}

fn is_date_part(word: Token) -> Bool {
  is_day = word.text.size <= 2 and word.text.to_int() is some(1..=31)
  is_day or is_year(word) or english.months.has(word.text)
}
