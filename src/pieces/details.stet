// Takes a shipment's dates, weights and prices, such as "ETA 14 Feb" and "4500 kg", out of a text.
// That's done before the rest is read, since each could be taken for part of a number or a range.
part of pieces

// What's known of a text from before its details were taken out.
data TakenOut {
  details: List<List<Token>> = [],
  lead_ins: List<LeadIn> = [],  // one for each word that's left
}

// What was typed between a word and the last one before it that's left.
data LeadIn { opens_bracket: Bool = false, closes_bracket: Bool = false, has_aside: Bool = false }

// Brackets that were typed with nothing in them are an aside, as a detail is, and enclose no word.
fn LeadIn.add_gap(edit self, gap: Str) {
  for index, marks in gap.split_text("()") {
    if index > 0 { @has_aside = true }
    if marks.has('(') or marks.has('[') { @opens_bracket = true }
    if marks.has(')') or marks.has(']') { @closes_bracket = true }
  }
}

fn Reader.take_out_details(edit self, known: Vocabulary) -> TakenOut {
  var kept = List<Token>(), taken = TakenOut {}, gap = "", lead_in = LeadIn {}, at = 0
  while at < @words.size {
    word = @words[at]
    gap.add(word.gap)
    lead_in.add_gap(word.gap)
    if @detail_end(at, kept) is some(end) {
      taken.details.push(copy @words[at..end])
      lead_in.has_aside = true
      gap.add(divider)
      at = end
      continue
    }

    // Punctuation among the details that start a text has nothing to set apart.
    if kept.is_empty() and at > 0 { (gap, lead_in) = ("", LeadIn {}) }
    kept.push(Token { ..word, gap: replace(edit gap, "") })
    taken.lead_ins.push(replace(edit lead_in, LeadIn {}))
    at += 1
  }

  if not taken.details.is_empty() {
    @kinds = kinds_in(kept, known)
    @words = kept
  }

  taken
}

// This takes a detail's place, so that the words on each side can't run together into one number,
// range or kind. It's read like any other punctuation, and a LeadIn says what was really there.
const divider = "()"

// `earlier` has the words before it that were kept.
fn Reader.detail_end(self, at: Int, earlier: [Token]) -> Int? {
  end = try (@weight_end(at) else @price_end(at) else @port_date_end(at, earlier))

  // "Invoice 4410 KG Logistics.pdf" has a number that the list gives.
  if @starts_listed_number(at, end) { none } else { end }
}

// Finds "4500 kg", "1,250.5000 cbm" or "40 x 25 kg".
fn Reader.weight_end(self, at: Int) -> Int? {
  start = if @is_text(at + 1, "x") and @small_number(at) is not none { at + 2 } else { at }
  var end = try @figure_end(start)
  if @gap_before(end) == "." and @digit_count(end) > 0 { end += 1 }
  if not @is_word_in(end, english.weights) { return none }

  // The letters in AB123KG and 123KG45 are part of a number.
  gap = @words[end].gap
  is_inside = gap == "" and (@is_glued(at) or @is_glued(end + 1))
  if is_inside or not gap.trim_chars(spacing).is_empty() { none } else { end + 1 }
}

// Finds "EUR 1,200" or "850.00 USD". Its punctuation tells the first from the form EUR 1, and its
// cents tell the second from a document's number.
fn Reader.price_end(self, at: Int) -> Int? {
  if @is_word_in(at, english.currencies) and @gap_before(at + 1) is some("" | " ") {
    end = try @figure_end(at + 1)
    return if end > at + 2 { end } else { none }
  }

  end = try @figure_end(at)
  if not @is_word_in(end, english.currencies) or @gap_before(end) is not some("" | " ") {
    return none
  }

  // "4410,11" may be two numbers, and the currency in "10.11 USD 500" goes with the 500.
  has_cents = end > at + 1
    and @digit_count(end - 1) == 2
    and (@gap_before(end - 1) == "." or @digit_count(at) <= 3)
  is_for_next = @digit_count(end + 1) > 0 and @gap_before(end + 1) is some("" | " ")
  if has_cents and not is_for_next { end + 1 } else { none }
}

fn Reader.is_glued(self, at: Int) -> Bool { at > 0 and @gap_before(at) == "" }

// As in "ETA Hong Kong on 14 Feb".
const max_words_before_date = 3

fn Reader.port_date_end(self, at: Int, earlier: [Token]) -> Int? {
  if not @is_word_in(at, english.port_dates) { return none }

  // "Invoice ATA-14/02" gives the invoice's number.
  is_tied = @digit_count(at + 1) > 0 and @gap_before(at + 1) is some("" | "-" | "/")
  lacks_number = not earlier.is_empty() and earlier.all(word => not word.is_number)
  if is_tied and lacks_number and not @words[at].follows_joiner() { return none }

  for start in at + 1..=at + 1 + max_words_before_date {
    word = try @words.get(start)
    if @date_end(start, earlier) is some(end) { return end }
    is_place = word.typed[0] is 'A'..='Z'
      and not english.port_documents.has(word.text)
      and not english.warnings.has(word.text)
    if not is_place and not english.before_dates.has(word.text) { break }
    if word.follows_joiner() or @starts_kind(start) { break }
  }

  none
}

// Finds a date in any usual form, such as 14/02, 14FEB27, "14-16 Feb" or "Feb 14, 2027 10:30".
fn Reader.date_end(self, start: Int, earlier: [Token]) -> Int? {
  if @joined(start, start + 1).is_like_date() { return start + 1 }
  if not is_date_part(@words[start]) { return none }
  var end = start + 1
  while end < @words.size and @continues_date(start, end, earlier) { end += 1 }
  if not @words[start].is_number { return end }

  // It takes more than one number to make a date.
  has_more =
    end > start + 1 and (not @words[start + 1].is_number or is_date_part(@words[start + 1]))
  if has_more { end } else { none }
}

fn is_date_part(word: Token) -> Bool {
  is_day = word.text.size <= 2 and word.text.to_int() is some(1..=31)
  is_day or is_year(word) or english.months.has(word.text)
}

fn is_year(word: Token) -> Bool {
  word.is_number and word.text.size == 4 and word.text.starts_with("20")
}

fn has_month(words: [Token]) -> Bool { words.any(word => english.months.has(word.text)) }

// In "invoices 2010 ETD 14 Jan, 2011 ETD 15 Jan", the first number shows that the second is no
// year.
fn ends_in_number_like_year(words: [Token]) -> Bool {
  last = words.last() else return false
  is_year(last) and last.gap is not "/" | "-" | "." and not has_month(words)
}

// Whether the word at `at` belongs to the date that runs from `start` up to it.
fn Reader.continues_date(self, start: Int, at: Int, earlier: [Token]) -> Bool {
  (previous, word) = (@words[at - 1], @words[at])
  if is_year(word) {
    date = @words[start..at]
    if date.any(each => is_year(each)) or @measures(at) { return false }
    return not word.follows_joiner()
      or (word.gap.trim() == "," and has_month(date) and not ends_in_number_like_year(earlier))
  }

  if word.follows_joiner() { return false }
  if not word.is_number {
    return english.months.has(word.text)
      or (word.text == "of" and @is_word_in(at + 1, english.months))
      or (english.date_endings.has(word.text) and (word.gap == "" or previous.gap == ":"))
  }

  if word.text.size > 2 { return false }
  if at == start + 1 { return true }
  if @measures(at) { return false }
  is_time = @gap_before(at + 1) == ":" and @digit_count(at + 1) == 2
  if is_time or word.gap is "" | "/" | "." | "-" | ":" | "'" { return true }

  // What's left is a short year, as in "14 Feb 27", unless it's a count, as in "14 Feb 12
  // invoices".
  is_count = @starts_plural(at + 1)
  is_third = english.months.has(previous.text) or (at == start + 2 and word.gap == previous.gap)
  word.text.size == 2 and is_third and not (is_count and @gap_before(at + 1) == " ")
}

fn Reader.measures(self, at: Int) -> Bool {
  @weight_end(at) is not none or @amount_end(at) is not none
}
