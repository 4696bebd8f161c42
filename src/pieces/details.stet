// Takes a shipment's dates, weights and prices, such as "ETA 14 Feb" and "4500 kg", out of a text.
// That's done before the rest is read, since each could be taken for part of a number or a range.
part of pieces

// What's known of a text from before its details were taken out.
data TakenOut {
  details: List<List<Token>> = [],
  lead_ins: List<LeadIn> = [],  // one for each word that's left
}

// What was typed between a word and the last one before it that's left.
data LeadIn { opens_bracket: Bool = false, closes_bracket: Bool = false, has_aside: Bool = false }

// Brackets that were typed with nothing in them are an aside, as a detail is, and enclose no word.
fn LeadIn.add_gap(edit self, gap: Str) {
  if last_bracket(gap) is none { return }
  for index, marks in gap.split_text("()") {
    if index > 0 { @has_aside = true }
    if marks.has('(') or marks.has('[') { @opens_bracket = true }
    if marks.has(')') or marks.has(']') { @closes_bracket = true }
  }
}

fn Reader.take_out_details(edit self, known: Vocabulary) -> TakenOut {
  var kept = List<Token>(), taken = TakenOut {}, gap = "", lead_in = LeadIn {}, at = 0
  kept.reserve(@words.size)
  taken.lead_ins.reserve(@words.size)
  while at < @words.size {
    word = @words[at]
    gap.add(word.gap)
    lead_in.add_gap(word.gap)
    if @detail_end(at, kept) is some(end) {
      taken.details.push(copy @words[at..end])
      lead_in.has_aside = true
      gap.add(divider)
      at = end
      continue
    }

    // Punctuation among the details that start a text has nothing to set apart.
    if kept.is_empty() and at > 0 { (gap, lead_in) = ("", LeadIn {}) }
    kept.push(Token { ..word, gap: replace(edit gap, "") })
    taken.lead_ins.push(replace(edit lead_in, LeadIn {}))
    at += 1
  }

  if not taken.details.is_empty() {
    @kinds = kinds_in(kept, known)
    @words = kept
  }

  taken
}

// This takes a detail's place, so that the words on each side can't run together into one number,
// range or kind. It's read like any other punctuation, and a LeadIn says what was really there.
const divider = "()"

// `earlier` has the words before it that were kept.
fn Reader.detail_end(self, at: Int, earlier: [Token]) -> Int? {
  end = try (@weight_end(at) else @price_end(at) else @port_date_end(at, earlier))

  // "Invoice 4410 KG Logistics.pdf" has a number that the list gives.
  if @starts_listed_number(at, end) { none } else { end }
}

// Finds "4500 kg", "1,250.5000 cbm" or "40 x 25 kg".
fn Reader.weight_end(self, at: Int) -> Int? {
  start = if @is_text(at + 1, "x") and @small_number(at) is not none { at + 2 } else { at }
  var end = try @figure_end(start)
  if @gap_before(end) == "." and @digit_count(end) > 0 { end += 1 }
  if not @is_word_in(end, english.weights) { return none }

  // The letters in AB123KG and 123KG45 are part of a number.
  gap = @words[end].gap
  is_inside = gap == "" and (@is_glued(at) or @is_glued(end + 1))
  if is_inside or not gap.trim_chars(spacing).is_empty() { none } else { end + 1 }
}

// Finds "EUR 1,200" or "850.00 USD". Its punctuation tells the first from the form EUR 1, and its
// cents tell the second from a document's number.
fn Reader.price_end(self, at: Int) -> Int? {
  if @is_word_in(at, english.currencies) and @gap_before(at + 1) is some("" | " ") {
    end = try @figure_end(at + 1)
    return if end > at + 2 { end } else { none }
  }

  end = try @figure_end(at)
  if not @is_word_in(end, english.currencies) or @gap_before(end) is not some("" | " ") {
    return none
  }

  // "4410,11" may be two numbers, and the currency in "10.11 USD 500" goes with the 500.
  has_cents = end > at + 1
    and @digit_count(end - 1) == 2
    and (@gap_before(end - 1) == "." or @digit_count(at) <= 3)
  is_for_next = @digit_count(end + 1) > 0 and @gap_before(end + 1) is some("" | " ")
  if has_cents and not is_for_next { end + 1 } else { none }
}

fn Reader.is_glued(self, at: Int) -> Bool { at > 0 and @gap_before(at) == "" }
