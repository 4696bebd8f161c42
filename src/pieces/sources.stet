// Where the steps that a line and a name share have to tell them apart. No other file looks at a
// Reader's source.
part of pieces

type Source =
  | list(run: Kind?)  // a line, which may go on with a kind's numbers from the line above
  | name(listed: read Set<Text>)  // a name, and the keys of the list's numbers

// Returns the kind whose numbers the text goes on with, from the line above.
fn Reader.continued_kind(self) -> Kind? {
  if @source is :list(run) { run } else { none }
}

// Whether the list has a number that starts at `start`, and goes no further than `end`.
fn Reader.starts_listed_number(self, start: Int, end: Int) -> Bool {
  @source is :name(listed) and any last in start..end { listed.has(@joined(start, last + 1).key) }
}

// A listed number is looked for across at most this many spaces and underscores.
const max_listed_parts = 4

// Returns the end of the longest listed number that starts here in a name, as 2027_0041 may.
fn Reader.listed_number_end(self, start: Int) -> Int? {
  :name(listed) = @source else return none
  var end: Int? = none, next = start
  for _ in 0..max_listed_parts {
    if next >= @words.size or @starts_kind(next) { break }
    if next > start and @words[next].follows_joiner() { break }
    next = @reference_end(next) else next + 1
    if listed.has(@joined(start, next).key) { end = next }
  }

  end
}

// A name has hyphens in place of spaces, so a date in it stands apart from the digits around it, as
// in 2027-01-08-invoice-4410-2027-01-09.
fn Reader.starts_separate_date(self, at: Int) -> Bool {
  @source is :name(_) and @starts_full_date(at)
}

// For the same reason, a hyphen in a name ties only a code to a number, and not any other word.
fn Reader.can_be_in_number(self, word: Token) -> Bool {
  if word.text.size == 1 { return word.text != "x" }
  word_piece(word) is some(:word(_)) and (@source is :list(_) or is_code(word))
}

// On the list even a space ties a code to its number, as in MAEU 123. In a name, the same letters
// may be the shipper's, so it takes a listed number.
fn Reader.is_tied_by_space(self, word: Token) -> Bool { @source is :list(_) and is_code(word) }

// Whether it looks like the letters in ABC-4410 or 4410 B.
fn is_code(word: Token) -> Bool {
  word.typed.size <= 4 and word.typed.bytes.all(byte => byte is 'A'..='Z')
}

// Only the list has sentences, so the a in "inv 4410 a.pdf" is the end of the number.
fn Reader.is_article(self, word: Token) -> Bool { @source is :list(_) and word.typed == "a" }

// Whether it's the word in "12 boxes". In a name any plural will do, but on the list that may be a
// kind of document that the desk doesn't know.
fn Reader.names_things(self, at: Int) -> Bool {
  word = @words.get(at) else return false
  is_plural = word.text.size > 3 and word.text.ends_with("s") and word_piece(word) is some(:word(_))
  english.packages.has(word.text) or (@source is :name(_) and is_plural and not @starts_kind(at))
}
