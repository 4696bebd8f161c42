// Finds the words that ask for one document with each of several others, as "each with" and "per"
// do.
part of pieces

fn Reader.each_at(self, at: Int) -> Piece? {
  is_each = match @words[at].text {
    "per" => not @is_text(at - 1, "as") and not @is_word_in(at + 1, english.ways_to_send)
    "with" | "incl" | "including" =>
      @is_word_in(at - 1, english.each_words) and not @words[at].follows_joiner()
    // "With one packing list each", but not "B/L 3 originals each".
    "each" => @pieces.last() is some(:kind(_))
      and not @is_word_in(at - 1, english.units)
      and not @is_word_in(at - 1, english.fillers)
      and (@gap_before(at + 1) else ",").has(',')
    // As in "for each" and "to every".
    else => @is_word_in(at, english.relations) and @is_word_in(at + 1, english.each_words)
  }

  if @starts_kind(at) {
    return if @follows_unread_each(at) { :unclear_each } else { none }
  }

  if not is_each { return none }
  last_kind = @kinds[..at].find_last_where(kind => kind is not none) else 0
  is_cargo = @words[last_kind..at].any(word => english.cargo.has(word.text))
  if is_cargo and @is_word_in(at, english.joiners) { :unclear_each } else { :each }
}

// Whether it's the kind in "each has a packing list" or "with every invoice". The "each" in "3
// originals each" is about something else.
fn Reader.follows_unread_each(self, at: Int) -> Bool {
  for before in reverse 0..at {
    if @words[before + 1].follows_joiner() or @is_text(before, "and") { break }
    if not @is_word_in(before, english.each_words) { continue }
    is_read = @is_word_in(before - 1, english.relations) or @is_word_in(before + 1, english.joiners)
    return not is_read and not @is_word_in(before - 1, english.units)
  }

  false
}

// Whether it's a word in "each with its own packing list", which doesn't describe the packing list.
fn Reader.refers_to_each(self, at: Int) -> Bool {
  @pieces[..] is [.., :each, :joiner] and @words[at].text is "its" | "their" | "own"
}

// Whether a kind that starts here is only referred to, as in "PL per invoice" and "4410, as per
// PO".
fn Reader.is_cited_by_per(self, at: Int) -> Bool {
  is_as_per = @is_text(at - 2, "as") and @is_text(at - 1, "per")
  match @pieces[..] {
    [.., :kind(_) | :word(_) | :number(_) | :range(_) | :maybe_range(_, _), :each, :relation(_)] =>
      not @follows_copy_of(at)
    [.., :number(_) | :range(_) | :maybe_range(_, _), :comma, :relation(_)] => is_as_per
    [.., :each, :relation(_), :mention(_), :relation(_)] => is_as_per
    else => false
  }
}
