// Reads the counts on a line of the list, which has more ways to give one than a name does.
part of pieces

// Reads "two", "2x", "x2", "(2)" or the 2 in "2 packing lists", and returns where it ends.
fn Reader.read_count_on_line(edit self, at: Int) -> Int? {
  (count, end) = try (@count_in_words(at) else @count_in_digits(at))
  is_late = @is_times_sign(at) or @is_bracketed(at)
  @add_count(if is_late { :late_count(count) } else { :count(count) }, end)
}

fn Reader.count_in_digits(self, at: Int) -> (Int, Int)? {
  if @count_with_times_sign(at) is some(found) { return found }
  count = try @small_number(at)
  is_count = (@is_bracketed(at) and @follows_plural()) or @counts_what_follows(at)
  if is_count { (count, at + 1) } else { none }
}

// Tells "2 signed packing lists" from "invoice 12 packing list 13" and "441 invoice".
fn Reader.counts_what_follows(self, at: Int) -> Bool {
  // A line that counts one kind, as "2 invoices 3 packing lists" does, goes on that way.
  is_counting = @digit_count(at) == 1 and @pieces[..] is [.., :count(_), :kind(_)]
  if @awaits_number() and not is_counting { return false }

  counted = @counted_by(at) else return false
  match counted {
    :kind(meaning) => meaning.is_plural or @is_short_number(at)
    // It may count a kind that nobody has told the program about.
    :other_words => @is_short_number(at) and @pieces.last() is none | some(:joiner | :comma)
  }
}
