// Finds the number or letter that puts a line of the list in order, as in "2. Packing list". It
// would otherwise count or describe a document. The three ways differ in what a mistake would cost:
//
// - without_plain always takes a label off, so it only knows marks that no document's number has.
// - after_loose knows more marks, so its caller only takes the label off if a kind follows. It
//   knows no letters, since those may start a number, as in A-4410.
// - is_label takes nothing off, and only keeps a full stop from ending a sentence. So it can afford
//   Roman numerals too.
import ./tokens { Token }

const max_digits = 2
const bullets = ascii_set(" \t-*>(")

// Removes the "1.", "2 -" or "c)" in front of a line.
pub fn without_plain(line: Str) -> Str {
  rest = line.trim_start_chars(bullets)
  end = rest.bytes.find_where(byte => not byte.is_digit() and not byte.is_letter()) else return line
  (label, after) = (rest[..end], rest[end..])
  is_short = label.size == 1 or (label.size <= max_digits and label.to_int() is not none)
  is_marked = after.starts_with(")") or after.starts_with(". ") or after.starts_with(".\t")
  if is_short and after.starts_with(" - ") { return after }
  if is_short and is_marked { after[1..] } else { line }
}

// Returns what follows the "2." in "2.packing list", or a "2:" or "[2]". That's only the line's
// number if a kind follows, as it doesn't in "10: Acme".
pub fn after_loose(line: Str) -> Str? {
  words = tokens.split(line)
  [label, next, ..] = words[..] else return none
  is_marked = next.gap.trim() is "." | ":" | "-" | "]" | ")" | ".)" or next.gap == "/ "
  if not label.is_number or label.text.size > max_digits or not is_marked { return none }

  // 11.2 and 27-INV-0041 are whole numbers.
  if next.is_number and not next.gap.ends_with(" ") { return none }
  if next.gap == "-" and words.get(2)?.gap == "-" { return none }
  line.cut_text(label.typed).1
}

// Whether a sentence's first word may be its label, as in "2. Invoice", "b. Invoice" and "iv.
// Invoice".
pub fn is_label(word: Token) -> Bool {
  word.text.size <= (if word.is_number { max_digits } else { 1 })
    or word.text.bytes.all(byte => byte is 'i' | 'v' | 'x')
}
