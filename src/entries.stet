// Sorts the lines of a list, which may be pasted from a letter, into entries and other text.
import unicode
import ./english
import ./numbering
import ./pieces { Piece }
import ./tokens { Token }
import ./vocabulary { Kind, Vocabulary }

// A line or a sentence, with any lines of bare numbers that follow it.
pub data Entry { line: Int, text: Text, pieces: List<Piece>, is_about_documents: Bool }

pub fn split(text: Str, known: Vocabulary) -> List<Entry> {
  var entries = List<Entry>(), has_signed_off = false
  for (number, line) in unwrapped_lines(text, known) {
    words = tokens.split(line)
    if words.is_empty() { continue }
    row = pieces_of(line, known)
    names_kind = has_kind(row)

    if not has_signed_off
        and edit entries.last_where(entry => not is_only_figures(entry)) is some(above)
        and continuation(above, line, row, known) is some(numbers) {
      above.pieces.push(:comma)
      above.pieces.extend(numbers)
      above.is_about_documents = true
      continue
    }

    // Thanks that come before the first document open the letter.
    is_courtesy = words.all(word => english.sign_offs.has(word.text))
    is_sign_off = is_courtesy and entries.any(entry => entry.is_about_documents)
    has_signed_off = (has_signed_off or is_sign_off) and not names_kind
    is_prose = has_signed_off or is_courtesy or is_opening(line) or is_heading(line)
    is_about_documents = names_kind or not is_prose
    entries.push(Entry { line: number, text: line.trim(), pieces: row, is_about_documents })
  }

  entries
}

// Returns a line's pieces if it goes on with the numbers `above` it. `row` is how it reads alone.
fn continuation(above: Entry, line: Str, row: [Piece], known: Vocabulary) -> List<Piece>? {
  if not can_be_continued(above) { return none }
  if not has_kind(row) {
    return if starts_with_number(row) { copy row } else { none }
  }

  // The kind may only be the start of its numbers, as in INV-4410.
  run = try open_run(above.pieces)
  if not is_named(run, row) { return none }
  numbers = pieces_of(line, known, run)
  goes_on = if numbers.first() is some(:prefix(_)) {
    not has_kind(numbers) or is_heading(above.text)
  } else {
    not has_kind(numbers) and starts_with_number(numbers)
  }

  if goes_on { numbers } else { none }
}

// Returns the kind whose run reaches the end of a row. An exception or a "per" ends one.
fn open_run(row: [Piece]) -> Kind? {
  end = if row.last() is some(:exception(_)) { row.size - 1 } else { row.size }
  match try row[..end].last_where(
    piece => piece is :kind(_) | :resumed(_) | :exception(_) | :each
  ) {
    :kind(meaning) => meaning.kind
    :resumed(kind) => kind
    else => none
  }
}

fn is_named(kind: Kind, row: [Piece]) -> Bool {
  row.any(piece => piece is :kind(meaning) | :mention(meaning) and meaning.kind == kind)
}

fn pieces_of(line: Str, known: Vocabulary, run: Kind? = none) -> List<Piece> {
  if numbering.after_loose(line) is some(rest) {
    row = pieces.read_line(rest, known, run)
    if has_kind(row) or row.first() is some(:prefix(_)) { return row }
  }

  pieces.read_line(numbering.without_plain(line), known, run)
}

fn has_kind(row: [Piece]) -> Bool { row.any(piece => piece is :kind(_) | :mention(_)) }

// Returns the lines with their numbers, and mends a range that a line break has cut in two.
fn unwrapped_lines(text: Str, known: Vocabulary) -> List<(Int, Text)> {
  var lines = List<(Int, Text)>()
  for index, typed in text.lines() {
    if typed.is_blank() { continue }
    for line in as_lines(typed, known) {
      if edit lines.last() is some(above) and cuts_range(above.1, line, known) {
        above.1.add(" {line}")
      } else {
        lines.push((index + 1, line))
      }
    }
  }

  lines
}

// A sentence that names a known kind is read as if it began a new line.
fn as_lines(typed: Str, known: Vocabulary) -> List<Text> {
  var lines = List<Text>()
  for sentence in pieces.sentences(typed, known) {
    if edit lines.last() is some(above) and not has_kind(pieces_of(sentence, known)) {
      above.add(sentence)
    } else {
      lines.push(if lines.is_empty() { sentence } else { unicode.trim(sentence) })
    }
  }

  lines
}

fn cuts_range(above: Str, below: Str, known: Vocabulary) -> Bool {
  if numbering.without_plain(below) != below { return false }
  (before, after) = (tokens.split(above), tokens.split(below))
  start = (before.find_last_where(word => word.is_number) else return false) + 1
  end = after.find_where(word => word.is_number) else return false

  // The INV of INV-4412 is no part of the link, if the line above names that kind.
  lead = match pieces.prefix_before(after, end, known) {
    some((prefix, kind)) if is_named(kind, pieces_of(above, known)) => after[..prefix]
    else => after[..end]
  }

  link = before[start..] + lead.filter(word => not english.number_signs.has(word.text))
  if link.is_empty() {
    is_dashed = above.trim().ends_with("-") and not below.trim().starts_with("-")
    return is_dashed and after[end].text.size >= 3
  }

  // A line that starts with "To" or "to 12" is more likely an address.
  is_address = start == before.size and (link[0].typed == "To" or after[end].text.size < 3)
  english.is_range_link(before[start..]) or (english.is_range_link(link) and not is_address)
}

fn is_opening(line: Str) -> Bool {
  lower = line.trim().lower_ascii()
  english.openings.any(opening => lower.starts_with(opening))
}

fn is_heading(line: Str) -> Bool { line.trim().ends_with(":") }

// A line such as "ETA 14 Feb" or "4500 kg" doesn't end the numbers of the line above it.
fn is_only_figures(entry: Entry) -> Bool {
  entry.is_about_documents
    and entry.pieces.all(piece => piece is :comma | :full_stop | :figure(_))
    and entry.text.bytes.any(byte => byte.is_digit())
}

fn can_be_continued(entry: Entry) -> Bool { entry.is_about_documents or is_heading(entry.text) }

fn starts_with_number(row: [Piece]) -> Bool {
  row.first() is some(first) and pieces.is_number(first)
}
