// Cuts a line or a file's name into runs of letters and runs of digits.
import text_search
import unicode

pub data Token {
  text: Text,   // in lower case, without accents
  typed: Text,  // as it was written, but with ASCII digits
  gap: Text,    // the spaces and punctuation before it
  is_number: Bool,
}

// Whether the punctuation before it says "and also".
pub fn Token.follows_joiner(self) -> Bool { @gap.bytes.any(byte => byte is ',' | ';' | '+' | '&') }

type Class = digit | upper | lower | other

fn class_of(c: Char) -> Class {
  if c.is_digit() { return :digit }
  if not unicode.is_letter(c) { return :other }
  if unicode.is_upper(c) { :upper } else { :lower }
}

// A capital after a small letter starts a word, as in AcmeInvoice.
table continues_token(previous: Class, next: Class) -> Bool {
  :digit | :digit           => true
  :upper | :upper or :lower => true
  :lower | :lower           => true
  _      | _                => false
}

// Undoes what word processors and other keyboards do to dashes, digits and the times sign.
fn plain_char(c: Char) -> Char {
  if unicode.digit_value(c) is some(digit) { return Char(u8(digit) + '0') }
  match c {
    '\u{2010}'..='\u{2015}' | '\u{2212}' => '-'
    '×' => 'x'
    '\t' => ' '
    else => c
  }
}

pub fn split(text: Str) -> List<Token> {
  var tokens = List<Token>(), gap = "", previous = Class.other
  normal = unicode.nfkc(text)
  for typed in normal.chars {
    if unicode.is_default_ignorable(typed) { continue }
    c = plain_char(typed)
    class = class_of(c)
    if class is :other {
      gap.push_char(c)
    } else {
      if not continues_token(previous, class) {
        tokens.push(Token { text: "", typed: "", gap, is_number: class is :digit })
        gap = ""
      }

      tokens[tokens.size - 1].typed.push_char(c)
    }

    previous = class
  }

  for edit token in tokens { token.text = text_search.fold(token.typed) }
  tokens
}
