// These tests give the program text that makes no sense, as its list and as the names of its files.
import random
import ./cover_list
import ./labels { LabelReader }
import ./testing/folders { findings_for }
import ./vocabulary { Vocabulary }

const fragments: List<Text> = [
  "inv", "invoices", "PL", "B/L", "EUR1", "4410", "4412", "11", "2", "1", "0", "007", "2027", "08",
  "99999999999999999999", "to", "and", "for", "of", "not", "except", "between", "no", "x", "v", "A",
  "two", "twenty", "Jan", "USD", "pages", "scan", "dated", "Acme", "é", "٤", "regards",
]

const separators: List<Text> = [
  "", " ", " ", " ", "-", "_", "/", ".", ", ", "+", " (", ")", ":", "\n", "..",
]

type Jumble = List<(u8, u8)> where it.size <= 12

fn jumbled(jumble: Jumble) -> Text {
  jumble
    .map(((word, gap)) => {
      fragments[Int(word) % fragments.size] + separators[Int(gap) % separators.size]
    })
    .join("")
}

// Returns the runs of digits in a text, without relying on how the program reads it.
fn digits_in(text: Str) -> Text {
  Text(text.replace("٤", "4").bytes.filter(byte => byte.is_digit()).utf8_lossy())
}

test "any jumble can be checked, and a lone number is only confirmed by its own digits" (
  line: Jumble,
  name: Jumble,
  number: u16,
) {
  jumble = jumbled(name).replace("/", "_/_")
  _ = findings_for(jumbled(line), ["a{jumble}.pdf"])

  // A jumble seldom has a generated number, so those that jumbles are made of are tried too.
  for path in ["a{jumble}.pdf", "inv {jumble}.pdf"] {
    is_single = LabelReader(Vocabulary.built_in(), []).label(path).offers.size == 1
    for wanted in [Int(number), 4410, 4412, 11] {
      outcome = findings_for("invoice {wanted}", [path]).outcomes[0]
      if outcome.status() is :confirmed and is_single {
        expect digits_in(path).contains("{wanted}")
      }
    }
  }
}

test "many jumbles in a row" (seed: u8) {
  var rng = random.new(Int(seed))
  known = Vocabulary.built_in()
  for _ in 0..20 {
    text = jumbled(List.filled_by(rng.below(12), _ => (u8(rng.below(256)), u8(rng.below(256)))))
    list = cover_list.parse(text, known)
    label = LabelReader(known, list.expected).label(text)

    // Nothing is dropped without a word.
    expect text.is_empty() or not list.expected.is_empty() or not list.remarks.is_empty()
    expect not label.offers.is_empty()
  }
}
