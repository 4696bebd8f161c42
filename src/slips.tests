type Digit = u8 where it <= 2
type Digits = List<Digit> where it.size <= 5

fn model_is_swap(a: [u8], b: [u8]) -> Bool {
  for j in 0..a.size {
    for i in 0..j {
      var swapped = copy a
      swapped.swap(i, j)
      if a != b and swapped == b { return true }
    }
  }

  false
}

fn without(text: [u8], at: Int) -> List<u8> { concat([text[..at], text[at + 1..]]) }

fn model_is_one_edit(a: [u8], b: [u8]) -> Bool {
  for i in 0..a.size {
    if without(a, i) == b { return true }
    if a.size == b.size and a != b and without(a, i) == without(b, i) { return true }
  }

  for i in 0..b.size {
    if without(b, i) == a { return true }
  }

  false
}

test "slips are those that trying every swap and edit finds" (first: Digits, second: Digits) {
  a = first.map(digit => u8(digit))
  b = second.map(digit => u8(digit))
  expect is_swap(a, b) == model_is_swap(a, b)
  expect is_one_edit(a, b) == model_is_one_edit(a, b)
}

test "any two digits may be swapped" {
  expect is_swap("4413", each("4431", "4143", "3414", "1443"))
  expect not is_swap("4413", each("4413", "3144", "4414", "441", ""))
}

test "only a long word can be misspelled" {
  expect is_misspelling(each("invioce", "invoce", "invoicee", "inboice"), "invoice")
  expect not is_misspelling("voice", "invoice")
  expect not is_misspelling("mbl", "hbl")
}
