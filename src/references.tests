fn number(key: Str) -> Reference { Reference { key, typed: key.upper_ascii() } }

fn difference(a: Str, b: Str) -> Difference? { number(a).difference(number(b)) }

fn expanded(first: Str, last: Str) -> Text? {
  range = try Range.between(number(first), number(last))
  range.references().map(reference => reference.typed).join(" ")
}

test "a difference that a slip can explain is named" {
  expect difference("4413", "4431") == :swapped_digits
  expect difference("12", "21") == :swapped_digits
  expect difference("4413", each("4414", "443", "44133")) == :one_character
  expect difference("4410", each("004410", "a4410", "4410a", "44-10", "4410-27", "4410r1"))
    == :written_differently
  expect difference("41", "2027-0041") == :written_differently
}

test "unrelated numbers have no such difference" {
  expect difference("4413", each("4413", "9999", "4524", "13")) is none
  expect difference("1", each("2", "4410-1")) is none
  expect difference("2027-041", "2027-052") is none
}

test "a difference is the same from either side" (a: u8, b: u16) {
  expect difference("{a}", "{b}") == difference("{b}", "{a}")
}

test "a range keeps its letters and zeros" {
  expect expanded("4410", "4412") == "4410 4411 4412"
  expect expanded("4409", "11") == "4409 4410 4411"
  expect expanded("a098", each("a100", "100")) == "A098 A099 A100"
  expect expanded("2027-0041", each("2027-0042", "42")) == "2027-0041 2027-0042"
  expect expanded("9x", "10x") == "9X 10X"
}

test "ends that make no range" {
  expect expanded("4410", each("4410", "4146", "44160", "5410", "b4412", "09")) is none
  expect expanded("27", "0041") is none
  expect expanded("1", "99999999999999999999999") is none
}

test "the longest range, at the largest numbers" {
  range = try Range.between(number("9223372036854774808"), number("9223372036854775807"))
  expect range.references().size == 1000
  expect range.references()[999].key == "9223372036854775807"
}

test "dates" {
  expect number(each("2027-01-08", "8-1-27", "01-31-2027", "20270108")).is_like_date()
  expect not number(each("4410", "2027-0041", "44104416", "4410-1-2", "aéééa")).is_like_date()
}
