fn shown(text: Str) -> Text {
  split(text).map(token => "{token.gap}[{token.text}]").join("")
}

test "letters and digits are separate tokens, and punctuation is kept between them" {
  expect shown("INV4410-4416, B/L") == "[inv][4410]-[4416], [b]/[l]"
  expect shown("AcmeInvoice_07") == "[acme][invoice]_[07]"
  expect shown(each("", " - ")) == ""
}

test "accents, dashes and digits are read the same however they were typed" {
  expect shown(each("Prêt", "Pre\u{302}t", "PRET")) == "[pret]"
  expect shown(each("44–46", "４４-４６", "٤٤-٤٦", "4\u{200b}4-46")) == "[44]-[46]"
  expect shown("2× №5") == "[2][x] [no][5]"
}

test "any text can be split" (text: Text) {
  expect split(text).all(token => not token.typed.is_empty())
}
