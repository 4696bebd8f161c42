fn meaning_of(text: Str, desk: Str = "") -> Text {
  var vocabulary = Vocabulary.built_in()
  vocabulary.learn(desk)
  words = tokens.split(text)
  phrase = vocabulary.phrase_at_start(words) else return "unknown"
  rest = words[phrase.token_count..].map(word => " +{word.text}").join("")
  "{phrase.meaning.kind}{if phrase.meaning.is_plural { " (plural)" } else { "" }}{rest}"
}

test "a kind is known however it's spaced or abbreviated" {
  expect meaning_of(each("Packing List", "packing_list", "PACKINGLIST", "P/L")) == "packing list"
  expect meaning_of(each("bills of lading", "B/Ls", "BL's")) == "bill of lading (plural)"
  expect meaning_of("insurance policies") == "insurance certificate (plural)"
  expect meaning_of("EUR.1 55") == "movement certificate +55"
}

test "the longest phrase wins, and takes no neighbor with it" {
  expect meaning_of(each("proforma invoice", "pro-forma invioce")) == "proforma invoice"
  expect meaning_of("invoice 7") == "invoice +7"
  expect meaning_of("packing list A") == "packing list +a"
  expect meaning_of("proforma, invoice") == "proforma invoice +invoice"
}

test "a long word may be misspelled" {
  expect meaning_of(each("invioce", "invoce")) == "invoice"
  expect meaning_of("pakcing lists") == "packing list (plural)"
  expect meaning_of(each("ivn", "voice", "photos", "landing", "emport licence", "")) == "unknown"
}

test "a desk adds kinds and abbreviations, and may replace one" {
  desk = "# ours\nrg, Rechnung = commercial invoice\n\nci = Cargo Inspection  # not an invoice\n"
  expect meaning_of(each("RG", "rechnung", "inv"), desk) == "invoice"
  expect meaning_of(each("CI", "cargo inspection"), desk) == "cargo inspection"
  expect meaning_of("CIs", desk) == "cargo inspection (plural)"
}

test "a mistake in the desk's file names its line" {
  expect meaning_of(
    "",
    each("rg", "= invoice", "rg =", "12 = invoice", "a = b = c", "a = b, c"),
  ) fails BadEntry { line: 1, problem: :malformed }
  expect meaning_of("", "x1 = invoice\nX-1 = po") fails BadEntry { line: 2, problem: :repeated }
  expect meaning_of("", "packing list = pk") fails BadEntry { line: 1, problem: :full_name }
}

test "related kinds" {
  expect are_related("bill of lading", "house bill of lading")
  expect not are_related("master bill of lading", "house bill of lading")
  expect not are_related("invoice", "invoice")
}
