import ./english
import ./labels { LabelReader }
import ./vocabulary { Vocabulary }

fn fit_of(line: Str, path: Str) -> Fit? {
  known = Vocabulary.built_in()
  item = cover_list.parse(line, known).expected[0]
  label = LabelReader(known, [item]).label(path)
  best(item, label.offers[0], label)
}

fn doubts_of(line: Str, path: Str) -> List<Doubt>? { fit_of(line, path)?.doubts }

fn score_of(line: Str, path: Str) -> Int { (fit_of(line, path) else panic("no match")).score() }

test "the same kind and number confirm a match" {
  path = each("INV_4410.pdf", "invioce 4410.pdf", "Invoices/4410.pdf", "4410/ci.pdf")
  expect doubts_of(each("invoice 4410", "Acme inv. 4410", "4410"), path) == []
  expect doubts_of("inv 2027/0041", "inv_2027_0041.pdf") == []
  expect doubts_of("packing list", each("PL.pdf", "PL 77.pdf", "Packing/scan 2.pdf")) == []
}

test "a differing number is doubtful, or no match at all" {
  expect doubts_of("invoice 4413", "inv 4431.pdf") == [:number_differs("4431", :swapped_digits)]
  expect doubts_of("invoice 4413", "inv 04413.pdf")
    == [:number_differs("04413", :written_differently)]
  expect doubts_of("invoice ABC-4413", "inv XYZ-4413.pdf")
    == [:number_differs("XYZ-4413", :written_differently)]
  expect doubts_of("invoice 4413", "4413/inv 4414.pdf") == [:number_differs("4414", :one_character)]
  expect doubts_of("invoice 4413", "inv 9000.pdf") is none
}

test "a name that leaves something out is doubtful" {
  expect doubts_of("invoice 4410", each("invoice.pdf", "job 8841/invoice.pdf")) == [:no_number]
  expect doubts_of("invoice 4410", "4410.pdf") == [:no_kind]
  expect doubts_of("invoice 4410", each("4411.pdf", "441/photo.jpg")) is none
  expect doubts_of("packing list for Hamburg", "PL.pdf") == [:word_missing("hamburg")]
  expect doubts_of(each("invoice 4410", "invoice", "two"), "scan.pdf") is none
}

test "another kind is no match, unless it's related" {
  expect doubts_of("invoice 4410", "PL 4410.pdf") is none
  expect doubts_of("B/L 77", "HBL 77.pdf") == [:other_kind("house bill of lading")]
}

test "a draft or a single page is doubtful" {
  expect doubts_of("B/L 77", each("BL 77 draft.pdf", "Draft/BL 77.pdf")) == [:warning_word("draft")]
  expect doubts_of("draft B/L 77", "BL 77 draft.pdf") == []
  expect doubts_of("packing list", "PL page 2.jpg") == [:warning_word("page")]
}

test "an unknown kind is matched by its words" {
  expect doubts_of("radiation certificate", each("Radiation_Cert.pdf", "radiaton certificate.pdf"))
    == []
  expect doubts_of("radiation certificate", "halal certificate.pdf") is none
  expect doubts_of("permit 5501", "5501.pdf") == [:word_missing("permit")]
  expect doubts_of("permit 5501", "invoice 5501.pdf") is none
}

test "likelier slips score higher" {
  paths = ["4413.pdf", "inv 4431.pdf", "Invoices 4410-4416/scan.pdf", "inv.pdf", "inv 4414.pdf"]
  scores = paths.map(path => score_of("invoice 4413", path))
  for i in 1..scores.size { expect scores[i - 1] > scores[i] }
}

test "a numbered draft is doubtful" {
  expect doubts_of("B/L 7701", "BL 7701 draft2.pdf") == [:warning_word("draft")]
}

test "a warning keeps a file from being confirmed, however it's attached" {
  word = each("draft", "Draft", "VOID", "voided", "cancelled", "page", "pages", "PART")
  mark = word + each("", "2", "02", "-2", "_2", " 1-2", "20270108", "_v2")
  path = each("BL 7701 #.pdf", "#_BL_7701.pdf", "#/BL 7701.pdf", "BL 7701 (#).pdf", "BL 7701.#")
  expect fit_of(each("B/L 7701", "B/L"), path.replace("#", mark))?.is_confirmed() != true
}

test "a listed number or a count of pages is no warning" {
  expect doubts_of("invoice PG4410", each("inv PG4410.pdf", "PG4410/invoice.pdf")) == []
  expect doubts_of("B/L 7701", each("BL 7701 (3 pages).pdf", "BL 7701 1 page.pdf")) == []
}

test "a proforma doesn't pass for the invoice" {
  path = each("invoice 4410 proforma.pdf", "Proforma/invoice 4410.pdf")
  expect doubts_of("invoice 4410", path) == [:side_kind]
}

test "a path that names a special sort of the kind is doubtful, wherever it does" {
  (kind, sort) = each(("invoice", "proforma"), ("inv", "PI"), ("BL", "HBL"), ("AWB", "MAWB"))
  number = each("", " 4410")
  path = each(
    "{sort} {kind}{number}",
    "{kind} {sort}{number}",
    "{kind}{number} {sort}",
    "{kind}{number} ({sort})",
    "{kind} Acme {sort}{number}",
    "{sort}/{kind}{number}",
    "{sort}{number}/{kind}",
    "Job 8841/{sort}/scans/{kind}{number}",
  )
  expect doubts_of(each(kind, "{kind}{number}"), "{path}.pdf") is some([_, ..])
}

test "a related document with a number of its own is only cited" {
  path = each("inv 4410 PI 77.pdf", "PI 77/inv 4410.pdf", "Invoices and PIs/inv 4410.pdf")
  expect doubts_of("invoice 4410", path) == []
}

// These are written out again, so that the loss of one from english.warnings fails a test.
const warning_words: List<Text> = [
  "draft", "drafts", "void", "voided", "cancelled", "canceled", "superseded", "template", "page",
  "pages", "pg", "part", "instruction", "instructions", "application", "applications", "request",
  "requests",
]

test "no warning word goes untested" { expect Set.of(english.warnings) == Set.of(warning_words) }

test "each warning word makes a match doubtful, unless the list says it too" {
  word = warning_words[each(0..warning_words.size)]
  path = each("inv 4410 {word}.pdf", "{word.upper_ascii()}/inv 4410.pdf")
  expect doubts_of(each("invoice 4410", "invoice"), path) == [:warning_word(word)]
  expect doubts_of("{word} invoice 4410", path) == []
}

test "a number before \"instructions\" doesn't hide the word" {
  expect doubts_of("B/L 7701", "BL 7701 01 instructions.pdf") == [:warning_word("instructions")]
}

test "a warning word isn't left out with a count or a date beside it" {
  word = warning_words[each(0..warning_words.size)]
  marked = each("2 #", "and 15 #", "ETA # 14 Feb", "14 Feb #", "4500 kg #", "v2 #", "(1) #")

  // This says how long the document is.
  if word == "pages" and marked is "2 #" | "and 15 #" { return }
  path = "BL 7701 {marked.replace("#", each(word, word.upper_ascii()))}.pdf"
  expect doubts_of("B/L 7701", path) == [:warning_word(word)]
}

test "a name that goes on to another kind gives that reason, whatever other numbers it has" {
  expect doubts_of(each("invoice", "invoice 4410"), "job 9000 INV4410_PL.pdf") == [:side_kind]
}
