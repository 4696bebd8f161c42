import ./cover_list { parse }
import ./testing/lists { Offset, pick, titles, unused }
import ./vocabulary { Vocabulary }

test "a number of four digits within 20 of an expected one gets a CHECK, once" {
  (text, lost) = each(
    ("invoice 4410 for job 4430 for job 4390", "4430, 4390"),
    ("invoice 4410 for job 4431 for job 4389", ""),
    ("invoice 995 for job 998 for job 1002", "1002"),
    ("invoice 4410 resp. 4412 resp. 4412 for job 4412", "4412"),
    ("invoice 4410 for job 4410", ""),
    ("Invoices (€): 4410, 4411, 4412", "4410"),
    ("invoice RE-4410 to RE-4412", "4412"),
    ("invoices AB-4410 for Acme AB-4412", "AB-4412"),
    ("invoices 4410 for Acme/4412", "4412"),
    ("invoices 4410/27 dated 5 Jan 4411/27", "4411/27"),
    ("invoice 9223372036854775807 for job 9223372036854775806", "9223372036854775806"),
    ("Invoices:\n4410\n4411 for Acme 4412", "4412"),
    ("invoice 4410\ninvoice 9000 for job 4411", ""),
    ("Invoice 4410. Invoice 9000 for job 4411", ""),
  )
  expect unused(text) == lost
}

test "another kind's number gets no CHECK" {
  cited = each("invoice 4410", "inv. no. 4410", "INV-4410/4411", "invoices 4405 to 4409 / 4411")
  expect unused("{each("credit note", "test report")} 4412 for {cited}") == ""
  expect unused("invoice 4412 for invoice 4410") == "4410"
  expect unused("invoice 4412 for PO 7788 / 4413") == "4413"
  expect unused("credit note 4412 for invoice 4410 / 4413 for invoice 4411") == "4413"
}

test "a year gets no CHECK, unless it's set apart from its date" {
  date = each("5 Jan 2027", "Jan 2027", "05/01/2027", "01/2027", "2027-01-05", "5-Jan-2027")
  expect unused("invoice 2026 {each("dated", "ETA")} {date}") == ""
  expect unused("invoices 2049, 2050 {each("(5 Jan),", "(5 Jan)", "dated 5 Jan,")} 2051") == "2051"
}

test "an exception only gets no CHECK straight after its run" {
  exception = each("except", "(excluding", "- without", "but not", "not", "except invoice")
  expect unused("invoices 4410 to 4414{each(" ", ", ")}{exception} 4411 and 4413") == ""
  between = each(", all signed", " originals", " (Acme)", " ETA 14 Feb", " for PO 77", " 8.1.2027")
  expect unused("invoices 4410 to 4414{between} {exception} 4411 and 4413") == "4411, 4413"
}

test "each exception is judged by what it follows" {
  expect unused("invoices 4410 to 4414 except 4411, not 4412, all signed except 4413") == "4413"
  expect unused("invoices 4410-4412\n{each("one PL per invoice", "each with PL")} except 4411")
    == ""
}

// Only a slip of the reader can keep a number that's written in one of these from being expected.
const misleading: List<Text> = [
  "#",
  "# Acme",
  "(€): #",
  "# (in $)",
  "# KG",
  "# (5 Jan)",
  "# dated 5 Jan 1999",
  "# for PO 7788",
  "# for USD 500",
  "USD #",
  "RE-#",
  "# to follow",
  "all signed except #",
  "for #",
  "#.00 EUR",
  "cartons #-9000",
  "IMG #",
]

const links: List<Text> = [", ", " and ", " / ", "; ", " "]

data Written { offset: Offset, wording: u8, link: u8 }
type Writings = List<Written> where 1 <= it.size <= 5

test "a number beside an expected one is expected too, or gets one CHECK" (drawn: Writings) {
  // The first number may look like a year. A year that comes straight after a date is part of it.
  first = each(4410, 2049)
  var text = "invoices"
  for at, written in drawn {
    link = if at == 0 { " " } else { pick(links, written.link) }
    if first == 2049 and link == " " and at > 0 { text.add(",") }
    number = first + 4 * written.offset
    text.add("{link}{pick(misleading, written.wording).replace("#", "{number}")}")
  }

  list = parse(text, Vocabulary.built_in())
  expected = list.expected.filter_map(document => document.reference?.key.to_int())
  if not expected.any(number => first <= number <= first + 20) { return }
  for number in drawn.map(written => first + 4 * written.offset) {
    if titles(text).contains(" {number}") { continue }

    // The range of cartons may be read as one number, which has a CHECK of its own.
    checks = unused(text).split_text(", ").filter(check => check.starts_with("{number}"))
    expect not checks.is_empty() and Set.of(checks).size == checks.size
  }
}
