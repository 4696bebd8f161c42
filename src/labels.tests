import ./testing/folders { answers }

fn shown(reading: Reading) -> Text {
  number = if reading.reference is some(reference) { " {reference.key}" } else { "" }
  "{reading.kind else "*"}{number}{if reading.doubts.is_empty() { "" } else { "?" }}"
}

// Documents are separated by +, and the readings of one document by |.
fn holds(path: Str, list: Str = "") -> Text {
  known = Vocabulary.built_in()
  reader = LabelReader(known, cover_list.parse(list, known).expected)
  offers = reader.label(path).offers
  offers.map(offer => offer.readings.map(reading => shown(reading)).join(" | ")).join(" + ")
}

test "a name that gives one document" {
  name = each(
    "INV_4410.pdf",
    "4410-invoice.PDF",
    "Smith & Sons invioce no 4410 (signed) 2027-01-08.pdf",
    "20270108_inv.4410",
    "invoice 4410 and 4410.pdf",
  )
  expect holds(name) == "invoice 4410"
  expect holds("packing list for invoice 4410.pdf") == "packing list 4410"
  expect holds("scan0001.pdf") == "*"
  expect holds("invoice 20270108.pdf", "invoice 20270109") == "invoice 20270108"
}

test "a name that says it holds several" {
  name = each(
    "inv 4410-4412.pdf",
    "invoices_4410_to_12.pdf",
    "inv_4410_4411_4412.pdf",
    "INV4410 INV4411 INV4412.pdf",
    "inv 4410, 4411 & inv 4412.pdf",
    "4410-4412 invoices.pdf",
    "invoices 4410-4413 without 4413.pdf",
  )
  expect holds(name) == "invoice 4410 + invoice 4411 + invoice 4412"
  expect holds(each("CI+PL 4410.pdf", "invoice 4410 with packing list.pdf"))
    == "invoice 4410 + packing list 4410"
  expect holds("inv 4410-4411 and PL.pdf") == "invoice 4410 + invoice 4411 + packing list"
}

test "a name that doesn't say so is one document, whatever else it mentions" {
  expect holds("invoices.pdf") == "invoice"
  expect holds(each("invoice 4410 9000.pdf", "job 9000 invoice 4410.pdf"))
    == "invoice 4410 | invoice 9000?"
  expect holds("invoice 4411 replaces 4412.pdf") == "invoice 4411 | invoice 4412?"
  expect holds("invoice 4410 PO 77.pdf") == "invoice 4410 | invoice 77? | purchase order 77?"
  expect holds("payment for invoice 4410.pdf") == "* 4410 | invoice 4410?"
  expect holds("invoices 4410 to 44160.pdf") == "invoice 4410 | invoice 44160?"
}

test "a name that only hints at several" {
  expect holds("CI_PL_4410.pdf") == "invoice 4410 + packing list 4410?"
  expect holds("2 packing lists.pdf") == "packing list? + packing list?"
  expect holds("inv 4410-11.pdf") == "invoice 4410? | invoice 4410-11? + invoice 4411?"
}

test "folders fill in what a name leaves out" {
  expect holds("Invoices/4410.pdf") == "invoice 4410"
  expect holds(each("4410/invoice.pdf", "Invoice 4410/scan 1.pdf", "Invoices/4410/IMG_0007.jpg"))
    == "invoice | invoice 4410"
  expect holds("Invoices/Packing lists/77001.pdf") == "packing list 77001"
  expect holds("Invoice 4410/1.pdf") == "invoice 1 | invoice | invoice 4410?"
}

test "a name outranks its folders" {
  expect holds("Invoice 4410/PL 4411.pdf") == "packing list 4411"
  expect holds("Invoices/terms.pdf") == "invoice? | *"
  expect holds("Invoices/payment for invoice 4410.pdf") == "* 4410 | invoice 4410?"
}

test "a folder's name never makes a file into several documents" {
  expect holds("Invoices 4410-4416/scan.pdf") == "invoice"
  expect holds("Invoices and PLs/4410.pdf") == "invoice 4410? | packing list 4410?"
}

test "a further number that's no document is read as if only a space came before it" {
  further = each("1 of 2", "2x40HC", "MSKU1234567", "ref 99812", "777, 4411")
  name = each("PL 4410#", "4410# PL", "CI+PL 4410#", "inv 4410# and PL", "Invoices/4410#")
  expect holds(name.replace("#", "{each(",", " and")} {further}"), "B/L 99812")
    == holds(name.replace("#", " {further}"), "B/L 99812")
}

test "a further number is a document if it's listed for its kind, in a range or of one form" {
  expect holds("PL 4410, 11") == "packing list 4410 + packing list 4411"
  expect holds("inv 998 to 1000 and 77001 to 2")
    == "invoice 998 + invoice 999 + invoice 1000 + invoice 77001 + invoice 77002"
  expect holds("inv AB-4410, AB-9000") == "invoice ab4410 + invoice ab9000"
  expect not holds("4410, MSKU1234567, TGHU7654321, TGHU7654322 PL").contains("+")
  expect holds("inv AB-4410, CD-4411") == "invoice ab4410 | invoice cd4411?"
  expect holds(each("inv 999, 1000", "inv 999 1000"), "inv 1000") == "invoice 999 + invoice 1000"
  expect holds("permits 555, 1234", "permit 1234") == "* 555 + * 1234"
  expect holds("555, 1234", "invoices 555, 1234") == "* 555 + * 1234"
  expect holds("CI+PL 4410, 777", "invoice 777")
    == "invoice 4410 + invoice 777 + packing list 4410 | packing list 777?"
}

test "a kind that's named again may still be a further document" {
  expect holds("PL Hamburg and PL Oslo") == "packing list + packing list"
  expect holds("inv 4410 and CI+PL 4411") == "invoice 4410 + invoice 4411 + packing list 4411"
  expect holds("inv 4410 and packing list, PL 777", "PL 777") == "invoice 4410 + packing list 777"
}

test "paperwork about any document is doubtful, and never comes ahead of the document" {
  kind = each("BL", "certificate of origin", "invoice", "letter of instruction", "permit")
  word = each("instruction", "Application", "REQUEST") + each("", "s")
  document = kind + each("", " 7701")
  path = each("{document} {word}.pdf", "{word}_{document}.pdf", "{word}/{document}.pdf")
  expect answers(document, [path]) == "{path}?"
  expect answers(document, [path, "z/{document}.pdf"]) == "z/{document}.pdf"
}

test "a word that's part of a kind's name doesn't warn" {
  name = each("letter of instruction", "Shipper's Letter of Instructions", "LetterOfInstruction")
  path = each("{name} 77.pdf", "{name}/77.pdf")
  expect answers("SLI 77", [path]) == path
}

test "a packing list and its look-alikes only answer their own kind" {
  kinds: List<List<Text>> = [
    ["packing list", "Packing_Lists", "packing slip", "pakcing list", "pcking list", "pck list"],
    ["packing declaration", "PackingDeclarations", "packing delcaration"],
    ["picking list", "PICKING-LISTS", "pickng list", "pick list", "picking slip"],
  ]
  (listed, sent) = (each(0..3), each(0..3))
  name = kinds[sent][each(0..kinds[sent].size)]
  path = each("{name} 4410.pdf", "{name}/4410.pdf")
  expect answers(kinds[listed][0] + each("", " 4410"), [path])
    == if listed == sent { path } else { "-" }
  expect answers("{name} 4410", [kinds[listed][0] + " 4410"]).starts_with("-") == (listed != sent)
}
