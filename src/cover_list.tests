import ./testing/lists { remarks, titles }

test "the spec's line" {
  text = each(
    "invoices 4410 to 4412 and two packing lists",
    "Invoices 4410-4412\n\n2 P/L\n",
    "3 inv: 4410, 4411 & 4412; packing list x2",
    "invs 4410 4411 4412 2 packing lists",
  )
  expect titles(text)
    == "invoice 4410; invoice 4411; invoice 4412; packing list (1 of 2); packing list (2 of 2)"
  expect remarks(text) == ""
}

test "a kind that the desk doesn't know is expected in the list's own words" {
  expect titles("invoice 7, letter of indemnity 55") == "invoice 7; letter of indemnity 55"
  expect remarks("letter of indemnity 55")
    == `1: "letter of indemnity" isn't a known kind of document`
  expect titles("4410") == "document 4410"
}

test "a line that may hide a document gets a serious remark" {
  expect titles("invoices 4410 to 44160") == "invoice 4410; invoice 44160"
  expect remarks("invoices 4410 to 44160")
    == "1! 4410 to 44160 isn't a likely range, so only those two are expected"
  expect titles("3 invoices 4410, 4411") == "invoice 4410; invoice 4411; invoice"
  expect remarks("2 invoices 4410 to 4412") == "1! it counts 2, but gives 3 numbers"
  expect remarks("\npacking lists") == "2! it doesn't say how many, so one packing list is expected"
  expect remarks(each("invoice 4410 resp. 9000", "job 9000: invoice 4410", "inv 1 to 3 not 9000"))
    == "1! 9000 isn't taken as the number of an expected document"
  expect remarks("invoice 4410-27") == "1: 4410-27 is taken as one number, and not as a range"
}

test "an invoice and a packing list may share their numbers" {
  expect titles("invoices and packing lists 4410-4411")
    == "invoice 4410; invoice 4411; packing list 4410; packing list 4411"
  expect titles("CI/PL 4410") == "invoice 4410; packing list 4410"
  expect titles("invoice and B/L 77") == "invoice; bill of lading 77"
}

test "a numbered document that's listed twice is expected once" {
  expect titles("invoices 4410-4411\nINV 4411\nPL 4411")
    == "invoice 4410; invoice 4411; packing list 4411"
  expect remarks("inv 4411\ninv 4411")
    == "2: invoice 4411 is listed again, and is expected only once"
  expect titles("packing list\npacking list") == "packing list; packing list"
}

test "a note on one number of a range doesn't add a document" {
  text = each("Invoices 4410 to 4412 (4411 cancelled)", "3 invoices 4410 to 4412 (4411 cancelled)")
  expect titles(text) == "invoice 4410; invoice 4411; invoice 4412"
  expect remarks(text) == "1: invoice 4411 (cancelled) is listed again, and is expected only once"
}

test "a repeat counts once, wherever it is" {
  expect remarks("4 invoices 4410 to 4412 (4411 void)").contains("1! it counts 4, but gives 3")
  expect titles("2 PLs 4410\nPL 4410 (corrected)")
    == "packing list 4410 (1 of 2); packing list 4410 (2 of 2)"
  text = "inv 8, 9\ninv 9 (corrected)\none PL per invoice"
  expect titles(text) == "invoice 8; invoice 9; packing list 8; packing list 9"
  expect remarks(text) == "2: invoice 9 (corrected) is listed again, and is expected only once"
}

test "unknown kinds with one number stay apart" {
  expect titles("55\nHello\npermit 55\nlicence 55") == "document 55; permit 55; licence 55"
}

type Description = plain | acme | bolt
data Mention { is_invoice: Bool, is_ten: Bool, description: Description }
type Mentions = List<Mention> where it.size <= 8

fn Mention.document(self) -> Text {
  "{if @is_invoice { "invoice" } else { "packing list" }} {if @is_ten { 10 } else { 11 }}"
}

fn Mention.title(self) -> Text {
  if @description is :plain { @document() } else { "{@document()} ({@description.name})" }
}

test "a kind and a number are one document, or one for each description" (mentions: Mentions) {
  list = parse(mentions.map(mention => mention.title()).join("\n"), Vocabulary.built_in())
  for at, mention in mentions {
    earlier = mentions[..at].filter(other => other.document() == mention.document())
    described = earlier.filter(other => other.description is not :plain)
    is_another = mention.description is not :plain and not described.is_empty()
    is_new = earlier.is_empty() or (is_another and not described.has(mention))

    added = list.expected.filter(document => document.line == at + 1).map(each => each.title)
    said = list.remarks.filter(remark => remark.line == at + 1).map(remark => remark.text)
    if is_new {
      expect added == [mention.title()] and said.is_empty()
    } else {
      expect added.is_empty()
      expect said == ["{mention.title()} is listed again, and is expected only once"]
    }
  }

  expect list.expected.map(document => document.line).is_sorted()
}
