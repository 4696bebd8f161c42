import ../../cover_list { Expected, parse }
import ../../testing/lists { pick, titles }
import ../../vocabulary { Vocabulary }

test "a stop that ends no sentence changes nothing" {
  text = each(
    "Packing list for Comm. Inv. 4410 and COO",
    "Invoice No. 4410 and packing list",
    "Packing list re. invoice 4410",
    "Orig. B.L. 7701 and Cert. of origin",
    "Phyto. Certificate No. 55 and EUR. 1 certificate",
    "P.O. Acme 7788 and invoice 4410",
    "P.O. 7788 invoice 4410",
    "B/L. 7701 and invoice 4410",
    "C.I. and P.L. 4410",
    "invoices 4410 dated 5 Jan. 2027, 4411 dated Jan. 6 and a packing list",
    "invoices 4410 and 4411 ETA 14. Feb. each with packing list",
    "invoice 4410 dated 5. 1. 2027 and packing list",
    "invoice 4410 from J. Smith and packing list",
    "Acme S.A. invoice 4410",
    "Pls. find invoice 4410",
    "invoices 4410 (urgent. Call us), 4411 and a packing list",
  )
  expect titles(text) == titles(text.replace(". ", " "))
  expect titles("invoices 4410.. {each("", "invoice ")}4412 and COO").contains("; invoice 4411; ")
}

// Each names a known kind. Their starts and ends are what a neighbor could be run together with.
const samples: List<Text> = [
  "B/L 7701 to follow",
  "Invoice 4410 attached",
  "invoice 4420 dated 5 Jan",
  "B/L 7702 dated Jan. 8, 2027",
  "Invoice 4430 for USD 1,500.00",
  "Invoice 4440 for 20 pcs",
  "Packing list for Comm. Inv. 4410",
  "COO to follow",
  "Enclosed is the B/L",
  "2 packing lists",
  "Inv. No. 4450 and packing list",
  "P.O. 7788 with delivery note",
  "re. invoice 4460",
  "4470 invoice",
  "Acme Ltd. invoice 10",
  "Bolt invoice 10 (urgent)",
  "Insurance",
  "Phyto",
  "Certificate of origin",
  "invoices 4480 to 4483 except 4481",
  "Each with packing list",
  "one COO per invoice",
  "the PL is from J. Smith",
  "B/L 7703 is in house",
  "DN-5510",
  "3. Packing list",
  "B/L 7704 ETA 14. Feb",
  "invoice 4490 for 500 EUR",
  "1 health cert 55",
  "B/L 7705 dated Jan 1st",
  "B/L 7706 to follow in May",
  "Enclosed is the D/N",
]

fn expect_same_on_one_line(typed: [Text], space: Str) {
  apart = parse(typed.join("\n"), Vocabulary.built_in())
  together = parse("\n{typed.join(space)}", Vocabulary.built_in())
  expect together.expected == apart.expected.map(document => Expected { ..document, line: 2 })
  expect together.remarks.map(remark => remark.text).sorted()
    == apart.remarks.map(remark => remark.text).sorted()
  expect together.remarks.all(remark => remark.line == 2)
}

test "any two sentences expect the same on one line as on two" {
  first = each(samples)
  for second in samples { expect_same_on_one_line(["{first}.", "{second}."], " ") }
}

test "a month without a day ends its sentence, unless a day follows" {
  for second in samples.filter(sentence => not sentence.starts_with("3. ")) {
    expect_same_on_one_line(["B/L 7707 to follow in Feb.", "{second}."], " ")
  }

  expect titles("B/L 7707 to follow by Feb. 3. Packing list") == "bill of lading 7707; packing list"
}

type Stop = full_stop | exclamation | question
data Sentence { choice: u8, stop: Stop }
type Sentences = List<Sentence> where 2 <= it.size <= 5

fn Sentence.typed(self) -> Text { pick(samples, @choice) + [".", "!", "?"][Int(@stop)] }

test "sentences expect the same on one line as on several" (drawn: Sentences) {
  expect_same_on_one_line(drawn.map(sentence => sentence.typed()), each(" ", "  ", "\t", "\u{a0}"))
}
