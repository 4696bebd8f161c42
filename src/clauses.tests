import ./testing/lists { Offset, remarks, titles }

test "several kinds on a line" {
  expect titles("invoice, packing list and B/L MAEU123")
    == "invoice; packing list; bill of lading MAEU123"
  expect titles("4410 invoice, 7701 B/L") == "invoice 4410; bill of lading 7701"
  expect titles("bill of lading (B/L) 77 with COO") == "bill of lading 77; certificate of origin"
}

test "a document that's only referred to isn't expected" {
  expect titles("packing lists for invoices 4410 and 4411")
    == "packing list 4410; packing list 4411"
  expect titles("invoice 4410 for PO 7788, 4411 for PO 7789") == "invoice 4410; invoice 4411"
  expect remarks("invoice 4410 for PO 7788, 4411 for PO 7789") == ""
}

test "a certified copy of an invoice is that invoice" {
  expect titles("Certified copy of invoice 4410") == "invoice 4410 (Certified)"
  expect titles("invoice 4410 - copy of B/L 7701") == "invoice 4410; bill of lading 7701"
}

test "exceptions, dates and descriptions" {
  expect titles("invoices 4410 to 4413 except 4411 and 4412") == "invoice 4410; invoice 4413"
  expect titles(each("invoice 4410 dated 8/1", "invoice 4410, 08.01.2027", "4410 invoice"))
    == "invoice 4410"
  expect titles("invoice of 2027-01-08") == "invoice"
  expect titles("invoice 20270108") == "invoice 20270108"
  expect titles("packing list for Hamburg") == "packing list (Hamburg)"
  expect titles("invoices 10 (Acme), 11 (Bolt)") == "invoice 10 (Acme); invoice 11 (Bolt)"
}

test "shorthand, letters and negations" {
  expect titles("invoices 4410, 11 and 15") == "invoice 4410; invoice 4411; invoice 4415"
  expect titles("packing list A, packing list B") == "packing list (A); packing list (B)"
  expect titles(each("inv 101-102 except inv 102", "inv 101 without PL", "inv 101-102 but not 102"))
    == "invoice 101"
  expect titles("COO not required") == "certificate of origin (not required)"
  expect remarks("inv 7001 bis 7003") == "1! 7003 isn't taken as the number of an expected document"
}

test "numbers that start with the year aren't dropped as dates" {
  expect titles("invoices 20270099, 20270100, 20270101")
    == "invoice 20270099; invoice 20270100; invoice 20270101"
}

test "a range that something interrupts gets a CHECK" {
  aside = each("(Acme)", "dated 8 Jan", "for Hamburg")
  expect remarks("invoice 4410 {aside} to 4412")
    == "1! 4412 isn't taken as the number of an expected document"
}

test "an order in brackets doesn't take the next invoice" {
  expect titles("invoices 4410 (PO 7788), 4411 (PO 7789)")
    == "invoice 4410; invoice 4411; purchase order 7788; purchase order 7789"
  expect titles(each("inv 4410 (PO 7788,\n7789)", "inv 4410 (PO 7788) (PO 7789)"))
    == "invoice 4410; purchase order 7788; purchase order 7789"
}

test "an order that's cited without brackets doesn't take the next invoice either" {
  expect titles("invoices 4410 PO 7788, 4411 PO 7789")
    == "invoice 4410; invoice 4411; purchase order 7788; purchase order 7789"
  expect titles(each("inv 4410 PL 4410, 4411", "inv 4410, PL 4410, 4411"))
    == "invoice 4410; packing list 4410; packing list 4411"
  expect titles(each("inv 4410, PL 7701, 4411", "inv 4410 - PLs 7701, 4411"))
    == "invoice 4410; packing list 7701; packing list 4411"
}

test "such a run may have descriptions, orders, a range and exceptions" {
  text = each(
    "2 invoices 2027-041 for PO 77, 2027-042 for PO 78",
    "invoices 2027-041 to 2027-043 except 2027-043",
    "invoices 2027-041 2027-042",
  )
  expect titles(text) == "invoice 2027-041; invoice 2027-042" and remarks(text) == ""
  expect titles("invoices 2027-041 (Acme), 2027-042 to 2027-043")
    == "invoice 2027-041 (Acme); invoice 2027-042; invoice 2027-043"
}

test "a range stays one if only something outside its run starts as it does" {
  other = each(" and PLs 10-13", "\ninvoices 10-12", " dated 10-01", " for POs 10-13", ", 10-12")
  expect titles("invoices 10-12{other}").starts_with("invoice 10; invoice 11; invoice 12")
  expect titles("invoices 4410-4413 except 4410-4411") == "invoice 4412; invoice 4413"
  expect titles("invoices 2027-41, 2027-42 and DNs 2027-28")
    .ends_with("; delivery note 2027; delivery note 2028")
}

test "a description after a full stop gets a CHECK, and is read as it is without the stop" {
  document = each(
    "Invoice 4410",
    "Inv. No. 4410",
    "4410 invoice",
    "B/L 77, invoices 4410 to 4412",
    "invoices 4410 to 4412 except 4411",
    "invoice 4410 (Acme)",
    "invoice 4410 dated 8 Jan",
    "invoice 4410 ETA 14 Feb",
    "invoices 4410, 4411, each with PL",
    "Invoice:\n4410",
    "permit 55",
  )
  rest = each("Test report", "The signed Test report.", "(Test report)", "3 originals Test report")
  (stopped, plain) = ("{document}. {rest}", "{document} - {rest}")
  expect titles(stopped) == titles(plain) and not remarks(plain).contains("!")
  expect remarks(stopped).split_text("; ").filter(remark => remark.contains("!"))
    == [`1! "Test report" may be another document`]
}

test "each sentence that describes a document gets its own CHECK" {
  expect remarks("Invoice 4410. Test report. Photos. B/L 77 Oslo")
    == `1! "Test report" may be another document; 1! "Photos" may be another document`
  expect titles("Invoice 4410. Test report. Photos, B/L 77 Oslo")
    == "invoice 4410 (Test report); Photos; bill of lading 77 (Oslo)"
}

test "other full stops get no CHECK" {
  text = each(
    "Inv. No. 4410 Acme.",
    "Acme Ltd. invoice 4410 Oslo",
    "Invoice 4410. Signed packing list Oslo",
    "Invoice 4410. Originals enclosed.",
    "Invoices 4410. 4411 Acme",
    "Invoice 4410. Two permits",
    "Packing list. Oslo",
    "Invoice 4410 excl. VAT",
    "Invoice 4410 Acme Co. Ltd",
    "Invoice 4410 (St. Louis)",
  )
  expect not remarks(text).contains("!")
}

data Cited { offset: Offset, order: Offset? }
type Citations = List<Cited> where 2 <= it.size <= 5

test "what's in brackets leaves the numbers around it to their own kind" (invoices: Citations) {
  (open, close) = each((" (", ")"), (" [", "]"), (" (", " ETA 14 Feb)"))
  parts = invoices.map(invoice => {
    aside = if invoice.order is some(order) { "{open}PO {7700 + order}{close}" } else { "" }
    "{4410 + 1000 * invoice.offset}{aside}"
  })

  var text = "inv {parts[0]}"
  link = each(", ", " and ", "\n")
  for at in 1..parts.size {
    // A line that names a kind continues nothing.
    needs_kind = link == "\n" and invoices[at].order is not none
    text.add("{link}{if needs_kind { "inv " } else { "" }}{parts[at]}")
  }

  due = invoices.map(invoice => "invoice {4410 + 1000 * invoice.offset}")
    + invoices.filter_map(invoice => invoice.order).map(order => "purchase order {7700 + order}")
  expect Set.of(titles(text).split_text("; ").map(title => Text(title))) == Set.of(due)
  expect not remarks(text).contains("!")
}

type Serial = Int where 1 <= it <= 130
type Serials = List<Serial> where 2 <= it.size <= 4

test "numbers in a run that share what's before the hyphen are each one number" (drawn: Serials) {
  serials = Set.of(drawn).keys()
  if serials.size < 2 { return }
  (start, width) = each(("2027", 2), ("2027", 3), ("27", 2), ("EXP-2027", 3), ("100", 3))
  numbers = serials.map(serial => "{start}-{serial.zero_pad(width)}")
  text = each("Invoices ", "inv ", "Invoices:\n") + numbers.join(each(", ", " and ", "\n", "/"))
  expect titles(text) == numbers.map(number => "invoice {number}").join("; ")
  expect remarks(text) == ""
}
