fn titles(text: Str) -> Text {
  parse(text, Vocabulary.built_in()).expected.map(document => document.title).join("; ")
}

fn remarks(text: Str) -> Text {
  shown = parse(text, Vocabulary.built_in()).remarks.map(remark => {
    "{remark.line}{if remark.is_serious { "!" } else { ":" }} {remark.text}"
  })

  shown.join("; ")
}

test "the spec's line" {
  text = each(
    "invoices 4410 to 4412 and two packing lists",
    "Invoices 4410-4412\n\n2 P/L\n",
    "3 inv: 4410, 4411 & 4412; packing list x2",
    "invs 4410 4411 4412 2 packing lists",
  )
  expect titles(text)
    == "invoice 4410; invoice 4411; invoice 4412; packing list (1 of 2); packing list (2 of 2)"
  expect remarks(text) == ""
}

test "several kinds on a line" {
  expect titles("invoice, packing list and B/L MAEU123")
    == "invoice; packing list; bill of lading MAEU123"
  expect titles("4410 invoice, 7701 B/L") == "invoice 4410; bill of lading 7701"
  expect titles("bill of lading (B/L) 77 with COO") == "bill of lading 77; certificate of origin"
}

test "a document that's only referred to isn't expected" {
  expect titles("packing lists for invoices 4410 and 4411")
    == "packing list 4410; packing list 4411"
  expect titles("invoice 4410 for PO 7788, 4411 for PO 7789") == "invoice 4410; invoice 4411"
  expect remarks("invoice 4410 for PO 7788, 4411 for PO 7789") == ""
}

test "exceptions, dates and descriptions" {
  expect titles("invoices 4410 to 4413 except 4411 and 4412") == "invoice 4410; invoice 4413"
  expect titles(each("invoice 4410 dated 8/1", "invoice 4410, 08.01.2027", "4410 invoice"))
    == "invoice 4410"
  expect titles("invoice of 2027-01-08") == "invoice"
  expect titles("invoice 20270108") == "invoice 20270108"
  expect titles("packing list for Hamburg") == "packing list (Hamburg)"
  expect titles("invoices 10 (Acme), 11 (Bolt)") == "invoice 10 (Acme); invoice 11 (Bolt)"
}

test "a kind that the desk doesn't know is expected in the list's own words" {
  expect titles("invoice 7, letter of indemnity 55") == "invoice 7; letter of indemnity 55"
  expect remarks("letter of indemnity 55")
    == `1: "letter of indemnity" isn't a known kind of document`
  expect titles("4410") == "document 4410"
}

test "a line that may hide a document gets a serious remark" {
  expect titles("invoices 4410 to 44160") == "invoice 4410; invoice 44160"
  expect remarks("invoices 4410 to 44160")
    == "1! 4410 to 44160 isn't a likely range, so only those two are expected"
  expect titles("3 invoices 4410, 4411") == "invoice 4410; invoice 4411; invoice"
  expect remarks("2 invoices 4410 to 4412") == "1! it counts 2, but gives 3 numbers"
  expect remarks("\npacking lists") == "2! it doesn't say how many, so one packing list is expected"
  expect remarks(each("invoice 4410 resp. 9000", "job 9000: invoice 4410", "inv 1 to 3 not 9000"))
    == "1! 9000 isn't taken as the number of an expected document"
  expect remarks("invoice 4410-27") == "1: 4410-27 is taken as one number, and not as a range"
}

test "a list that's pasted from a letter" {
  letter = """
    Dear Ann,
    Please find enclosed:
    1. Invoices:
       - 4410
       - 4411 to 4412
    2) Packing list
    -----
    Best regards
    Jo Smith
    040 123456
    """
  expect titles(letter) == "invoice 4410; invoice 4411; invoice 4412; packing list"
  list = parse(letter, Vocabulary.built_in())
  expect list.remarks.map(remark => remark.line) == [1, 2, 8, 9, 10]
  expect list.remarks[0]
    == Remark { line: 1, text: `"Dear Ann," isn't read as a document`, is_serious: false }
}

test "a heading gives its kind to the numbers below it" {
  expect titles("Radiation statements:\n55\n56")
    == "Radiation statements 55; Radiation statements 56"
  expect titles("Invoices:\nB/L 7") == "invoice; bill of lading 7"
}

test "an invoice and a packing list may share their numbers" {
  expect titles("invoices and packing lists 4410-4411")
    == "invoice 4410; invoice 4411; packing list 4410; packing list 4411"
  expect titles("CI/PL 4410") == "invoice 4410; packing list 4410"
  expect titles("invoice and B/L 77") == "invoice; bill of lading 77"
}

test "a numbered document that's listed twice is expected once" {
  expect titles("invoices 4410-4411\nINV 4411\nPL 4411")
    == "invoice 4410; invoice 4411; packing list 4411"
  expect remarks("inv 4411\ninv 4411")
    == "2: invoice 4411 is listed again, and is expected only once"
  expect titles("packing list\npacking list") == "packing list; packing list"
}

test "documents aren't mistaken for the letter around them" {
  expect titles("Thanks for the booking\nRe-export permit 12\nCover note 55")
    == "export permit 12; Cover note 55"
  expect titles("Regards\nPS: invoices\n4410\n4411") == "invoice 4410 (PS); invoice 4411 (PS)"
  expect remarks("1)") == `1: "1)" isn't read as a document`
  expect titles("invoices 4410 to\n4412") == "invoice 4410; invoice 4411; invoice 4412"
}

test "the number of originals is neither a count nor a reference number" {
  text =
    each("B/L 7701 (3 originals)", "B/L 7701, 1 original", "2 - B/L 7701", "3 originals B/L 7701")
  expect titles(text) == "bill of lading 7701" and remarks(text) == ""
}

test "shorthand, letters and negations" {
  expect titles("invoices 4410, 11 and 15") == "invoice 4410; invoice 4411; invoice 4415"
  expect titles("packing list A, packing list B") == "packing list (A); packing list (B)"
  expect titles(each("inv 101-102 except inv 102", "inv 101 without PL", "inv 101-102 but not 102"))
    == "invoice 101"
  expect titles("COO not required") == "certificate of origin (not required)"
  expect remarks("inv 7001 bis 7003") == "1! 7003 isn't taken as the number of an expected document"
}

table Sort | title: Str              | short: Str {
  invoice  | "invoice"               | "inv"
  packing  | "packing list"          | "P/L"
  origin   | "certificate of origin" | "COO"
  order    | "purchase order"        | "PO"
}

type Wording = each_with | for_each | per
type Layout = one_line | line_below | line_above
type Offset = Int where 0 <= it <= 5
type Offsets = List<Offset> where it.size <= 4

test "each numbered document gets its companion, and any other case gets a CHECK" (
  subject: Sort,
  companion: Sort,
  offsets: Offsets,
  wording: Wording,
  layout: Layout,
) {
  if subject == companion { return }
  numbers = Set.of(offsets.map(offset => 4410 + offset)).keys()
  subjects = "{subject.short} {numbers.map(number => "{number}").join(", ")}"
  companions = match wording {
    :each_with => "each with {companion.title}"
    :for_each => "a {companion.short} for each {subject.title}"
    :per => "one {companion.title} per {subject.short}"
  }

  is_above = layout is :line_above and wording is not :each_with
  text = if is_above {
    "{companions}\nB/L 77\n{subjects}"
  } else {
    "B/L 77\n{subjects}{if layout is :one_line { ", " } else { "\n" }}{companions}"
  }

  suffixes: List<Text> = if numbers.is_empty() { [""] } else { numbers.map(number => " {number}") }
  listed = "bill of lading 77; {suffixes.map(suffix => "{subject.title}{suffix}").join("; ")}"
  added = suffixes.map(suffix => "{companion.title}{suffix}").join("; ")
  expect titles(text) == if is_above { "{added}; {listed}" } else { "{listed}; {added}" }

  line = if is_above { 1 } else if layout is :one_line { 2 } else { 3 }
  found = parse(text, Vocabulary.built_in()).remarks.map(remark => (remark.line, remark.is_serious))
  expect found == if numbers.is_empty() { [(line, true)] } else { [] }
}

test "\"each with\" refers to the documents just before it, and \"per\" to all of their kind" {
  expect titles("inv 7\ninvoice 8, invoice 9, each with its own PL")
    == "invoice 7; invoice 8; invoice 9; packing list 8; packing list 9"
  expect titles(
    each(
      "inv 8\ninv 9\neach with PL",
      "inv 8, 9, each incl. PL",
      "inv 8\ninv 9 and 1 PL per invoice",
    )
  ) == "invoice 8; invoice 9; packing list 8; packing list 9"
  expect titles("one COO per PL\ninv 8, each with PL")
    == "certificate of origin 8; invoice 8; packing list 8"
  expect titles("permits 8, 9, each with test report")
    == "permits 8; permits 9; test report 8; test report 9"
}

test "two invoices with one number each get a packing list" {
  expect titles("inv 10 (Acme), 10 (Bolt), 11 (Acme)\none PL per invoice")
    .ends_with("(Acme); packing list 10 (Acme); packing list 10 (Bolt); packing list 11")
}

test "a line may give the numbers that it goes by" {
  text = each("one PL per invoice 8 to 9", "a PL for each invoice (8, 9)")
  expect titles(text) == "packing list 8; packing list 9" and remarks(text) == ""
  expect remarks(each("2 PLs per invoice 8", "inv 1, 2, each with PL 8, 9")) == ""
}

test "companions that the list doesn't settle get a CHECK" {
  (text, expected) = each(
    ("3 invoices, each with PL", "invoice (3 of 3); packing list"),
    ("B/L 77 for 3 pallets, each with PL", "bill of lading 77; packing list"),
    ("inv 8 and credit note 9, each with PL", "credit note 9; packing list"),
    ("inv 8, 9 (PO 77), each with PL", "purchase order 77; packing list"),
    ("inv 8, 9 and a PL for each", "invoice 9; packing list"),
    ("inv 8, 9 with one PL each", "invoice 9; packing list"),
    ("inv 8, 9 and one PL per 3 pallets", "invoice 9; packing list"),
    ("inv 8, 9, each with PL 77", "invoice 9; packing list 77"),
    ("inv 8, 9 and 2 PLs per invoice", "invoice 9; packing list (1 of 2); packing list (2 of 2)"),
    ("inv 8, an invoice, one PL per invoice", "invoice 8; invoice; packing list 8"),
  )
  expect titles(text).ends_with(expected)
  expect remarks(text) == `1! the list doesn't settle how many of "packing list" are due`
}

test "companions that only refer to each other get a CHECK" {
  text = "one PL per invoice\none invoice per PL"
  expect titles(text) == "packing list; invoice"
  expect parse(text, Vocabulary.built_in()).remarks.count(remark => remark.is_serious) == 2
}

test "other uses of \"each\" and \"per\" add no documents" {
  tail = each(
    ", 3 originals each",
    ", each with 3 originals",
    " as per PO 7788",
    ", as per PO 7788",
    " per PO",
  )
  expect titles("PO 7788\ninvoices 8 to 9{tail}\nPL")
    == "purchase order 7788; invoice 8; invoice 9; packing list"
  expect remarks("PO 7788\ninvoices 8 to 9{tail}\nPL") == ""
  expect titles("inv 8\nB/L, 3 originals for each") == "invoice 8; bill of lading"
  expect remarks(each("inv 8\nB/L 3 originals each", "inv 8\nB/L, 1 original each")) == ""
  expect remarks(each("B/L per courier", "invoice per contract 7788", "PO 7\nB/L as per PO")) == ""
}

test "\"each with\" covers the kinds that \"and\" joins to it" {
  (tail, added) = each(
    (" and COO", "certificate of origin 8; certificate of origin 9"),
    (", COO", "certificate of origin"),
    (", and a COO", "certificate of origin"),
    (" and B/L 77", "bill of lading 77"),
  )
  expect titles("inv 8, 9, each with PL{tail}").ends_with("packing list 9; {added}")
  expect remarks("inv 8, 9, each with PL{tail}") == ""
}

test "a kind that may or may not be meant each time gets a CHECK" {
  text = each("inv 8, 9, each with PL, COO and DN", "inv 8, 9, a COO and a PL for each invoice")
  expect titles(text).contains("; certificate of origin; ")
  expect remarks(text) == `1! the list doesn't settle how many of "certificate of origin" are due`
}

test "companions may have exceptions, and may cite an order" {
  wording = each("each with PL", "one PL per invoice")
  expect titles("inv 8, 9, {wording} except 8") == "invoice 8; invoice 9; packing list 9"
  expect remarks("inv 8, 9, {wording} except 8") == ""
  expect remarks("inv 8, {wording} except 8").contains("1! the list doesn't settle")
  expect titles("inv 8, 9, {wording} as per PO 7788")
    == "invoice 8; invoice 9; packing list 8; packing list 9"
}

test "a note on one number of a range doesn't add a document" {
  text = each("Invoices 4410 to 4412 (4411 cancelled)", "3 invoices 4410 to 4412 (4411 cancelled)")
  expect titles(text) == "invoice 4410; invoice 4411; invoice 4412"
  expect remarks(text) == "1: invoice 4411 (cancelled) is listed again, and is expected only once"
}

type Description = plain | acme | bolt
data Mention { is_invoice: Bool, is_ten: Bool, description: Description }
type Mentions = List<Mention> where it.size <= 8

fn Mention.document(self) -> Text {
  "{if @is_invoice { "invoice" } else { "packing list" }} {if @is_ten { 10 } else { 11 }}"
}

fn Mention.title(self) -> Text {
  if @description is :plain { @document() } else { "{@document()} ({@description.name})" }
}

test "a kind and a number are one document, or one for each description" (mentions: Mentions) {
  list = parse(mentions.map(mention => mention.title()).join("\n"), Vocabulary.built_in())
  for at, mention in mentions {
    earlier = mentions[..at].filter(other => other.document() == mention.document())
    described = earlier.filter(other => other.description is not :plain)
    is_another = mention.description is not :plain and not described.is_empty()
    is_new = earlier.is_empty() or (is_another and not described.has(mention))

    added = list.expected.filter(document => document.line == at + 1).map(each => each.title)
    said = list.remarks.filter(remark => remark.line == at + 1).map(remark => remark.text)
    if is_new {
      expect added == [mention.title()] and said.is_empty()
    } else {
      expect added.is_empty()
      expect said == ["{mention.title()} is listed again, and is expected only once"]
    }
  }

  expect list.expected.map(document => document.line).is_sorted()
}

test "a repeat counts once, wherever it is" {
  expect remarks("4 invoices 4410 to 4412 (4411 void)").contains("1! it counts 4, but gives 3")
  expect titles("2 PLs 4410\nPL 4410 (corrected)")
    == "packing list 4410 (1 of 2); packing list 4410 (2 of 2)"
  text = "inv 8, 9\ninv 9 (corrected)\none PL per invoice"
  expect titles(text) == "invoice 8; invoice 9; packing list 8; packing list 9"
  expect remarks(text) == "2: invoice 9 (corrected) is listed again, and is expected only once"
}

test "unknown kinds with one number stay apart" {
  expect titles("55\nHello\npermit 55\nlicence 55") == "document 55; permit 55; licence 55"
}

const hosts: List<(Text, Text)> = [
  ("B/L 556677", ""),
  ("packing list", ""),
  ("invoices 4410 to 4412", ", each with packing list"),
  ("invoice 4410", ", 4412"),
  ("B/L MAEU 123", " and 2 packing lists"),
  ("Invoices:\n4410", "\n4411"),
  ("radiation statement", "; COO"),
]

const surroundings: List<(Text, Text)> = [
  (" ", ""),
  (", ", ""),
  (" (", ")"),
  (" - ", ""),
  ("; ", ""),
  (" / ", ""),
]

const date_forms: List<Text> = [
  "D Feb", "D Feb 2027", "D Feb 27", "Dth of February", "Feb D", "Feb D, 2027", "D-Feb-27",
  "DFEB27", "D/02", "2/D", "D.02.", "D.02.2027", "D/02/27", "2027-02-D", "D. Feb 2027",
  "D Feb 10:30", "D-28 Feb", "Dth", "Hamburg D Feb", "on Mon D/02",
]

type Port = eta | etd | ata | atd
type Weight = kg | kgs | lbs | tons | cbm
type Day = Int where 1 <= it <= 28
type Figure = whole | grouped | decimal
type Detail = date(Port, Day, u8) | weight(u32, Figure, Weight) | containers(Day)

fn pick<T>(choices: [T], choice: u8) -> read T { choices[Int(choice) % choices.size] }

fn Detail.written(self, is_tight: Bool) -> Text {
  match self {
    :date(label, day, form) => {
      date = pick(date_forms, form).replace("D", "{day}")
      "{label.name.upper_ascii()}{if is_tight { " " } else { ": " }}{date}"
    }
    :weight(amount, figure, unit) => {
      digits = match figure {
        :whole => "{amount}"
        :grouped => Int(amount).with_commas()
        :decimal => "{amount}.{amount}"
      }

      "{digits}{if is_tight { "" } else { " " }}{unit.name}"
    }
    :containers(count) => "{count} containers"
  }
}

test "a line reads the same with a port date, a weight or its containers" (
  detail: Detail,
  is_tight: Bool,
  host: u8,
  surrounding: u8,
) {
  (start, end) = pick(hosts, host)
  (before, after) = pick(surroundings, surrounding)
  text = "{start}{before}{detail.written(is_tight)}{after}{end}"
  plain = if detail is :containers(_) { text.replace("containers", "pallets") } else { start + end }
  expect titles(text) == titles(plain)
  expect remarks(text) == remarks(plain) + detail.check(plain)
}

// The CHECK for a weight that could be a number in the series that a line expects.
fn Detail.check(self, line: Str) -> Text {
  :weight(amount, :whole | :decimal, _) = self else return ""
  expected =
    parse(line, Vocabulary.built_in()).expected.filter_map(each => each.reference?.key.to_int())
  distance = expected.map(number => (number - amount).abs()).min() else return ""
  if amount < 1000 or distance is not 1..=20 { return "" }
  "1! {amount} isn't taken as the number of an expected document"
}

test "a line of nothing but a date or a weight adds nothing, but isn't dropped in silence" {
  line = each("ETA 14 Feb", "4500 kg", "ETD 14/01, ETA 14/02", "3 containers")
  expect titles("B/L 7701\n{line}\n7702") == "bill of lading 7701; bill of lading 7702"
  expect remarks("B/L 7701\n{line}\n7702") == "2: \"{line}\" isn't read as a document"
}

test "the numbers beside a date or a weight are kept" {
  text = each(
    "invoices 2010 ETD 14 Jan, 2011 ETD 15 Jan",
    "invoice 2010 ETD 14 Jan 2040 kg, 2011",
    "invoices 2010 450 kg - 2011-2100 kg",
    "ETA 14/02 invoices 2010,2011 40 x 25 kg",
  )
  expect titles(text) == "invoice 2010; invoice 2011" and remarks(text) == ""
  close_weight = "invoice 2010 ETD 14 Jan 2000 kg, 2011"
  expect titles(close_weight) == "invoice 2010; invoice 2011"
  expect remarks(close_weight) == "1! 2000 isn't taken as the number of an expected document"
  expect titles(each("inv 41/2026", "inv 41/2026 of 9 Dec 2026") + ", ETA Feb 14, 2027")
    == "invoice 41/2026"
  expect titles("ETA 14 Feb 12 invoices").ends_with("invoice (12 of 12)")
}

test "what only looks like a port date or a weight" {
  number = each("ATA-14/02", "ETA 4410", "ATA 12/3456", "AB123KG", "123KG45")
  expect titles("invoice {number}") == "invoice {number}"
  expect titles("ATA Carnet 14/02") == "ATA Carnet 14/02"
}

test "a range keeps its middle with number signs, or with \"and including\"" {
  text = each("invoices #4410-#4412", "invoices 4410 up to and including 4412")
  expect titles(text) == "invoice 4410; invoice 4411; invoice 4412"
}

const range_links: List<Text> = [
  "-",
  " - ",
  "--",
  " -> ",
  " → ",
  " > ",
  "..",
  " to ",
  " up to ",
  " through to ",
  " to and including ",
  " up to and incl. ",
  " -\n",
  " to\n\n",
  "\nto ",
  " up to and\nincluding ",
]

test "a range is expanded however it's linked, and a slip in it gets a CHECK" {
  (link, sign) = (each(range_links), each("", "#", "no. "))
  text = "invoices 4400, {sign}4410{link}{sign}4412"
  expect titles(text) == "invoice 4400; invoice 4410; invoice 4411; invoice 4412"
  expect remarks(text) == ""

  // Without spaces, a hyphen may be part of one number.
  if link == "-" and sign == "" { return }
  expect remarks(text.replace("4412", each("4142", "44120"))).starts_with("1! ")
}

test "a range that something interrupts gets a CHECK" {
  aside = each("(Acme)", "dated 8 Jan", "for Hamburg")
  expect remarks("invoice 4410 {aside} to 4412")
    == "1! 4412 isn't taken as the number of an expected document"
}

test "a line that starts anew isn't the end of a range" {
  expect titles(each("invoice 4410 to\n\n2. PL", "invoice 4410 -\n1 PL", "invoice 4410 -\n- PL"))
    == "invoice 4410; packing list"
  expect titles("invoice 4410\nto 12 Harbour Road") == "invoice 4410; Harbour Road 12"
}

test "numbers that start with the year aren't dropped as dates" {
  expect titles("invoices 20270099, 20270100, 20270101")
    == "invoice 20270099; invoice 20270100; invoice 20270101"
}

test "a count after its document stays with it" {
  expect titles("invoice x1 packing list x2 COO x1")
    == "invoice; packing list (1 of 2); packing list (2 of 2); certificate of origin"
}

type Few = Int where 1 <= it <= 3

test "each kind gets its own count, however the counts are written" (
  invoices: Few,
  packing_lists: Few,
  origins: Few,
) {
  form = each("# KIND", "#x KIND", "x# KIND", "KIND x#", "KIND x #", "KINDs (#)", "WORD (#) KIND")
  counted = [("invoice", invoices), ("packing list", packing_lists), ("COO", origins)]
  parts = counted.map(((kind, count)) => {
    form
      .replace("WORD", ["one", "two", "three"][count - 1])
      .replace("#", "{count}")
      .replace("KIND", kind)
  })

  text = parts.join(each(", ", " and ", " - ", " / ", ". ", " ")) + each("", " Hamburg")
  list = parse(text, Vocabulary.built_in())
  expect list.expected.map(document => document.kind else "")
    == List.filled(invoices, "invoice")
      + List.filled(packing_lists, "packing list")
      + List.filled(origins, "certificate of origin")
  expect list.expected.all(document => document.reference is none) and list.remarks.is_empty()
}

test "an order in brackets doesn't take the next invoice" {
  expect titles("invoices 4410 (PO 7788), 4411 (PO 7789)")
    == "invoice 4410; invoice 4411; purchase order 7788; purchase order 7789"
  expect titles(each("inv 4410 (PO 7788,\n7789)", "inv 4410 (PO 7788) (PO 7789)"))
    == "invoice 4410; purchase order 7788; purchase order 7789"
}

data Cited { offset: Offset, order: Offset? }
type Citations = List<Cited> where 2 <= it.size <= 5

test "what's in brackets leaves the numbers around it to their own kind" (invoices: Citations) {
  (open, close) = each((" (", ")"), (" [", "]"), (" (", " ETA 14 Feb)"))
  parts = invoices.map(invoice => {
    aside = if invoice.order is some(order) { "{open}PO {7700 + order}{close}" } else { "" }
    "{4410 + 1000 * invoice.offset}{aside}"
  })

  var text = "inv {parts[0]}"
  link = each(", ", " and ", "\n")
  for at in 1..parts.size {
    // A line that names a kind continues nothing.
    needs_kind = link == "\n" and invoices[at].order is not none
    text.add("{link}{if needs_kind { "inv " } else { "" }}{parts[at]}")
  }

  due = invoices.map(invoice => "invoice {4410 + 1000 * invoice.offset}")
    + invoices.filter_map(invoice => invoice.order).map(order => "purchase order {7700 + order}")
  expect Set.of(titles(text).split_text("; ").map(title => Text(title))) == Set.of(due)
  expect not remarks(text).contains("!")
}

test "a certified copy of an invoice is that invoice" {
  expect titles("Certified copy of invoice 4410") == "invoice 4410 (Certified)"
  expect titles("invoice 4410 - copy of B/L 7701") == "invoice 4410; bill of lading 7701"
}

test "an invoice's amount isn't requested" {
  text = each("invoice 4410 EUR 1,200.00", "invoice 4410, 850.00 USD")
  expect titles(text) == "invoice 4410" and remarks(text) == ""
}

type Thousands = Int where 0 <= it <= 12
type Hundreds = Int where 0 <= it <= 999

test "a line reads the same with an amount" (
  thousands: Thousands,
  rest: Hundreds,
  surrounding: u8,
) {
  (group, point) = each((",", "."), (".", ","))
  whole = if thousands == 0 { "{rest}" } else { "{thousands}{group}{rest.zero_pad(3)}" }
  amount =
    each("EUR #", "USD #", "EUR#", "€#", "# EUR", "# usd", "#USD").replace("#", "{whole}{point}50")
  (before, after) = pick(surroundings, surrounding)
  text = "invoice 4410{before}{amount}{after}, 4411"
  expect titles(text) == "invoice 4410; invoice 4411" and remarks(text) == ""
}

test "what only looks like an amount" {
  expect titles(each("EUR 1 55", "EUR.1 55", "EUR1 55", "EUR 1: 55")) == "movement certificate 55"
  expect titles("invoices 10,11 USD 500") == "invoice 10; invoice 11"
  expect titles("invoices 4410,11 USD").starts_with("invoice 4410")
  expect titles("invoice 4410 EUR 1,200") == "invoice 4410"
}

test "a second range may be shortened too" {
  expect titles("invoices 4410-11, 15-16")
    == "invoice 4410; invoice 4411; invoice 4415; invoice 4416"
}

test "numbers before the verb \"may\" aren't a date" {
  expect titles(each("invoices 10, 11, 12 may follow", "invoices 10, 11-12 may follow"))
    == "invoice 10; invoice 11; invoice 12"
}

test "a line's number isn't its document's" {
  expect titles("1.COO\n2.packing list") == "certificate of origin; packing list"
}

test "a line reads the same however it's numbered" (position: Day) {
  line = each("B/L 556677", "packing list", "invoices 4410 to 4412", "Original COO")
  mark = each("#.", "#. ", "#)", "(#) ", "[#] ", "#: ", "#-", "#- ", "# – ", "#.) ", "#/ ")
  text = "{each("", "• ")}{mark.replace("#", "{position}")}{line}"
  expect titles(text) == titles(line) and remarks(text) == ""
}

test "a number that starts a line without a kind is a document's" {
  expect titles("Invoices:\n10: Acme\n11.2") == "invoice 10 (Acme); invoice 11.2"
}

test "a document's number isn't taken for a line's number or a count" {
  expect remarks("27-INV-0041").starts_with("1! 27 ")
  expect titles("1 invoice 12 packing list 13") == "invoice 12; packing list 13"
}

test "a packing list for every invoice isn't one packing list" {
  expect titles("invoices 8, 9 and a packing list for every invoice")
    == "invoice 8; invoice 9; packing list 8; packing list 9"
}

test "any wording with \"each\" or \"every\" gives all the companions, or a CHECK" {
  word = each("each", "every")
  wording = each(
    "a PL for {word} invoice",
    "a PL for {word} container",
    "a PL with {word} invoice",
    "a PL to {word} invoice",
    "a PL per {word} invoice",
    "{word} with PL",
    "{word} one with a PL",
    "{word} has a PL",
    "{word} having its own PL",
    "{word} accompanied by a PL",
    "{word} of them comes with a PL",
    "{word} invoice has a PL",
  )
  text = "invoices 8, 9{each(", ", "\n")}{wording}"
  is_complete = titles(text) == "invoice 8; invoice 9; packing list 8; packing list 9"
  expect is_complete or remarks(text).contains("! the list doesn't settle")
}

test "thanks at the top of a letter don't end it" {
  expect titles("Dear Ann,\nThank you.\ntest report 55\ninvoice 4410")
    == "test report 55; invoice 4410"
}

type Courtesy = dear | thanks | many_thanks | heading | blank
type Opening = List<Courtesy> where it.size <= 4

test "no opening of a letter changes what's expected" (opening: Opening) {
  lines = opening.map(courtesy => match courtesy {
    :dear => "Dear Ann,\n"
    :thanks => "Thank you.\n"
    :many_thanks => "Many thanks!\n"
    :heading => "Enclosed are:\n"
    :blank => "\n"
  })

  list = each("test report 55\ninvoice 4410", "2 permits", "invoice 4410\ntest report")
  expect titles("{lines.join("")}{list}\nThanks\nJo Smith") == titles(list)
}

test "a short number that goes on with a series isn't a count of originals" {
  expect titles("invoices 10, 11{each(",", " and")} 12 originals")
    == "invoice 10; invoice 11; invoice 12"
  expect titles(each("B/L 77, 10 copies", "B/L 77, 3 originals")) == "bill of lading 77"
}

test "an order that's cited without brackets doesn't take the next invoice either" {
  expect titles("invoices 4410 PO 7788, 4411 PO 7789")
    == "invoice 4410; invoice 4411; purchase order 7788; purchase order 7789"
  expect titles(each("inv 4410 PL 4410, 4411", "inv 4410, PL 4410, 4411"))
    == "invoice 4410; packing list 4410; packing list 4411"
  expect titles(each("inv 4410, PL 7701, 4411", "inv 4410 - PLs 7701, 4411"))
    == "invoice 4410; packing list 7701; packing list 4411"
}

test "a description after a full stop gets a CHECK, and is read as it is without the stop" {
  document = each(
    "Invoice 4410",
    "Inv. No. 4410",
    "4410 invoice",
    "B/L 77, invoices 4410 to 4412",
    "invoices 4410 to 4412 except 4411",
    "invoice 4410 (Acme)",
    "invoice 4410 dated 8 Jan",
    "invoice 4410 ETA 14 Feb",
    "invoices 4410, 4411, each with PL",
    "Invoice:\n4410",
    "permit 55",
  )
  rest = each("Test report", "The signed Test report.", "(Test report)", "3 originals Test report")
  (stopped, plain) = ("{document}. {rest}", "{document} - {rest}")
  expect titles(stopped) == titles(plain) and not remarks(plain).contains("!")
  expect remarks(stopped).split_text("; ").filter(remark => remark.contains("!"))
    == [`1! "Test report" may be another document`]
}

test "each sentence that describes a document gets its own CHECK" {
  expect remarks("Invoice 4410. Test report. Photos. B/L 77 Oslo")
    == `1! "Test report" may be another document; 1! "Photos" may be another document`
  expect titles("Invoice 4410. Test report. Photos, B/L 77 Oslo")
    == "invoice 4410 (Test report); Photos; bill of lading 77 (Oslo)"
}

test "other full stops get no CHECK" {
  text = each(
    "Inv. No. 4410 Acme.",
    "Acme Ltd. invoice 4410 Oslo",
    "Invoice 4410. Signed packing list Oslo",
    "Invoice 4410. Originals enclosed.",
    "Invoices 4410. 4411 Acme",
    "Invoice 4410. Two permits",
    "Packing list. Oslo",
    "Invoice 4410 excl. VAT",
    "Invoice 4410 Acme Co. Ltd",
    "Invoice 4410 (St. Louis)",
  )
  expect not remarks(text).contains("!")
}

type Serial = Int where 1 <= it <= 130
type Serials = List<Serial> where 2 <= it.size <= 4

test "numbers in a run that share what's before the hyphen are each one number" (drawn: Serials) {
  serials = Set.of(drawn).keys()
  if serials.size < 2 { return }
  (start, width) = each(("2027", 2), ("2027", 3), ("27", 2), ("EXP-2027", 3), ("100", 3))
  numbers = serials.map(serial => "{start}-{serial.zero_pad(width)}")
  text = each("Invoices ", "inv ", "Invoices:\n") + numbers.join(each(", ", " and ", "\n", "/"))
  expect titles(text) == numbers.map(number => "invoice {number}").join("; ")
  expect remarks(text) == ""
}

test "such a run may have descriptions, orders, a range and exceptions" {
  text = each(
    "2 invoices 2027-041 for PO 77, 2027-042 for PO 78",
    "invoices 2027-041 to 2027-043 except 2027-043",
    "invoices 2027-041 2027-042",
  )
  expect titles(text) == "invoice 2027-041; invoice 2027-042" and remarks(text) == ""
  expect titles("invoices 2027-041 (Acme), 2027-042 to 2027-043")
    == "invoice 2027-041 (Acme); invoice 2027-042; invoice 2027-043"
}

test "a range stays one if only something outside its run starts as it does" {
  other = each(" and PLs 10-13", "\ninvoices 10-12", " dated 10-01", " for POs 10-13", ", 10-12")
  expect titles("invoices 10-12{other}").starts_with("invoice 10; invoice 11; invoice 12")
  expect titles("invoices 4410-4413 except 4410-4411") == "invoice 4412; invoice 4413"
  expect titles("invoices 2027-41, 2027-42 and DNs 2027-28")
    .ends_with("; delivery note 2027; delivery note 2028")
}

// Each names a known kind. Their starts and ends are what a neighbor could be run together with.
const sentences: List<Text> = [
  "B/L 7701 to follow",
  "Invoice 4410 attached",
  "invoice 4420 dated 5 Jan",
  "B/L 7702 dated Jan. 8, 2027",
  "Invoice 4430 for USD 1,500.00",
  "Invoice 4440 for 20 pcs",
  "Packing list for Comm. Inv. 4410",
  "COO to follow",
  "Enclosed is the B/L",
  "2 packing lists",
  "Inv. No. 4450 and packing list",
  "P.O. 7788 with delivery note",
  "re. invoice 4460",
  "4470 invoice",
  "Acme Ltd. invoice 10",
  "Bolt invoice 10 (urgent)",
  "Insurance",
  "Phyto",
  "Certificate of origin",
  "invoices 4480 to 4483 except 4481",
  "Each with packing list",
  "one COO per invoice",
  "the PL is from J. Smith",
  "B/L 7703 is in house",
  "DN-5510",
  "3. Packing list",
  "B/L 7704 ETA 14. Feb",
  "invoice 4490 for 500 EUR",
  "1 health cert 55",
  "B/L 7705 dated Jan 1st",
  "B/L 7706 to follow in May",
  "Enclosed is the D/N",
]

type Stop = full_stop | exclamation | question
data Sentence { choice: u8, stop: Stop }
type Sentences = List<Sentence> where 2 <= it.size <= 5

fn Sentence.typed(self) -> Text { pick(sentences, @choice) + [".", "!", "?"][Int(@stop)] }

fn expect_same_on_one_line(typed: [Text], space: Str) {
  apart = parse(typed.join("\n"), Vocabulary.built_in())
  together = parse("\n{typed.join(space)}", Vocabulary.built_in())
  expect together.expected == apart.expected.map(document => Expected { ..document, line: 2 })
  expect together.remarks.map(remark => remark.text).sorted()
    == apart.remarks.map(remark => remark.text).sorted()
  expect together.remarks.all(remark => remark.line == 2)
}

test "any two sentences expect the same on one line as on two" {
  first = each(sentences)
  for second in sentences { expect_same_on_one_line(["{first}.", "{second}."], " ") }
}

test "sentences expect the same on one line as on several" (drawn: Sentences) {
  expect_same_on_one_line(drawn.map(sentence => sentence.typed()), each(" ", "  ", "\t", "\u{a0}"))
}

test "a month without a day ends its sentence, unless a day follows" {
  for second in sentences.filter(sentence => not sentence.starts_with("3. ")) {
    expect_same_on_one_line(["B/L 7707 to follow in Feb.", "{second}."], " ")
  }

  expect titles("B/L 7707 to follow by Feb. 3. Packing list") == "bill of lading 7707; packing list"
}

test "a stop that ends no sentence changes nothing" {
  text = each(
    "Packing list for Comm. Inv. 4410 and COO",
    "Invoice No. 4410 and packing list",
    "Packing list re. invoice 4410",
    "Orig. B.L. 7701 and Cert. of origin",
    "Phyto. Certificate No. 55 and EUR. 1 certificate",
    "P.O. Acme 7788 and invoice 4410",
    "P.O. 7788 invoice 4410",
    "B/L. 7701 and invoice 4410",
    "C.I. and P.L. 4410",
    "invoices 4410 dated 5 Jan. 2027, 4411 dated Jan. 6 and a packing list",
    "invoices 4410 and 4411 ETA 14. Feb. each with packing list",
    "invoice 4410 dated 5. 1. 2027 and packing list",
    "invoice 4410 from J. Smith and packing list",
    "Acme S.A. invoice 4410",
    "Pls. find invoice 4410",
    "invoices 4410 (urgent. Call us), 4411 and a packing list",
  )
  expect titles(text) == titles(text.replace(". ", " "))
  expect titles("invoices 4410.. {each("", "invoice ")}4412 and COO").contains("; invoice 4411; ")
}

test "a sentence without a kind stays with the one before, or is a line of its own" {
  expect titles("Invoice 4410. Oslo. B/L 77") == "invoice 4410 (Oslo); bill of lading 77"
  expect titles("Test report. Invoice 4410") == "Test report; invoice 4410"
  expect remarks("Thank you! Invoice 4410") == `1: "Thank you!" isn't read as a document`
}

test "a sentence keeps its real line's number after a range that wraps" {
  expect remarks("invoices 4410 to\n4412. Packing lists").starts_with("2! it doesn't say how many")
}

const asides: List<Text> = [
  "for Acme",
  "Acme",
  "(Acme)",
  "from Acme Ltd.",
  "to follow",
  "dated 5 Jan",
  "dated 5 Jan.",
  "dated 5 Jan 2027",
  "dated Jan 5",
  "dated Jan 5, 2027",
  "(5 Jan)",
  "of 5th January",
  "dated the 5th",
  "dated 5-Jan-27",
  "dated 05/01/2027",
  "dated 5/1",
  "2027-01-05",
  "ETA 14 Feb",
  "ETA 14/02",
  "for Acme ETA 14 Feb 2027",
]

test "a spaced slash or dash after a description or a date is a comma" {
  (start, aside) = (each("invoice", "invoices"), each(asides))
  for (first, next) in [("4410", "4411"), ("410", "411-413"), ("2010", "2011"), ("10", "11")] {
    for mark in ["/", "-", "–"] {
      text = "{start} {first} {aside} {mark} {next} {aside}"
      plain = "{start} {first} {aside}, {next} {aside}"
      expect titles(text) == titles(plain) and remarks(text) == remarks(plain)
    }
  }
}

// Only a slip of the reader can keep a number that's written in one of these from being expected.
const misleading: List<Text> = [
  "#",
  "# Acme",
  "(€): #",
  "# (in $)",
  "# KG",
  "# (5 Jan)",
  "# dated 5 Jan 1999",
  "# for PO 7788",
  "# for USD 500",
  "USD #",
  "RE-#",
  "# to follow",
  "all signed except #",
  "for #",
  "#.00 EUR",
  "cartons #-9000",
  "IMG #",
]

const links: List<Text> = [", ", " and ", " / ", "; ", " "]

data Written { offset: Offset, wording: u8, link: u8 }
type Writings = List<Written> where 1 <= it.size <= 5

test "a number beside an expected one is expected too, or gets one CHECK" (drawn: Writings) {
  // The first number may look like a year. A year that comes straight after a date is part of it.
  first = each(4410, 2049)
  var text = "invoices"
  for at, written in drawn {
    link = if at == 0 { " " } else { pick(links, written.link) }
    if first == 2049 and link == " " and at > 0 { text.add(",") }
    number = first + 4 * written.offset
    text.add("{link}{pick(misleading, written.wording).replace("#", "{number}")}")
  }

  list = parse(text, Vocabulary.built_in())
  expected = list.expected.filter_map(document => document.reference?.key.to_int())
  if not expected.any(number => first <= number <= first + 20) { return }
  for number in drawn.map(written => first + 4 * written.offset) {
    if titles(text).contains(" {number}") { continue }

    // The range of cartons may be read as one number, which has a CHECK of its own.
    checks = unused(text).split_text(", ").filter(check => check.starts_with("{number}"))
    expect not checks.is_empty() and Set.of(checks).size == checks.size
  }
}

test "other slashes and dashes aren't commas" {
  (text, expected) = each(
    ("invoices 4410 A - 4412 A", "invoice 4410 A; invoice 4411 A; invoice 4412 A"),
    ("invoices 27-01-05 - 27-01-07", "invoice 27-01-05; invoice 27-01-06; invoice 27-01-07"),
    ("invoice 4410 ETA 14 / Feb / 27", "invoice 4410"),
    ("invoice 4410 ETA 14 / 02 / 2027", "invoice 4410"),
    ("invoice 4410 dated 5/1 - 7/1", "invoice 4410"),
    ("invoice 4410 Acme - 2 originals Oslo", "invoice 4410 (Acme Oslo)"),
    ("packing list Oslo - 2x", "packing list (Oslo) (1 of 2); packing list (Oslo) (2 of 2)"),
    ("Invoices:\n5 Jan - 4410\n6 Jan - 4411", "invoice 4410; invoice 4411"),
  )
  expect titles(text) == expected and remarks(text) == ""
}

fn unused(text: Str) -> Text {
  found = parse(text, Vocabulary.built_in()).remarks.filter_map(remark => {
    remark.text.strip_suffix(" isn't taken as the number of an expected document")
  })

  found.join(", ")
}

test "a number of four digits within 20 of an expected one gets a CHECK, once" {
  (text, lost) = each(
    ("invoice 4410 for job 4430 for job 4390", "4430, 4390"),
    ("invoice 4410 for job 4431 for job 4389", ""),
    ("invoice 995 for job 998 for job 1002", "1002"),
    ("invoice 4410 resp. 4412 resp. 4412 for job 4412", "4412"),
    ("invoice 4410 for job 4410", ""),
    ("Invoices (€): 4410, 4411, 4412", "4410"),
    ("invoice RE-4410 to RE-4412", "4412"),
    ("invoices AB-4410 for Acme AB-4412", "AB-4412"),
    ("invoices 4410 for Acme/4412", "4412"),
    ("invoices 4410/27 dated 5 Jan 4411/27", "4411/27"),
    ("invoice 9223372036854775807 for job 9223372036854775806", "9223372036854775806"),
    ("Invoices:\n4410\n4411 for Acme 4412", "4412"),
    ("invoice 4410\ninvoice 9000 for job 4411", ""),
    ("Invoice 4410. Invoice 9000 for job 4411", ""),
  )
  expect unused(text) == lost
}

test "another kind's number gets no CHECK" {
  cited = each("invoice 4410", "inv. no. 4410", "INV-4410/4411", "invoices 4405 to 4409 / 4411")
  expect unused("{each("credit note", "test report")} 4412 for {cited}") == ""
  expect unused("invoice 4412 for invoice 4410") == "4410"
  expect unused("invoice 4412 for PO 7788 / 4413") == "4413"
  expect unused("credit note 4412 for invoice 4410 / 4413 for invoice 4411") == "4413"
}

test "a year gets no CHECK, unless it's set apart from its date" {
  date = each("5 Jan 2027", "Jan 2027", "05/01/2027", "01/2027", "2027-01-05", "5-Jan-2027")
  expect unused("invoice 2026 {each("dated", "ETA")} {date}") == ""
  expect unused("invoices 2049, 2050 {each("(5 Jan),", "(5 Jan)", "dated 5 Jan,")} 2051") == "2051"
}

test "an exception only gets no CHECK straight after its run" {
  exception = each("except", "(excluding", "- without", "but not", "not", "except invoice")
  expect unused("invoices 4410 to 4414{each(" ", ", ")}{exception} 4411 and 4413") == ""
  between = each(", all signed", " originals", " (Acme)", " ETA 14 Feb", " for PO 77", " 8.1.2027")
  expect unused("invoices 4410 to 4414{between} {exception} 4411 and 4413") == "4411, 4413"
}

test "each exception is judged by what it follows" {
  expect unused("invoices 4410 to 4414 except 4411, not 4412, all signed except 4413") == "4413"
  expect unused("invoices 4410-4412\n{each("one PL per invoice", "each with PL")} except 4411")
    == ""
}

// Each @ is where the kind's abbreviation may be joined to a number.
const runs: List<Text> = [
  "three KINDs: @4410, @4411, @4412",
  "2 KINDs @4410 @4411",
  "KINDs (4): @4410/@4411 and @9000",
  "KINDs:\n@4410\n@4411",
  "KINDs:\n- @4410 Acme\nETA 14 Feb\n- @4411 Bolt",
  "3 KINDs\n@4410, @4411\n@9000",
  "KINDs @4410 to @4414 except @4411, @4413",
  "KINDs @4410 to @4412 except\n@4411",
  "KINDs @4410 -\n@4412",
  "KINDs @4410\nto @4412",
  "KINDs between @4410 and @4412",
  "KINDs @4410 (Acme) to @4412",
  "KINDs @4410, @11",
  "KINDs @4400, @4410-16",
  "KINDs @2027-041, @2027-042",
  "2 KINDs @4410 (L/C 77), @4411 (L/C 78)",
  "2 KINDs @4410 for Acme / @4411 for Bolt",
  "KINDs @4410 dated 5 Jan - @4411 dated 6 Jan",
  "KINDs:\n@4410\n@4411\n@4410\neach with COO",
  "KINDs @4410 to @4412, all signed except @4411",
  "COOs for KINDs @4410 and @4411",
  "Acme KIND @4410, @4411",
]

test "in a kind's run, its abbreviation before a number changes nothing" (
  run: u8,
  are_joined: [Bool; 4],
) {
  (kind, short) = each(("invoice", "INV"), ("invoice", "ci"), ("proforma invoice", "PI"))
  prefix = short + each("-", "")
  parts = pick(runs, run).replace("KIND", kind).split('@').map(part => Text(part))
  var text = copy parts[0]
  for at, part in parts[1..] {
    text.add(if are_joined[at] { prefix + part } else { part })
  }

  expect titles(text) == titles(parts.join("")) and remarks(text) == remarks(parts.join(""))
}

test "so it is in every such run, with the abbreviation before each number" {
  text = each(runs).replace("KIND", "delivery note")
  (joined, plain) = (text.replace("@", each("DN-", "DN")), text.replace("@", ""))
  expect titles(joined) == titles(plain) and remarks(joined) == remarks(plain)
}

test "a number with its kind's abbreviation is expected even where a bare one would be in doubt" {
  text = each(
    "INV-4410 for Acme, INV-300",
    "2 invoices INV-4410 dated 5 Jan\nINV-300 dated 6 Jan",
    "INV-4410 INV-300",
    "invoices 4410, 4411 except 4411\nINV-300",
    "4410 invoice, INV-300",
    "Invoices:\n1.INV-4410 (PO 77)\n2.INV-300 (PO 78)",
  )
  expect titles(text).replace(" (Acme)", "").starts_with("invoice 4410; invoice 300")
  expect titles("invoices INV-10 Acme, INV-11 Bolt") == "invoice 10 (Acme); invoice 11 (Bolt)"
  expect titles("INV-4410, INV-20270105") == "invoice 4410; invoice 20270105"
}

test "an abbreviation outside its kind's run still names the kind" {
  (text, expected) = each(
    ("invoice 4410, permit 55, INV-4411", "invoice 4410; permit 55; invoice 4411"),
    ("Invoices:\nINV-4410\nPL-4410", "invoice 4410; packing list 4410"),
    ("PL for INV-4410\nINV-4410", "packing list 4410; invoice 4410"),
    ("PL for invoice INV-4410, INV-4410", "packing list 4410; invoice 4410"),
    ("inv 8\none PL per invoice\nPL-77", "invoice 8; packing list 8; packing list 77"),
  )
  expect titles(text) == expected
}
