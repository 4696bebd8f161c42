import ./testing/folders { answers }
import ./vocabulary { Vocabulary }

fn shown(piece: Piece) -> Text {
  match piece {
    :kind(meaning) => "<{meaning.kind}>"
    :mention(meaning) => "(<{meaning.kind}>)"
    :number(reference) => "#{reference.key}"
    :range(range) => shown_range(range)
    :maybe_range(whole, range) => "#{whole.key}?{shown_range(range)}"
    :bad_range(first, last) => "#{first.key}!#{last.key}"
    :count(count) | :late_count(count) => "{count}x"
    :word(word) | :relation(word) => word.text
    :resumed(kind) => "back to <{kind}>"
    :joiner => "&"
    :comma => ","
    :full_stop => "."
    :prefix(meaning) => "<{meaning.kind}>-"
    :figure(number) => "[{number.key}]"
    :exception(_) => "except"
    :each | :unclear_each => "each"
  }
}

fn shown_range(range: Range) -> Text {
  all = range.references()
  "#{all[0].key}..#{all[all.size - 1].key}"
}

fn in_list(text: Str) -> Text {
  read_line(text, Vocabulary.built_in()).map(piece => shown(piece)).join(" ")
}

fn in_name(text: Str, listed: [Text] = []) -> Text {
  keys = Set.of(listed)
  read_name(text, Vocabulary.built_in(), keys).map(piece => shown(piece)).join(" ")
}

test "a number is told from the kind and the words around it" {
  expect in_list(each("Invoice No. 4410", "INV4410", "inv-4410", "invoice #4410", "inv nr4410"))
    == "<invoice> #4410"
  expect in_name("acme-invoice-4410-signed") == "acme <invoice> #4410"
  expect in_name("AcmeInvoice4410") == "acme <invoice> #4410"
  expect in_list("pls find 4410inv") == "#4410 <invoice>"
}

test "a number keeps its letters and its parts" {
  expect in_list(each("B/L MAEU123", "B/L MAEU 123", "B/L maeu-123")) == "<bill of lading> #maeu123"
  expect in_list("inv EXP/2027/041") == "<invoice> #exp2027-041"
  expect in_name(each("inv 4410A", "inv_4410_A", "inv-4410-a", "inv 4410 a")) == "<invoice> #4410a"
  expect in_name("inv XYZ-4410") == "<invoice> #xyz4410"
  expect in_name("inv_4410_2") == "<invoice> #4410-2"
  expect in_name("12CI34") == "#12ci34"
}

test "a name is read in the light of the list" {
  expect in_name("inv_2027_0041") == "<invoice> #2027 #0041"
  expect in_name("inv_2027_0041", ["2027-0041"]) == "<invoice> #2027-0041"
  expect in_name("bl maeu 123", ["maeu123"]) == "<bill of lading> #maeu123"
  expect in_name("inv 1001-1002", ["1001-1002"]) == "<invoice> #1001-1002"
  expect in_name("inv 4410A", ["4410"]) == "<invoice> #4410a"
}

test "ranges" {
  text = each(
    "invoices 4410 to 4416",
    "inv 4410-4416",
    "inv 4410 – 4416",
    "INV4410-INV4416",
    "inv 4410..4416",
    "invoices 4410-16",
    "invoice no 4410 thru invoice no 4416",
    "invoices between 4410 and 4416",
    "inv_4410_to_16",
  )
  expect in_list(text) == "<invoice> #4410..#4416"
  expect in_name(text) == "<invoice> #4410..#4416"
  expect in_list("inv 2027/0041-2027/0045") == "<invoice> #2027-0041..#2027-0045"
  expect in_list("inv A-101-A-103") == "<invoice> #a101..#a103"
}

test "what only looks like a range" {
  expect in_list("invoice 2027-4410") == "<invoice> #2027-4410"
  expect in_list("invoice 4410-27") == "<invoice> #4410-27?#4410..#4427"
  expect in_list("invoices 4410 to 4146") == "<invoice> #4410!#4146"
  expect in_list("invoices 4410/4411/4415") == "<invoice> #4410 #4411 #4415"
  expect in_name("inv-4410-4411-4415") == "<invoice> #4410 #4411 #4415"
}

test "a kind that's only referred to" {
  expect in_list("packing list for invoice 4410") == "<packing list> for (<invoice>) #4410"
  expect in_list("packing list INV-4410") == "<packing list> (<invoice>) #4410"
  expect in_list("copy of invoice 4410") == "of <invoice> #4410"
  expect in_name("CI-PL-4410") == "<invoice> <packing list> #4410"
  expect in_name("CI+PL, BL") == "<invoice> & <packing list> , <bill of lading>"
}

test "counts" {
  expect in_list(each("two packing lists", "2 signed PLs", "2x P/L", "2 × pl", "2 pl"))
    == "2x <packing list>"
  expect in_list(each("packing list x2", "packing lists (2)")) == "<packing list> 2x"
  expect in_list("twenty-one invoices") == "21x <invoice>"
  expect in_list("2 radiation statements") == "2x radiation statements"
  expect in_list("invoices 10, 11 and 2 PLs") == "<invoice> #10 , #11 & 2x <packing list>"
}

test "small numbers that aren't counts" {
  expect in_list("invoice 12 packing list 13") == "<invoice> #12 <packing list> #13"
  expect in_list("441 invoice") == "#441 <invoice>"
  expect in_list("invoices 10 (Acme), 11 (Bolt)") == "<invoice> #10 acme , #11 bolt"
  expect in_list("B/L ONE123456") == "<bill of lading> #one123456"
  expect in_name("2 invoice") == "#2 <invoice>"
}

test "dates, amounts and versions aren't numbers" {
  aside = each("8 Jan 2027", "8th of January", "Jan 8 2027", "USD 12,500.00", "(3 pages)", "v2")
  expect in_list("invoice 4410 {aside}") == "<invoice> #4410"
  expect in_list("invoice 4410 {each("Jan 8, 2027", "USD 2027")}") == "<invoice> #4410 [2027]"
  expect in_list(each("3/3 B/L 123", "three copies B/L 123")) == "<bill of lading> #123"
  expect in_name(each("inv 4410 (2)", "inv-4410-v2", "scan0007 inv 4410", "inv 4410 copy"))
    == "<invoice> #4410"
  expect in_name("PL 1 of 3") == "<packing list> #1"
  expect in_name("inv-4410-2027-01-08") == "<invoice> #4410 #2027-01-08"
}

test "a name's port dates and weights aren't numbers, unless the list gives them" {
  expect in_name(each("PL 4410, 4500 kg", "PL_4410_4500kg", "PL 4410 ETA 14-02"))
    == "<packing list> #4410"
  expect in_name("inv 4410 KG Logistics", ["4410"]) == "<invoice> #4410 kg logistics"
}

test "a number that looks like a version is kept if the list gives it" {
  expect in_list("invoice V12") == "<invoice> #v12"
  expect in_name("invoice V12", ["v12"]) == "<invoice> #v12"
}

test "a packing list without prices keeps its number" {
  expect answers("PL 4410, 4411", ["PL without prices 4411"]) == "-, PL without prices 4411"
}

test "what a document is without only describes it" {
  lack = "{each("without", "excl", "excluding")} {each("prices", "Vat", "the stamp")}"
  (text, rest) = each(
    ("PL {lack} 4411", "-"),
    ("PL 4411 {lack}", "-"),
    ("PL {lack} for invoice 4411", "-"),
    ("PL 4411 {lack} and invoice 4411", "PL 4411 {lack} and invoice 4411"),
  )
  expect answers("PL 4410, 4411\ninvoice 4411", [text]) == "-, {text}, {rest}"
  expect answers("PL 4410", ["4410/{text}"]) != "4410/{text}"
  expect answers(text, ["PL 4411", "PL 7000"]).starts_with("PL 4411")
  expect answers("PL 4410 {lack}, 4411", ["PL 4410", "PL 4411"]) == "PL 4410, PL 4411"
}

test "a described document can still be left out of a range" {
  name = "inv 4410-4411 {each("without", "excluding", "except")} the damaged 4411"
  expect answers("inv 4410, 4411", [name]) == "{name}, -"
  expect answers("PL", ["all docs without revised PL"]) == "-"
}

test "a copy of a document is that document, whatever comes before it" {
  before = each("", "certified ", "non-negotiable ", "Acme's ")
  text =
    "{before}{each("copy", "copies", "original", "scan", "full set")} of {each("", "the ")}BL 77"
  expect answers(text, ["BL 77"]) == "BL 77"
  expect answers("B/L 77", [text]) == text
  expect answers("inv 4410{each(" ", " - ", ". ")}{text}", ["inv 4410"]) == "inv 4410, -"
}
