import file_details
import random
import system { FakeDisk }
import ./folder
import ./testing/folders { answers, confirmed_count, findings_for }

test "a file goes to the item with its number, and not to an earlier one that it resembles" {
  expect answers("inv 4410, 4401", ["inv 4401"]) == "-, inv 4401"
  expect answers("inv 4410, 4401", ["inv 4401", "inv 4402"]) == "-, inv 4401"
  expect answers("an invoice\ninvoice 4410", ["inv 4410"]) == "-, inv 4410"
  expect answers("an invoice\ninvoice 4410", ["inv 4410", "inv 9000"]) == "inv 9000, inv 4410"
}

test "an item keeps its own file, even if one without a number could then be confirmed instead" {
  expect answers("invoice 4410\nan invoice", ["inv 4410", "4410"]) == "inv 4410, -"
  expect answers("an invoice\ninvoice 4410", ["inv 4410", "4410"]) == "-, inv 4410"
}

test "a swapped number goes to the item that it's a swap of" {
  expect answers("invoices 4411 to 4413", ["inv 4411", "inv 4431"]) == "inv 4411, -, inv 4431?"
}

test "one file answers several items only when its name says so" {
  expect answers("inv 4410-4412", ["inv 4410-4411"]) == "inv 4410-4411, inv 4410-4411, -"
  expect answers("inv 4410-4411", ["invoices"]) == "invoices?, -"
  expect answers("two packing lists", ["packing lists"]) == "packing lists, -"
  expect answers("inv 4410\nPL 4410", ["4410"]) == "4410?, -"
  expect answers("inv 4410\nPL", ["PL for invoice 4410"]) == "-, PL for invoice 4410"
}

test "a spare copy answers no other number, but may answer an item without one" {
  expect answers("inv 4410-4413", ["inv 4410-4411.pdf", "inv 4410-4411.xls"]).ends_with(", -, -")
  expect answers("inv 10, 11", ["inv 10.pdf", "inv 10.xls"]).ends_with(", -")
  expect answers("inv 4410, PO 7788", ["inv 4410 PO 7788.pdf", "inv 4410 PO 7788.xls"])
    .ends_with(", -")
  expect answers("inv 4410, an invoice", ["inv 4410.pdf", "inv 4410.xls"]).contains("-") == false
}

test "a spare of an unknown kind answers no other number, even in another kind's folder" {
  paths: List<Text> = ["Invoices/permit 4412.pdf", "Invoices/permit 4412.xls"]
  expect answers("permit 4412\n{each("permit", "invoice")} 4413", paths).ends_with("?, -")
}

test "a near number is still doubtful if no listed document has it with that kind" {
  expect answers("inv 4413, PL 4431", ["inv 4431", "PL 4431"]) == "inv 4431?, PL 4431"
  expect answers("inv 4413, PO 7788", ["inv 4431 PO 7788", "PO 7788"])
    == "inv 4431 PO 7788?, PO 7788"
  expect answers("PO 7788, 7789", ["inv 4431 PO 7788", "PO 7788"]) == "PO 7788, -"
}

test "small signs settle a tie" {
  expect answers("PL Hamburg\nPL Oslo", ["PL Oslo"]) == "-, PL Oslo"
  expect answers("3 packing lists", ["PL 2 of 3"]) == "-, PL 2 of 3, -"
  expect answers("inv 10 (Acme), 10 (Bolt)", ["Bolt/inv 10"]) == "-, Bolt/inv 10"
  expect answers("inv 10\ninv 10 (Acme), 10 (Bolt)", ["Acme/inv 10"]) == "Acme/inv 10, -"
}

test "listing a draft too doesn't let it pass for the document" {
  expect answers("B/L 77\ndraft B/L 77", ["BL 77 draft"]) == "BL 77 draft?"
}

test "extras are unused files, and the unlisted documents in combined ones" {
  expect findings_for("inv 4410-4411", ["inv 4410-4412", "menu"]).extras == [
    Extra { path: "inv 4410-4412", reason: :also_holds(["invoice 4412"]) },
    Extra { path: "menu" },
  ]
}

test "a file with several names is one file, and goes by the most useful"
    with Fs, Disk, FileInfo, FileControl = FakeDisk.new() {
  Fs.files["box/PL b"] = ['x']
  Fs.files["box/scan"] = ['x']
  file_details.make_symlink("PL b", "box/PL a")
  file_details.make_hard_link("box/PL b", "box/PL c")
  file_details.make_symlink("scan", "box/inv 7")

  known = Vocabulary.built_in()
  items = cover_list.parse("inv 7, 2 PLs", known).expected
  found = compare(items, folder.scan("box", []).files, [], known, [])
  expect found.outcomes.map(outcome => outcome.answer?.file.path else "-") == ["inv 7", "PL b", "-"]
  expect found.extras == [
    Extra { path: "PL a", reason: :same_file_as("PL b") },
    Extra { path: "PL c", reason: :same_file_as("PL b") },
    Extra { path: "scan", reason: :same_file_as("inv 7") },
  ]
}

test "a listed document doesn't go by a linked name that only resembles other numbers" {
  expect answers("inv 4410-4414", ["inv 4410 draft", "inv 4511-4514 -> inv 4410 draft"])
    == "inv 4410 draft?, -, -, -, -"
}

test "a linked name gets no credit for confirming one item twice" {
  paths: List<Text> = ["inv 4410", "PL 7701-7702 -> inv 4410"]
  expect answers("inv 4410\na packing list", paths) == "inv 4410, -"
  expect answers("inv 4410\n2 packing lists", paths) == "-, PL 7701-7702, PL 7701-7702"
}

const fragments: List<Text> = [
  "inv", "invoices", "PL", "B/L", "EUR1", "4410", "4412", "11", "2", "1", "0", "007", "2027", "08",
  "99999999999999999999", "to", "and", "for", "of", "not", "except", "between", "no", "x", "v", "A",
  "two", "twenty", "Jan", "USD", "pages", "scan", "dated", "Acme", "é", "٤", "regards",
]

const separators: List<Text> = [
  "", " ", " ", " ", "-", "_", "/", ".", ", ", "+", " (", ")", ":", "\n", "..",
]

type Jumble = List<(u8, u8)> where it.size <= 12

fn jumbled(jumble: Jumble) -> Text {
  jumble
    .map(((word, gap)) => {
      fragments[Int(word) % fragments.size] + separators[Int(gap) % separators.size]
    })
    .join("")
}

// Returns the runs of digits in a text, without relying on how the program reads it.
fn digits_in(text: Str) -> Text {
  Text(text.replace("٤", "4").bytes.filter(byte => byte.is_digit()).utf8_lossy())
}

test "any jumble can be checked, and a lone number is only confirmed by its own digits" (
  line: Jumble,
  name: Jumble,
  number: u16,
) {
  jumble = jumbled(name).replace("/", "_/_")
  _ = findings_for(jumbled(line), ["a{jumble}.pdf"])

  // A jumble seldom has a generated number, so those that jumbles are made of are tried too.
  for path in ["a{jumble}.pdf", "inv {jumble}.pdf"] {
    is_single = LabelReader(Vocabulary.built_in(), []).label(path).offers.size == 1
    for wanted in [Int(number), 4410, 4412, 11] {
      outcome = findings_for("invoice {wanted}", [path]).outcomes[0]
      if outcome.status() is :confirmed and is_single {
        expect digits_in(path).contains("{wanted}")
      }
    }
  }
}

test "many jumbles in a row" (seed: u8) {
  var rng = random.new(Int(seed))
  known = Vocabulary.built_in()
  for _ in 0..20 {
    text = jumbled(List.filled_by(rng.below(12), _ => (u8(rng.below(256)), u8(rng.below(256)))))
    list = cover_list.parse(text, known)
    label = LabelReader(known, list.expected).label(text)

    // Nothing is dropped without a word.
    expect text.is_empty() or not list.expected.is_empty() or not list.remarks.is_empty()
    expect not label.offers.is_empty()
  }
}

table Sort | title: Str {
  invoice  | "invoice"
  house    | "house bill of lading"
  lading   | "bill of lading"
  unknown  | "permit"
}

// The short ones also look like numbers that only put files in order.
table Number | value: Int {
  a          | 12
  b          | 21
  c          | 4412
  d          | 4413
  e          | 4421
}

type Naming = plain | draft | in_kind_folder | in_number_folder | page_in_folder | combined | citing
data Listed { sort: Sort, number: Number, copies: List<Naming> } where copies.size <= 3
type Listing = List<Listed> where it.size <= 6

fn Listed.path(self, naming: Naming) -> Text {
  (title, number) = (@sort.title, @number.value)
  match naming {
    :plain => "{title} {number}.pdf"
    :draft => "{title} {number} draft.pdf"
    :in_kind_folder => "{title}/{number}.pdf"
    :in_number_folder => "{number}/{title}.pdf"
    :page_in_folder => "{title} {number}/2.pdf"
    :combined => "{title} {number} and {title} 9000.pdf"
    :citing => "{title} {number} replaces {if number < 100 { 21 } else { 4413 }}.pdf"
  }
}

test "a number that no file was made for is requested, however many copies the others have" (
  listing: Listing,
) {
  var paths: List<Text> = ["menu.pdf"]
  for document in listing {
    for naming in document.copies { paths.push("scan {paths.size}/{document.path(naming)}") }
  }

  text = listing.map(document => "{document.sort.title} {document.number.value}\n").join("")
  sent = listing.filter(document => not document.copies.is_empty())
  for outcome in findings_for(text, paths).outcomes {
    is_sent = sent.any(document => outcome.item.reference?.key == "{document.number.value}")
    expect is_sent or outcome.status() is :missing
  }
}

// Those from 1 to 31 make a number look like a date.
type Serial = Int where 0 <= it <= 50

test "numbers with the year in them are listed and matched like any others" (
  first: Serial,
  second: Serial,
) {
  if first == second { return }
  start = each("202701", "27-01-")
  (a, b) = ("{start}{first.zero_pad(2)}", "{start}{second.zero_pad(2)}")
  expect answers("invoices {a}, {b}", ["inv {a}", "inv {b}"]) == "inv {a}, inv {b}"
  expect answers("invoice {a}", ["{a}/inv {b}"]) != "{a}/inv {b}"
}

test "a number beside \"originals\" or \"copy\" is still the document's" {
  expect answers("invoices 101, 102, 103 originals by courier", ["inv 101", "inv 102"])
    == "inv 101, inv 102, -"
  expect answers("invoices 0411, 0412", ["invoice copy 0412"]) == "-, invoice copy 0412"
}

type ThreeDigits = Int where 100 <= it <= 999

test "no word for a copy takes a document's number, on the list or in a name" (
  digits: ThreeDigits,
) {
  number = "{each("", "0")}{digits}"
  word = each("copy", "copies", "original", "originals", "set", "sets")
  worded = each("invoice {word} {number}", "invoice {number} {word}")
  expect answers(worded, ["inv 77001", "inv {number}"]) == "inv {number}"
  expect answers("invoice {number}", [worded]) == worded
}

test "a packing list without prices keeps its number" {
  expect answers("PL 4410, 4411", ["PL without prices 4411"]) == "-, PL without prices 4411"
}

test "what a document is without only describes it" {
  lack = "{each("without", "excl", "excluding")} {each("prices", "Vat", "the stamp")}"
  (text, rest) = each(
    ("PL {lack} 4411", "-"),
    ("PL 4411 {lack}", "-"),
    ("PL {lack} for invoice 4411", "-"),
    ("PL 4411 {lack} and invoice 4411", "PL 4411 {lack} and invoice 4411"),
  )
  expect answers("PL 4410, 4411\ninvoice 4411", [text]) == "-, {text}, {rest}"
  expect answers("PL 4410", ["4410/{text}"]) != "4410/{text}"
  expect answers(text, ["PL 4411", "PL 7000"]).starts_with("PL 4411")
  expect answers("PL 4410 {lack}, 4411", ["PL 4410", "PL 4411"]) == "PL 4410, PL 4411"
}

test "a described document can still be left out of a range" {
  name = "inv 4410-4411 {each("without", "excluding", "except")} the damaged 4411"
  expect answers("inv 4410, 4411", [name]) == "{name}, -"
  expect answers("PL", ["all docs without revised PL"]) == "-"
}

test "a packing list for a range of cartons is one packing list" {
  expect answers("two packing lists", ["PL cartons 101-150"]).ends_with(", -")
}

test "the cartons or pages that a document covers don't multiply it" {
  part = each("cartons", "carton", "ctns", "pallets", "boxes", "items", "pages", "cartons no.")
  numbers = each("1-50", "101-150", "101 - 150", "1 to 3", "1 and 2", "1, 2 & 3", "101_102")
  text = each("PL {part} {numbers}", "PL for {part} {numbers}", "{part} {numbers} PL")
  expect findings_for("3 PLs", [text]).outcomes.count(outcome => outcome.answer is not none) == 1

  // They tell it from another, though.
  expect answers(text, [text]) == text
  expect answers(text, ["PL {part} 101-160"]).ends_with("?")
}

test "cartons take no document's number or count with them" {
  expect answers("PL 4410", ["PL cartons 1-50, 4410"]) == "PL cartons 1-50, 4410"
  expect answers("PL 4410, 4411", ["PL pallet 3 - 4411"]).starts_with("-, PL")
  expect answers("PL cartons 1-50, 2 COOs", ["menu"]) == "-, -, -"
  expect answers("inv 101 for pallets 1-3, 102 for pallets 4-6", ["inv 102"]) == "-, inv 102"
  expect answers("packing lists for pallets 1 to 3", ["menu"]) == "-, -, -"
}

test "a count of pages or boxes isn't the short form of a number" {
  expect answers("inv 4410, 4411", ["invoices 4410 - 1 page"]) == "invoices 4410 - 1 page, -"
  expect answers("inv 4410, 4412", ["inv 4410, 12 boxes"]) == "inv 4410, 12 boxes, -"
}

type Quantity = Int where 2 <= it <= 99

test "a quantity after a number adds no document, on the list or in a name" (quantity: Quantity) {
  unit = each("pages", "originals", "pallets", "boxes", "packages", "drums", "Jan")
  text = "{each("inv", "invoices")} 4400, 4401{each(" - ", ", ", " and ", " ")}{quantity} {unit}"
  expect answers(text, ["inv 4400", "inv 4401"]) == "inv 4400, inv 4401"
  found = findings_for("inv 4400, 4401", [text])
  expect found.outcomes.all(outcome => outcome.status() is :confirmed) and found.extras.is_empty()
}

test "a count after a dash isn't the end of a range" (count: Quantity) {
  outcomes = findings_for("invoices 4400, 4401 - {count} packing lists", ["menu"]).outcomes
  expect outcomes.count(outcome => outcome.item.kind == "invoice") == 2
  expect outcomes.size == 2 + count
}

test "a copy of a document is that document, whatever comes before it" {
  before = each("", "certified ", "non-negotiable ", "Acme's ")
  text =
    "{before}{each("copy", "copies", "original", "scan", "full set")} of {each("", "the ")}BL 77"
  expect answers(text, ["BL 77"]) == "BL 77"
  expect answers("B/L 77", [text]) == text
  expect answers("inv 4410{each(" ", " - ", ". ")}{text}", ["inv 4410"]) == "inv 4410, -"
}

data Stretch { gap: Step, size: Step }
type Step = Int where 1 <= it <= 4
type Stretches = List<Stretch> where 1 <= it.size <= 4

test "only the first number of a run has to be written in full" (stretches: Stretches) {
  link = each("-", " to ")
  var due = List<Int>(), parts = List<Text>()
  for stretch in stretches {
    first = (due.last() else 4400) + stretch.gap
    for offset in 0..stretch.size { due.push(first + offset) }
    start = if parts.is_empty() { "{first}" } else { (first % 100).zero_pad(2) }
    end = ((first + stretch.size - 1) % 100).zero_pad(2)
    parts.push(if stretch.size == 1 { start } else { "{start}{link}{end}" })
  }

  short = "invoices {parts.join(each(", ", " and "))}"
  full = "invoices {due.map(number => "{number}").join(", ")}"
  for (list, name) in [(short, full), (full, short)] {
    expect answers(list, [name]) == List.filled(due.size, name).join(", ")
  }
}

test "a range of days isn't short for a range of numbers" {
  name = "invoices 4410, {each("14-16", "14 to 16")} Feb"
  expect answers("inv 4410, 4415", [name]) == "{name}, -"
}

test "a name's count of anything else is no document either" (quantity: Quantity) {
  name = "{each("inv 4400, 4401", "invoices 4400-4401")} and {quantity} {each("photos", "Samples")}"
  found = findings_for("inv 4400, 4401", [name])
  expect found.outcomes.all(outcome => outcome.status() is :confirmed) and found.extras.is_empty()
}

test "paperwork about any document is doubtful, and never comes ahead of the document" {
  kind = each("BL", "certificate of origin", "invoice", "letter of instruction", "permit")
  word = each("instruction", "Application", "REQUEST") + each("", "s")
  document = kind + each("", " 7701")
  path = each("{document} {word}.pdf", "{word}_{document}.pdf", "{word}/{document}.pdf")
  expect answers(document, [path]) == "{path}?"
  expect answers(document, [path, "z/{document}.pdf"]) == "z/{document}.pdf"
}

test "a word that's part of a kind's name doesn't warn" {
  name = each("letter of instruction", "Shipper's Letter of Instructions", "LetterOfInstruction")
  path = each("{name} 77.pdf", "{name}/77.pdf")
  expect answers("SLI 77", [path]) == path
}

test "a packing list and its look-alikes only answer their own kind" {
  kinds: List<List<Text>> = [
    ["packing list", "Packing_Lists", "packing slip", "pakcing list", "pcking list", "pck list"],
    ["packing declaration", "PackingDeclarations", "packing delcaration"],
    ["picking list", "PICKING-LISTS", "pickng list", "pick list", "picking slip"],
  ]
  (listed, sent) = (each(0..3), each(0..3))
  name = kinds[sent][each(0..kinds[sent].size)]
  path = each("{name} 4410.pdf", "{name}/4410.pdf")
  expect answers(kinds[listed][0] + each("", " 4410"), [path])
    == if listed == sent { path } else { "-" }
  expect answers("{name} 4410", [kinds[listed][0] + " 4410"]).starts_with("-") == (listed != sent)
}

table Mark | text: Str | is_of_copy: Bool {
  bare     | ""        | false
  first    | " (1)"    | true
  ninth    | "(9)"     | true
  copied   | " - Copy" | true
  tenth    | " (10)"   | false
  lettered | " b"      | false
}

// These are in the order of their names.
type Extension = doc | pdf | xlsx
data Saved { is_below: Bool, mark: Mark, extension: Extension }
type Savings = List<Saved> where 1 <= it.size <= 6

fn Saved.path(self, name: Str) -> Text {
  "{if @is_below { "mail/" } else { "" }}{name}{@mark.text}.{@extension.name}"
}

// The ticket's rule, for files that are all named after one document.
fn Saved.original(self, all: [Saved]) -> Saved? {
  beside = all.filter(other => other.is_below == @is_below).sorted_by(it => Int(it.extension))
  if @mark.is_of_copy and beside.first_where(other => other.mark is :bare) is some(bare) {
    return bare
  }

  first = try beside.first_where(other => other.mark == @mark)
  if first == self { none } else { first }
}

test "just the files that may be copies are doubtful, and each names its original" (all: Savings) {
  saved = Map.of(all, file => (file.path("PL"), file))
  found = findings_for("6 packing lists", saved.keys())
  answered = found.outcomes.filter_map(outcome => outcome.answer)
  expect answered.size == saved.size
  for answer in answered {
    reasons: List<Text> = match (try saved.get(answer.file.path)).original(all) {
      some(original) => ["it may be a copy of {original.path("PL")}"]
      none => []
    }

    expect answer.fit.doubts.map(doubt => doubt.explanation()) == reasons
  }
}

test "a file and its copy confirm as much as the file alone" (mark: Mark, extension: Extension) {
  if mark is :tenth | :lettered { return }
  list = "2 PLs\ninv 10 (Acme), 10 (Bolt), 4410, 4411\n2 invoices\n2 permits"
  name = each("PL", "inv 10", "inv.4410-4411", "CI+PL 4410", "Invoices/scan", "permits", "PL (2)")
  second = Saved { is_below: false, mark, extension }.path(name)
  alone = confirmed_count(list, ["{name}.pdf"])
  expect alone > 0 and confirmed_count(list, ["{name}.pdf", second]) == alone
}

test "a copy doesn't confirm under a link's name, and a file is no copy of itself" {
  expect confirmed_count("2 PLs", ["PL.pdf", "PL.xlsx", "new PL.xlsx -> PL.xlsx"]) == 1
  link = each("PL.doc", "PL (1).pdf", "PL - Copy.xlsx")
  expect answers("2 PLs", ["PL.pdf", "{link} -> PL.pdf"]) == "PL.pdf, -"
}

test "a copy's mark may follow the extension, but a number is no extension" {
  expect answers("2 PLs", ["PL.pdf", "PL.pdf (1)"]) == "PL.pdf, PL.pdf (1)?"
  expect answers("inv 4410, 4411", ["inv.4410", "inv.4411"]) == "inv.4410, inv.4411"
}

test "the original has to be usable, and goes before its copy even if it's doubtful" {
  expect answers("PL", ["PL (1).pdf", "PL.pdf -> gone"]) == "PL (1).pdf"
  expect answers("PL", ["PL draft.pdf", "PL draft (1).pdf"]) == "PL draft.pdf?"
}

type Word = acme | bolt | oslo
type Description = List<Word> where 1 <= it.size <= 2
type Descriptions = List<Description> where 1 <= it.size <= 4
type PathWords = List<Word> where it.size <= 3

fn written(words: [Word]) -> Text { words.map(word => word.name).join(" ") }

test "a path with one listed description only answers those that it has all of" (
  descriptions: Descriptions,
  said: PathWords,
) {
  listed = Set.of(descriptions).keys()
  list = listed.map(words => "invoice 4410 ({written(words)})\n").join("")
  form = each("# docs/inv 4410", "inv 4410 (#)", "#2027/inv 4410", "# inv 4410 draft", "inv 4401 #")

  // There's a file for every item, and another supplier's documents with other numbers or kinds.
  paths = List.filled_by(listed.size, at => "scan {at}/{form.replace("#", written(said))}.pdf")
  outcomes = findings_for("{list}invoice 77 (acme)\nB/L 4410 (bolt)", paths).outcomes
  is_said = listed.map(words => words.all(word => said.has(word)))
  for at in 0..listed.size {
    expect (outcomes[at].answer is not none) == (is_said[at] or not is_said.has(true))
  }
}

test "a description may be misspelled, but isn't taken for one that's like it" {
  (own, other, typed) = each(
    ("Bolt", "Bolton", "Bolt"),
    ("Bolton", "Bolt", "Bolton"),
    ("Schmidt", "Schmitt", "Schmidt"),
    ("Hamburg", "Oslo", "Hambrug"),
  )
  paths: List<Text> = ["inv 10 {typed}", "inv 10 {typed} signed"]
  expect answers("inv 10 ({other}), 10 ({own})", paths).starts_with("-, inv 10")
}

test "the suppliers of an unknown kind are kept apart too, but two unknown kinds are as they were" {
  paths: List<Text> = ["Bolt/permit 55", "Bolt/permit 55 signed"]
  expect answers("permit 55 (Acme)\npermit 55 (Bolt)", paths).starts_with("-, Bolt/")
  expect answers("licence 55\npermit 55", paths).contains("?, Bolt/")
}

test "a document without a description takes no path from one that has it" {
  expect confirmed_count("2 PLs 4410\nPL 4410 (corrected)", ["a/PL 4410", "b/PL 4410"]) == 2
}

table Paper | name_in_file: Str {
  invoice   | "INV"
  packing   | "packing list"
  origin    | "COO"
  proforma  | "PI"
}

type Papers = List<Paper> where 1 <= it.size <= 3

test "a name that goes on to other kinds is doubtful, for the last of them that needs it" (
  first: Paper,
  later: Papers,
  listed: Papers,
  received: Papers,
) {
  named = Set.of([first] + later).keys()
  if named.size == 1 { return }
  rest = named[1..].map(paper => Text(paper.name_in_file)).join(each("_", " - Acme ", " signed "))
  path = "{first.name_in_file}{each("4410_", " no. 4410 - ", " 4410 2027-01-08 ")}{rest}.pdf"

  // The path suits the first kind's description, which mustn't tip the balance.
  due = Set.of(listed).keys()
  list = due.map(paper => "{paper.name_in_file} 4410{if paper == first { " Acme" } else { "" }}\n")
  sent = received[1..].filter(paper => due.has(paper))
  found = findings_for(list.join(""), sent.map(paper => "{paper.name_in_file} 4410.pdf") + [path])
  taker = named.last_where(paper => due.has(paper) and not sent.has(paper))
  for at, outcome in found.outcomes {
    expect (outcome.status() is :confirmed) == sent.has(due[at])
    if due[at] != taker { continue }
    answer = try outcome.answer
    expect answer.file.path == path and answer.fit.doubts == [:side_kind]
  }

  expect found.outcomes.count(outcome => outcome.answer?.file.path == path) <= 1
}

test "such a name answers one item, however its numbers are given" {
  name = each("4410_CI_PL", "INV4410-4411_PL", "invoices 4410 and 4411 - packing list")
  expect answers("inv 4410, 4411\nPL 4410, 4411", [name]) == "-, -, {name}?, -"
  expect answers("PL 4411", ["INV4410-4411_PL"]) == "INV4410-4411_PL?"
}

test "a later kind that's joined on, or has a number, leaves the first one sure" {
  name = each(
    "Invoice 4410 and packing list.pdf",
    "Invoice 4410 with revised packing list.pdf",
    "Invoice 4410, packing list.pdf",
    "CI_PL_4410.pdf",
    "Invoice_4410_PO7788.pdf",
  )
  expect answers("invoice 4410", [name]) == name
}

test "a copy may have an unusual extension, but a warning word isn't one" {
  expect confirmed_count("2 PLs", ["PL.pdf", each("PL.numbers", "PL.7z", "PL (1).xhtml")]) == 1
  expect answers("B/L 77", ["BL 77.draft", "BL 77.pdf"]) == "BL 77.pdf"
}

fn replaced(path: Str, latest: Str) -> Extra { Extra { path, reason: :replaced_by(latest) } }

test "an older version answers nothing, not even as a guess" {
  expect answers("inv 4412, 4413, an invoice", ["inv 4421 v1", "inv 4421 v2"]).count("v1") == 0
  expect answers("inv 4410, PL 4410", ["INV4410_PL", "INV4410_PL v2"]) == "-, INV4410_PL v2?"
}

test "a version on the list, or a word such as final, counts for nothing" {
  list = "invoice 4411 {each("v1", "(rev 1)", "version 1")}"
  expect answers(list, ["inv 4411 v1", "inv 4411 v2"]) == "inv 4411 v2"
  expect confirmed_count("2 PLs", ["PL v2.pdf", each("PL final.pdf", "pl v1.pdf")]) == 2
}

test "a copy of an older version is still a copy" {
  expect answers("2 PLs", ["PL.pdf", "PL (1).pdf", "PL v2.pdf"]) == "PL v2.pdf, PL (1).pdf?"
}

test "an older version is replaced under all of its names" {
  found = findings_for("2 PLs", ["PL v1", "PL v2", "new PL -> PL v1", "DN -> PL v1", "DN v3"])
  expect found.outcomes.map(outcome => outcome.answer?.file.path else "-") == ["PL v2", "-"]
  expect found.extras == [
    replaced("DN", "DN v3"),
    Extra { path: "DN v3" },
    replaced("PL v1", "PL v2"),
    replaced("new PL", "PL v2"),
  ]
}

test "a file that also has the latest name isn't replaced" {
  found = findings_for("2 PLs", ["PL v1", "PL v2", "PL -> PL v2"])
  expect found.outcomes.map(outcome => outcome.answer?.file.path else "-") == ["PL v2", "-"]
  expect found.extras
    == [Extra { path: "PL", reason: :same_file_as("PL v2") }, replaced("PL v1", "PL v2")]
  expect answers("2 PLs", ["PL v1", "PL v2", "PL v3 -> PL v1"]) == "PL v1, -"
}

test "a mark that's a listed document's number doesn't make it an older version" {
  expect answers("invoice V12\ninvoice V13", ["inv V12", "inv V13"]) == "inv V12, inv V13"
  expect answers("invoice A-V1", ["Invoices/A-V1", "Invoices/A-V2"]) == "Invoices/A-V1"
  expect findings_for("invoice V12", ["inv V11", "inv V12", "inv V12 rev2"]).extras
    == [replaced("inv V11", "inv V12"), replaced("inv V12", "inv V12 rev2")]
}

test "the same mark is still a version in another document's name" {
  paths: List<Text> = ["inv 4411 v1", "inv 4411 v2", "PL v1", "PL v2"]
  expect answers("invoice V1\ninvoice 4411\na packing list", paths).ends_with("inv 4411 v2, PL v2")
}

table Revision | text: Str      | age: Int {
  unmarked     | ""             | 0
  zeroth       | " v0"          | 1
  second       | " v2"          | 2
  also_second  | "_Rev.02"      | 2
  ninth        | " - version 9" | 3
  tenth        | "-REV10"       | 4
}

type Subject = packing | invoices | menu
data Revised { is_below: Bool, subject: Subject, revision: Revision, extension: Extension }
type Revisions = List<Revised> where 1 <= it.size <= 8

fn Revised.path(self) -> Text {
  name = match @subject {
    :packing => "PL"
    :invoices => "inv 4410-4411"
    :menu => "menu"
  }

  "{if @is_below { "mail/" } else { "" }}{name}{@revision.text}.{@extension.name}"
}

// The ticket's rule.
fn Revised.replacement(self, all: [Revised]) -> Text? {
  same = all.filter(other => other.is_below == @is_below and other.subject == @subject)
  latest = same.filter(one => same.all(other => other.revision.age <= one.revision.age))
  if latest.has(self) { none } else { latest.map(each => each.path()).sorted()[0] }
}

fn shown(found: Findings) -> List<(Text?, Status)> {
  found.outcomes.map(outcome => (outcome.answer?.file.path, outcome.status()))
}

test "older versions are extras that name the latest, and change nothing else" (all: Revisions) {
  list = "3 PLs\ninv 4410-4412\nan invoice"
  found = findings_for(list, all.map(file => file.path()))
  alone =
    findings_for(list, all.filter(file => file.replacement(all) is none).map(file => file.path()))
  older = Set.of(all)
    .keys()
    .filter_map(file => file.replacement(all).map(it => replaced(file.path(), it)))
  expect shown(found) == shown(alone)
  expect found.extras == (alone.extras + older).sorted_by(extra => extra.path[..])
}

test "a file and its later version confirm as much as the later one alone" (
  older: Revision,
  later: Revision,
) {
  if older.age >= later.age { return }
  list = "2 PLs\ninv 10 (Acme), 10 (Bolt), 4410, 4411\n2 invoices\n2 permits\nB/L V2"
  name = each("PL", "inv 10", "inv.4410-4411", "CI+PL 4410", "Invoices/scan", "permits", "PL (2)")
  alone = confirmed_count(list, ["{name}{later.text}.pdf"])
  both: List<Text> = ["{name}{older.text}.doc", "{name}{later.text}.pdf"]
  expect alone > 0 and confirmed_count(list, both) == alone
}

// What may follow PL 4410 in a name, and whether that's the number of another packing list.
const further_numbers: List<(Text, Bool)> = [
  ("4411", true),
  ("9000", true),
  ("77012", true),
  ("1 of 2", false),
  ("2x40HC", false),
  ("MSKU1234567", false),
  ("ref 99812", false),
  ("20ft", false),
  ("441", false),
  ("4410A", false),
  ("12.5", false),
  ("556677", false),
]

test "a name holds a further document only if it gives a further number of that kind" {
  (further, is_document) = each(further_numbers)
  (start, again) = each(
    ("PL 4410", ""),
    ("PL 4410", "PL "),
    ("Packing lists/4410", ""),
    ("Packing list, PL 4410", ""),
    ("COO and PL 4410", ""),
    ("PL 4410 and COO", "PL "),
  )
  list = "3 packing lists\npacking list 77012\nB/L 556677"
  for link in [", ", " and ", " & ", "+", "; ", " with "] {
    answered = findings_for(list, ["{start}{link}{again}{further}.pdf"]).outcomes[..4]
    expect answered.count(outcome => outcome.answer is not none) == if is_document { 2 } else { 1 }
  }
}

test "a kind that's named twice, once without a number, is one document" {
  (bare, link) = (each("Packing list", "PL Oslo", "01 PL"), each(", ", " and ", " + COO + "))
  name = each("{bare}{link}PL 4410", "PL 4410{link}packing list", "{bare}{link}packing list")
  outcomes = findings_for("packing list 4410\n2 packing lists", ["{name}.pdf"]).outcomes
  expect outcomes.count(outcome => outcome.answer is not none) == 1
  expect outcomes[0].status() is :confirmed or not name.contains("4410")
}

type Failure = empty | broken | looped | crdownload | part
data Failed { file: Revised, failure: Failure }
type Failures = List<Failed> where it.size <= 4

// Its extension keeps it from having a usable file's path.
fn Failed.path(self) -> Text {
  ending = if @failure is :crdownload | :part { ".{@failure.name.upper_ascii()}" } else { "" }
  "{@file.path().cut_last('.').0}.{["odt", "ods", "odp", "odg", "rtf"][Int(@failure)]}{ending}"
}

fn Failed.written(self) -> Text {
  match @failure {
    :empty => "!{@path()}"
    :broken => "{@path()} -> gone"
    :looped => "{@path()} -> {@path().split('/').last() else ""}"
    :crdownload | :part => @path()
  }
}

// The ticket's rule.
fn Revised.unusable_later_version(self, all: [Failed]) -> Text? {
  later = all.filter(each => {
    each.file.is_below == @is_below
      and each.file.subject == @subject
      and each.file.revision.age > @revision.age
  })

  later.map(each => (-each.file.revision.age, each.path())).min()?.1
}

test "the latest usable version is doubtful just if a later one is unusable" (
  all: Revisions,
  failures: Failures,
) {
  paths = all.map(file => file.path()) + ["mail/.keep"]
  found = findings_for(
    "8 PLs\n8 invoices\n8 menus",
    paths + Set.of(failures.map(each => each.written())).keys(),
  )
  expect found.outcomes.any(outcome => outcome.answer is not none)
  for outcome in found.outcomes {
    answer = outcome.answer else continue
    file = all.first_where(each => each.path() == answer.file.path) else panic("it was sent")
    reasons = answer.fit.doubts.map(doubt => doubt.explanation())
    expect file.replacement(all) is none
    match file.unusable_later_version(failures) {
      some(path) => expect reasons.last() == "a later version is unusable: {path}"
      none => expect not reasons.any(reason => reason.contains("later version"))
    }
  }

  older = found.extras.filter(extra => extra.reason is :replaced_by(_))
  expect Set.of(older.map(extra => extra.path))
    == Set.of(all.filter(file => file.replacement(all) is not none).map(file => file.path()))
}

test "an unusable later version counts against every name of a file, but not against a later name" {
  expect answers("inv 7", ["scan v1", "inv 7 -> scan v1", "!scan v2"]) == "inv 7?"
  expect answers("inv 7", ["inv 7 v1", "inv 7 v3 -> inv 7 v1", "!inv 7 v2"]) == "inv 7 v1"
  expect answers("invoice V12", ["inv V12", "!inv V13"]) == "inv V12"
}

test "a file with an unusable later version still goes before a draft or its own copy" {
  expect answers("inv 7", ["inv 7 draft", "inv 7 v1 (1)", "inv 7 v1", "!inv 7 v2"]) == "inv 7 v1?"
}
