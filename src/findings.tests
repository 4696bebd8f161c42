// These tests look at which file answers which item, and at what is left over.
import ./testing/folders { answers, confirmed_count, findings_for }

test "a file goes to the item with its number, and not to an earlier one that it resembles" {
  expect answers("inv 4410, 4401", ["inv 4401"]) == "-, inv 4401"
  expect answers("inv 4410, 4401", ["inv 4401", "inv 4402"]) == "-, inv 4401"
  expect answers("an invoice\ninvoice 4410", ["inv 4410"]) == "-, inv 4410"
  expect answers("an invoice\ninvoice 4410", ["inv 4410", "inv 9000"]) == "inv 9000, inv 4410"
}

test "an item keeps its own file, even if one without a number could then be confirmed instead" {
  expect answers("invoice 4410\nan invoice", ["inv 4410", "4410"]) == "inv 4410, -"
  expect answers("an invoice\ninvoice 4410", ["inv 4410", "4410"]) == "-, inv 4410"
}

test "a swapped number goes to the item that it's a swap of" {
  expect answers("invoices 4411 to 4413", ["inv 4411", "inv 4431"]) == "inv 4411, -, inv 4431?"
}

test "one file answers several items only when its name says so" {
  expect answers("inv 4410-4412", ["inv 4410-4411"]) == "inv 4410-4411, inv 4410-4411, -"
  expect answers("inv 4410-4411", ["invoices"]) == "invoices?, -"
  expect answers("two packing lists", ["packing lists"]) == "packing lists, -"
  expect answers("inv 4410\nPL 4410", ["4410"]) == "4410?, -"
  expect answers("inv 4410\nPL", ["PL for invoice 4410"]) == "-, PL for invoice 4410"
}

test "small signs settle a tie" {
  expect answers("PL Hamburg\nPL Oslo", ["PL Oslo"]) == "-, PL Oslo"
  expect answers("3 packing lists", ["PL 2 of 3"]) == "-, PL 2 of 3, -"
  expect answers("inv 10 (Acme), 10 (Bolt)", ["Bolt/inv 10"]) == "-, Bolt/inv 10"
  expect answers("inv 10\ninv 10 (Acme), 10 (Bolt)", ["Acme/inv 10"]) == "Acme/inv 10, -"
}

test "listing a draft too doesn't let it pass for the document" {
  expect answers("B/L 77\ndraft B/L 77", ["BL 77 draft"]) == "BL 77 draft?"
}

test "extras are unused files, and the unlisted documents in combined ones" {
  expect findings_for("inv 4410-4411", ["inv 4410-4412", "menu"]).extras == [
    Extra { path: "inv 4410-4412", reason: :also_holds(["invoice 4412"]) },
    Extra { path: "menu" },
  ]
}

test "a spare copy answers no other number, but may answer an item without one" {
  expect answers("inv 4410-4413", ["inv 4410-4411.pdf", "inv 4410-4411.xls"]).ends_with(", -, -")
  expect answers("inv 10, 11", ["inv 10.pdf", "inv 10.xls"]).ends_with(", -")
  expect answers("inv 4410, PO 7788", ["inv 4410 PO 7788.pdf", "inv 4410 PO 7788.xls"])
    .ends_with(", -")
  expect answers("inv 4410, an invoice", ["inv 4410.pdf", "inv 4410.xls"]).contains("-") == false
}

test "a spare of an unknown kind answers no other number, even in another kind's folder" {
  paths: List<Text> = ["Invoices/permit 4412.pdf", "Invoices/permit 4412.xls"]
  expect answers("permit 4412\n{each("permit", "invoice")} 4413", paths).ends_with("?, -")
}

test "a near number is still doubtful if no listed document has it with that kind" {
  expect answers("inv 4413, PL 4431", ["inv 4431", "PL 4431"]) == "inv 4431?, PL 4431"
  expect answers("inv 4413, PO 7788", ["inv 4431 PO 7788", "PO 7788"])
    == "inv 4431 PO 7788?, PO 7788"
  expect answers("PO 7788, 7789", ["inv 4431 PO 7788", "PO 7788"]) == "PO 7788, -"
}

test "a description may be misspelled, but isn't taken for one that's like it" {
  (own, other, typed) = each(
    ("Bolt", "Bolton", "Bolt"),
    ("Bolton", "Bolt", "Bolton"),
    ("Schmidt", "Schmitt", "Schmidt"),
    ("Hamburg", "Oslo", "Hambrug"),
  )
  paths: List<Text> = ["inv 10 {typed}", "inv 10 {typed} signed"]
  expect answers("inv 10 ({other}), 10 ({own})", paths).starts_with("-, inv 10")
}

test "the suppliers of an unknown kind are kept apart too, but two unknown kinds are as they were" {
  paths: List<Text> = ["Bolt/permit 55", "Bolt/permit 55 signed"]
  expect answers("permit 55 (Acme)\npermit 55 (Bolt)", paths).starts_with("-, Bolt/")
  expect answers("licence 55\npermit 55", paths).contains("?, Bolt/")
}

test "a document without a description takes no path from one that has it" {
  expect confirmed_count("2 PLs 4410\nPL 4410 (corrected)", ["a/PL 4410", "b/PL 4410"]) == 2
}

table Sort | title: Str {
  invoice  | "invoice"
  house    | "house bill of lading"
  lading   | "bill of lading"
  unknown  | "permit"
}

// The short ones also look like numbers that only put files in order.
table Number | value: Int {
  a          | 12
  b          | 21
  c          | 4412
  d          | 4413
  e          | 4421
}

type Naming = plain | draft | in_kind_folder | in_number_folder | page_in_folder | combined | citing
data Listed { sort: Sort, number: Number, copies: List<Naming> } where copies.size <= 3
type Listing = List<Listed> where it.size <= 6

fn Listed.path(self, naming: Naming) -> Text {
  (title, number) = (@sort.title, @number.value)
  match naming {
    :plain => "{title} {number}.pdf"
    :draft => "{title} {number} draft.pdf"
    :in_kind_folder => "{title}/{number}.pdf"
    :in_number_folder => "{number}/{title}.pdf"
    :page_in_folder => "{title} {number}/2.pdf"
    :combined => "{title} {number} and {title} 9000.pdf"
    :citing => "{title} {number} replaces {if number < 100 { 21 } else { 4413 }}.pdf"
  }
}

test "a number that no file was made for is requested, however many copies the others have" (
  listing: Listing,
) {
  var paths: List<Text> = ["menu.pdf"]
  for document in listing {
    for naming in document.copies { paths.push("scan {paths.size}/{document.path(naming)}") }
  }

  text = listing.map(document => "{document.sort.title} {document.number.value}\n").join("")
  sent = listing.filter(document => not document.copies.is_empty())
  for outcome in findings_for(text, paths).outcomes {
    is_sent = sent.any(document => outcome.item.reference?.key == "{document.number.value}")
    expect is_sent or outcome.status() is :missing
  }
}

type Word = acme | bolt | oslo
type Description = List<Word> where 1 <= it.size <= 2
type Descriptions = List<Description> where 1 <= it.size <= 4
type PathWords = List<Word> where it.size <= 3

fn written(words: [Word]) -> Text { words.map(word => word.name).join(" ") }

test "a path with one listed description only answers those that it has all of" (
  descriptions: Descriptions,
  said: PathWords,
) {
  listed = Set.of(descriptions).keys()
  list = listed.map(words => "invoice 4410 ({written(words)})\n").join("")
  form = each("# docs/inv 4410", "inv 4410 (#)", "#2027/inv 4410", "# inv 4410 draft", "inv 4401 #")

  // There's a file for every item, and another supplier's documents with other numbers or kinds.
  paths = List.filled_by(listed.size, at => "scan {at}/{form.replace("#", written(said))}.pdf")
  outcomes = findings_for("{list}invoice 77 (acme)\nB/L 4410 (bolt)", paths).outcomes
  is_said = listed.map(words => words.all(word => said.has(word)))
  for at in 0..listed.size {
    expect (outcomes[at].answer is not none) == (is_said[at] or not is_said.has(true))
  }
}
