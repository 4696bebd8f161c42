// These tests look at the numbers that aren't a document's, on the list and in a name.
import ../testing/folders { answers, findings_for }

test "a number beside \"originals\" or \"copy\" is still the document's" {
  expect answers("invoices 101, 102, 103 originals by courier", ["inv 101", "inv 102"])
    == "inv 101, inv 102, -"
  expect answers("invoices 0411, 0412", ["invoice copy 0412"]) == "-, invoice copy 0412"
}

test "a packing list for a range of cartons is one packing list" {
  expect answers("two packing lists", ["PL cartons 101-150"]).ends_with(", -")
}

test "the cartons or pages that a document covers don't multiply it" {
  part = each("cartons", "carton", "ctns", "pallets", "boxes", "items", "pages", "cartons no.")
  numbers = each("1-50", "101-150", "101 - 150", "1 to 3", "1 and 2", "1, 2 & 3", "101_102")
  text = each("PL {part} {numbers}", "PL for {part} {numbers}", "{part} {numbers} PL")
  expect findings_for("3 PLs", [text]).outcomes.count(outcome => outcome.answer is not none) == 1

  // They tell it from another, though.
  expect answers(text, [text]) == text
  expect answers(text, ["PL {part} 101-160"]).ends_with("?")
}

test "cartons take no document's number or count with them" {
  expect answers("PL 4410", ["PL cartons 1-50, 4410"]) == "PL cartons 1-50, 4410"
  expect answers("PL 4410, 4411", ["PL pallet 3 - 4411"]).starts_with("-, PL")
  expect answers("PL cartons 1-50, 2 COOs", ["menu"]) == "-, -, -"
  expect answers("inv 101 for pallets 1-3, 102 for pallets 4-6", ["inv 102"]) == "-, inv 102"
  expect answers("packing lists for pallets 1 to 3", ["menu"]) == "-, -, -"
}

test "a count of pages or boxes isn't the short form of a number" {
  expect answers("inv 4410, 4411", ["invoices 4410 - 1 page"]) == "invoices 4410 - 1 page, -"
  expect answers("inv 4410, 4412", ["inv 4410, 12 boxes"]) == "inv 4410, 12 boxes, -"
}

type ThreeDigits = Int where 100 <= it <= 999

test "no word for a copy takes a document's number, on the list or in a name" (
  digits: ThreeDigits,
) {
  number = "{each("", "0")}{digits}"
  word = each("copy", "copies", "original", "originals", "set", "sets")
  worded = each("invoice {word} {number}", "invoice {number} {word}")
  expect answers(worded, ["inv 77001", "inv {number}"]) == "inv {number}"
  expect answers("invoice {number}", [worded]) == worded
}

type Quantity = Int where 2 <= it <= 99

test "a quantity after a number adds no document, on the list or in a name" (quantity: Quantity) {
  unit = each("pages", "originals", "pallets", "boxes", "packages", "drums", "Jan")
  text = "{each("inv", "invoices")} 4400, 4401{each(" - ", ", ", " and ", " ")}{quantity} {unit}"
  expect answers(text, ["inv 4400", "inv 4401"]) == "inv 4400, inv 4401"
  found = findings_for("inv 4400, 4401", [text])
  expect found.outcomes.all(outcome => outcome.status() is :confirmed) and found.extras.is_empty()
}

test "a count after a dash isn't the end of a range" (count: Quantity) {
  outcomes = findings_for("invoices 4400, 4401 - {count} packing lists", ["menu"]).outcomes
  expect outcomes.count(outcome => outcome.item.kind == "invoice") == 2
  expect outcomes.size == 2 + count
}

test "a name's count of anything else is no document either" (quantity: Quantity) {
  name = "{each("inv 4400, 4401", "invoices 4400-4401")} and {quantity} {each("photos", "Samples")}"
  found = findings_for("inv 4400, 4401", [name])
  expect found.outcomes.all(outcome => outcome.status() is :confirmed) and found.extras.is_empty()
}
