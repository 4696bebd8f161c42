fn shown(piece: Piece) -> Text {
  match piece {
    :kind(meaning) => "<{meaning.kind}>"
    :mention(meaning) => "(<{meaning.kind}>)"
    :number(reference) => "#{reference.key}"
    :range(range) => shown_range(range)
    :maybe_range(whole, range) => "#{whole.key}?{shown_range(range)}"
    :bad_range(first, last) => "#{first.key}!#{last.key}"
    :word(word) | :relation(word) => word.text
    :joiner => "&"
    :comma => ","
    :exception => "except"
  }
}

fn shown_range(range: Range) -> Text {
  all = range.references()
  "#{all[0].key}..#{all[all.size - 1].key}"
}

fn in_list(text: Str) -> Text {
  read_pieces(text, Vocabulary.built_in(), :list).map(piece => shown(piece)).join(" ")
}

fn in_name(text: Str, listed: [Text] = []) -> Text {
  keys = Set.of(listed)
  read_pieces(text, Vocabulary.built_in(), :name(keys)).map(piece => shown(piece)).join(" ")
}

test "a number is told from the kind and the words around it" {
  expect in_list(each("Invoice No. 4410", "INV4410", "inv-4410", "invoice #4410", "inv nr4410"))
    == "<invoice> #4410"
  expect in_name("acme-invoice-4410-signed") == "acme <invoice> #4410"
  expect in_name("AcmeInvoice4410") == "acme <invoice> #4410"
  expect in_list("pls find 4410inv") == "#4410 <invoice>"
}

test "a number keeps its letters and its parts" {
  expect in_list(each("B/L MAEU123", "B/L MAEU 123", "B/L maeu-123")) == "<bill of lading> #maeu123"
  expect in_list("inv EXP/2027/041") == "<invoice> #exp2027-041"
  expect in_name(each("inv 4410A", "inv_4410_A", "inv-4410-a")) == "<invoice> #4410a"
  expect in_name("inv XYZ-4410") == "<invoice> #xyz4410"
  expect in_name("inv_4410_2") == "<invoice> #4410-2"
  expect in_name("12CI34") == "#12ci34"
}

test "a name is read in the light of the list" {
  expect in_name("inv_2027_0041") == "<invoice> #2027 #0041"
  expect in_name("inv_2027_0041", ["2027-0041"]) == "<invoice> #2027-0041"
  expect in_name("bl maeu 123", ["maeu123"]) == "<bill of lading> #maeu123"
  expect in_name("inv 1001-1002", ["1001-1002"]) == "<invoice> #1001-1002"
  expect in_name("inv 4410A", ["4410"]) == "<invoice> #4410a"
}

test "ranges" {
  text = each(
    "invoices 4410 to 4416",
    "inv 4410-4416",
    "inv 4410 – 4416",
    "INV4410-INV4416",
    "inv 4410..4416",
    "invoices 4410-16",
    "invoice no 4410 thru invoice no 4416",
    "invoices between 4410 and 4416",
    "inv_4410_to_16",
  )
  expect in_list(text) == "<invoice> #4410..#4416"
  expect in_name(text) == "<invoice> #4410..#4416"
  expect in_list("inv 2027/0041-2027/0045") == "<invoice> #2027-0041..#2027-0045"
  expect in_list("inv A-101-A-103") == "<invoice> #a101..#a103"
}

test "what only looks like a range" {
  expect in_list("invoice 2027-4410") == "<invoice> #2027-4410"
  expect in_list("invoice 4410-27") == "<invoice> #4410-27?#4410..#4427"
  expect in_list("invoices 4410 to 4146") == "<invoice> #4410!#4146"
  expect in_list("invoices 4410/4411/4415") == "<invoice> #4410 #4411 #4415"
  expect in_name("inv-4410-4411-4415") == "<invoice> #4410 #4411 #4415"
}

test "a kind that's only referred to" {
  expect in_list("packing list for invoice 4410") == "<packing list> for (<invoice>) #4410"
  expect in_list("packing list INV-4410") == "<packing list> (<invoice>) #4410"
  expect in_list("copy of invoice 4410") == "of <invoice> #4410"
  expect in_name("CI-PL-4410") == "<invoice> <packing list> #4410"
  expect in_name("CI+PL, BL") == "<invoice> & <packing list> , <bill of lading>"
}
