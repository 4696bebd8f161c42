import ./cover_list { parse }
import ./testing/lists { Offset, remarks, titles }
import ./vocabulary { Vocabulary }

test "\"each with\" refers to the documents just before it, and \"per\" to all of their kind" {
  expect titles("inv 7\ninvoice 8, invoice 9, each with its own PL")
    == "invoice 7; invoice 8; invoice 9; packing list 8; packing list 9"
  expect titles(
    each(
      "inv 8\ninv 9\neach with PL",
      "inv 8, 9, each incl. PL",
      "inv 8\ninv 9 and 1 PL per invoice",
    )
  ) == "invoice 8; invoice 9; packing list 8; packing list 9"
  expect titles("one COO per PL\ninv 8, each with PL")
    == "certificate of origin 8; invoice 8; packing list 8"
  expect titles("permits 8, 9, each with test report")
    == "permits 8; permits 9; test report 8; test report 9"
}

test "two invoices with one number each get a packing list" {
  expect titles("inv 10 (Acme), 10 (Bolt), 11 (Acme)\none PL per invoice")
    .ends_with("(Acme); packing list 10 (Acme); packing list 10 (Bolt); packing list 11")
}

test "a line may give the numbers that it goes by" {
  text = each("one PL per invoice 8 to 9", "a PL for each invoice (8, 9)")
  expect titles(text) == "packing list 8; packing list 9" and remarks(text) == ""
  expect remarks(each("2 PLs per invoice 8", "inv 1, 2, each with PL 8, 9")) == ""
}

test "a packing list for every invoice isn't one packing list" {
  expect titles("invoices 8, 9 and a packing list for every invoice")
    == "invoice 8; invoice 9; packing list 8; packing list 9"
}

test "\"each with\" covers the kinds that \"and\" joins to it" {
  (tail, added) = each(
    (" and COO", "certificate of origin 8; certificate of origin 9"),
    (", COO", "certificate of origin"),
    (", and a COO", "certificate of origin"),
    (" and B/L 77", "bill of lading 77"),
  )
  expect titles("inv 8, 9, each with PL{tail}").ends_with("packing list 9; {added}")
  expect remarks("inv 8, 9, each with PL{tail}") == ""
}

test "companions may have exceptions, and may cite an order" {
  wording = each("each with PL", "one PL per invoice")
  expect titles("inv 8, 9, {wording} except 8") == "invoice 8; invoice 9; packing list 9"
  expect remarks("inv 8, 9, {wording} except 8") == ""
  expect remarks("inv 8, {wording} except 8").contains("1! the list doesn't settle")
  expect titles("inv 8, 9, {wording} as per PO 7788")
    == "invoice 8; invoice 9; packing list 8; packing list 9"
}

test "other uses of \"each\" and \"per\" add no documents" {
  tail = each(
    ", 3 originals each",
    ", each with 3 originals",
    " as per PO 7788",
    ", as per PO 7788",
    " per PO",
  )
  expect titles("PO 7788\ninvoices 8 to 9{tail}\nPL")
    == "purchase order 7788; invoice 8; invoice 9; packing list"
  expect remarks("PO 7788\ninvoices 8 to 9{tail}\nPL") == ""
  expect titles("inv 8\nB/L, 3 originals for each") == "invoice 8; bill of lading"
  expect remarks(each("inv 8\nB/L 3 originals each", "inv 8\nB/L, 1 original each")) == ""
  expect remarks(each("B/L per courier", "invoice per contract 7788", "PO 7\nB/L as per PO")) == ""
}

test "companions that the list doesn't settle get a CHECK" {
  (text, expected) = each(
    ("3 invoices, each with PL", "invoice (3 of 3); packing list"),
    ("B/L 77 for 3 pallets, each with PL", "bill of lading 77; packing list"),
    ("inv 8 and credit note 9, each with PL", "credit note 9; packing list"),
    ("inv 8, 9 (PO 77), each with PL", "purchase order 77; packing list"),
    ("inv 8, 9 and a PL for each", "invoice 9; packing list"),
    ("inv 8, 9 with one PL each", "invoice 9; packing list"),
    ("inv 8, 9 and one PL per 3 pallets", "invoice 9; packing list"),
    ("inv 8, 9, each with PL 77", "invoice 9; packing list 77"),
    ("inv 8, 9 and 2 PLs per invoice", "invoice 9; packing list (1 of 2); packing list (2 of 2)"),
    ("inv 8, an invoice, one PL per invoice", "invoice 8; invoice; packing list 8"),
  )
  expect titles(text).ends_with(expected)
  expect remarks(text) == `1! the list doesn't settle how many of "packing list" are due`
}

test "companions that only refer to each other get a CHECK" {
  text = "one PL per invoice\none invoice per PL"
  expect titles(text) == "packing list; invoice"
  expect parse(text, Vocabulary.built_in()).remarks.count(remark => remark.is_serious) == 2
}

test "a kind that may or may not be meant each time gets a CHECK" {
  text = each("inv 8, 9, each with PL, COO and DN", "inv 8, 9, a COO and a PL for each invoice")
  expect titles(text).contains("; certificate of origin; ")
  expect remarks(text) == `1! the list doesn't settle how many of "certificate of origin" are due`
}

test "any wording with \"each\" or \"every\" gives all the companions, or a CHECK" {
  word = each("each", "every")
  wording = each(
    "a PL for {word} invoice",
    "a PL for {word} container",
    "a PL with {word} invoice",
    "a PL to {word} invoice",
    "a PL per {word} invoice",
    "{word} with PL",
    "{word} one with a PL",
    "{word} has a PL",
    "{word} having its own PL",
    "{word} accompanied by a PL",
    "{word} of them comes with a PL",
    "{word} invoice has a PL",
  )
  text = "invoices 8, 9{each(", ", "\n")}{wording}"
  is_complete = titles(text) == "invoice 8; invoice 9; packing list 8; packing list 9"
  expect is_complete or remarks(text).contains("! the list doesn't settle")
}

table Sort | title: Str              | short: Str {
  invoice  | "invoice"               | "inv"
  packing  | "packing list"          | "P/L"
  origin   | "certificate of origin" | "COO"
  order    | "purchase order"        | "PO"
}

type Wording = each_with | for_each | per
type Layout = one_line | line_below | line_above
type Offsets = List<Offset> where it.size <= 4

test "each numbered document gets its companion, and any other case gets a CHECK" (
  subject: Sort,
  companion: Sort,
  offsets: Offsets,
  wording: Wording,
  layout: Layout,
) {
  if subject == companion { return }
  numbers = Set.of(offsets.map(offset => 4410 + offset)).keys()
  subjects = "{subject.short} {numbers.map(number => "{number}").join(", ")}"
  companions = match wording {
    :each_with => "each with {companion.title}"
    :for_each => "a {companion.short} for each {subject.title}"
    :per => "one {companion.title} per {subject.short}"
  }

  is_above = layout is :line_above and wording is not :each_with
  text = if is_above {
    "{companions}\nB/L 77\n{subjects}"
  } else {
    "B/L 77\n{subjects}{if layout is :one_line { ", " } else { "\n" }}{companions}"
  }

  suffixes: List<Text> = if numbers.is_empty() { [""] } else { numbers.map(number => " {number}") }
  listed = "bill of lading 77; {suffixes.map(suffix => "{subject.title}{suffix}").join("; ")}"
  added = suffixes.map(suffix => "{companion.title}{suffix}").join("; ")
  expect titles(text) == if is_above { "{added}; {listed}" } else { "{listed}; {added}" }

  line = if is_above { 1 } else if layout is :one_line { 2 } else { 3 }
  found = parse(text, Vocabulary.built_in()).remarks.map(remark => (remark.line, remark.is_serious))
  expect found == if numbers.is_empty() { [(line, true)] } else { [] }
}
