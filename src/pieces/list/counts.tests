import ../../cover_list { parse }
import ../../testing/lists { remarks, titles }
import ../../vocabulary { Vocabulary }

test "the number of originals is neither a count nor a reference number" {
  text =
    each("B/L 7701 (3 originals)", "B/L 7701, 1 original", "2 - B/L 7701", "3 originals B/L 7701")
  expect titles(text) == "bill of lading 7701" and remarks(text) == ""
}

test "a short number that goes on with a series isn't a count of originals" {
  expect titles("invoices 10, 11{each(",", " and")} 12 originals")
    == "invoice 10; invoice 11; invoice 12"
  expect titles(each("B/L 77, 10 copies", "B/L 77, 3 originals")) == "bill of lading 77"
}

test "a count after its document stays with it" {
  expect titles("invoice x1 packing list x2 COO x1")
    == "invoice; packing list (1 of 2); packing list (2 of 2); certificate of origin"
}

type Few = Int where 1 <= it <= 3

test "each kind gets its own count, however the counts are written" (
  invoices: Few,
  packing_lists: Few,
  origins: Few,
) {
  form = each("# KIND", "#x KIND", "x# KIND", "KIND x#", "KIND x #", "KINDs (#)", "WORD (#) KIND")
  counted = [("invoice", invoices), ("packing list", packing_lists), ("COO", origins)]
  parts = counted.map(((kind, count)) => {
    form
      .replace("WORD", ["one", "two", "three"][count - 1])
      .replace("#", "{count}")
      .replace("KIND", kind)
  })

  text = parts.join(each(", ", " and ", " - ", " / ", ". ", " ")) + each("", " Hamburg")
  list = parse(text, Vocabulary.built_in())
  expect list.expected.map(document => document.kind else "")
    == List.filled(invoices, "invoice")
      + List.filled(packing_lists, "packing list")
      + List.filled(origins, "certificate of origin")
  expect list.expected.all(document => document.reference is none) and list.remarks.is_empty()
}
