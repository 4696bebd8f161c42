import ./testing/lists { Day, remarks, titles }

test "a line's number isn't its document's" {
  expect titles("1.COO\n2.packing list") == "certificate of origin; packing list"
}

test "a number that starts a line without a kind is a document's" {
  expect titles("Invoices:\n10: Acme\n11.2") == "invoice 10 (Acme); invoice 11.2"
}

test "a document's number isn't taken for a line's number or a count" {
  expect remarks("27-INV-0041").starts_with("1! 27 ")
  expect titles("1 invoice 12 packing list 13") == "invoice 12; packing list 13"
}

test "a line reads the same however it's numbered" (position: Day) {
  line = each("B/L 556677", "packing list", "invoices 4410 to 4412", "Original COO")
  mark = each("#.", "#. ", "#)", "(#) ", "[#] ", "#: ", "#-", "#- ", "# – ", "#.) ", "#/ ")
  text = "{each("", "• ")}{mark.replace("#", "{position}")}{line}"
  expect titles(text) == titles(line) and remarks(text) == ""
}
