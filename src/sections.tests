// These tests look at names that give more than one kind.
import ./testing/folders { answers, findings_for }

test "such a name answers one item, however its numbers are given" {
  name = each("4410_CI_PL", "INV4410-4411_PL", "invoices 4410 and 4411 - packing list")
  expect answers("inv 4410, 4411\nPL 4410, 4411", [name]) == "-, -, {name}?, -"
  expect answers("PL 4411", ["INV4410-4411_PL"]) == "INV4410-4411_PL?"
}

test "a later kind that's joined on, or has a number, leaves the first one sure" {
  name = each(
    "Invoice 4410 and packing list.pdf",
    "Invoice 4410 with revised packing list.pdf",
    "Invoice 4410, packing list.pdf",
    "CI_PL_4410.pdf",
    "Invoice_4410_PO7788.pdf",
  )
  expect answers("invoice 4410", [name]) == name
}

table Paper | name_in_file: Str {
  invoice   | "INV"
  packing   | "packing list"
  origin    | "COO"
  proforma  | "PI"
}

type Papers = List<Paper> where 1 <= it.size <= 3

test "a name that goes on to other kinds is doubtful, for the last of them that needs it" (
  first: Paper,
  later: Papers,
  listed: Papers,
  received: Papers,
) {
  named = Set.of([first] + later).keys()
  if named.size == 1 { return }
  rest = named[1..].map(paper => Text(paper.name_in_file)).join(each("_", " - Acme ", " signed "))
  path = "{first.name_in_file}{each("4410_", " no. 4410 - ", " 4410 2027-01-08 ")}{rest}.pdf"

  // The path suits the first kind's description, which mustn't tip the balance.
  due = Set.of(listed).keys()
  list = due.map(paper => "{paper.name_in_file} 4410{if paper == first { " Acme" } else { "" }}\n")
  sent = received[1..].filter(paper => due.has(paper))
  found = findings_for(list.join(""), sent.map(paper => "{paper.name_in_file} 4410.pdf") + [path])
  taker = named.last_where(paper => due.has(paper) and not sent.has(paper))
  for at, outcome in found.outcomes {
    expect (outcome.status() is :confirmed) == sent.has(due[at])
    if due[at] != taker { continue }
    answer = try outcome.answer
    expect answer.file.path == path and answer.fit.doubts == [:side_kind]
  }

  expect found.outcomes.count(outcome => outcome.answer?.file.path == path) <= 1
}
