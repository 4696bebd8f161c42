import ./testing/folders { findings_for }

// What may follow PL 4410 in a name, and whether that's the number of another packing list.
const further_numbers: List<(Text, Bool)> = [
  ("4411", true),
  ("9000", true),
  ("77012", true),
  ("1 of 2", false),
  ("2x40HC", false),
  ("MSKU1234567", false),
  ("ref 99812", false),
  ("20ft", false),
  ("441", false),
  ("4410A", false),
  ("12.5", false),
  ("556677", false),
]

test "a name holds a further document only if it gives a further number of that kind" {
  (further, is_document) = each(further_numbers)
  (start, again) = each(
    ("PL 4410", ""),
    ("PL 4410", "PL "),
    ("Packing lists/4410", ""),
    ("Packing list, PL 4410", ""),
    ("COO and PL 4410", ""),
    ("PL 4410 and COO", "PL "),
  )
  list = "3 packing lists\npacking list 77012\nB/L 556677"
  for link in [", ", " and ", " & ", "+", "; ", " with "] {
    answered = findings_for(list, ["{start}{link}{again}{further}.pdf"]).outcomes[..4]
    expect answered.count(outcome => outcome.answer is not none) == if is_document { 2 } else { 1 }
  }
}

test "a kind that's named twice, once without a number, is one document" {
  (bare, link) = (each("Packing list", "PL Oslo", "01 PL"), each(", ", " and ", " + COO + "))
  name = each("{bare}{link}PL 4410", "PL 4410{link}packing list", "{bare}{link}packing list")
  outcomes = findings_for("packing list 4410\n2 packing lists", ["{name}.pdf"]).outcomes
  expect outcomes.count(outcome => outcome.answer is not none) == 1
  expect outcomes[0].status() is :confirmed or not name.contains("4410")
}
