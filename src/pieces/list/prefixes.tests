import ../../testing/lists { pick, remarks, titles }

test "a number with its kind's abbreviation is expected even where a bare one would be in doubt" {
  text = each(
    "INV-4410 for Acme, INV-300",
    "2 invoices INV-4410 dated 5 Jan\nINV-300 dated 6 Jan",
    "INV-4410 INV-300",
    "invoices 4410, 4411 except 4411\nINV-300",
    "4410 invoice, INV-300",
    "Invoices:\n1.INV-4410 (PO 77)\n2.INV-300 (PO 78)",
  )
  expect titles(text).replace(" (Acme)", "").starts_with("invoice 4410; invoice 300")
  expect titles("invoices INV-10 Acme, INV-11 Bolt") == "invoice 10 (Acme); invoice 11 (Bolt)"
  expect titles("INV-4410, INV-20270105") == "invoice 4410; invoice 20270105"
}

test "an abbreviation outside its kind's run still names the kind" {
  (text, expected) = each(
    ("invoice 4410, permit 55, INV-4411", "invoice 4410; permit 55; invoice 4411"),
    ("Invoices:\nINV-4410\nPL-4410", "invoice 4410; packing list 4410"),
    ("PL for INV-4410\nINV-4410", "packing list 4410; invoice 4410"),
    ("PL for invoice INV-4410, INV-4410", "packing list 4410; invoice 4410"),
    ("inv 8\none PL per invoice\nPL-77", "invoice 8; packing list 8; packing list 77"),
  )
  expect titles(text) == expected
}

// Each @ is where the kind's abbreviation may be joined to a number.
const runs: List<Text> = [
  "three KINDs: @4410, @4411, @4412",
  "2 KINDs @4410 @4411",
  "KINDs (4): @4410/@4411 and @9000",
  "KINDs:\n@4410\n@4411",
  "KINDs:\n- @4410 Acme\nETA 14 Feb\n- @4411 Bolt",
  "3 KINDs\n@4410, @4411\n@9000",
  "KINDs @4410 to @4414 except @4411, @4413",
  "KINDs @4410 to @4412 except\n@4411",
  "KINDs @4410 -\n@4412",
  "KINDs @4410\nto @4412",
  "KINDs between @4410 and @4412",
  "KINDs @4410 (Acme) to @4412",
  "KINDs @4410, @11",
  "KINDs @4400, @4410-16",
  "KINDs @2027-041, @2027-042",
  "2 KINDs @4410 (L/C 77), @4411 (L/C 78)",
  "2 KINDs @4410 for Acme / @4411 for Bolt",
  "KINDs @4410 dated 5 Jan - @4411 dated 6 Jan",
  "KINDs:\n@4410\n@4411\n@4410\neach with COO",
  "KINDs @4410 to @4412, all signed except @4411",
  "COOs for KINDs @4410 and @4411",
  "Acme KIND @4410, @4411",
]

test "so it is in every such run, with the abbreviation before each number" {
  text = each(runs).replace("KIND", "delivery note")
  (joined, plain) = (text.replace("@", each("DN-", "DN")), text.replace("@", ""))
  expect titles(joined) == titles(plain) and remarks(joined) == remarks(plain)
}

test "in a kind's run, its abbreviation before a number changes nothing" (
  run: u8,
  are_joined: [Bool; 4],
) {
  (kind, short) = each(("invoice", "INV"), ("invoice", "ci"), ("proforma invoice", "PI"))
  prefix = short + each("-", "")
  parts = pick(runs, run).replace("KIND", kind).split('@').map(part => Text(part))
  var text = copy parts[0]
  for at, part in parts[1..] {
    text.add(if are_joined[at] { prefix + part } else { part })
  }

  expect titles(text) == titles(parts.join("")) and remarks(text) == remarks(parts.join(""))
}
