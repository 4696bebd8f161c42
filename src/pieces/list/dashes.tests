import ../../testing/lists { remarks, titles }

const asides: List<Text> = [
  "for Acme",
  "Acme",
  "(Acme)",
  "from Acme Ltd.",
  "to follow",
  "dated 5 Jan",
  "dated 5 Jan.",
  "dated 5 Jan 2027",
  "dated Jan 5",
  "dated Jan 5, 2027",
  "(5 Jan)",
  "of 5th January",
  "dated the 5th",
  "dated 5-Jan-27",
  "dated 05/01/2027",
  "dated 5/1",
  "2027-01-05",
  "ETA 14 Feb",
  "ETA 14/02",
  "for Acme ETA 14 Feb 2027",
]

test "a spaced slash or dash after a description or a date is a comma" {
  (start, aside) = (each("invoice", "invoices"), each(asides))
  for (first, next) in [("4410", "4411"), ("410", "411-413"), ("2010", "2011"), ("10", "11")] {
    for mark in ["/", "-", "–"] {
      text = "{start} {first} {aside} {mark} {next} {aside}"
      plain = "{start} {first} {aside}, {next} {aside}"
      expect titles(text) == titles(plain) and remarks(text) == remarks(plain)
    }
  }
}

test "other slashes and dashes aren't commas" {
  (text, expected) = each(
    ("invoices 4410 A - 4412 A", "invoice 4410 A; invoice 4411 A; invoice 4412 A"),
    ("invoices 27-01-05 - 27-01-07", "invoice 27-01-05; invoice 27-01-06; invoice 27-01-07"),
    ("invoice 4410 ETA 14 / Feb / 27", "invoice 4410"),
    ("invoice 4410 ETA 14 / 02 / 2027", "invoice 4410"),
    ("invoice 4410 dated 5/1 - 7/1", "invoice 4410"),
    ("invoice 4410 Acme - 2 originals Oslo", "invoice 4410 (Acme Oslo)"),
    ("packing list Oslo - 2x", "packing list (Oslo) (1 of 2); packing list (Oslo) (2 of 2)"),
    ("Invoices:\n5 Jan - 4410\n6 Jan - 4411", "invoice 4410; invoice 4411"),
  )
  expect titles(text) == expected and remarks(text) == ""
}
