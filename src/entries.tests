import ./cover_list { Remark, parse }
import ./testing/lists { remarks, titles }
import ./vocabulary { Vocabulary }

test "a list that's pasted from a letter" {
  letter = """
    Dear Ann,
    Please find enclosed:
    1. Invoices:
       - 4410
       - 4411 to 4412
    2) Packing list
    -----
    Best regards
    Jo Smith
    040 123456
    """
  expect titles(letter) == "invoice 4410; invoice 4411; invoice 4412; packing list"
  list = parse(letter, Vocabulary.built_in())
  expect list.remarks.map(remark => remark.line) == [1, 2, 8, 9, 10]
  expect list.remarks[0]
    == Remark { line: 1, text: `"Dear Ann," isn't read as a document`, is_serious: false }
}

test "a heading gives its kind to the numbers below it" {
  expect titles("Radiation statements:\n55\n56")
    == "Radiation statements 55; Radiation statements 56"
  expect titles("Invoices:\nB/L 7") == "invoice; bill of lading 7"
}

test "documents aren't mistaken for the letter around them" {
  expect titles("Thanks for the booking\nRe-export permit 12\nCover note 55")
    == "export permit 12; Cover note 55"
  expect titles("Regards\nPS: invoices\n4410\n4411") == "invoice 4410 (PS); invoice 4411 (PS)"
  expect remarks("1)") == `1: "1)" isn't read as a document`
  expect titles("invoices 4410 to\n4412") == "invoice 4410; invoice 4411; invoice 4412"
}

test "thanks at the top of a letter don't end it" {
  expect titles("Dear Ann,\nThank you.\ntest report 55\ninvoice 4410")
    == "test report 55; invoice 4410"
}

test "a line that starts anew isn't the end of a range" {
  expect titles(each("invoice 4410 to\n\n2. PL", "invoice 4410 -\n1 PL", "invoice 4410 -\n- PL"))
    == "invoice 4410; packing list"
  expect titles("invoice 4410\nto 12 Harbour Road") == "invoice 4410; Harbour Road 12"
}

test "a sentence without a kind stays with the one before, or is a line of its own" {
  expect titles("Invoice 4410. Oslo. B/L 77") == "invoice 4410 (Oslo); bill of lading 77"
  expect titles("Test report. Invoice 4410") == "Test report; invoice 4410"
  expect remarks("Thank you! Invoice 4410") == `1: "Thank you!" isn't read as a document`
}

test "a sentence keeps its real line's number after a range that wraps" {
  expect remarks("invoices 4410 to\n4412. Packing lists").starts_with("2! it doesn't say how many")
}

type Courtesy = dear | thanks | many_thanks | heading | blank
type Opening = List<Courtesy> where it.size <= 4

test "no opening of a letter changes what's expected" (opening: Opening) {
  lines = opening.map(courtesy => match courtesy {
    :dear => "Dear Ann,\n"
    :thanks => "Thank you.\n"
    :many_thanks => "Many thanks!\n"
    :heading => "Enclosed are:\n"
    :blank => "\n"
  })

  list = each("test report 55\ninvoice 4410", "2 permits", "invoice 4410\ntest report")
  expect titles("{lines.join("")}{list}\nThanks\nJo Smith") == titles(list)
}
