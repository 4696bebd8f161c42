// These tests look at the dates, weights and prices that are taken out of a line.
import ../cover_list { parse }
import ../testing/lists { Day, pick, remarks, titles }
import ../vocabulary { Vocabulary }

test "a line of nothing but a date or a weight adds nothing, but isn't dropped in silence" {
  line = each("ETA 14 Feb", "4500 kg", "ETD 14/01, ETA 14/02", "3 containers")
  expect titles("B/L 7701\n{line}\n7702") == "bill of lading 7701; bill of lading 7702"
  expect remarks("B/L 7701\n{line}\n7702") == "2: \"{line}\" isn't read as a document"
}

test "the numbers beside a date or a weight are kept" {
  text = each(
    "invoices 2010 ETD 14 Jan, 2011 ETD 15 Jan",
    "invoice 2010 ETD 14 Jan 2040 kg, 2011",
    "invoices 2010 450 kg - 2011-2100 kg",
    "ETA 14/02 invoices 2010,2011 40 x 25 kg",
  )
  expect titles(text) == "invoice 2010; invoice 2011" and remarks(text) == ""
  close_weight = "invoice 2010 ETD 14 Jan 2000 kg, 2011"
  expect titles(close_weight) == "invoice 2010; invoice 2011"
  expect remarks(close_weight) == "1! 2000 isn't taken as the number of an expected document"
  expect titles(each("inv 41/2026", "inv 41/2026 of 9 Dec 2026") + ", ETA Feb 14, 2027")
    == "invoice 41/2026"
  expect titles("ETA 14 Feb 12 invoices").ends_with("invoice (12 of 12)")
}

test "what only looks like a port date or a weight" {
  number = each("ATA-14/02", "ETA 4410", "ATA 12/3456", "AB123KG", "123KG45")
  expect titles("invoice {number}") == "invoice {number}"
  expect titles("ATA Carnet 14/02") == "ATA Carnet 14/02"
}

test "an invoice's amount isn't requested" {
  text = each("invoice 4410 EUR 1,200.00", "invoice 4410, 850.00 USD")
  expect titles(text) == "invoice 4410" and remarks(text) == ""
}

test "what only looks like an amount" {
  expect titles(each("EUR 1 55", "EUR.1 55", "EUR1 55", "EUR 1: 55")) == "movement certificate 55"
  expect titles("invoices 10,11 USD 500") == "invoice 10; invoice 11"
  expect titles("invoices 4410,11 USD").starts_with("invoice 4410")
  expect titles("invoice 4410 EUR 1,200") == "invoice 4410"
}

const hosts: List<(Text, Text)> = [
  ("B/L 556677", ""),
  ("packing list", ""),
  ("invoices 4410 to 4412", ", each with packing list"),
  ("invoice 4410", ", 4412"),
  ("B/L MAEU 123", " and 2 packing lists"),
  ("Invoices:\n4410", "\n4411"),
  ("radiation statement", "; COO"),
]

const surroundings: List<(Text, Text)> = [
  (" ", ""),
  (", ", ""),
  (" (", ")"),
  (" - ", ""),
  ("; ", ""),
  (" / ", ""),
]

const date_forms: List<Text> = [
  "D Feb", "D Feb 2027", "D Feb 27", "Dth of February", "Feb D", "Feb D, 2027", "D-Feb-27",
  "DFEB27", "D/02", "2/D", "D.02.", "D.02.2027", "D/02/27", "2027-02-D", "D. Feb 2027",
  "D Feb 10:30", "D-28 Feb", "Dth", "Hamburg D Feb", "on Mon D/02",
]

type Port = eta | etd | ata | atd
type Weight = kg | kgs | lbs | tons | cbm
type Figure = whole | grouped | decimal
type Detail = date(Port, Day, u8) | weight(u32, Figure, Weight) | containers(Day)

fn Detail.written(self, is_tight: Bool) -> Text {
  match self {
    :date(label, day, form) => {
      date = pick(date_forms, form).replace("D", "{day}")
      "{label.name.upper_ascii()}{if is_tight { " " } else { ": " }}{date}"
    }
    :weight(amount, figure, unit) => {
      digits = match figure {
        :whole => "{amount}"
        :grouped => Int(amount).with_commas()
        :decimal => "{amount}.{amount}"
      }

      "{digits}{if is_tight { "" } else { " " }}{unit.name}"
    }
    :containers(count) => "{count} containers"
  }
}

// The CHECK for a weight that could be a number in the series that a line expects.
fn Detail.check(self, line: Str) -> Text {
  :weight(amount, :whole | :decimal, _) = self else return ""
  expected =
    parse(line, Vocabulary.built_in()).expected.filter_map(each => each.reference?.key.to_int())
  distance = expected.map(number => (number - amount).abs()).min() else return ""
  if amount < 1000 or distance is not 1..=20 { return "" }
  "1! {amount} isn't taken as the number of an expected document"
}

test "a line reads the same with a port date, a weight or its containers" (
  detail: Detail,
  is_tight: Bool,
  host: u8,
  surrounding: u8,
) {
  (start, end) = pick(hosts, host)
  (before, after) = pick(surroundings, surrounding)
  text = "{start}{before}{detail.written(is_tight)}{after}{end}"
  plain = if detail is :containers(_) { text.replace("containers", "pallets") } else { start + end }
  expect titles(text) == titles(plain)
  expect remarks(text) == remarks(plain) + detail.check(plain)
}

type Thousands = Int where 0 <= it <= 12
type Hundreds = Int where 0 <= it <= 999

test "a line reads the same with an amount" (
  thousands: Thousands,
  rest: Hundreds,
  surrounding: u8,
) {
  (group, point) = each((",", "."), (".", ","))
  whole = if thousands == 0 { "{rest}" } else { "{thousands}{group}{rest.zero_pad(3)}" }
  amount =
    each("EUR #", "USD #", "EUR#", "€#", "# EUR", "# usd", "#USD").replace("#", "{whole}{point}50")
  (before, after) = pick(surroundings, surrounding)
  text = "invoice 4410{before}{amount}{after}, 4411"
  expect titles(text) == "invoice 4410; invoice 4411" and remarks(text) == ""
}
