// These tests look at how a number or a range is read, on the list and in a name.
import ../testing/folders { answers }
import ../testing/lists { remarks, titles }

test "a range keeps its middle with number signs, or with \"and including\"" {
  text = each("invoices #4410-#4412", "invoices 4410 up to and including 4412")
  expect titles(text) == "invoice 4410; invoice 4411; invoice 4412"
}

test "a second range may be shortened too" {
  expect titles("invoices 4410-11, 15-16")
    == "invoice 4410; invoice 4411; invoice 4415; invoice 4416"
}

const range_links: List<Text> = [
  "-",
  " - ",
  "--",
  " -> ",
  " → ",
  " > ",
  "..",
  " to ",
  " up to ",
  " through to ",
  " to and including ",
  " up to and incl. ",
  " -\n",
  " to\n\n",
  "\nto ",
  " up to and\nincluding ",
]

test "a range is expanded however it's linked, and a slip in it gets a CHECK" {
  (link, sign) = (each(range_links), each("", "#", "no. "))
  text = "invoices 4400, {sign}4410{link}{sign}4412"
  expect titles(text) == "invoice 4400; invoice 4410; invoice 4411; invoice 4412"
  expect remarks(text) == ""

  // Without spaces, a hyphen may be part of one number.
  if link == "-" and sign == "" { return }
  expect remarks(text.replace("4412", each("4142", "44120"))).starts_with("1! ")
}

test "numbers before the verb \"may\" aren't a date" {
  expect titles(each("invoices 10, 11, 12 may follow", "invoices 10, 11-12 may follow"))
    == "invoice 10; invoice 11; invoice 12"
}

test "a range of days isn't short for a range of numbers" {
  name = "invoices 4410, {each("14-16", "14 to 16")} Feb"
  expect answers("inv 4410, 4415", [name]) == "{name}, -"
}

// Those from 1 to 31 make a number look like a date.
type Serial = Int where 0 <= it <= 50

test "numbers with the year in them are listed and matched like any others" (
  first: Serial,
  second: Serial,
) {
  if first == second { return }
  start = each("202701", "27-01-")
  (a, b) = ("{start}{first.zero_pad(2)}", "{start}{second.zero_pad(2)}")
  expect answers("invoices {a}, {b}", ["inv {a}", "inv {b}"]) == "inv {a}, inv {b}"
  expect answers("invoice {a}", ["{a}/inv {b}"]) != "{a}/inv {b}"
}

data Stretch { gap: Step, size: Step }
type Step = Int where 1 <= it <= 4
type Stretches = List<Stretch> where 1 <= it.size <= 4

test "only the first number of a run has to be written in full" (stretches: Stretches) {
  link = each("-", " to ")
  var due = List<Int>(), parts = List<Text>()
  for stretch in stretches {
    first = (due.last() else 4400) + stretch.gap
    for offset in 0..stretch.size { due.push(first + offset) }
    start = if parts.is_empty() { "{first}" } else { (first % 100).zero_pad(2) }
    end = ((first + stretch.size - 1) % 100).zero_pad(2)
    parts.push(if stretch.size == 1 { start } else { "{start}{link}{end}" })
  }

  short = "invoices {parts.join(each(", ", " and "))}"
  full = "invoices {due.map(number => "{number}").join(", ")}"
  for (list, name) in [(short, full), (full, short)] {
    expect answers(list, [name]) == List.filled(due.size, name).join(", ")
  }
}
