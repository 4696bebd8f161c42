// These tests look at how a number or a range is read, on the list and in a name.
import ../testing/folders { answers }

test "a range of days isn't short for a range of numbers" {
  name = "invoices 4410, {each("14-16", "14 to 16")} Feb"
  expect answers("inv 4410, 4415", [name]) == "{name}, -"
}

// Those from 1 to 31 make a number look like a date.
type Serial = Int where 0 <= it <= 50

test "numbers with the year in them are listed and matched like any others" (
  first: Serial,
  second: Serial,
) {
  if first == second { return }
  start = each("202701", "27-01-")
  (a, b) = ("{start}{first.zero_pad(2)}", "{start}{second.zero_pad(2)}")
  expect answers("invoices {a}, {b}", ["inv {a}", "inv {b}"]) == "inv {a}, inv {b}"
  expect answers("invoice {a}", ["{a}/inv {b}"]) != "{a}/inv {b}"
}

data Stretch { gap: Step, size: Step }
type Step = Int where 1 <= it <= 4
type Stretches = List<Stretch> where 1 <= it.size <= 4

test "only the first number of a run has to be written in full" (stretches: Stretches) {
  link = each("-", " to ")
  var due = List<Int>(), parts = List<Text>()
  for stretch in stretches {
    first = (due.last() else 4400) + stretch.gap
    for offset in 0..stretch.size { due.push(first + offset) }
    start = if parts.is_empty() { "{first}" } else { (first % 100).zero_pad(2) }
    end = ((first + stretch.size - 1) % 100).zero_pad(2)
    parts.push(if stretch.size == 1 { start } else { "{start}{link}{end}" })
  }

  short = "invoices {parts.join(each(", ", " and "))}"
  full = "invoices {due.map(number => "{number}").join(", ")}"
  for (list, name) in [(short, full), (full, short)] {
    expect answers(list, [name]) == List.filled(due.size, name).join(", ")
  }
}
