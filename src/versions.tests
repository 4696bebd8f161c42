test "a mark is read in all of its forms" {
  separator = each(" ", "-", "_", " - ", "__")
  word = each("v", "V", "rev", "Rev", "version", "VERSION")
  (written, number) = each(("0", 0), ("2", 2), ("02", 2), ("10", 10))
  path = "a v1/é 4410{separator}{word}{each("", " ", ".")}{written}{each("", ".pdf")}"
  expect version_of(path) == Version { name: "a v1/é 4410", number }
}

test "nothing else is a mark" {
  name = each(
    "PL",
    "PL 2",
    "PLv2",
    "PL.v2",
    "PL inv2",
    "PL prev 2",
    "PL ver 2",
    "PL revision 2",
    "PL év2",
    "PL v",
    "PL v100",
    "PL v-2",
    "PL v_2",
    "PL v  2",
    "PL rev. 2",
    "PL v1.2",
    "PL v2a",
    "PL (v2)",
    "PL v2 signed",
    "PL v2 (1)",
    "PL final",
    "v2",
    "PL /v2",
    "PL v2/scan",
    "é2",
  )
  expect version_of("{name}.pdf") == Version { name, number: unmarked }
}

test "a name has one mark, before any extension that a copy could have" {
  expect version_of("PL v1 rev2.{each("PDF", "docx", "7z", "numbers")}")
    == Version { name: "PL v1", number: 2 }
}

test "cutting a mark off any path leaves its start" (path: Text) {
  version = version_of(path + each("", " v7", " v7.pdf"))
  expect version.number == unmarked or (path + " v7").starts_with(version.name)
}
