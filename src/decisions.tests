test "each kind of line, among those that are skipped" {
  text = """
    # checked by eye
    accept invoice 4412 = INV4421.pdf [48213 bytes]

    ? packing list = PL draft.pdf [5 bytes]
    reject packing list (1 of 2) = Scans/PL.pdf\r
    waive insurance certificate
    """
  expect parse(text, [], []) == [
    Decision {
      line: 2,
      title: "invoice 4412",
      action: :accept(NamedFile { path: "INV4421.pdf", size: 48213 }),
    },
    Decision {
      line: 5,
      title: "packing list (1 of 2)",
      action: :reject(NamedFile { path: "Scans/PL.pdf" }),
    },
    Decision { line: 6, title: "insurance certificate", action: :waive },
  ]
}

test "any other line is an error" {
  line = each(
    "accept invoice 4412",
    "reject invoice 4412 =",
    "accept invoice 4412 =  ",
    "accept  = a.pdf",
    "accepted invoice 4412 = a.pdf",
    "invoice 4412 = a.pdf",
    "waive",
    "waive  ",
  )
  expect parse("# checked\n{line}\n", ["invoice 4412"], ["a.pdf"]) fails BadLine { line: 2 }
}

test "spaces that came along from the report's columns are ignored" {
  (ending, size) = each(("  ", none), ("   [5 bytes] ", some(5)))
  expect parse(" accept  invoice 7    =   a.pdf{ending}", ["invoice 7"], ["a.pdf"]) == [
    Decision { line: 1, title: "invoice 7", action: :accept(NamedFile { path: "a.pdf", size }) },
  ]
}

test "a title and a path read back, whatever they have in them" {
  titles: List<Text> = ["photos", "photos cartons 1", "photos cartons 1 = , 5"]
  paths: List<Text> = [" a.pdf", "a.pdf", "a.pdf ", "a = b", "= b", "b [5 bytes]", "# c", "[1]"]
  (title, path) = (titles[each(0..titles.size)], paths[each(0..paths.size)])
  (ending, size) = each(("", none), (" [9 bytes]", some(9)))
  expect parse("accept {title} = {path}{ending}", titles, paths)
    == [Decision { line: 1, title, action: :accept(NamedFile { path, size }) }]
}

test "a size is a size, even if another file's name ends that way" {
  expect parse("reject x = b [5 bytes]", ["x"], ["b", "b [5 bytes]"])[0].action
    == :reject(NamedFile { path: "b", size: 5 })
}
