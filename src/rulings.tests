// These tests look at what the decisions do to the findings.
import ./findings { Extra }
import ./testing/folders { answers, findings_for }

test "a rejected file gives way to the next best, even if it's a sure match" {
  decided = "reject invoice 4412 = inv 4412"
  expect answers("inv 4412", ["inv 4412", "inv 4421"], decided) == "inv 4421?"
  expect answers("inv 4412", ["inv 4412"], decided) == "-"
}

test "a rejected file may answer others, but doesn't become a slip of another number" {
  expect answers("inv 4410, PL 4410", ["INV4410_PL"], "reject packing list 4410 = INV4410_PL")
    == "INV4410_PL?, -"
  expect answers("inv 4411, an invoice", ["inv 4411"], "reject invoice 4411 = inv 4411")
    == "-, inv 4411"
  expect answers("inv 4411, 4412", ["inv 4411"], "reject invoice 4411 = inv 4411") == "-, -"
}

test "a rejection covers the documents that are counted together or share its title" {
  expect answers("2 PLs\n2 PLs", ["PL"], "reject packing list ({each(1, 2)} of 2) = PL")
    == "-, -, -, -"
  expect answers("PL\nPL", ["PL"], "reject packing list = PL") == "-, -"
  title = each("packing list 77", "packing list 77 (2 of 2)")
  expect answers("PL 77\n2 PLs 77", ["PL 77"], "reject {title} = PL 77") == "-, -"
}

test "a rejection covers no other document of its kind" {
  other = each("PL", "PL Oslo", "3 PLs", "2 PLs Oslo", "PL 77", "2 PLs 77")
  expect answers("2 PLs\n{other}", ["PL 77 Oslo"], "reject packing list (1 of 2) = PL 77 Oslo")
    .starts_with("-, -, PL 77 Oslo")
}

test "a rejection covers every name of the file, which then goes by the most useful that's left" {
  paths: List<Text> = ["inv 7", "invoice 7 -> inv 7", "scan -> inv 7", "PL 7 -> inv 7"]
  decided = "reject invoice 7 = {each("inv 7", "scan", "PL 7")}"
  expect answers("inv 7", paths, decided) == "-"
  expect answers("inv 7, PL 7", paths, decided) == "-, PL 7"
}

test "a rejection covers all the names that print alike" {
  expect answers("PL", ["PL\ta", "PL\na"], "reject packing list = PL\u{fffd}a") == "-"
}

test "a decision that can't be obeyed gets the first reason that applies" {
  decided = """
    reject invoice 8 = gone [2 bytes]
    reject invoice 7 = gone [2 bytes]
    reject invoice 7 = broken
    reject invoice 7 = inv 7 [2 bytes]
    """
  expect answers("inv 7", ["inv 7", "broken -> gone"], decided)
    == "inv 7, line 1: no_document, line 2: no_file, line 3: no_file, line 4: size_changed"
}

test "a waived document is matched as usual" {
  decided = "waive invoice 4412"
  expect answers("inv 4412", ["inv 4412"], decided) == "inv 4412"
  expect answers("inv 4412", ["inv 4421"], decided) == "inv 4421?"
  expect answers("inv 4412, PL", ["menu"], decided) == "waived, -"
  expect answers("inv 4412", ["inv 4412"], "{decided}\nreject invoice 4412 = inv 4412") == "waived"
}

test "each waiver takes one of the documents that share a title" {
  decided = "waive packing list\n"
  expect answers("PL\nPL\nPL", ["PL"], decided) == "PL, waived, -"
  expect answers("PL\nPL\nPL", ["PL"], decided.repeat(each(2, 3, 4))) == "PL, waived, waived"
  expect answers("2 PLs", ["menu"], "waive packing list (2 of 2)") == "-, waived"
}

fn reasons(list: Str, paths: [Text], decided: Str) -> List<Text> {
  found = findings_for(list, paths, decided).outcomes.filter_map(outcome => outcome.answer)
  found.flat_map(answer => answer.fit.doubts.map(doubt => doubt.explanation()))
}

test "an accepted file keeps the reasons that its name gives" {
  (path, reason) = each(
    ("inv 4421", "the file's number is 4421: two digits are swapped"),
    ("inv 4412 draft", "the name says \"draft\""),
    ("inv 4413", "the file's number is 4413: one character differs"),
    ("Form E", "the name doesn't match"),
  )
  decided = "accept invoice 4412 = {path}"
  expect answers("inv 4412, 4413", [path], decided) == "{path}!, -"
  expect reasons("inv 4412, 4413", [path], decided) == [Text(reason)]
}

test "an accepted file outranks a sure match, which is then a spare" {
  expect answers("inv 4411, 4412", ["inv 4411", "scan"], "accept invoice 4411 = scan") == "scan!, -"
  expect answers("inv 7, an invoice", ["inv 7"], "accept invoice = inv 7") == "-, inv 7"
}

test "accepting a copy, or another supplier's file, doesn't confirm it" {
  expect answers("2 PLs", ["PL.pdf", "PL.xlsx"], "accept packing list (1 of 2) = PL.xlsx")
    == "PL.xlsx!, PL.pdf"
  expect answers(
    "inv 10 (Acme), 10 (Bolt)",
    ["inv 10 Bolt"],
    "accept invoice 10 (Acme) = inv 10 Bolt",
  ) == "inv 10 Bolt!, -"
}

test "a file whose name doesn't match answers nothing else" {
  (list, name) = ("COO\ninv 4410, 4411", "inv 4410-4412")
  (origin, invoice) = ("accept certificate of origin = {name}", "accept invoice 4410 = {name}")
  expect findings_for(list, [name], origin).extras.is_empty()
  expect answers(list, [name], "{origin}\n{invoice}") == "{name}!, -, -, line 2: conflict"
  expect answers(list, [name], "{invoice}\n{origin}") == "-, {name}, {name}, line 2: conflict"
}

test "an accepted document leaves the others in a combined file to their own items" {
  name = "inv 4410-4411"
  number = each(4410, 4411)
  expect answers("inv {number}, 4415", [name], "accept invoice 4415 = {name}") == "{name}, {name}!"
  expect answers("an invoice\ninv {number}", [name], "accept invoice = {name}") == "{name}, {name}"
}

test "a file is accepted for no more documents than its name holds" {
  name = "inv 4410-4411"
  decided = ["", " 4410", " 4415"].map(number => "accept invoice{number} = {name}").join("\n")
  expect answers("an invoice\ninv 4410, 4415", [name], decided)
    == "{name}, {name}, -, line 3: conflict"
  both = "accept invoice 7 = INV7_PL\naccept packing list 7 = INV7_PL"
  expect answers("inv 7, PL 7", ["INV7_PL"], both) == "INV7_PL!, -, line 2: conflict"
}

test "accepting one of a file's two matches leaves the other as it was" {
  name = "inv 7 and proforma invoice"
  expect answers("2 invoices", [name], "") == "{name}, {name}?"
  expect answers("2 invoices", [name], "accept invoice (1 of 2) = {name}") == "{name}, {name}?"
  expect answers("2 invoices", [name], "accept invoice (2 of 2) = {name}") == "{name}, {name}!"
}

test "the earlier of two lines that conflict is obeyed" {
  (accept, reject) = ("accept packing list (1 of 2) = a", "reject packing list (1 of 2) = a")
  paths: List<Text> = ["a", "b"]
  expect answers("2 PLs", paths, "{accept}\n{reject}") == "a!, -, line 2: conflict"
  expect answers("2 PLs", paths, "{reject}\n{accept}") == "-, -, line 2: conflict"
  expect answers("2 PLs", paths, "{accept}\naccept packing list (1 of 2) = b")
    == "a!, -, line 2: conflict"
}

test "a line that was left out conflicts with nothing, and nor does a repeat or a waiver" {
  decided = """
    reject invoice 7 = a [2 bytes]
    waive invoice 7
    accept invoice 7 = a
    accept invoice 7 = b
    accept invoice 7 = a [1 bytes]
    accept invoice 8 = b
    """
  expect answers("inv 7, 8", ["a", "b"], decided)
    == "a!, b!, line 1: size_changed, line 4: conflict"
}

test "each accept takes one of the documents that share a title" {
  decided = ["a", "a", "b", "c"].map(path => "accept packing list = {path}").join("\n")
  expect answers("PL\nPL", ["a", "b", "c"], decided) == "a!, b!, line 4: conflict"
  expect answers("PL\nPL", ["2 PLs"], "accept packing list = 2 PLs\n".repeat(2)) == "2 PLs!, 2 PLs!"
  expect answers("PL\nPL", ["a"], "waive packing list\naccept packing list = a") == "a!, waived"
}

test "each accept takes one of the files whose names print alike" {
  decided = "accept invoice 7 = \u{fffd}\naccept invoice 8 = \u{fffd}"
  expect answers("inv 7, 8", ["\t", "\n"], decided) == "\t!, \n!"
}

test "an accepted file goes by the name that suits its document, whichever is given" {
  paths: List<Text> = ["scan", "inv 7 draft -> scan", "inv 7 -> scan", "PL 101-102 -> scan"]
  decided = "accept invoice 7 = {each("scan", "inv 7 draft", "inv 7", "PL 101-102")}"
  expect answers("inv 7, PL 101, 102", paths, decided) == "inv 7, -, -"
  expect answers(
    "inv 101, 102",
    ["inv 101", "inv 101-102 -> inv 101"],
    "accept invoice 101 = inv 101",
  ) == "inv 101-102, inv 101-102"
}

test "a file that no name suits goes by the one given, and answers nothing under the others" {
  found = findings_for(
    "COO, inv 7",
    ["inv 7", "Form E -> inv 7"],
    "accept certificate of origin = Form E",
  )
  expect found.outcomes.map(outcome => outcome.answer?.file.path) == [some("Form E"), none]
  expect found.extras == [Extra { path: "inv 7", reason: :same_file_as("Form E") }]
}

test "links don't make one file into two" {
  paths: List<Text> = ["inv 7", "PL 7 -> inv 7"]
  second = each("accept packing list 7 = PL 7", "reject invoice 7 = PL 7")
  expect answers("inv 7, PL 7", paths, "accept invoice 7 = inv 7\n{second}")
    == "inv 7, -, line 2: conflict"
}

test "a rejection covers those of its count that the file isn't accepted for, in either order" {
  (name, mark) = each(("3 PLs", "!"), ("PL", ""), ("a", "!"))
  (accept, reject) =
    ("accept packing list (2 of 3) = {name}", "reject packing list ({each(1, 3)} of 3) = {name}")
  decided = each("{accept}\n{reject}", "{reject}\n{accept}")
  expect answers("3 PLs", [name], decided) == "-, {name}{mark}, -"
  expect answers("3 PLs", [name], "{decided}\nreject packing list (2 of 3) = {name}")
    == "-, {name}{mark}, -, line 3: conflict"
}

test "a rejection still covers a document that only shares the accepted one's title" {
  decided = "reject packing list (2 of 2) = 4 PLs\naccept packing list (1 of 2) = 4 PLs"
  expect answers("2 PLs\n2 PLs", ["4 PLs"], decided) == "4 PLs!, -, -, -"
}

test "an accepted document only takes another listed one's place in a name if it has to" {
  (list, name) = ("inv 4410-4412", "inv 4410 and proforma invoice")
  decided = "accept invoice 4411 = {name}"
  expect answers(list, ["inv 4410", name], "") == "inv 4410, {name}?, -"
  expect answers(list, ["inv 4410", name], decided) == "inv 4410, {name}!, -"
  expect reasons(list, ["inv 4410", name], decided) == reasons(list, ["inv 4410", name], "")
  expect answers(list, ["inv 4410", name], "{decided}\naccept invoice 4412 = {name}")
    == "inv 4410, {name}!, {name}!"
}

test "where a file confirms one of two documents with a title, an accept settles the other" {
  (name, decided) = ("PL + 2 PLs", "accept packing list = PL + 2 PLs\n")
  expect answers("PL\nPL\nPL", [name], "") == "{name}, {name}?, {name}?"
  expect answers("PL\nPL\nPL", [name], decided) == "{name}, {name}!, {name}?"
  expect answers("PL\nPL\nPL", [name], decided.repeat(2)) == "{name}, {name}!, {name}!"
}

test "an older version answers only what it's accepted for, and confirms nothing" {
  expect answers("2 PLs", ["PL v1", "PL v2"], "accept packing list (1 of 2) = PL v1")
    == "PL v1!, PL v2"
  expect answers("5 PLs", ["2 PLs v1", "2 PLs v2"], "accept packing list (1 of 5) = 2 PLs v1")
    == "2 PLs v1!, 2 PLs v2?, 2 PLs v2?, -, -"
  expect reasons("COO", ["a", "a v2"], "accept certificate of origin = a")
    == ["the name doesn't match", "it's replaced by a v2"]
}

test "no decision about the latest version brings an older one back" {
  paths: List<Text> = ["inv 7 v1", "inv 7 v2"]
  expect answers("inv 7", paths, "reject invoice 7 = inv 7 v2") == "-"
  expect answers("inv 7, PL", paths, "accept packing list = inv 7 v2") == "-, inv 7 v2!"
}
