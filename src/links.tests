import file_details
import system { FakeDisk }
import ./findings { Extra }
import ./folder
import ./testing/folders { answers }
import ./vocabulary { Vocabulary }

test "a file with several names is one file, and goes by the most useful"
    with Fs, Disk, FileInfo, FileControl = FakeDisk.new() {
  Fs.files["box/PL b"] = ['x']
  Fs.files["box/scan"] = ['x']
  file_details.make_symlink("PL b", "box/PL a")
  file_details.make_hard_link("box/PL b", "box/PL c")
  file_details.make_symlink("scan", "box/inv 7")

  known = Vocabulary.built_in()
  items = cover_list.parse("inv 7, 2 PLs", known).expected
  found = findings.compare(items, folder.scan("box", []).files, [], known, [])
  expect found.outcomes.map(outcome => outcome.answer?.file.path else "-") == ["inv 7", "PL b", "-"]
  expect found.extras == [
    Extra { path: "PL a", reason: :same_file_as("PL b") },
    Extra { path: "PL c", reason: :same_file_as("PL b") },
    Extra { path: "scan", reason: :same_file_as("inv 7") },
  ]
}

test "a listed document doesn't go by a linked name that only resembles other numbers" {
  expect answers("inv 4410-4414", ["inv 4410 draft", "inv 4511-4514 -> inv 4410 draft"])
    == "inv 4410 draft?, -, -, -, -"
}

test "a linked name gets no credit for confirming one item twice" {
  paths: List<Text> = ["inv 4410", "PL 7701-7702 -> inv 4410"]
  expect answers("inv 4410\na packing list", paths) == "inv 4410, -"
  expect answers("inv 4410\n2 packing lists", paths) == "-, PL 7701-7702, PL 7701-7702"
}
