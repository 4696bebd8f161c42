// These tests look at what the decisions do to the findings.
import file_details
import io
import system { FakeDisk }
import ./findings { Findings }
import ./folder
import ./vocabulary { Vocabulary }

// A path such as "a -> b" is a link. Every file has one byte.
fn findings_for(list: Str, paths: [Text], decided: Str) -> Findings {
  files = with Fs, Disk, FileInfo, FileControl = FakeDisk.new() {
    for path in paths {
      match path.cut_text(" -> ") {
        (link, some(target)) =>
          file_details.make_symlink_below(io.Folder.open_to_edit("box"), link, target)
        else => Fs.files["box/{path}"] = ['x']
      }
    }

    folder.scan("box", []).files
  }

  known = Vocabulary.built_in()
  items = cover_list.parse(list, known).expected
  lines = decisions.parse(decided, decisions.printed_titles(items), decisions.printed_paths(files))
  findings.compare(items, files, known, lines)
}

// Gives each item's file with a mark for its status, and then the lines that were refused.
fn answers(list: Str, paths: [Text], decided: Str) -> Text {
  found = findings_for(list, paths, decided)
  shown = found.outcomes.map(outcome => {
    mark = match outcome.status() {
      :confirmed => ""
      :doubtful => "?"
      :waived => "waived"
      :missing => "-"
    }

    "{outcome.answer?.file.path else ""}{mark}"
  })

  (shown + found.refusals.map(each => "line {each.line}: {each.obstacle.name}")).join(", ")
}

test "a rejected file gives way to the next best, even if it's a sure match" {
  decided = "reject invoice 4412 = inv 4412"
  expect answers("inv 4412", ["inv 4412", "inv 4421"], decided) == "inv 4421?"
  expect answers("inv 4412", ["inv 4412"], decided) == "-"
}

test "a rejected file may answer others, but doesn't become a slip of another number" {
  expect answers("inv 4410, PL 4410", ["INV4410_PL"], "reject packing list 4410 = INV4410_PL")
    == "INV4410_PL?, -"
  expect answers("inv 4411, an invoice", ["inv 4411"], "reject invoice 4411 = inv 4411")
    == "-, inv 4411"
  expect answers("inv 4411, 4412", ["inv 4411"], "reject invoice 4411 = inv 4411") == "-, -"
}

test "a rejection covers the documents that are counted together or share its title" {
  expect answers("2 PLs\n2 PLs", ["PL"], "reject packing list ({each(1, 2)} of 2) = PL")
    == "-, -, -, -"
  expect answers("PL\nPL", ["PL"], "reject packing list = PL") == "-, -"
  title = each("packing list 77", "packing list 77 (2 of 2)")
  expect answers("PL 77\n2 PLs 77", ["PL 77"], "reject {title} = PL 77") == "-, -"
}

test "a rejection covers no other document of its kind" {
  other = each("PL", "PL Oslo", "3 PLs", "2 PLs Oslo", "PL 77", "2 PLs 77")
  expect answers("2 PLs\n{other}", ["PL 77 Oslo"], "reject packing list (1 of 2) = PL 77 Oslo")
    .starts_with("-, -, PL 77 Oslo")
}

test "a rejection covers every name of the file, which then goes by the most useful that's left" {
  paths: List<Text> = ["inv 7", "invoice 7 -> inv 7", "scan -> inv 7", "PL 7 -> inv 7"]
  decided = "reject invoice 7 = {each("inv 7", "scan", "PL 7")}"
  expect answers("inv 7", paths, decided) == "-"
  expect answers("inv 7, PL 7", paths, decided) == "-, PL 7"
}

test "a rejection covers all the names that print alike" {
  expect answers("PL", ["PL\ta", "PL\na"], "reject packing list = PL\u{fffd}a") == "-"
}

test "a decision that can't be obeyed gets the first reason that applies" {
  decided = """
    reject invoice 8 = gone [2 bytes]
    reject invoice 7 = gone [2 bytes]
    reject invoice 7 = broken
    reject invoice 7 = inv 7 [2 bytes]
    """
  expect answers("inv 7", ["inv 7", "broken -> gone"], decided)
    == "inv 7, line 1: no_document, line 2: no_file, line 3: no_file, line 4: size_changed"
}

test "a waived document is matched as usual" {
  decided = "waive invoice 4412"
  expect answers("inv 4412", ["inv 4412"], decided) == "inv 4412"
  expect answers("inv 4412", ["inv 4421"], decided) == "inv 4421?"
  expect answers("inv 4412, PL", ["menu"], decided) == "waived, -"
  expect answers("inv 4412", ["inv 4412"], "{decided}\nreject invoice 4412 = inv 4412") == "waived"
}

test "each waiver takes one of the documents that share a title" {
  decided = "waive packing list\n"
  expect answers("PL\nPL\nPL", ["PL"], decided) == "PL, waived, -"
  expect answers("PL\nPL\nPL", ["PL"], decided.repeat(each(2, 3, 4))) == "PL, waived, waived"
  expect answers("2 PLs", ["menu"], "waive packing list (2 of 2)") == "-, waived"
}
