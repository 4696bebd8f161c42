import system { FakeDisk }

with Fs, Disk, FileInfo, FileControl = FakeDisk.new()

fn put(path: Str, contents: Str = "%PDF") { Fs.files["box/{path}"] = copy contents.bytes }

fn usable() -> List<Text> { scan("box", []).files.map(file => file.path) }

fn flaws() -> List<(Text, Flaw)> { scan("box", []).unusable.map(each => (each.path, each.flaw)) }

test "files are found at any depth, and an empty one is unusable" {
  put("b.pdf")
  put("a/deep/c.pdf")
  put("a/empty.pdf", "")
  expect usable() == ["a/deep/c.pdf", "b.pdf"]
  expect flaws() == [("a/empty.pdf", :empty)]
}

test "a link counts only if it leads to a usable file in the folder" {
  put("real/a.pdf")
  put("real/empty.pdf", "")
  Fs.files["secret"] = ['x']
  file_details.make_symlink("real/a.pdf", "box/good")
  file_details.make_symlink("real/gone.pdf", "box/broken")
  file_details.make_symlink("real/empty.pdf", "box/hollow")
  file_details.make_symlink("loop", "box/loop")
  file_details.make_symlink("../secret", "box/out")
  file_details.make_symlink("real", "box/alias")
  file_details.make_symlink("./../secret", "box/out2")
  file_details.make_symlink("../real/a.pdf", "box/real/round")
  file_details.make_symlink("/here/box/real/a.pdf", "box/whole")
  expect usable() == ["good", "real/a.pdf", "real/round", "whole"]
  expect flaws() == [
    ("alias", :link_to_folder),
    ("broken", :broken_link),
    ("hollow", :empty),
    ("loop", :link_loop),
    ("out", :link_out),
    ("out2", :link_out),
    ("real/empty.pdf", :empty),
  ]
}

test "what programs leave behind is unusable" {
  name = each("._invoice 1.pdf", "~$invoice 1.docx", "invoice 1.pdf.part", "a/Thumbs.db")
  put(name)
  put("__MACOSX/invoice 1.pdf")
  expect usable().is_empty()
  expect flaws().size == 2 and flaws().has((name, :hidden_or_temporary))
}

test "what can't be read is reported, and the scan goes on" {
  put("locked.pdf")
  put("shut/a.pdf")
  put("z.pdf")
  file_details.chmod("box/locked.pdf", 0)
  file_details.chmod("box/shut", 0)
  expect usable() == ["z.pdf"]
  expect flaws() == [("locked.pdf", :unreadable(:denied)), ("shut", :unreadable(:denied))]
}

test "the list itself isn't one of the files" {
  put("list.txt")
  expect scan("box", [try io.stat("box/list.txt")]).files.is_empty()
}

test "a folder that isn't there is a failure, and not an empty folder" {
  expect scan("box", []) fails io.Error { reason: :missing, .. }
}
