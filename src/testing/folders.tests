// Helpers for the tests that compare a list with a folder.
import file_details
import io
import system { FakeDisk }
import ../cover_list
import ../decisions
import ../findings { Findings }
import ../folder
import ../vocabulary { Vocabulary }

// A path such as "a -> b" is a link, and one that starts with ! is an empty file. Every other file
// has one byte. `decided` is the text of the clerk's decisions.
pub fn findings_for(list: Str, paths: [Text], decided: Str = "") -> Findings {
  contents = with Fs, Disk, FileInfo, FileControl = FakeDisk.new() {
    for path in paths {
      match path.cut_text(" -> ") {
        (link, some(target)) =>
          file_details.make_symlink_below(io.Folder.open_to_edit("box"), link, target)
        _ if path.starts_with("!") => Fs.files["box/{path[1..]}"] = []
        else => Fs.files["box/{path}"] = ['x']
      }
    }

    folder.scan("box", [])
  }

  known = Vocabulary.built_in()
  items = cover_list.parse(list, known).expected
  (titles, printed) = (decisions.printed_titles(items), decisions.printed_paths(contents.files))
  lines = decisions.parse(decided, titles, printed)
  findings.compare(items, contents.files, contents.unusable, known, lines)
}

// Gives each item's file with a mark for its status, and then the lines of any decisions that
// were refused.
pub fn answers(list: Str, paths: [Text], decided: Str = "") -> Text {
  found = findings_for(list, paths, decided)
  shown = found.outcomes.map(outcome => {
    mark = match outcome.status() {
      :confirmed => ""
      :doubtful => "?"
      :accepted => "!"
      :waived => "waived"
      :missing => "-"
    }

    "{outcome.answer?.file.path else ""}{mark}"
  })

  (shown + found.refusals.map(each => "line {each.line}: {each.obstacle.name}")).join(", ")
}

pub fn confirmed_count(list: Str, paths: [Text]) -> Int {
  findings_for(list, paths).outcomes.count(outcome => outcome.status() is :confirmed)
}

// These are in the order of their names.
pub type Extension = doc | pdf | xlsx
