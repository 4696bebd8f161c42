// Generated files and links for the lists in typed_lists.tests, and helpers that read a printed
// report back. They call none of the program's code.
import file_details
import io
import server/scenarios { write_file }
import ./typed_lists { Due, Number, Sort }

pub type Style = plain | glued | in_kind_folder | in_number_folder | with_next | no_number
pub data Sent { sort: Sort, number: Number, style: Style, is_empty: Bool }

pub fn Sent.path(self) -> Text {
  number = @number.value
  match @style {
    :plain => "{@sort.title} {number}.pdf"
    :glued => "Acme_{@sort.short}{number}_2027-01-08.pdf"
    :in_kind_folder => "{@sort.title}s/{number}.pdf"
    :in_number_folder => "{number}/{@sort.short}.pdf"
    :with_next => "{@sort.short}_{number}-{number + 1}.pdf"
    :no_number => "{@sort.short}.pdf"
  }
}

// The titles of the documents that the file's name was made from.
pub fn Sent.titles(self) -> List<Text> {
  count = match @style {
    :no_number => 0
    :with_next => 2
    else => 1
  }

  List.filled_by(count, offset => "{@sort.title} {@number.value + offset}")
}

// A link leads to an earlier entry, which is picked by the number. The first has none to lead to.
pub type Form = file | draft | symlink(u8) | hard_link(u8)
pub data Arrival { sent: Sent, form: Form }
pub type Arrivals = List<Arrival> where it.size <= 8

// `file` tells the files apart, and is none if the name leads to nothing or to an empty one.
pub data Name { path: Text, sent: Sent, is_draft: Bool, file: Int? }

pub fn write_names(arrivals: [Arrival]) -> List<Name> {
  var names = List<Name>()
  box = io.Folder.open_to_edit("box")
  for at, arrival in arrivals {
    (sent, is_draft) = (arrival.sent, arrival.form is :draft)
    path = "{"abcdefgh"[at..at + 1].repeat(3)}{if is_draft { " draft" } else { "" }}/{sent.path()}"
    box.make_folders(path.cut_last('/').0)
    var file: Int? = none
    match arrival.form {
      :symlink(_) if at == 0 => file_details.make_symlink_below(box, path, "gone")
      :symlink(pick) => {
        target = names[Int(pick) % at]
        file_details.make_symlink_below(box, path, "../".repeat(path.count("/")) + target.path)
        file = target.file
      }
      :hard_link(pick) if at > 0 and arrivals[Int(pick) % at].form is :file | :draft => {
        target = names[Int(pick) % at]
        file_details.make_hard_link(in_box(target.path), in_box(path))
        file = target.file
      }
      else => {
        write_file("box/{path}", if sent.is_empty { "" } else { "x" })
        if not sent.is_empty { file = at }
      }
    }

    names.push(Name { path, sent, is_draft, file })
  }

  names
}

fn in_box(path: Str) -> Path {
  box: Path = "box"
  box.inside(path) else panic("a generated path stays in the folder")
}

pub fn Name.size(self) -> Int { max(@sent.titles().size, 1) }

// Whether the name was made from that document, or from any of its kind if it has no number.
pub fn Name.holds(self, due: Due) -> Bool {
  number = due.number else return @sent.sort == due.sort
  @sent.titles().has(typed_lists.title_of(due.sort, number))
}

pub fn Name.confirms(self, due: Due) -> Bool { not @is_draft and @holds(due) }

// Returns the first and last cell of each row under a heading, leaving out the reasons for doubt.
pub fn rows_under(heading: Str, report: Str) -> List<(Text, Text)> {
  part =
    report.split_text("\n\n").first_where(each => each.starts_with("{heading}\n")) else return []
  rows = part.lines()[1..].map(line => line.trim().split_text("  ").map(cell => Text(cell.trim())))
  rows.filter(row => not row[0].starts_with("- ")).map(row => (row[0], row[row.size - 1]))
}

pub data Match { due: Due, name: Name }

pub fn matches_under(heading: Str, report: Str, dues: [Due], names: [Name]) -> List<Match> {
  rows_under(heading, report).map(((title, path)) => Match {
    due: dues.first_where(due => due.title == title) else panic("{title} isn't listed"),
    name: names.first_where(name => name.path == path) else panic("{path} wasn't sent"),
  })
}
