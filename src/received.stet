// Which of the things in a folder can stand for a document.
import io
import system { FsError }

// Only one of these can answer an item of the list. For a link, `stat` describes what it leads to.
pub type Received {
  pub readonly path: Text,
  pub readonly stat: io.Stat,
  pub readonly is_link: Bool,
}
  // Empty files and broken links satisfy nothing.
  claim @stat.kind is :file and @stat.size > 0

// It's the same for every name of one file.
pub type Identity = (Int, Int)

pub fn Received.identity(self) -> Identity { (@stat.device, @stat.inode) }

// Why something in the folder answers nothing.
pub type Flaw =
  | empty
  | broken_link
  | link_loop
  | link_out
  | link_to_folder
  | not_a_file
  | hidden_or_temporary
  | unreadable(FsError)

pub fn Flaw.explanation(self) -> Text {
  match self {
    :empty => "it's empty"
    :broken_link => "it's a broken link"
    :link_loop => "it's a link that goes round in a loop"
    :link_out => "it's a link to somewhere outside the folder"
    :link_to_folder => "it's a link to a folder"
    :not_a_file => "it isn't a regular file"
    :hidden_or_temporary => "it's hidden or temporary"
    :unreadable(reason) => "it can't be read: {reason}"
  }
}

pub data Unusable { path: Text, flaw: Flaw }

// Returns the path of the document that it stands for, if it's empty, a broken link or a partial
// download. A link that leaves the folder isn't followed, so it may be broken too.
pub fn Unusable.intended_path(self) -> Text? {
  claim if @flaw is :empty | :broken_link | :link_loop { result == @path }

  match @flaw {
    :empty | :broken_link | :link_loop | :link_out => @path
    :hidden_or_temporary => without_partial_ending(@path)
    :link_to_folder | :not_a_file | :unreadable(_) => none
  }
}

// `target` is what `path` leads to once links are followed, or none if that's nothing.
pub fn receive(path: Str, target: io.Stat?, is_link: Bool) -> Received fails Flaw {
  claim succeeds == (target is some(found) and found.kind is :file and found.size > 0)
  claim if succeeds { result.path == path and target == result.stat }

  stat = target else fail Flaw.broken_link
  if stat.kind is :folder { fail Flaw.link_to_folder }
  if stat.kind is not :file { fail Flaw.not_a_file }
  if stat.size <= 0 { fail Flaw.empty }
  Received { path, stat, is_link }
}

// Whether a program made it, and not the shipper. Such a file is often named after a document, as
// a Mac's ._invoice.pdf, Word's ~$invoice.docx and a browser's invoice.pdf.part are.
pub fn is_hidden_or_temporary(path: Str) -> Bool {
  name = path.split('/').last() else path
  lower = name.lower_ascii()
  lower.starts_with(".")
    or lower.starts_with("~$")
    or lower is "thumbs.db" | "desktop.ini" | "__macosx"
    or without_partial_ending(name) is not none
}

fn without_partial_ending(path: Str) -> Text? {
  (start, some(ending)) = path.cut_last('.') else return none
  if ending.lower_ascii() is "part" | "partial" | "crdownload" | "tmp" { start } else { none }
}
