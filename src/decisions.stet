// Reads the file in which the clerk settles what the names can't.
import printf
import ./cover_list { Expected }
import ./received { Identity, Received }

// Titles and paths are as the report prints them.
pub data Decision { line: Int, title: Text, action: Action }

pub type Action = accept(NamedFile) | reject(NamedFile) | waive

pub data NamedFile { path: Text, size: Int? = none }

pub type BadLine { pub line: Int }

pub spec fn is_about(decision: Decision, item: Expected) -> Bool {
  printf.replace_control_chars(item.title) == decision.title
}

// Whether the file has the path and the size given, under any of its names.
pub spec fn is_named(file: Identity, named: NamedFile, files: [Received]) -> Bool {
  any each in files {
    each.identity() == file
      and printf.replace_control_chars(each.path) == named.path
      and (named.size is none or named.size == each.stat.size)
  }
}

pub spec fn accepts(decision: Decision, item: Expected, file: Identity, files: [Received]) -> Bool {
  decision.action is :accept(named) and is_about(decision, item) and is_named(file, named, files)
}

pub spec fn waives(decision: Decision, item: Expected) -> Bool {
  decision.action is :waive and is_about(decision, item)
}

pub spec fn mentions(decision: Decision, file: Identity, files: [Received]) -> Bool {
  match decision.action {
    :accept(named) | :reject(named) => is_named(file, named, files)
    :waive => false
  }
}

pub fn printed_titles(items: [Expected]) -> List<Text> {
  items.map(item => printf.replace_control_chars(item.title))
}

pub fn printed_paths(files: [Received]) -> List<Text> {
  files.map(file => printf.replace_control_chars(file.path))
}

// Nothing in a line is quoted, so where it can be read in two ways, the printed `titles` and
// `paths` settle which is meant.
pub fn parse(text: Str, titles: [Text], paths: [Text]) -> List<Decision> {
  var decisions = List<Decision>()
  for index, whole_line in text.lines() {
    line = whole_line.trim_start()
    if line.is_blank() or line.starts_with("#") or line.starts_with("?") { continue }
    (title, action) = parse_line(line, titles, paths) else fail BadLine { line: index + 1 }
    decisions.push(Decision { line: index + 1, title, action })
  }

  decisions
}

fn parse_line(line: Str, titles: [Text], paths: [Text]) -> (Text, Action)? {
  (verb, some(rest)) = line.cut(' ') else return none
  subject = rest.trim_start()
  if subject.is_blank() { return none }
  if verb == "waive" { return (Text(subject.trim()), Action.waive) }

  end = try title_end(subject, titles)
  (title, written) = (Text(subject[..end].trim()), subject[end + separator.size..])
  if written.is_blank() { return none }
  match verb {
    "accept" => (title, Action.accept(named_file(written, paths)))
    "reject" => (title, Action.reject(named_file(written, paths)))
    else => none
  }
}

const separator = " = "

// A path may have the separator in it, and so may a title, as in "packing list (cartons 1, = 5)".
fn title_end(subject: Str, titles: [Text]) -> Int? {
  known = titles.filter(title => {
    subject.strip_prefix(title) is some(rest) and rest.starts_with(separator)
  })

  known.map(title => title.size).max() else subject.find_bytes(separator)
}

// A file's own name may end like a size, or have spaces around it.
fn named_file(written: Str, paths: [Text]) -> NamedFile {
  var readings = List<NamedFile>()
  if cut_size(written) is some((path, size)) {
    readings = [NamedFile { path, size }, NamedFile { path: path.trim(), size }]
  }

  readings.extend([NamedFile { path: written }, NamedFile { path: written.trim() }])
  readings.first_where(reading => paths.has(reading.path)) else readings[0]
}

fn cut_size(written: Str) -> (Str, Int)? {
  (before, digits) = (try written.trim_end().strip_suffix(" bytes]")).cut_last('[')
  (try before.strip_suffix(" "), try (try digits).parse_digits(10))
}
