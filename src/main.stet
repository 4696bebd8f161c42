// covercheck [OPTIONS] LIST FOLDER
//
// Checks a shipper's list of enclosed documents against the files that came with it.
import cli
import file_details
import io
import settings
import system
import ./cover_list { Expected }
import ./decisions { Decision }
import ./findings
import ./folder
import ./received { Identity, Received }
import ./report { Report }
import ./vocabulary { Vocabulary }

// Checks a shipper's list of documents against the files in a folder. Exits with 0 if every
// document is confirmed, accepted or waived, 1 if there's something to check or to request, and 2
// on an error.
data Options {
  list: cli.FileOrDash,  // the list, as UTF-8 text, or - for standard input
  folder: cli.File,  // the folder that came with it
  abbreviations: cli.File?,  // the desk's own, in place of ~/.config/covercheck/abbreviations.txt
  decisions: cli.File?,  // lines that say accept TITLE = PATH, reject TITLE = PATH or waive TITLE
  requests: Bool,  // print only the documents to request, ready to paste into a mail
  questions: Bool,  // print only the doubtful matches, as lines to add to the decisions
} where not (requests and questions), "--requests and --questions can't be used together"

Options is cli.Cli {
  list as "LIST",
  folder as "FOLDER",
  abbreviations as "-a --abbreviations FILE",
  decisions as "--decisions FILE",
  requests as "-r --requests",
  questions as "--questions"
}

type BadInput { message: Text }

fn read_text(path: Path?, name: Str) -> Text {
  bytes = io.reader_or_stdin(path).read_all()
  text = bytes.utf8() else fail BadInput { message: "{name}: it isn't UTF-8 text" }
  if text.has(0) { fail BadInput { message: "{name}: it isn't UTF-8 text" } }
  text.trim_prefix("\u{feff}")
}

// Returns the file with the desk's own abbreviations, if it has one.
fn abbreviations_path(options: Options) -> Path? {
  if options.abbreviations is some(file) { return file.path() }
  usual = try (settings.path("XDG_CONFIG_HOME/covercheck/abbreviations.txt")
    else settings.path("HOME/.config/covercheck/abbreviations.txt"))
  if io.exists(usual) { usual } else { none }
}

fn load_vocabulary(abbreviations: Path?) -> Vocabulary {
  var known = Vocabulary.built_in()
  path = abbreviations else return known
  known.learn(read_text(path, "{path}")) catch vocabulary.BadEntry(entry) {
    fail BadInput { message: "{path}: line {entry.line}: {entry.problem.message}" }
  }

  known
}

fn load_decisions(file: cli.File?, items: [Expected], files: [Received]) -> List<Decision> {
  path = file?.path() else return []
  (titles, paths) = (decisions.printed_titles(items), decisions.printed_paths(files))
  decisions.parse(read_text(path, "{path}"), titles, paths) catch decisions.BadLine(bad) {
    forms = "accept TITLE = PATH, reject TITLE = PATH or waive TITLE"
    fail BadInput { message: "{path}: line {bad.line}: expected {forms}" }
  }
}

// Returns the files that the check itself reads, which aren't documents even if they're in the
// folder.
fn own_inputs(options: Options) -> List<io.Stat> {
  list = if options.list.path() is some(path) {
    io.stat(path)
  } else {
    io.open_stdin().map(file => file.stat())
  }

  desk = if options.abbreviations is some(file) { io.stat(file.path()) } else { none }
  decided = if options.decisions is some(file) { io.stat(file.path()) } else { none }
  [list, desk, decided].filter_map(stat => stat)
}

// The file of decisions starts out empty, and may be hidden or a link to one elsewhere. None of
// that is the shipper's doing. Returns the identities of the file and of its name, if that's a
// link.
fn decisions_entries(options: Options) -> List<Identity> {
  file = options.decisions else return []
  found = [true, false].filter_map(follow => file_details.metadata(file.path(), follow))
  found.map(each => (each.device, each.inode))
}

fn check(options: Options) -> Report {
  // The whole list is compared with the whole folder, and the report has all that comes of it.
  claim before findings.compare(items, files, unusable, _, decided) {
    (any cover_list.parse(_, _) returned parsed { items == parsed.expected })
      and (any folder.scan(_, _, _) returned scanned {
        files == scanned.files and unusable == scanned.unusable
      })
      and (any load_decisions(_, _, _) returned loaded { decided == loaded })
  }

  claim if succeeds {
    (any findings.compare(_, _, _, _, _) returned found {
      is_permutation(
        result.confirmed + result.doubtful + result.accepted + result.waived + result.missing,
        found.outcomes,
      )
        and result.extras == found.extras
        and result.refusals == found.refusals
    })
      and (any cover_list.parse(_, _) returned parsed { result.remarks == parsed.remarks })
      and (any folder.scan(_, _, _) returned scanned { result.unusable == scanned.unusable })
  }

  known = load_vocabulary(abbreviations_path(options))
  list = cover_list.parse(read_text(options.list.path(), options.list.text()), known)

  // An empty report would look like a complete shipment.
  if list.expected.is_empty() {
    fail BadInput { message: "{options.list.text()}: it lists no documents" }
  }

  contents = folder.scan(options.folder.path(), own_inputs(options), decisions_entries(options))
  decided = load_decisions(options.decisions, list.expected, contents.files)
  found = findings.compare(list.expected, contents.files, contents.unusable, known, decided)
  Report(found, contents.unusable, list.remarks)
}

fn main() -> u8 {
  claim never uses files except [files.read]

  // A shipment is never all clear while there's something to check or to request.
  claim every check(_) returned outcome {
    result == 2
      or (result == 0)
        == (outcome.doubtful.is_empty()
          and outcome.missing.is_empty()
          and outcome.remarks.all(remark => not remark.is_serious)
          and outcome.refusals.is_empty())
  }

  options = cli.read<Options>("covercheck") catch e { return cli.report(e) }
  checked = check(options) catch e {
    message = match e {
      BadInput(bad) => bad.message
      io.Error(error) => error.unquoted()
      settings.Invalid(setting) => "{setting}"
    }

    return io.report(2, "covercheck: {system.unquoted_line(message)}")
  }

  text = if options.requests {
    checked.requests_text()
  } else if options.questions {
    checked.questions_text()
  } else {
    checked.full_text()
  }

  io.with_stdout(add => add(text)) catch e {
    return io.report(2, "covercheck: the report is incomplete: {e}")
  }

  if options.requests and checked.has_open_questions() {
    Log.line("covercheck: there may be more to request, so see the full report")
  }

  if checked.is_all_clear() { 0 } else { 1 }
}
