// These tests run the real main on a simulated machine.
import file_details
import io
import server/scenarios { CommandResult, run_command, start_command, write_file }
import ./typed_lists { Due, Lines, Model, Number, Sort }

// Runs a test's commands on a machine with the list in "list" and these files in "box".
fn with_shipment(list: Str, paths: [Text], scene: fn()) {
  scenarios.run(main, autostart: false, files: [], () => {
    write_file("list", list)
    for path in paths { write_file("box/{path}", "%PDF") }
    scene()
  })
}

test "a shipment with something in every section" with scenarios {
  list = "Dear Ann,\ninvoices 4410 to 4416 and two packing lists\n"
  paths: List<Text> = [
    "Invoices/4410.pdf", "inv 4411-4412.pdf", "INV_4431.pdf", "inv 4416+4500.pdf", "PL.pdf",
    "menu.doc",
  ]
  with_shipment(list, paths, () => {
    write_file("box/inv 4414.pdf", "")
    report = """
      9 expected: 5 confirmed, 1 doubtful, 3 to request

      Confirmed
        invoice 4410           Invoices/4410.pdf
        invoice 4411           inv 4411-4412.pdf
        invoice 4412           inv 4411-4412.pdf
        invoice 4416           inv 4416+4500.pdf
        packing list (1 of 2)  PL.pdf

      Doubtful
        invoice 4413  INV_4431.pdf
                      - the file's number is 4431: two digits are swapped

      Extras
        inv 4416+4500.pdf  also holds invoice 4500
        menu.doc

      Unusable
        inv 4414.pdf  it's empty

      About the list
        line 1: "Dear Ann," isn't read as a document

      To request
        invoice 4414
        invoice 4415
        packing list (2 of 2)

      """
    expect run_command("list box") == CommandResult { exit_code: 1, stdout: report }
  })
}

const all_clear =
  "1 expected: 1 confirmed, 0 doubtful, 0 to request\n\nConfirmed\n  invoice 7  inv 7.pdf\n"

test "the list may come from Windows, from a pipe or from the folder itself" with scenarios {
  with_shipment("\u{feff}1. invoice 7\r\n", ["inv 7.pdf"], () => {
    expect run_command("list box") == CommandResult { stdout: all_clear }
    expect run_command("- box", input: "invoice 7") == CommandResult { stdout: all_clear }
    write_file("box/list.txt", "invoice 7")
    expect run_command("box/list.txt box") == CommandResult { stdout: all_clear }
  })
}

test "a line that may hide a document isn't all clear" with scenarios {
  with_shipment("invoices", ["inv 7.pdf"], () => {
    result = run_command("list box")
    expect result.exit_code == 1
      and result.stdout.contains("line 1: CHECK: it doesn't say how many")
  })
}

test "a file's name can't forge a line of the report" with scenarios {
  with_shipment("invoice 7", ["inv 7.pdf", "x\nTo request\u{1b}[2J"], () => {
    expect run_command("list box").stdout
      == "{all_clear}\nExtras\n  x\u{fffd}To request\u{fffd}[2J\n"
  })
}

fn failure(message: Str) -> CommandResult {
  CommandResult { exit_code: 2, stderr: "covercheck: {message}\n" }
}

test "input that can't be used gives no report" with scenarios {
  with_shipment("invoice 7", ["inv 7.pdf"], () => {
    expect run_command("gone box") == failure("gone: no such file or folder")
    expect run_command("list gone") == failure("gone: no such file or folder")
    expect run_command("- box", input: "Dear Ann,\n") == failure("-: it lists no documents")
    expect run_command("- box", input: ['i', 0xe9]) == failure("-: it isn't UTF-8 text")
    expect run_command("- box", input: ['i', 0, 'n', 0]) == failure("-: it isn't UTF-8 text")
    expect run_command("list").exit_code == 2
  })
}

test "a reader that goes away ends the tool quietly" with scenarios {
  with_shipment("invoice 7", ["inv 7.pdf"], () => {
    process = start_command("list box")
    process.close_output()
    expect process.wait_for_exit(1m) == 141
  })
}

test "the desk's abbreviations apply to the list and to the files" with scenarios {
  with_shipment("RG 7", ["fac_7.pdf"], () => {
    expect run_command("list box").exit_code == 1
    write_file("box/desk.txt", "rg, fac = invoice\n")
    expect run_command("-a box/desk.txt list box")
      == CommandResult { stdout: all_clear.replace("inv 7.pdf", "fac_7.pdf") }
  })
}

test "a bad abbreviations file is an error" with scenarios {
  with_shipment("invoice 7", ["inv 7.pdf"], () => {
    expect run_command("-a desk list box") == failure("desk: no such file or folder")
    write_file("desk", "rg = invoice\nrg = packing list")
    expect run_command("-a desk list box")
      == failure("desk: line 2: an earlier line gives this abbreviation another meaning")
  })
}

test "the requests alone, with a warning if they may not be all" with scenarios {
  with_shipment("inv 4411-4413, COO", ["inv 4411.pdf"], () => {
    expect run_command("--requests list box") == CommandResult {
      exit_code: 1,
      stdout: "invoice 4412\ninvoice 4413\ncertificate of origin\n",
    }

    write_file("box/inv 4431.pdf", "%PDF")
    expect run_command("-r list box") == CommandResult {
      exit_code: 1,
      stdout: "invoice 4412\ncertificate of origin\n",
      stderr: "covercheck: there may be more to request, so see the full report\n",
    }
  })
}

type Style = plain | glued | in_kind_folder | in_number_folder | with_next | no_number
data Item { sort: Sort, number: Number }
data Sent { sort: Sort, number: Number, style: Style, is_empty: Bool }
type Items = List<Item> where 1 <= it.size <= 8
type Shipment = List<Sent> where it.size <= 8

fn Sent.path(self) -> Text {
  number = @number.value
  match @style {
    :plain => "{@sort.title} {number}.pdf"
    :glued => "Acme_{@sort.short}{number}_2027-01-08.pdf"
    :in_kind_folder => "{@sort.title}s/{number}.pdf"
    :in_number_folder => "{number}/{@sort.short}.pdf"
    :with_next => "{@sort.short}_{number}-{number + 1}.pdf"
    :no_number => "{@sort.short}.pdf"
  }
}

// The titles of the documents that the file's name was made from.
fn Sent.titles(self) -> List<Text> {
  count = match @style {
    :no_number => 0
    :with_next => 2
    else => 1
  }

  List.filled_by(count, offset => "{@sort.title} {@number.value + offset}")
}

// Returns the first and last cell of each row under a heading, leaving out the reasons for doubt.
fn rows_under(heading: Str, report: Str) -> List<(Text, Text)> {
  part =
    report.split_text("\n\n").first_where(each => each.starts_with("{heading}\n")) else return []
  rows = part.lines()[1..].map(line => line.trim().split_text("  ").map(cell => Text(cell.trim())))
  rows.filter(row => not row[0].starts_with("- ")).map(row => (row[0], row[row.size - 1]))
}

test "the printed report keeps every rule" (items: Items, shipment: Shipment) with scenarios {
  listed = items.map(item => "{item.sort.title} {item.number.value}")
  files = Map.of(shipment, sent => (sent.path(), sent))
  with_shipment(listed.join("\n"), [".keep"], () => {
    for path, sent in files {
      write_file("box/{path}", if sent.is_empty { "" } else { "x" })
    }

    result = run_command("list box")
    confirmed = rows_under("Confirmed", result.stdout)
    answered = confirmed + rows_under("Doubtful", result.stdout)
    shown = (answered + rows_under("To request", result.stdout)).map(row => row.0)
    expect shown.sorted() == Set.of(listed).keys().sorted()

    // Just the items that a file was really made for are confirmed, and by such a file.
    present =
      Set.of(files.values().filter(sent => not sent.is_empty).flat_map(sent => sent.titles()))
    expect Set.of(confirmed.map(row => row.0)) == Set.of(listed).intersection(present)
    for (title, path) in confirmed { expect (try files.get(path)).titles().has(title) }
    expect result.exit_code == if confirmed.size == shown.size { 0 } else { 1 }

    for path, sent in files {
      use_count = answered.count(row => row.1 == path)
      expect use_count <= if sent.is_empty { 0 } else { max(sent.titles().size, 1) }
      heading = if sent.is_empty { "Unusable" } else { "Extras" }
      expect use_count > 0 or rows_under(heading, result.stdout).any(row => row.0 == path)
    }
  })
}

test "each document of any list is printed exactly once" (lines: Lines) with scenarios {
  model = Model(lines)
  with_shipment(lines.map(line => line.typed()).join("\n"), [".keep"], () => {
    titles = model.documents.map(due => due.title)
    report = run_command("list box").stdout
    expect rows_under("To request", report).map(row => row.0).sorted() == titles.sorted()
    expect report.contains("CHECK") == model.needs_check
    expect run_command("--requests list box").stdout.lines().map(line => Text(line)).sorted()
      == titles.sorted()
  })
}

// A link leads to an earlier entry, which is picked by the number. The first has none to lead to.
type Form = file | draft | symlink(u8) | hard_link(u8)
data Arrival { sent: Sent, form: Form }
type Arrivals = List<Arrival> where it.size <= 8

// `file` tells the files apart, and is none if the name leads to nothing or to an empty one.
data Name { path: Text, sent: Sent, is_draft: Bool, file: Int? }

fn write_names(arrivals: [Arrival]) -> List<Name> {
  var names = List<Name>()
  box = io.Folder.open_to_edit("box")
  for at, arrival in arrivals {
    (sent, is_draft) = (arrival.sent, arrival.form is :draft)
    path = "{"abcdefgh"[at..at + 1].repeat(3)}{if is_draft { " draft" } else { "" }}/{sent.path()}"
    box.make_folders(path.cut_last('/').0)
    var file: Int? = none
    match arrival.form {
      :symlink(_) if at == 0 => file_details.make_symlink_below(box, path, "gone")
      :symlink(pick) => {
        target = names[Int(pick) % at]
        file_details.make_symlink_below(box, path, "../".repeat(path.count("/")) + target.path)
        file = target.file
      }
      :hard_link(pick) if at > 0 and arrivals[Int(pick) % at].form is :file | :draft => {
        target = names[Int(pick) % at]
        file_details.make_hard_link(in_box(target.path), in_box(path))
        file = target.file
      }
      else => {
        write_file("box/{path}", if sent.is_empty { "" } else { "x" })
        if not sent.is_empty { file = at }
      }
    }

    names.push(Name { path, sent, is_draft, file })
  }

  names
}

fn in_box(path: Str) -> Path {
  box: Path = "box"
  box.inside(path) else panic("a generated path stays in the folder")
}

fn Name.size(self) -> Int { max(@sent.titles().size, 1) }

// Whether the name was made from that document, or from any of its kind if it has no number.
fn Name.holds(self, due: Due) -> Bool {
  number = due.number else return @sent.sort == due.sort
  @sent.titles().has(typed_lists.title_of(due.sort, number))
}

fn Name.confirms(self, due: Due) -> Bool { not @is_draft and @holds(due) }

data Match { due: Due, name: Name }

fn matches_under(heading: Str, report: Str, dues: [Due], names: [Name]) -> List<Match> {
  rows_under(heading, report).map(((title, path)) => Match {
    due: dues.first_where(due => due.title == title) else panic("{title} isn't listed"),
    name: names.first_where(name => name.path == path) else panic("{path} wasn't sent"),
  })
}

// Returns the one name that each usable file goes by, and expects the report to explain the rest.
fn names_gone_by(report: Str, names: [Name], dues: [Due]) -> List<Name> {
  unusable = names.filter(name => name.file is none).map(name => name.path)
  expect rows_under("Unusable", report).map(row => row.0) == [Text(".keep")] + unusable

  aliases = rows_under("Extras", report).filter(row => row.1.starts_with("it's the same file"))
  usable = names.filter(name => name.file is not none)
  kept = usable.filter(name => aliases.all(row => row.0 != name.path))
  for name in usable {
    same = kept.filter(other => other.file == name.file)
    expect same.size == 1
    best = same[0]
    expect best == name or aliases.has((name.path, "it's the same file as {best.path}"))
    expect dues.any(due => best.confirms(due)) or not dues.any(due => name.confirms(due))
  }

  kept
}

// As many items are confirmed as there are documents for, and those with numbers come first.
fn expect_all_confirmed(confirmed: [Match], dues: [Due], kept: [Name]) {
  expect confirmed.all(each => each.name.confirms(each.due))
  for due in dues {
    alike = dues.filter(other => other.sort == due.sort and other.number == due.number)
    sure = kept.filter(name => name.confirms(due))
    numbered = confirmed.count(each => each.due.sort == due.sort and each.due.number is not none)
    supply = if due.number is none { sure.sum(name => name.size()) - numbered } else { sure.size }
    expect confirmed.count(each => alike.has(each.due)) == min(alike.size, supply)
  }
}

test "the printed report keeps every rule for any list, with drafts and links" (
  lines: Lines,
  arrivals: Arrivals,
) with scenarios {
  model = Model(lines)
  dues = model.documents
  with_shipment(lines.map(line => line.typed()).join("\n"), [".keep"], () => {
    names = write_names(arrivals)
    result = run_command("list box")
    report = result.stdout
    confirmed = matches_under("Confirmed", report, dues, names)
    doubtful = matches_under("Doubtful", report, dues, names)
    requested = rows_under("To request", report).map(row => row.0)
    answered = confirmed + doubtful

    expect (answered.map(each => each.due.title) + requested).sorted()
      == dues.map(due => due.title).sorted()
    counts = "{confirmed.size} confirmed, {doubtful.size} doubtful, {requested.size} to request"
    expect report.starts_with("{dues.size} expected: {counts}\n")
    expect result.exit_code
      == if confirmed.size == dues.size and not model.needs_check { 0 } else { 1 }
    expect run_command("--requests list box").stdout == requested.map(title => "{title}\n").join("")

    kept = names_gone_by(report, names, dues)
    expect answered.all(each => kept.has(each.name))
    expect_all_confirmed(confirmed, dues, kept)
    for name in kept {
      given = answered.filter(each => each.name == name).map(each => each.due)
      expect given.size <= name.size()
      expect not given.is_empty() or rows_under("Extras", report).has((name.path, name.path))

      // Only a document that isn't listed may be taken for a slip of another number.
      listed = Set.of(dues.filter(due => name.holds(due)).filter_map(due => due.number))
      slips = given.count(due => due.number is some(number) and not listed.has(number))
      expect slips <= name.size() - listed.size
    }
  })
}

test "invoices that each come with a packing list" with scenarios {
  list = "invoices 4410 to 4412, each with packing list\n"
  with_shipment(list, ["inv 4410-4412.pdf", "PL 4410.pdf"], () => {
    report = """
      6 expected: 4 confirmed, 0 doubtful, 2 to request

      Confirmed
        invoice 4410       inv 4410-4412.pdf
        invoice 4411       inv 4410-4412.pdf
        invoice 4412       inv 4410-4412.pdf
        packing list 4410  PL 4410.pdf

      To request
        packing list 4411
        packing list 4412

      """
    expect run_command("list box") == CommandResult { exit_code: 1, stdout: report }
  })
}

test "a document for each invoice is requested where its own line is" with scenarios {
  list = "one packing list per invoice\ninvoices 4410 and 4411\na delivery note for each invoice\n"
  with_shipment(list, ["inv 4410.pdf", "PL 4411.pdf", "DN 4410.pdf"], () => {
    expect run_command("--requests list box") == CommandResult {
      exit_code: 1,
      stdout: "packing list 4410\ninvoice 4411\ndelivery note 4411\n",
    }
  })
}

test "one packing list per container isn't all clear" with scenarios {
  list = "invoice 4410\none packing list per container\n"
  with_shipment(list, ["inv 4410.pdf", "packing list container 1.pdf"], () => {
    expect run_command("--requests list box") == CommandResult {
      exit_code: 1,
      stderr: "covercheck: there may be more to request, so see the full report\n",
    }
  })
}

test "a spare copy doesn't hide a missing invoice" with scenarios {
  paths: List<Text> = ["inv 4410.pdf", "inv 4410.xlsx", "inv 4411.pdf", "inv 4411.xlsx"]
  with_shipment("invoices 4410 to 4413\n", paths, () => {
    expect run_command("--requests list box")
      == CommandResult { exit_code: 1, stdout: "invoice 4412\ninvoice 4413\n" }
  })
}

test "a spare draft is an extra, while an unlisted near number is still doubtful" with scenarios {
  paths: List<Text> = ["inv 4411.pdf", "inv 4411 draft.pdf", "inv 4431.pdf"]
  with_shipment("invoices 4411 to 4413\n", paths, () => {
    report = """
      3 expected: 1 confirmed, 1 doubtful, 1 to request

      Confirmed
        invoice 4411  inv 4411.pdf

      Doubtful
        invoice 4413  inv 4431.pdf
                      - the file's number is 4431: two digits are swapped

      Extras
        inv 4411 draft.pdf

      To request
        invoice 4412

      """
    expect run_command("list box") == CommandResult { exit_code: 1, stdout: report }
  })
}

test "an invoice that's listed again with a description is one document" with scenarios {
  list = "invoices 4410 to 4412\ninvoice 4411 (corrected)\n"
  with_shipment(list, ["inv 4410.pdf", "inv 4411.pdf", "inv 4412.pdf"], () => {
    report = """
      3 expected: 3 confirmed, 0 doubtful, 0 to request

      Confirmed
        invoice 4410  inv 4410.pdf
        invoice 4411  inv 4411.pdf
        invoice 4412  inv 4412.pdf

      About the list
        line 2: invoice 4411 (corrected) is listed again, and is expected only once

      """
    expect run_command("list box") == CommandResult { stdout: report }
  })
}

test "the first mention keeps its title, and differing descriptions stay two" with scenarios {
  list = "invoice 4411 (corrected)\ninvoices 4410 to 4412\ninvoice 10 (Acme)\ninvoice 10 (Bolt)\n"
  with_shipment(list, ["inv 4410.pdf", "Acme/inv 10.pdf"], () => {
    expect run_command("--requests list box") == CommandResult {
      exit_code: 1,
      stdout: "invoice 4411 (corrected)\ninvoice 4412\ninvoice 10 (Bolt)\n",
    }
  })
}

test "dates and weights aren't documents" with scenarios {
  list = """
    B/L 556677, ETA 14 Feb 2027
    invoice 4410, ETD 14/01
    packing list, 12 pallets, 4500 kg
    delivery note for 3 containers

    """
  with_shipment(list, ["BL 556677.pdf", "inv 4410.pdf", "packing list.pdf", "DN.pdf"], () => {
    report = """
      4 expected: 4 confirmed, 0 doubtful, 0 to request

      Confirmed
        bill of lading 556677  BL 556677.pdf
        invoice 4410           inv 4410.pdf
        packing list           packing list.pdf
        delivery note          DN.pdf

      """
    expect run_command("list box") == CommandResult { stdout: report }
  })
}

test "paperwork about a document doesn't pass for it" with scenarios {
  list = "bill of lading 7701\ncertificate of origin\nletter of instruction\npacking list\n"
  paths: List<Text> = [
    "BL 7701 instructions.pdf",
    "COO application.pdf",
    "shippers letter of instruction.pdf",
    "packing declaration.pdf",
    "picking list.pdf",
  ]
  with_shipment(list, paths, () => {
    report = """
      4 expected: 1 confirmed, 2 doubtful, 1 to request

      Confirmed
        letter of instruction  shippers letter of instruction.pdf

      Doubtful
        bill of lading 7701    BL 7701 instructions.pdf
                               - the name says "instructions"
        certificate of origin  COO application.pdf
                               - the name says "application"

      Extras
        packing declaration.pdf
        picking list.pdf

      To request
        packing list

      """
    expect run_command("list box") == CommandResult { exit_code: 1, stdout: report }
  })
}

test "such paperwork is confirmed where the list asks for it" with scenarios {
  list = "bill of lading\npacking list\npacking declaration\nCOO application\n"
  paths: List<Text> = [
    "BL instructions.pdf",
    "BL.pdf",
    "packing declaration.pdf",
    "packing list.pdf",
    "COO application.pdf",
  ]
  with_shipment(list, paths, () => {
    report = """
      4 expected: 4 confirmed, 0 doubtful, 0 to request

      Confirmed
        bill of lading                       BL.pdf
        packing list                         packing list.pdf
        packing declaration                  packing declaration.pdf
        certificate of origin (application)  COO application.pdf

      Extras
        BL instructions.pdf

      """
    expect run_command("list box") == CommandResult { stdout: report }
  })
}

test "a superseded invoice or a template isn't confirmed" with scenarios {
  list = "invoice 4410\nbill of lading 7701\n"
  paths: List<Text> = ["Superseded/inv 4410.pdf", "BL 7701 template.pdf"]
  with_shipment(list, paths, () => {
    report = """
      2 expected: 0 confirmed, 2 doubtful, 0 to request

      Doubtful
        invoice 4410         Superseded/inv 4410.pdf
                             - the name says "superseded"
        bill of lading 7701  BL 7701 template.pdf
                             - the name says "template"

      """
    expect run_command("list box") == CommandResult { exit_code: 1, stdout: report }
  })
}

test "one document sent twice doesn't count as two" with scenarios {
  list = "invoice 4410\ntwo packing lists\ntwo delivery notes\n"
  paths: List<Text> = [
    "inv 4410.pdf", "inv 4410 (1).pdf", "PL.pdf", "PL.xlsx", "DN (1).pdf", "DN (2).pdf",
  ]
  with_shipment(list, paths, () => {
    report = """
      5 expected: 4 confirmed, 1 doubtful, 0 to request

      Confirmed
        invoice 4410            inv 4410.pdf
        packing list (1 of 2)   PL.pdf
        delivery note (1 of 2)  DN (1).pdf
        delivery note (2 of 2)  DN (2).pdf

      Doubtful
        packing list (2 of 2)  PL.xlsx
                               - it may be a copy of PL.pdf

      Extras
        inv 4410 (1).pdf

      """
    expect run_command("list box") == CommandResult { exit_code: 1, stdout: report }
  })
}

test "one supplier's invoice doesn't pass for another's" with scenarios {
  list = "invoice 10 (Acme)\ninvoice 10 (Bolt)\n"
  paths: List<Text> = ["Bolt/inv 10.pdf", "Bolt/inv 10 signed.pdf"]
  with_shipment(list, paths, () => {
    expect run_command("--requests list box")
      == CommandResult { exit_code: 1, stdout: "invoice 10 (Acme)\n" }
  })
}

test "an invoice's packing list doesn't pass for the invoice" with scenarios {
  list = "invoices 4410, 5520 and 6630\npacking lists 5520 and 6630\n"
  paths: List<Text> = [
    "INV4410_PL.pdf",
    "INV5520_PL.pdf",
    "INV6630.pdf",
    "Invoice 6630 - packing list.pdf",
  ]
  with_shipment(list, paths, () => {
    report = """
      5 expected: 1 confirmed, 3 doubtful, 1 to request

      Confirmed
        invoice 6630  INV6630.pdf

      Doubtful
        invoice 4410       INV4410_PL.pdf
                           - the file may be another kind of document
        packing list 5520  INV5520_PL.pdf
                           - the file may be another kind of document
        packing list 6630  Invoice 6630 - packing list.pdf
                           - the file may be another kind of document

      To request
        invoice 5520

      """
    expect run_command("list box") == CommandResult { exit_code: 1, stdout: report }
  })
}

test "words after a full stop may be another document" with scenarios {
  list = "Invoice 4410. Test report.\nInv. No. 4411. Signed packing list.\n"
  paths: List<Text> = ["inv 4410.pdf", "inv 4411.pdf", "PL.pdf"]
  with_shipment(list, paths, () => {
    report = """
      3 expected: 3 confirmed, 0 doubtful, 0 to request

      Confirmed
        invoice 4410 (Test report)  inv 4410.pdf
        invoice 4411                inv 4411.pdf
        packing list                PL.pdf

      About the list
        line 1: CHECK: "Test report" may be another document

      """
    expect run_command("list box") == CommandResult { exit_code: 1, stdout: report }
  })
}

test "numbers that start with a year aren't ranges" with scenarios {
  list = "invoices 2027-041 and 2027-042\ndelivery notes 5510-11, 5520-21\n"
  paths: List<Text> = ["inv 2027-041.pdf", "DN 5510.pdf", "DN 5511.pdf", "DN 5520.pdf"]
  with_shipment(list, paths, () => {
    expect run_command("--requests list box")
      == CommandResult { exit_code: 1, stdout: "invoice 2027-042\ndelivery note 5521\n" }
  })
}

test "accepted and waived documents are counted apart, and are all clear" with scenarios {
  list = "invoices 4410 and 4412\npacking list 4410\ncertificate of origin\ninsurance certificate\n"
  decided = """
    # checked by eye
    accept invoice 4412 = INV4421.pdf [5 bytes]
    accept packing list 4410 = INV4410_PL.pdf

    accept certificate of origin = Form E.pdf
    accept invoice 4410 = inv 4410.pdf
    waive insurance certificate

    """
  with_shipment(list, [], () => {
    write_file("box/inv 4410.pdf", "scan\n")
    write_file("box/INV4421.pdf", "scan\n")
    write_file("box/INV4410_PL.pdf", "scan\n")
    write_file("box/Form E.pdf", "scan\n")
    write_file("box/decisions.txt", decided)
    report = """
      5 expected: 1 confirmed, 0 doubtful, 0 to request, 3 accepted, 1 waived

      Confirmed
        invoice 4410  inv 4410.pdf

      Doubtful, but accepted
        invoice 4412           INV4421.pdf
                               - the file's number is 4421: two digits are swapped
        packing list 4410      INV4410_PL.pdf
                               - the file may be another kind of document
        certificate of origin  Form E.pdf
                               - the name doesn't match

      Waived
        insurance certificate

      """
    expect run_command("--decisions box/decisions.txt list box") == CommandResult { stdout: report }
  })
}

test "a rejected file leaves its document to the next best, or to be requested" with scenarios {
  list = "invoice 4412\ntwo packing lists\n"
  decided = """
    reject invoice 4412 = inv 4412 draft.pdf
    reject packing list (1 of 2) = PL Acme.pdf

    """
  with_shipment(list, [], () => {
    write_file("box/INV4421.pdf", "scan\n")
    write_file("box/inv 4412 draft.pdf", "scan\n")
    write_file("box/PL Acme.pdf", "scan\n")
    write_file("decisions.txt", decided)
    report = """
      3 expected: 0 confirmed, 1 doubtful, 2 to request

      Doubtful
        invoice 4412  INV4421.pdf
                      - the file's number is 4421: two digits are swapped

      Extras
        PL Acme.pdf
        inv 4412 draft.pdf

      To request
        packing list (1 of 2)
        packing list (2 of 2)

      """
    expect run_command("--decisions decisions.txt list box")
      == CommandResult { exit_code: 1, stdout: report }
  })
}

test "the requests have what was rejected, and not what was waived" with scenarios {
  list = "invoices 4410 to 4412\nbill of lading\ninsurance certificate\n"
  decided = """
    reject invoice 4411 = inv 4410-4412.pdf
    waive bill of lading

    """
  with_shipment(list, [], () => {
    write_file("box/inv 4410-4412.pdf", "scan\n")
    write_file("decisions.txt", decided)
    report = """
      invoice 4411
      insurance certificate

      """
    expect run_command("--requests --decisions decisions.txt list box")
      == CommandResult { exit_code: 1, stdout: report }
  })
}

test "a decision outranks a sure match" with scenarios {
  list = "invoices 4410 and 5520\nbill of lading\n"
  decided = """
    accept invoice 5520 = inv 4410.pdf
    waive bill of lading

    """
  with_shipment(list, [], () => {
    write_file("box/inv 4410.pdf", "scan\n")
    write_file("box/BL.pdf", "scan\n")
    write_file("decisions.txt", decided)
    report = """
      3 expected: 1 confirmed, 0 doubtful, 1 to request, 1 accepted

      Confirmed
        bill of lading  BL.pdf

      Doubtful, but accepted
        invoice 5520  inv 4410.pdf
                      - the name doesn't match

      To request
        invoice 4410

      """
    expect run_command("--decisions decisions.txt list box")
      == CommandResult { exit_code: 1, stdout: report }
  })
}

test "a decision that can't be obeyed gets a CHECK" with scenarios {
  list = "invoices 4412 and 5520\ncertificate of origin\n"
  decided = """
    accept invoice 4412 = INV4421.pdf [5 bytes]
    accept invoice 5520 = inv 5520.pdf
    # from last week
    waive invoice 9000
    reject certificate of origin = COO.pdf [900 bytes]

    """
  with_shipment(list, [], () => {
    write_file("box/INV4421.pdf", "second scan\n")
    write_file("box/inv 5520.pdf", "")
    write_file("box/COO.pdf", "scan\n")
    write_file("decisions.txt", decided)
    report = """
      3 expected: 1 confirmed, 1 doubtful, 1 to request

      Confirmed
        certificate of origin  COO.pdf

      Doubtful
        invoice 4412  INV4421.pdf
                      - the file's number is 4421: two digits are swapped

      Unusable
        inv 5520.pdf  it's empty

      About the decisions
        line 1: CHECK: the file's size has changed
        line 2: CHECK: no usable file has that path
        line 4: CHECK: no such document is expected
        line 5: CHECK: the file's size has changed

      To request
        invoice 5520

      """
    expect run_command("--decisions decisions.txt list box")
      == CommandResult { exit_code: 1, stdout: report }
  })
}

test "a decision that conflicts with an earlier one gets a CHECK" with scenarios {
  list = "invoice 4410\npacking list 4410\ncertificate of origin\ninsurance certificate\n"
  decided = """
    accept invoice 4410 = CI_PL_4410.pdf
    accept packing list 4410 = CI_PL_4410.pdf
    accept certificate of origin = scan.pdf
    accept insurance certificate = scan.pdf
    reject certificate of origin = scan.pdf
    waive insurance certificate

    """
  with_shipment(list, [], () => {
    write_file("box/CI_PL_4410.pdf", "scan\n")
    write_file("box/scan.pdf", "scan\n")
    write_file("decisions.txt", decided)
    report = """
      4 expected: 1 confirmed, 0 doubtful, 0 to request, 2 accepted, 1 waived

      Confirmed
        invoice 4410  CI_PL_4410.pdf

      Doubtful, but accepted
        packing list 4410      CI_PL_4410.pdf
                               - the name doesn't clearly say that the file holds several documents
        certificate of origin  scan.pdf
                               - the name doesn't match

      Waived
        insurance certificate

      About the decisions
        line 4: CHECK: it conflicts with an earlier line
        line 5: CHECK: it conflicts with an earlier line

      """
    expect run_command("--decisions decisions.txt list box")
      == CommandResult { exit_code: 1, stdout: report }
  })
}

test "a file that holds only one of two is accepted for one and rejected for the other"
    with scenarios {
  accept = "accept packing list (1 of 2) = 2 packing lists.pdf [4 bytes]\n"
  reject = "reject packing list (2 of 2) = 2 packing lists.pdf [4 bytes]\n"
  decided = each(accept + reject, reject + accept)
  with_shipment("two packing lists\n", ["2 packing lists.pdf"], () => {
    write_file("decisions.txt", decided)
    expect run_command("--decisions decisions.txt --requests list box")
      == CommandResult { exit_code: 1, stdout: "packing list (2 of 2)\n" }
  })
}

test "a decision's CHECK alone isn't all clear, and follows the list's remarks" with scenarios {
  with_shipment("Dear Ann,\ninvoice 7", ["inv 7.pdf"], () => {
    write_file("d", "\u{feff}waive invoice 8\r\n")
    remarks = """
      About the list
        line 1: "Dear Ann," isn't read as a document

      About the decisions
        line 1: CHECK: no such document is expected

      """
    expect run_command("--decisions d list box")
      == CommandResult { exit_code: 1, stdout: "{all_clear}\n{remarks}" }
    expect run_command("--requests --decisions d list box") == CommandResult {
      exit_code: 1,
      stderr: "covercheck: there may be more to request, so see the full report\n",
    }
  })
}

test "a bad file of decisions is an error" with scenarios {
  with_shipment("invoice 4412\n", ["INV4421.pdf"], () => {
    command = "--decisions d list box"
    expect run_command(command) == failure("d: no such file or folder")
    write_file("d", ['#', 0xe9])
    expect run_command(command) == failure("d: it isn't UTF-8 text")
    write_file("d", "# checked\naccept invoice 4412\n")
    expect run_command(command)
      == failure("d: line 2: expected accept TITLE = PATH, reject TITLE = PATH or waive TITLE")
  })
}

test "the file of decisions is left out of the folder, even if it's empty or hidden"
    with scenarios {
  (name, text) = (each("invoice 7.txt", ".decisions"), each("", "waive invoice 7"))
  with_shipment("invoice 7", ["inv 7.pdf"], () => {
    write_file("box/{name}", text)
    expect run_command("--decisions 'box/{name}' list box") == CommandResult { stdout: all_clear }
  })
}

test "the questions are the doubtful matches that are left" with scenarios {
  list =
    "invoice 4410\ninvoice 4412\npacking list 4410\nbill of lading 7701\ncertificate of origin\n"
  decided = """
    accept packing list 4410 = INV4410_PL.pdf [5 bytes]
    ? bill of lading 7701 = BL 7701 draft.pdf [6 bytes]

    """
  with_shipment(list, [], () => {
    write_file("box/inv 4410.pdf", "scan\n")
    write_file("box/Scans/INV4421.pdf", "second scan\n")
    write_file("box/INV4410_PL.pdf", "scan\n")
    write_file("box/BL 7701 draft.pdf", "draft\n")
    write_file("decisions.txt", decided)
    report = """
      ? invoice 4412 = Scans/INV4421.pdf [12 bytes]
      ? bill of lading 7701 = BL 7701 draft.pdf [6 bytes]

      """
    expect run_command("--questions --decisions decisions.txt list box")
      == CommandResult { exit_code: 1, stdout: report }
  })
}

test "no doubts make no questions, and they can't be had with the requests" with scenarios {
  with_shipment("invoice 7", ["inv 7.pdf"], () => {
    expect run_command("--questions list box") == CommandResult {}
    expect run_command("--questions - box", input: "packing list") == CommandResult { exit_code: 1 }
    both = run_command("--questions --requests list box")
    expect both.exit_code == 2 and both.stdout.is_empty()
    expect both.stderr.contains("--requests and --questions can't be used together")
  })
}

test "a question can be answered, whatever its title and path have in them" with scenarios {
  title = each("packing list", "packing list (cartons 1, = 50)")
  path = each(
    " PL draft ",
    "PL = draft.pdf",
    "PL draft [4 bytes]",
    "PL  draft\n\u{202e}.pdf\r",
    "# ?/PL draft é.pdf",
  )
  with_shipment(title, [path], () => {
    question = run_command("--questions list box").stdout
    expect question.starts_with("? {title} = ") and question.lines().size == 1
    write_file("d", "accept{question[1..]}")
    expect run_command("--requests --decisions d list box") == CommandResult {}
    write_file("d", "reject{question[1..]}")
    expect run_command("--requests --decisions d list box")
      == CommandResult { exit_code: 1, stdout: "{title}\n" }
  })
}

test "the latest version answers, and one without a mark is the oldest" with scenarios {
  paths: List<Text> = ["inv 4410.pdf", "inv 4410 rev2.pdf", "inv 4411 v1.pdf", "inv 4411 v2.pdf"]
  with_shipment("invoices 4410 and 4411\n", paths, () => {
    report = """
      2 expected: 2 confirmed, 0 doubtful, 0 to request

      Confirmed
        invoice 4410  inv 4410 rev2.pdf
        invoice 4411  inv 4411 v2.pdf

      Extras
        inv 4410.pdf     replaced by inv 4410 rev2.pdf
        inv 4411 v1.pdf  replaced by inv 4411 v2.pdf

      """
    expect run_command("list box") == CommandResult { stdout: report }
  })
}

test "versions go by their numbers, whatever their marks and extensions" with scenarios {
  paths: List<Text> = ["BL 7701 - Rev.2.pdf", "BL 7701 version 9.docx", "BL 7701_rev10.pdf"]
  with_shipment("B/L 7701\n", paths, () => {
    report = """
      1 expected: 1 confirmed, 0 doubtful, 0 to request

      Confirmed
        bill of lading 7701  BL 7701_rev10.pdf

      Extras
        BL 7701 - Rev.2.pdf     replaced by BL 7701_rev10.pdf
        BL 7701 version 9.docx  replaced by BL 7701_rev10.pdf

      """
    expect run_command("list box") == CommandResult { stdout: report }
  })
}

test "two versions don't count as two documents" with scenarios {
  paths: List<Text> = ["PL v1.pdf", "PL v2.pdf"]
  with_shipment("two packing lists\n", paths, () => {
    report = """
      2 expected: 1 confirmed, 0 doubtful, 1 to request

      Confirmed
        packing list (1 of 2)  PL v2.pdf

      Extras
        PL v1.pdf  replaced by PL v2.pdf

      To request
        packing list (2 of 2)

      """
    expect run_command("list box") == CommandResult { exit_code: 1, stdout: report }
  })
}

test "files in different folders aren't versions of each other" with scenarios {
  paths: List<Text> = ["Acme/PL v1.pdf", "Bolt/PL v2.pdf"]
  with_shipment("two packing lists\n", paths, () => {
    report = """
      2 expected: 2 confirmed, 0 doubtful, 0 to request

      Confirmed
        packing list (1 of 2)  Acme/PL v1.pdf
        packing list (2 of 2)  Bolt/PL v2.pdf

      """
    expect run_command("list box") == CommandResult { stdout: report }
  })
}

test "only the latest version is asked about" with scenarios {
  paths: List<Text> = ["inv 4421 v1.pdf", "inv 4421 v2.pdf"]
  with_shipment("invoice 4412\n", paths, () => {
    report = """
      ? invoice 4412 = inv 4421 v2.pdf [4 bytes]

      """
    expect run_command("--questions list box") == CommandResult { exit_code: 1, stdout: report }
  })
}

test "a combined file and an unlisted one have versions too" with scenarios {
  paths: List<Text> = ["inv 4410-4411 v1.pdf", "inv 4410-4411 v2.pdf", "menu v2.pdf", "menu.pdf"]
  with_shipment("invoices 4410 and 4411\n", paths, () => {
    report = """
      2 expected: 2 confirmed, 0 doubtful, 0 to request

      Confirmed
        invoice 4410  inv 4410-4411 v2.pdf
        invoice 4411  inv 4410-4411 v2.pdf

      Extras
        inv 4410-4411 v1.pdf  replaced by inv 4410-4411 v2.pdf
        menu v2.pdf
        menu.pdf              replaced by menu v2.pdf

      """
    expect run_command("list box") == CommandResult { stdout: report }
  })
}

test "versions that tie for latest are matched as usual" with scenarios {
  paths: List<Text> = ["inv 4410 v1.pdf", "inv 4410 v2.pdf", "inv 4410 v2.xlsx"]
  with_shipment("invoice 4410\n", paths, () => {
    report = """
      1 expected: 1 confirmed, 0 doubtful, 0 to request

      Confirmed
        invoice 4410  inv 4410 v2.pdf

      Extras
        inv 4410 v1.pdf   replaced by inv 4410 v2.pdf
        inv 4410 v2.xlsx

      """
    expect run_command("list box") == CommandResult { stdout: report }
  })
}

test "an empty later version is unusable, and replaces nothing" with scenarios {
  with_shipment("invoice 7", ["inv 7.pdf"], () => {
    write_file("box/inv 7 v2.pdf", "")
    report = """
      1 expected: 0 confirmed, 1 doubtful, 0 to request

      Doubtful
        invoice 7  inv 7.pdf
                   - a later version is unusable: inv 7 v2.pdf

      Unusable
        inv 7 v2.pdf  it's empty

      """
    expect run_command("list box") == CommandResult { exit_code: 1, stdout: report }

    write_file("d", "accept invoice 7 = inv 7.pdf\n")
    accepted = report
      .replace("1 doubtful, 0 to request", "0 doubtful, 0 to request, 1 accepted")
      .replace("Doubtful", "Doubtful, but accepted")
    expect run_command("--decisions d list box") == CommandResult { stdout: accepted }

    write_file("d", "reject invoice 7 = inv 7.pdf\n")
    expect run_command("--requests --decisions d list box")
      == CommandResult { exit_code: 1, stdout: "invoice 7\n" }
  })
}

test "an older version that's accepted is shown with its replacement" with scenarios {
  with_shipment("invoice 7", ["inv 7 v1.pdf", "inv 7 v2.pdf"], () => {
    write_file("d", "accept invoice 7 = inv 7 v1.pdf\n")
    report = """
      1 expected: 0 confirmed, 0 doubtful, 0 to request, 1 accepted

      Doubtful, but accepted
        invoice 7  inv 7 v1.pdf
                   - it's replaced by inv 7 v2.pdf

      Extras
        inv 7 v2.pdf

      """
    expect run_command("--decisions d list box") == CommandResult { stdout: report }
  })
}

test "a document in a line's second sentence is requested" with scenarios {
  list = "B/L 7701 to follow. Invoice 4410 attached.\n"
  paths: List<Text> = ["BL 7701.pdf"]
  with_shipment(list, paths, () => {
    report = """
      2 expected: 1 confirmed, 0 doubtful, 1 to request

      Confirmed
        bill of lading 7701  BL 7701.pdf

      To request
        invoice 4410

      """
    expect run_command("list box") == CommandResult { exit_code: 1, stdout: report }
  })
}

test "each sentence names its own documents, whatever stops its abbreviations have" with scenarios {
  list = "B/L 7701 dated 5 Jan 2027. Invoice 4410 for USD 1,500.00."
    + " Packing list for Comm. Inv. 4410. COO to follow! Delivery note 5510 attached.\n"
  paths: List<Text> = ["BL 7701.pdf"]
  with_shipment(list, paths, () => {
    report = """
      invoice 4410
      packing list 4410
      certificate of origin
      delivery note 5510

      """
    expect run_command("--requests list box") == CommandResult { exit_code: 1, stdout: report }
  })
}

test "a number after a description or a date and a slash or a dash is expected" with scenarios {
  list = """
    invoices 4410, 4411 for Acme / 4412, 4413 for Bolt
    delivery notes 5510 and 5511 dated 5 Jan - 5512 dated 6 Jan
    """
  paths: List<Text> = ["inv 4410.pdf", "inv 4411.pdf", "inv 4413.pdf", "DN 5510.pdf", "DN 5511.pdf"]
  with_shipment(list, paths, () => {
    report = """
      invoice 4412
      delivery note 5512

      """
    expect run_command("--requests list box") == CommandResult { exit_code: 1, stdout: report }
  })
}

test "a number that's lost beside its neighbors gets a CHECK" with scenarios {
  list = """
    invoices 4410 to 4412, all signed except 4411
    delivery notes 5510 to 5512 except 5511
    credit note 4413 for invoice 4410
    """
  paths: List<Text> = [
    "inv 4410.pdf",
    "inv 4412.pdf",
    "DN 5510.pdf",
    "DN 5512.pdf",
    "credit note 4413.pdf",
  ]
  with_shipment(list, paths, () => {
    report = """
      5 expected: 5 confirmed, 0 doubtful, 0 to request

      Confirmed
        invoice 4410        inv 4410.pdf
        invoice 4412        inv 4412.pdf
        delivery note 5510  DN 5510.pdf
        delivery note 5512  DN 5512.pdf
        credit note 4413    credit note 4413.pdf

      About the list
        line 1: CHECK: 4411 isn't taken as the number of an expected document

      """
    expect run_command("list box") == CommandResult { exit_code: 1, stdout: report }
  })
}

test "a sheet's number in a name isn't a second document" with scenarios {
  list = "two packing lists\ntwo delivery notes\n"
  paths: List<Text> = ["PL 4410, 1 of 2.pdf", "DN 5510, 11.pdf"]
  with_shipment(list, paths, () => {
    report = """
      4 expected: 3 confirmed, 0 doubtful, 1 to request

      Confirmed
        packing list (1 of 2)   PL 4410, 1 of 2.pdf
        delivery note (1 of 2)  DN 5510, 11.pdf
        delivery note (2 of 2)  DN 5510, 11.pdf

      To request
        packing list (2 of 2)

      """
    expect run_command("list box") == CommandResult { exit_code: 1, stdout: report }
  })
}

test "the latest usable version is doubtful beside an empty later one" with scenarios {
  list = "invoices 4410 and 4411\n"
  paths: List<Text> = ["inv 4410 v2.pdf", "inv 4411.pdf", "inv 4411 v1.pdf"]
  with_shipment(list, paths, () => {
    write_file("box/inv 4410 v1.pdf", "")
    write_file("box/inv 4411 v2.pdf", "")
    report = """
      2 expected: 1 confirmed, 1 doubtful, 0 to request

      Confirmed
        invoice 4410  inv 4410 v2.pdf

      Doubtful
        invoice 4411  inv 4411 v1.pdf
                      - a later version is unusable: inv 4411 v2.pdf

      Extras
        inv 4411.pdf  replaced by inv 4411 v1.pdf

      Unusable
        inv 4410 v1.pdf  it's empty
        inv 4411 v2.pdf  it's empty

      """
    expect run_command("list box") == CommandResult { exit_code: 1, stdout: report }
  })
}

test "a partial download only counts against an earlier version" with scenarios {
  list = "invoice 4411\npacking list\n"
  paths: List<Text> = [
    "inv 4411 v1.pdf",
    "inv 4411 v2.pdf.crdownload",
    "PL v2.pdf",
    "PL v2.pdf.crdownload",
  ]
  with_shipment(list, paths, () => {
    report = """
      ? invoice 4411 = inv 4411 v1.pdf [4 bytes]

      """
    expect run_command("--questions list box") == CommandResult { exit_code: 1, stdout: report }
  })
}

test "numbers that start with their kind's abbreviation are one run" with scenarios {
  list = """
    three invoices: INV-4410, INV-4411, INV-4412
    Delivery notes:
    DN-5510
    DN5511
    """
  paths: List<Text> = ["INV-4410.pdf", "INV-4411.pdf", "INV-4412.pdf", "DN-5510.pdf", "DN5511.pdf"]
  with_shipment(list, paths, () => {
    report = """
      5 expected: 5 confirmed, 0 doubtful, 0 to request

      Confirmed
        invoice 4410        INV-4410.pdf
        invoice 4411        INV-4411.pdf
        invoice 4412        INV-4412.pdf
        delivery note 5510  DN-5510.pdf
        delivery note 5511  DN5511.pdf

      """
    expect run_command("list box") == CommandResult { stdout: report }
  })
}

// The numbers pick a document and a name. The one past the last is a document or a name that isn't
// there.
type Verb = accept | reject | waive
type GivenSize = unstated | right | wrong
data Note { verb: Verb, title: u8, path: u8, size: GivenSize }
type Notes = List<Note> where it.size <= 8

data Decided { verb: Verb, due: Due?, name: Name?, size: GivenSize }

fn Note.decided(self, dues: [Due], names: [Name]) -> Decided {
  Decided {
    verb: @verb,
    due: dues.get(Int(@title) % (dues.size + 1)),
    name: names.get(Int(@path) % (names.size + 1)),
    size: @size,
  }
}

fn Decided.typed(self) -> Text {
  title = @due?.title else "invoice 9000"
  if @verb is :waive { return "waive {title}\n" }
  size = match @size {
    :unstated => ""
    :right => " [1 bytes]"
    :wrong => " [2 bytes]"
  }

  "{@verb.name} {title} = {@name?.path else ".keep"}{size}\n"
}

// The reason for a CHECK that a line has by itself.
fn Decided.flaw(self) -> Text? {
  if @due is none { return "no such document is expected" }
  if @verb is :waive { return none }
  if @name?.file is none { return "no usable file has that path" }
  if @size is :wrong { "the file's size has changed" } else { none }
}

// Whether it's about that document, or one that's counted with it.
fn Decided.covers(self, other: Due?) -> Bool {
  (some(own), some(due)) = (@due, other) else return false
  (kind, count) = (own.title.cut('(').0, own.title.cut_text(" of ").1)
  own.title == due.title
    or (count is not none and (kind, count) == (due.title.cut('(').0, due.title.cut_text(" of ").1))
}

// Whether they're an accept and a reject of one pair.
fn Decided.contradicts(self, other: Decided) -> Bool {
  [@verb, other.verb] is [:accept, :reject] | [:reject, :accept]
    and @name?.file == other.name?.file
    and @due?.title == other.due?.title
}

// Whether they're accepts that may want the same document or the same file.
fn Decided.competes_with(self, other: Decided) -> Bool {
  [@verb, other.verb] is [:accept, :accept]
    and (@due?.title == other.due?.title) != (@name?.file == other.name?.file)
}

// Returns the decisions that got no CHECK, and expects the report to give the right reasons for the
// rest.
fn decisions_obeyed(report: Str, decided: [Decided]) -> List<Decided> {
  checks = rows_under("About the decisions", report).map(row => row.0)
  var obeyed = List<Decided>()
  for at, each in decided {
    reason = checks.filter_map(check => check.strip_prefix("line {at + 1}: CHECK: ")).join(", ")
    if each.flaw() is some(flaw) {
      expect reason == flaw
    } else if reason.is_empty() {
      expect not obeyed.any(earlier => earlier.contradicts(each))
      obeyed.push(each)
    } else {
      expect reason == "it conflicts with an earlier line"
      expect obeyed.any(earlier => earlier.contradicts(each) or earlier.competes_with(each))
    }
  }

  expect checks.size == decided.size - obeyed.size
  obeyed
}

test "any decisions are obeyed or get a CHECK, and the report keeps every rule" (
  lines: Lines,
  arrivals: Arrivals,
  notes: Notes,
) with scenarios {
  model = Model(lines)
  dues = model.documents
  with_shipment(lines.map(line => line.typed()).join("\n"), [".keep"], () => {
    names = write_names(arrivals)
    decided = notes.map(note => note.decided(dues, names))
    write_file("box/decisions", decided.map(each => each.typed()).join(""))
    result = run_command("--decisions box/decisions list box")
    report = result.stdout
    obeyed = decisions_obeyed(report, decided)
    confirmed = matches_under("Confirmed", report, dues, names)
    doubtful = matches_under("Doubtful", report, dues, names)
    accepted = matches_under("Doubtful, but accepted", report, dues, names)
    waived = rows_under("Waived", report).map(row => row.0)
    requested = rows_under("To request", report).map(row => row.0)
    answered = confirmed + doubtful + accepted

    expect (answered.map(each => each.due.title) + waived + requested).sorted()
      == dues.map(due => due.title).sorted()
    is_settled = doubtful.is_empty() and requested.is_empty() and obeyed.size == decided.size
    expect result.exit_code == if is_settled and not model.needs_check { 0 } else { 1 }

    // No decision changes what a name confirms or how many documents it holds.
    expect confirmed.all(each => each.name.confirms(each.due))
    for each in answered {
      sharing = answered.filter(other => other.name.file == each.name.file)
      expect each.name.file is not none and sharing.size <= each.name.size()
      expect sharing.all(other => other.name == each.name)
    }

    for line in obeyed {
      match line.verb {
        :accept => expect (confirmed + accepted).any(each => line.is_for(each))
        :reject => for each in answered {
          if line.covers(each.due) and each.name.file == line.name?.file {
            expect not line.is_for(each) and not doubtful.has(each)
            expect obeyed.any(other => other.verb is :accept and other.is_for(each))
          }
        }
        :waive => {}
      }
    }

    // Only a decision takes a document off the clerk's desk, and each waiver takes one if it can.
    for each in accepted {
      expect obeyed.any(line => line.verb is :accept and line.is_for(each))
    }

    for title in waived + requested {
      waivers = obeyed.count(line => line.verb is :waive and line.due?.title == title)
      unanswered = (waived + requested).count(other => other == title)
      expect waived.count(other => other == title) == min(waivers, unanswered)
    }
  })
}

fn Decided.is_for(self, pair: Match) -> Bool {
  @due?.title == pair.due.title and @name?.file == pair.name.file
}

test "round after round, the clerk's answers all work" (
  lines: Lines,
  arrivals: Arrivals,
  accepts: [Bool; 4],
) with scenarios {
  dues = Model(lines).documents
  with_shipment(lines.map(line => line.typed()).join("\n"), [".keep"], () => {
    names = write_names(arrivals)
    var decided = ""
    for _ in 0..5 {
      write_file("d", decided)
      report = run_command("--decisions d list box").stdout
      expect not report.contains("About the decisions")
      doubtful = matches_under("Doubtful", report, dues, names)
      questions = doubtful.map(each => "? {each.due.title} = {each.name.path} [1 bytes]\n")
      expect run_command("--questions --decisions d list box").stdout == questions.join("")
      if doubtful.is_empty() { break }

      // A file gets one answer for all the documents that share a title.
      for at, each in doubtful {
        file = each.name.file else panic("{each.name.path} isn't usable")
        first = dues.find_where(due => due.title == each.due.title) else panic("it's listed")
        is_accepted = accepts[(file + first) % 4]
        decided.add("{if is_accepted { "accept" } else { "reject" }}{questions[at][1..]}")
      }
    }
  })
}
