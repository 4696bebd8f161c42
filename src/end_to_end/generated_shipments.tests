// Generated lists and folders, whose printed report is checked against a plain model.
import server/scenarios { run_command, write_file }
import ../main { with_shipment }
import ../testing/shipments { Arrivals, Match, Name, Sent, matches_under, rows_under, write_names }
import ../testing/typed_lists { Due, Lines, Model, Number, Sort }

test "each document of any list is printed exactly once" (lines: Lines) with scenarios {
  model = Model(lines)
  with_shipment(lines.map(line => line.typed()).join("\n"), [".keep"], () => {
    titles = model.documents.map(due => due.title)
    report = run_command("list box").stdout
    expect rows_under("To request", report).map(row => row.0).sorted() == titles.sorted()
    expect report.contains("CHECK") == model.needs_check
    expect run_command("--requests list box").stdout.lines().map(line => Text(line)).sorted()
      == titles.sorted()
  })
}

data Item { sort: Sort, number: Number }
type Items = List<Item> where 1 <= it.size <= 8
type Shipment = List<Sent> where it.size <= 8

test "the printed report keeps every rule" (items: Items, shipment: Shipment) with scenarios {
  listed = items.map(item => "{item.sort.title} {item.number.value}")
  files = Map.of(shipment, sent => (sent.path(), sent))
  with_shipment(listed.join("\n"), [".keep"], () => {
    for path, sent in files {
      write_file("box/{path}", if sent.is_empty { "" } else { "x" })
    }

    result = run_command("list box")
    confirmed = rows_under("Confirmed", result.stdout)
    answered = confirmed + rows_under("Doubtful", result.stdout)
    shown = (answered + rows_under("To request", result.stdout)).map(row => row.0)
    expect shown.sorted() == Set.of(listed).keys().sorted()

    // Just the items that a file was really made for are confirmed, and by such a file.
    present =
      Set.of(files.values().filter(sent => not sent.is_empty).flat_map(sent => sent.titles()))
    expect Set.of(confirmed.map(row => row.0)) == Set.of(listed).intersection(present)
    for (title, path) in confirmed { expect (try files.get(path)).titles().has(title) }
    expect result.exit_code == if confirmed.size == shown.size { 0 } else { 1 }

    for path, sent in files {
      use_count = answered.count(row => row.1 == path)
      expect use_count <= if sent.is_empty { 0 } else { max(sent.titles().size, 1) }
      heading = if sent.is_empty { "Unusable" } else { "Extras" }
      expect use_count > 0 or rows_under(heading, result.stdout).any(row => row.0 == path)
    }
  })
}

test "the printed report keeps every rule for any list, with drafts and links" (
  lines: Lines,
  arrivals: Arrivals,
) with scenarios {
  model = Model(lines)
  dues = model.documents
  with_shipment(lines.map(line => line.typed()).join("\n"), [".keep"], () => {
    names = write_names(arrivals)
    result = run_command("list box")
    report = result.stdout
    confirmed = matches_under("Confirmed", report, dues, names)
    doubtful = matches_under("Doubtful", report, dues, names)
    requested = rows_under("To request", report).map(row => row.0)
    answered = confirmed + doubtful

    expect (answered.map(each => each.due.title) + requested).sorted()
      == dues.map(due => due.title).sorted()
    counts = "{confirmed.size} confirmed, {doubtful.size} doubtful, {requested.size} to request"
    expect report.starts_with("{dues.size} expected: {counts}\n")
    expect result.exit_code
      == if confirmed.size == dues.size and not model.needs_check { 0 } else { 1 }
    expect run_command("--requests list box").stdout == requested.map(title => "{title}\n").join("")

    kept = names_gone_by(report, names, dues)
    expect answered.all(each => kept.has(each.name))
    expect_all_confirmed(confirmed, dues, kept)
    for name in kept {
      given = answered.filter(each => each.name == name).map(each => each.due)
      expect given.size <= name.size()
      expect not given.is_empty() or rows_under("Extras", report).has((name.path, name.path))

      // Only a document that isn't listed may be taken for a slip of another number.
      listed = Set.of(dues.filter(due => name.holds(due)).filter_map(due => due.number))
      slips = given.count(due => due.number is some(number) and not listed.has(number))
      expect slips <= name.size() - listed.size
    }
  })
}

// Returns the one name that each usable file goes by, and expects the report to explain the rest.
fn names_gone_by(report: Str, names: [Name], dues: [Due]) -> List<Name> {
  unusable = names.filter(name => name.file is none).map(name => name.path)
  expect rows_under("Unusable", report).map(row => row.0) == [Text(".keep")] + unusable

  aliases = rows_under("Extras", report).filter(row => row.1.starts_with("it's the same file"))
  usable = names.filter(name => name.file is not none)
  kept = usable.filter(name => aliases.all(row => row.0 != name.path))
  for name in usable {
    same = kept.filter(other => other.file == name.file)
    expect same.size == 1
    best = same[0]
    expect best == name or aliases.has((name.path, "it's the same file as {best.path}"))
    expect dues.any(due => best.confirms(due)) or not dues.any(due => name.confirms(due))
  }

  kept
}

// As many items are confirmed as there are documents for, and those with numbers come first.
fn expect_all_confirmed(confirmed: [Match], dues: [Due], kept: [Name]) {
  expect confirmed.all(each => each.name.confirms(each.due))
  for due in dues {
    alike = dues.filter(other => other.sort == due.sort and other.number == due.number)
    sure = kept.filter(name => name.confirms(due))
    numbered = confirmed.count(each => each.due.sort == due.sort and each.due.number is not none)
    supply = if due.number is none { sure.sum(name => name.size()) - numbered } else { sure.size }
    expect confirmed.count(each => alike.has(each.due)) == min(alike.size, supply)
  }
}
