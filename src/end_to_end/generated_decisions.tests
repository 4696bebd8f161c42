// Generated decisions, and rounds of questions, on generated lists and folders.
import server/scenarios { run_command, write_file }
import ../main { with_shipment }
import ../testing/shipments { Arrivals, Match, Name, matches_under, rows_under, write_names }
import ../testing/typed_lists { Due, Lines, Model }

test "any decisions are obeyed or get a CHECK, and the report keeps every rule" (
  lines: Lines,
  arrivals: Arrivals,
  notes: Notes,
) with scenarios {
  model = Model(lines)
  dues = model.documents
  with_shipment(lines.map(line => line.typed()).join("\n"), [".keep"], () => {
    names = write_names(arrivals)
    decided = notes.map(note => note.decided(dues, names))
    write_file("box/decisions", decided.map(each => each.typed()).join(""))
    result = run_command("--decisions box/decisions list box")
    report = result.stdout
    obeyed = decisions_obeyed(report, decided)
    confirmed = matches_under("Confirmed", report, dues, names)
    doubtful = matches_under("Doubtful", report, dues, names)
    accepted = matches_under("Doubtful, but accepted", report, dues, names)
    waived = rows_under("Waived", report).map(row => row.0)
    requested = rows_under("To request", report).map(row => row.0)
    answered = confirmed + doubtful + accepted

    expect (answered.map(each => each.due.title) + waived + requested).sorted()
      == dues.map(due => due.title).sorted()
    is_settled = doubtful.is_empty() and requested.is_empty() and obeyed.size == decided.size
    expect result.exit_code == if is_settled and not model.needs_check { 0 } else { 1 }

    // No decision changes what a name confirms or how many documents it holds.
    expect confirmed.all(each => each.name.confirms(each.due))
    for each in answered {
      sharing = answered.filter(other => other.name.file == each.name.file)
      expect each.name.file is not none and sharing.size <= each.name.size()
      expect sharing.all(other => other.name == each.name)
    }

    for line in obeyed {
      match line.verb {
        :accept => expect (confirmed + accepted).any(each => line.is_for(each))
        :reject => for each in answered {
          if line.covers(each.due) and each.name.file == line.name?.file {
            expect not line.is_for(each) and not doubtful.has(each)
            expect obeyed.any(other => other.verb is :accept and other.is_for(each))
          }
        }
        :waive => {}
      }
    }

    // Only a decision takes a document off the clerk's desk, and each waiver takes one if it can.
    for each in accepted {
      expect obeyed.any(line => line.verb is :accept and line.is_for(each))
    }

    for title in waived + requested {
      waivers = obeyed.count(line => line.verb is :waive and line.due?.title == title)
      unanswered = (waived + requested).count(other => other == title)
      expect waived.count(other => other == title) == min(waivers, unanswered)
    }
  })
}

test "round after round, the clerk's answers all work" (
  lines: Lines,
  arrivals: Arrivals,
  accepts: [Bool; 4],
) with scenarios {
  dues = Model(lines).documents
  with_shipment(lines.map(line => line.typed()).join("\n"), [".keep"], () => {
    names = write_names(arrivals)
    var decided = ""
    for _ in 0..5 {
      write_file("d", decided)
      report = run_command("--decisions d list box").stdout
      expect not report.contains("About the decisions")
      doubtful = matches_under("Doubtful", report, dues, names)
      questions = doubtful.map(each => "? {each.due.title} = {each.name.path} [1 bytes]\n")
      expect run_command("--questions --decisions d list box").stdout == questions.join("")
      if doubtful.is_empty() { break }

      // A file gets one answer for all the documents that share a title.
      for at, each in doubtful {
        file = each.name.file else panic("{each.name.path} isn't usable")
        first = dues.find_where(due => due.title == each.due.title) else panic("it's listed")
        is_accepted = accepts[(file + first) % 4]
        decided.add("{if is_accepted { "accept" } else { "reject" }}{questions[at][1..]}")
      }
    }
  })
}

// The numbers pick a document and a name. The one past the last is a document or a name that isn't
// there.
type Verb = accept | reject | waive
type GivenSize = unstated | right | wrong
data Note { verb: Verb, title: u8, path: u8, size: GivenSize }
type Notes = List<Note> where it.size <= 8

data Decided { verb: Verb, due: Due?, name: Name?, size: GivenSize }

fn Note.decided(self, dues: [Due], names: [Name]) -> Decided {
  Decided {
    verb: @verb,
    due: dues.get(Int(@title) % (dues.size + 1)),
    name: names.get(Int(@path) % (names.size + 1)),
    size: @size,
  }
}

fn Decided.typed(self) -> Text {
  title = @due?.title else "invoice 9000"
  if @verb is :waive { return "waive {title}\n" }
  size = match @size {
    :unstated => ""
    :right => " [1 bytes]"
    :wrong => " [2 bytes]"
  }

  "{@verb.name} {title} = {@name?.path else ".keep"}{size}\n"
}

// The reason for a CHECK that a line has by itself.
fn Decided.flaw(self) -> Text? {
  if @due is none { return "no such document is expected" }
  if @verb is :waive { return none }
  if @name?.file is none { return "no usable file has that path" }
  if @size is :wrong { "the file's size has changed" } else { none }
}

// Whether it's about that document, or one that's counted with it.
fn Decided.covers(self, other: Due?) -> Bool {
  (some(own), some(due)) = (@due, other) else return false
  (kind, count) = (own.title.cut('(').0, own.title.cut_text(" of ").1)
  own.title == due.title
    or (count is not none and (kind, count) == (due.title.cut('(').0, due.title.cut_text(" of ").1))
}

// Whether they're an accept and a reject of one pair.
fn Decided.contradicts(self, other: Decided) -> Bool {
  [@verb, other.verb] is [:accept, :reject] | [:reject, :accept]
    and @name?.file == other.name?.file
    and @due?.title == other.due?.title
}

// Whether they're accepts that may want the same document or the same file.
fn Decided.competes_with(self, other: Decided) -> Bool {
  [@verb, other.verb] is [:accept, :accept]
    and (@due?.title == other.due?.title) != (@name?.file == other.name?.file)
}

fn Decided.is_for(self, pair: Match) -> Bool {
  @due?.title == pair.due.title and @name?.file == pair.name.file
}

// Returns the decisions that got no CHECK, and expects the report to give the right reasons for the
// rest.
fn decisions_obeyed(report: Str, decided: [Decided]) -> List<Decided> {
  checks = rows_under("About the decisions", report).map(row => row.0)
  var obeyed = List<Decided>()
  for at, each in decided {
    reason = checks.filter_map(check => check.strip_prefix("line {at + 1}: CHECK: ")).join(", ")
    if each.flaw() is some(flaw) {
      expect reason == flaw
    } else if reason.is_empty() {
      expect not obeyed.any(earlier => earlier.contradicts(each))
      obeyed.push(each)
    } else {
      expect reason == "it conflicts with an earlier line"
      expect obeyed.any(earlier => earlier.contradicts(each) or earlier.competes_with(each))
    }
  }

  expect checks.size == decided.size - obeyed.size
  obeyed
}
