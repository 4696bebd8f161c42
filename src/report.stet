// Writes up the findings for the clerk.
import printf
import unicode
import ./cover_list { Remark }
import ./findings { Extra, Findings, Outcome }
import ./received { Unusable }
import ./rulings { Refusal }

pub data Report {
  confirmed: List<Outcome>,
  doubtful: List<Outcome>,
  accepted: List<Outcome>,
  waived: List<Outcome>,
  missing: List<Outcome>,
  extras: List<Extra>,
  unusable: List<Unusable>,
  remarks: List<Remark>,
  refusals: List<Refusal>,
}

pub fn Report.new(found: Findings, unusable: [Unusable], remarks: [Remark]) -> Report {
  // Each outcome is in exactly one section.
  claim is_permutation(
    result.confirmed + result.doubtful + result.accepted + result.waived + result.missing,
    found.outcomes,
  )
  claim every outcome in result.confirmed {
    outcome.answer is some(answer) and answer.fit.doubts.is_empty()
  }

  claim every outcome in result.doubtful {
    outcome.answer is some(answer) and not answer.fit.doubts.is_empty() and not answer.is_accepted
  }

  claim every outcome in result.accepted {
    outcome.answer is some(answer) and not answer.fit.doubts.is_empty() and answer.is_accepted
  }

  claim every outcome in result.waived { outcome.answer is none and outcome.is_waived }
  claim every outcome in result.missing { outcome.answer is none and not outcome.is_waived }
  claim result.extras == found.extras and result.unusable == unusable and result.remarks == remarks
  claim result.refusals == found.refusals

  Report {
    confirmed: found.outcomes.filter(outcome => outcome.status() is :confirmed),
    doubtful: found.outcomes.filter(outcome => outcome.status() is :doubtful),
    accepted: found.outcomes.filter(outcome => outcome.status() is :accepted),
    waived: found.outcomes.filter(outcome => outcome.status() is :waived),
    missing: found.outcomes.filter(outcome => outcome.status() is :missing),
    extras: found.extras,
    unusable,
    remarks,
    refusals: found.refusals,
  }
}

// Whether there's a match, a line of the list or a decision that the clerk has to check by eye.
pub fn Report.has_open_questions(self) -> Bool {
  not @doubtful.is_empty() or @remarks.any(remark => remark.is_serious) or not @refusals.is_empty()
}

pub fn Report.is_all_clear(self) -> Bool { @missing.is_empty() and not @has_open_questions() }

pub fn Report.requests_text(self) -> Text {
  @missing.map(outcome => "{printf.replace_control_chars(outcome.item.title)}\n").join("")
}

// With accept or reject in place of its question mark, each line is a decision.
pub fn Report.questions_text(self) -> Text {
  @doubtful.map(outcome => "{printf.replace_control_chars(question(outcome))}\n").join("")
}

fn question(outcome: Outcome) -> Text {
  answer = outcome.answer else panic("a doubtful match has a file")
  "? {outcome.item.title} = {answer.file.path} [{answer.file.stat.size} bytes]"
}

pub fn Report.full_text(self) -> Text {
  total = @confirmed.size + @doubtful.size + @accepted.size + @waived.size + @missing.size
  var summary = "{@confirmed.size} confirmed, {@doubtful.size} doubtful, {@missing.size} to request"
  if not @accepted.is_empty() { summary.add(", {@accepted.size} accepted") }
  if not @waived.is_empty() { summary.add(", {@waived.size} waived") }
  sections = [
    "{total} expected: {summary}\n",
    section("Confirmed", @confirmed.flat_map(outcome => outcome_rows(outcome))),
    section("Doubtful", @doubtful.flat_map(outcome => outcome_rows(outcome))),
    section("Doubtful, but accepted", @accepted.flat_map(outcome => outcome_rows(outcome))),
    section("Waived", @waived.flat_map(outcome => outcome_rows(outcome))),
    section("Extras", @extras.map(extra => extra_row(extra))),
    section("Unusable", @unusable.map(each => [each.path, each.flaw.explanation()])),
    section("About the list", @remarks.map(remark => remark_row(remark))),
    section("About the decisions", @refusals.map(refusal => refusal_row(refusal))),
    section("To request", @missing.flat_map(outcome => outcome_rows(outcome))),
  ]
  sections.filter(text => not text.is_empty()).join("\n")
}

// Names come from the shipper, so nothing in one may start a line or steer the terminal.
fn section(heading: Str, rows: [List<Text>]) -> Text {
  if rows.is_empty() { return "" }
  cells = rows.map(row => row.map(cell => printf.replace_control_chars(cell)))
  lines = unicode.format_table(cells, []).lines().map(line => "  {line}\n")
  "{heading}\n{lines.join("")}"
}

fn outcome_rows(outcome: Outcome) -> List<List<Text>> {
  answer = outcome.answer else return [[outcome.item.title]]
  var rows: List<List<Text>> = [[outcome.item.title, answer.file.path]]
  for doubt in answer.fit.doubts { rows.push(["", "- {doubt.explanation()}"]) }
  rows
}

fn extra_row(extra: Extra) -> List<Text> {
  match extra.reason {
    :unused => [extra.path]
    :also_holds(titles) => [extra.path, "also holds {titles.join(", ")}"]
    :same_file_as(other) => [extra.path, "it's the same file as {other}"]
    :replaced_by(latest) => [extra.path, "replaced by {latest}"]
  }
}

fn remark_row(remark: Remark) -> List<Text> {
  ["line {remark.line}: {if remark.is_serious { "CHECK: " } else { "" }}{remark.text}"]
}

fn refusal_row(refusal: Refusal) -> List<Text> {
  remark_row(Remark { line: refusal.line, text: refusal.obstacle.explanation, is_serious: true })
}
