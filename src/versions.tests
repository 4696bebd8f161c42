import ./findings { Extra, Findings, Status }
import ./testing/folders { Extension, answers, confirmed_count, findings_for }

test "a mark is read in all of its forms" {
  separator = each(" ", "-", "_", " - ", "__")
  word = each("v", "V", "rev", "Rev", "version", "VERSION")
  (written, number) = each(("0", 0), ("2", 2), ("02", 2), ("10", 10))
  path = "a v1/é 4410{separator}{word}{each("", " ", ".")}{written}{each("", ".pdf")}"
  expect version_of(path) == Version { name: "a v1/é 4410", number }
}

test "nothing else is a mark" {
  name = each(
    "PL",
    "PL 2",
    "PLv2",
    "PL.v2",
    "PL inv2",
    "PL prev 2",
    "PL ver 2",
    "PL revision 2",
    "PL év2",
    "PL v",
    "PL v100",
    "PL v-2",
    "PL v_2",
    "PL v  2",
    "PL rev. 2",
    "PL v1.2",
    "PL v2a",
    "PL (v2)",
    "PL v2 signed",
    "PL v2 (1)",
    "PL final",
    "v2",
    "PL /v2",
    "PL v2/scan",
    "é2",
  )
  expect version_of("{name}.pdf") == Version { name, number: unmarked }
}

test "a name has one mark, before any extension that a copy could have" {
  expect version_of("PL v1 rev2.{each("PDF", "docx", "7z", "numbers")}")
    == Version { name: "PL v1", number: 2 }
}

test "cutting a mark off any path leaves its start" (path: Text) {
  version = version_of(path + each("", " v7", " v7.pdf"))
  expect version.number == unmarked or (path + " v7").starts_with(version.name)
}

fn replaced(path: Str, latest: Str) -> Extra { Extra { path, reason: :replaced_by(latest) } }

test "an older version answers nothing, not even as a guess" {
  expect answers("inv 4412, 4413, an invoice", ["inv 4421 v1", "inv 4421 v2"]).count("v1") == 0
  expect answers("inv 4410, PL 4410", ["INV4410_PL", "INV4410_PL v2"]) == "-, INV4410_PL v2?"
}

test "a version on the list, or a word such as final, counts for nothing" {
  list = "invoice 4411 {each("v1", "(rev 1)", "version 1")}"
  expect answers(list, ["inv 4411 v1", "inv 4411 v2"]) == "inv 4411 v2"
  expect confirmed_count("2 PLs", ["PL v2.pdf", each("PL final.pdf", "pl v1.pdf")]) == 2
}

test "a copy of an older version is still a copy" {
  expect answers("2 PLs", ["PL.pdf", "PL (1).pdf", "PL v2.pdf"]) == "PL v2.pdf, PL (1).pdf?"
}

test "an older version is replaced under all of its names" {
  found = findings_for("2 PLs", ["PL v1", "PL v2", "new PL -> PL v1", "DN -> PL v1", "DN v3"])
  expect found.outcomes.map(outcome => outcome.answer?.file.path else "-") == ["PL v2", "-"]
  expect found.extras == [
    replaced("DN", "DN v3"),
    Extra { path: "DN v3" },
    replaced("PL v1", "PL v2"),
    replaced("new PL", "PL v2"),
  ]
}

test "a file that also has the latest name isn't replaced" {
  found = findings_for("2 PLs", ["PL v1", "PL v2", "PL -> PL v2"])
  expect found.outcomes.map(outcome => outcome.answer?.file.path else "-") == ["PL v2", "-"]
  expect found.extras
    == [Extra { path: "PL", reason: :same_file_as("PL v2") }, replaced("PL v1", "PL v2")]
  expect answers("2 PLs", ["PL v1", "PL v2", "PL v3 -> PL v1"]) == "PL v1, -"
}

test "a mark that's a listed document's number doesn't make it an older version" {
  expect answers("invoice V12\ninvoice V13", ["inv V12", "inv V13"]) == "inv V12, inv V13"
  expect answers("invoice A-V1", ["Invoices/A-V1", "Invoices/A-V2"]) == "Invoices/A-V1"
  expect findings_for("invoice V12", ["inv V11", "inv V12", "inv V12 rev2"]).extras
    == [replaced("inv V11", "inv V12"), replaced("inv V12", "inv V12 rev2")]
}

test "the same mark is still a version in another document's name" {
  paths: List<Text> = ["inv 4411 v1", "inv 4411 v2", "PL v1", "PL v2"]
  expect answers("invoice V1\ninvoice 4411\na packing list", paths).ends_with("inv 4411 v2, PL v2")
}

test "an unusable later version counts against every name of a file, but not against a later name" {
  expect answers("inv 7", ["scan v1", "inv 7 -> scan v1", "!scan v2"]) == "inv 7?"
  expect answers("inv 7", ["inv 7 v1", "inv 7 v3 -> inv 7 v1", "!inv 7 v2"]) == "inv 7 v1"
  expect answers("invoice V12", ["inv V12", "!inv V13"]) == "inv V12"
}

test "a file with an unusable later version still goes before a draft or its own copy" {
  expect answers("inv 7", ["inv 7 draft", "inv 7 v1 (1)", "inv 7 v1", "!inv 7 v2"]) == "inv 7 v1?"
}

table Revision | text: Str      | age: Int {
  unmarked     | ""             | 0
  zeroth       | " v0"          | 1
  second       | " v2"          | 2
  also_second  | "_Rev.02"      | 2
  ninth        | " - version 9" | 3
  tenth        | "-REV10"       | 4
}

type Subject = packing | invoices | menu
data Revised { is_below: Bool, subject: Subject, revision: Revision, extension: Extension }
type Revisions = List<Revised> where 1 <= it.size <= 8

fn Revised.path(self) -> Text {
  name = match @subject {
    :packing => "PL"
    :invoices => "inv 4410-4411"
    :menu => "menu"
  }

  "{if @is_below { "mail/" } else { "" }}{name}{@revision.text}.{@extension.name}"
}

// A file is replaced by the latest version of its subject in its folder, the first by name in a
// tie.
fn Revised.replacement(self, all: [Revised]) -> Text? {
  same = all.filter(other => other.is_below == @is_below and other.subject == @subject)
  latest = same.filter(one => same.all(other => other.revision.age <= one.revision.age))
  if latest.has(self) { none } else { latest.map(each => each.path()).sorted()[0] }
}

fn shown(found: Findings) -> List<(Text?, Status)> {
  found.outcomes.map(outcome => (outcome.answer?.file.path, outcome.status()))
}

test "older versions are extras that name the latest, and change nothing else" (all: Revisions) {
  list = "3 PLs\ninv 4410-4412\nan invoice"
  found = findings_for(list, all.map(file => file.path()))
  alone =
    findings_for(list, all.filter(file => file.replacement(all) is none).map(file => file.path()))
  older = Set.of(all)
    .keys()
    .filter_map(file => file.replacement(all).map(it => replaced(file.path(), it)))
  expect shown(found) == shown(alone)
  expect found.extras == (alone.extras + older).sorted_by(extra => extra.path[..])
}

test "a file and its later version confirm as much as the later one alone" (
  older: Revision,
  later: Revision,
) {
  if older.age >= later.age { return }
  list = "2 PLs\ninv 10 (Acme), 10 (Bolt), 4410, 4411\n2 invoices\n2 permits\nB/L V2"
  name = each("PL", "inv 10", "inv.4410-4411", "CI+PL 4410", "Invoices/scan", "permits", "PL (2)")
  alone = confirmed_count(list, ["{name}{later.text}.pdf"])
  both: List<Text> = ["{name}{older.text}.doc", "{name}{later.text}.pdf"]
  expect alone > 0 and confirmed_count(list, both) == alone
}

type Failure = empty | broken | looped | crdownload | part
data Failed { file: Revised, failure: Failure }
type Failures = List<Failed> where it.size <= 4

// Its extension keeps it from having a usable file's path.
fn Failed.path(self) -> Text {
  ending = if @failure is :crdownload | :part { ".{@failure.name.upper_ascii()}" } else { "" }
  "{@file.path().cut_last('.').0}.{["odt", "ods", "odp", "odg", "rtf"][Int(@failure)]}{ending}"
}

fn Failed.written(self) -> Text {
  match @failure {
    :empty => "!{@path()}"
    :broken => "{@path()} -> gone"
    :looped => "{@path()} -> {@path().split('/').last() else ""}"
    :crdownload | :part => @path()
  }
}

// Of the unusable versions of its subject in its folder that are later than it, the reason names
// the latest, and the first by name in a tie.
fn Revised.unusable_later_version(self, all: [Failed]) -> Text? {
  later = all.filter(each => {
    each.file.is_below == @is_below
      and each.file.subject == @subject
      and each.file.revision.age > @revision.age
  })

  later.map(each => (-each.file.revision.age, each.path())).min()?.1
}

test "the latest usable version is doubtful just if a later one is unusable" (
  all: Revisions,
  failures: Failures,
) {
  paths = all.map(file => file.path()) + ["mail/.keep"]
  found = findings_for(
    "8 PLs\n8 invoices\n8 menus",
    paths + Set.of(failures.map(each => each.written())).keys(),
  )
  expect found.outcomes.any(outcome => outcome.answer is not none)
  for outcome in found.outcomes {
    answer = outcome.answer else continue
    file = all.first_where(each => each.path() == answer.file.path) else panic("it was sent")
    reasons = answer.fit.doubts.map(doubt => doubt.explanation())
    expect file.replacement(all) is none
    match file.unusable_later_version(failures) {
      some(path) => expect reasons.last() == "a later version is unusable: {path}"
      none => expect not reasons.any(reason => reason.contains("later version"))
    }
  }

  older = found.extras.filter(extra => extra.reason is :replaced_by(_))
  expect Set.of(older.map(extra => extra.path))
    == Set.of(all.filter(file => file.replacement(all) is not none).map(file => file.path()))
}
