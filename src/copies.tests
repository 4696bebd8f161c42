import ./testing/folders { Extension, answers, confirmed_count, findings_for }

test "a copy doesn't confirm under a link's name, and a file is no copy of itself" {
  expect confirmed_count("2 PLs", ["PL.pdf", "PL.xlsx", "new PL.xlsx -> PL.xlsx"]) == 1
  link = each("PL.doc", "PL (1).pdf", "PL - Copy.xlsx")
  expect answers("2 PLs", ["PL.pdf", "{link} -> PL.pdf"]) == "PL.pdf, -"
}

test "a copy's mark may follow the extension, but a number is no extension" {
  expect answers("2 PLs", ["PL.pdf", "PL.pdf (1)"]) == "PL.pdf, PL.pdf (1)?"
  expect answers("inv 4410, 4411", ["inv.4410", "inv.4411"]) == "inv.4410, inv.4411"
}

test "the original has to be usable, and goes before its copy even if it's doubtful" {
  expect answers("PL", ["PL (1).pdf", "PL.pdf -> gone"]) == "PL (1).pdf"
  expect answers("PL", ["PL draft.pdf", "PL draft (1).pdf"]) == "PL draft.pdf?"
}

test "a copy may have an unusual extension, but a warning word isn't one" {
  expect confirmed_count("2 PLs", ["PL.pdf", each("PL.numbers", "PL.7z", "PL (1).xhtml")]) == 1
  expect answers("B/L 77", ["BL 77.draft", "BL 77.pdf"]) == "BL 77.pdf"
}

table Mark | text: Str | is_of_copy: Bool {
  bare     | ""        | false
  first    | " (1)"    | true
  ninth    | "(9)"     | true
  copied   | " - Copy" | true
  tenth    | " (10)"   | false
  lettered | " b"      | false
}

data Saved { is_below: Bool, mark: Mark, extension: Extension }
type Savings = List<Saved> where 1 <= it.size <= 6

fn Saved.path(self, name: Str) -> Text {
  "{if @is_below { "mail/" } else { "" }}{name}{@mark.text}.{@extension.name}"
}

// Among files that are all named after one document, one with a copy's mark repeats the unmarked
// one in its folder. Any other repeats the first that differs from it only in extension.
fn Saved.original(self, all: [Saved]) -> Saved? {
  beside = all.filter(other => other.is_below == @is_below).sorted_by(it => Int(it.extension))
  if @mark.is_of_copy and beside.first_where(other => other.mark is :bare) is some(bare) {
    return bare
  }

  first = try beside.first_where(other => other.mark == @mark)
  if first == self { none } else { first }
}

test "just the files that may be copies are doubtful, and each names its original" (all: Savings) {
  saved = Map.of(all, file => (file.path("PL"), file))
  found = findings_for("6 packing lists", saved.keys())
  answered = found.outcomes.filter_map(outcome => outcome.answer)
  expect answered.size == saved.size
  for answer in answered {
    reasons: List<Text> = match (try saved.get(answer.file.path)).original(all) {
      some(original) => ["it may be a copy of {original.path("PL")}"]
      none => []
    }

    expect answer.fit.doubts.map(doubt => doubt.explanation()) == reasons
  }
}

test "a file and its copy confirm as much as the file alone" (mark: Mark, extension: Extension) {
  if mark is :tenth | :lettered { return }
  list = "2 PLs\ninv 10 (Acme), 10 (Bolt), 4410, 4411\n2 invoices\n2 permits"
  name = each("PL", "inv 10", "inv.4410-4411", "CI+PL 4410", "Invoices/scan", "permits", "PL (2)")
  second = Saved { is_below: false, mark, extension }.path(name)
  alone = confirmed_count(list, ["{name}.pdf"])
  expect alone > 0 and confirmed_count(list, ["{name}.pdf", second]) == alone
}
