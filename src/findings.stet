// Compares the list with the folder. This file has the program's main promises, as the claims on
// compare, and findings/terms.stet defines the words that they use.
part findings/candidates, findings/extras, findings/matching, findings/outcomes
part findings/settling, findings/terms

import ./assignment { Candidate }
import ./copies
import ./cover_list { Expected }
import ./decisions { Decision }
import ./fit { Fit, ListedAs }
import ./labels { Label, LabelReader }
import ./links
import ./naming
import ./received { Identity, Received, Unusable }
import ./rulings { Refusal, Ruling, Rulings }
import ./versions
import ./vocabulary { Vocabulary }

pub data Findings { outcomes: List<Outcome>, extras: List<Extra>, refusals: List<Refusal> }

pub fn compare(
  items: [Expected],
  files: [Received],
  unusable: [Unusable],
  known: Vocabulary,
  decided: [Decision],
) -> Findings {
  spec as_read = naming.read_names(items, files, unusable, known)
  spec as_ruled = rulings.settle(decided, items, files, as_read)
  spec numbered = versions.numbered_by_mark(files, items, LabelReader(known, items))

  // --- Nothing is lost ---

  // Every expected document has exactly one outcome.
  claim result.outcomes.size == items.size
  claim every at, outcome in result.outcomes { outcome.item == items[at] }

  // No file is dropped without a word, and one that's replaced is shown with what replaced it.
  claim every at, file in files {
    is_mentioned(file, as_read[at].replacement(), result.outcomes, result.extras)
  }

  // --- What may answer ---

  // An answer is one of the given files, and one of the documents that its name offers.
  claim every outcome in result.outcomes {
    if outcome.answer is some(answer) {
      files.get(answer.place.file) == answer.file and is_offered(answer.place, as_read)
    }
  }

  // A file answers two items only as two documents of one name, however many names links give it.
  claim every a, first in result.outcomes {
    every b, second in result.outcomes {
      if a != b
          and first.answer is some(x)
          and second.answer is some(y)
          and is_one_file(x.file, y.file) {
        x.place.file == y.place.file and x.place.offer != y.place.offer
      }
    }
  }

  // A path that has the description of an item's rival, and lacks its own, never answers it unless
  // it's accepted.
  claim every outcome in result.outcomes {
    if outcome.answer is some(answer) and not answer.is_accepted {
      not fit.is_clearly_a_rivals(outcome.item, as_read[answer.place.file])
    }
  }

  // A document that's named as a listed one never keeps another number from being requested,
  // unless it's accepted for that number.
  claim every outcome in result.outcomes {
    if outcome.answer is some(answer) and not answer.is_accepted {
      hides_nothing(outcome.item, answer.place, items, as_read)
    }
  }

  // --- What is confirmed ---

  // A file with exactly the listed kind and number is confirmed, under the name that it goes by.
  claim every file in files {
    any at, name in files {
      is_one_file(name, file) and confirms_its_items(at, result.outcomes, files, as_read, as_ruled)
    }
  }

  // Nothing is confirmed by a file with another number, or with none.
  claim every outcome in result.outcomes {
    if outcome.status() is :confirmed and outcome.item.reference is some(number) {
      outcome.answer is some(answer) and answer.fit.found is some(found) and found.key == number.key
    }
  }

  // A confirmed item's own kind and number were read from the path of its file, and a number that
  // the path gives only besides another isn't enough.
  claim every outcome in result.outcomes {
    if outcome.status() is :confirmed {
      is_borne_out(outcome, as_read) and not has_other_number(outcome, as_read)
    }
  }

  // Nothing is confirmed by a path with a warning word that the item lacks, or by a possible copy.
  claim every outcome in result.outcomes {
    if outcome.status() is :confirmed { is_unblemished(outcome, as_read) }
  }

  // So a file and its copy never both confirm something.
  claim every first in result.outcomes {
    every second in result.outcomes {
      if first.status() is :confirmed
          and second.status() is :confirmed
          and first.answer is some(x)
          and second.answer is some(y)
          and copies.repeats(x.file.path, y.file.path) {
        is_one_file(x.file, y.file)
      }
    }
  }

  // --- Versions ---

  // A file that has a later version never confirms, and only answers what it's accepted for.
  claim every outcome in result.outcomes {
    if outcome.answer is some(answer) and versions.is_outdated(answer.file, files, numbered) {
      outcome.status() is :accepted
    }
  }

  // Just those files are replaced, each by its latest version.
  claim naming.marks_replaced_files(as_read, files, numbered)

  // Nothing is confirmed beside a later version that's empty, broken or partly downloaded.
  claim every outcome in result.outcomes {
    if outcome.answer is some(answer) and outcome.status() is :confirmed {
      not versions.has_unusable_later_version(answer.file, files, unusable, numbered)
    }
  }

  // No other file is doubted for that.
  claim naming.marks_unusable_later_versions(as_read, files, unusable, numbered)

  // --- The clerk's decisions ---

  // Every decision is either obeyed or refused.
  claim every decision in decided {
    is_obeyed(decision, result.outcomes, files)
      or result.refusals.any(refusal => refusal.line == decision.line)
  }

  // Nothing is accepted or waived unless the clerk says so, and nothing else is ruled either.
  claim rulings.are_grounded(as_ruled, decided, items, files)
  claim every outcome in result.outcomes {
    if outcome.answer is some(answer) and answer.is_accepted {
      decided.any(each => decisions.accepts(each, outcome.item, answer.file.identity(), files))
    }
  }

  claim every outcome in result.outcomes {
    if outcome.is_waived { decided.any(each => decisions.waives(each, outcome.item)) }
  }

  // --- The comparison itself ---

  names = naming.read_names(items, files, unusable, known)
  ruled = rulings.settle(decided, items, files, names)
  chosen = links.best_names(items, files, names, ruled)
  kept = chosen.values()
  outcomes = match_up(items, files, names, kept, ruled)
  prove every decision in decided {
    if rulings.is_recorded(decision, ruled.by_item, items, files) {
      is_obeyed(decision, outcomes, files)
    }
  } by {
    recorded_is_obeyed(decision, outcomes, items, files, ruled)
  }

  prove every file in kept { confirms_its_items(file, outcomes, files, as_read, as_ruled) }

  extras = all_extras(outcomes, files, names, chosen, ruled)
  Findings { outcomes, extras, refusals: ruled.refusals }
}
