// The terms that compare's promises are written in. None of this runs, and none of it may be merged
// with the code that it checks.
part of findings

// Whether two names lead to one file.
spec fn is_one_file(a: Received, b: Received) -> Bool {
  a.stat.device == b.stat.device and a.stat.inode == b.stat.inode
}

// Whether there is such a file, and its name offers such a document.
spec fn is_offered(place: Place, names: [Label]) -> Bool {
  place.file < names.size and place.offer < names[place.file].offers.size
}

// Whether the answering file's path gives the item's kind and number, beyond doubt.
spec fn is_borne_out(outcome: Outcome, names: [Label]) -> Bool {
  place = outcome.answer?.place else return false
  is_offered(place, names)
    and names[place.file].offers[place.offer].readings.any(
      reading => fit.agrees(reading, outcome.item)
    )
}

// Whether the likeliest number in the answering file's path isn't the item's.
spec fn has_other_number(outcome: Outcome, names: [Label]) -> Bool {
  place = outcome.answer?.place else return false
  wanted = outcome.item.reference else return false
  if not is_offered(place, names) { return false }
  readings = names[place.file].offers[place.offer].readings
  readings.first_where(reading => reading.reference is not none)?.reference?.key != wanted.key
}

// Whether the answering file is no copy, has no later version, and has no warning word that the
// item lacks.
spec fn is_unblemished(outcome: Outcome, names: [Label]) -> Bool {
  place = outcome.answer?.place else return false
  is_offered(place, names) and fit.has_nothing_against(names[place.file], outcome.item)
}

// Whether the document at `place` can answer `wanted` without being passed off as another number.
spec fn hides_nothing(wanted: Expected, place: Place, items: [Expected], names: [Label]) -> Bool {
  number = wanted.reference else return true
  if not is_offered(place, names) { return false }
  label = names[place.file]
  fit.keeps_its_number(label.offers[place.offer], label, number.key, items)
}

// Whether every item that a document in the file at `file` plainly is gets its due, unless there's
// a ruling on the pair.
spec fn confirms_its_items(
  file: Int,
  outcomes: [Outcome],
  files: [Received],
  names: [Label],
  ruled: Rulings,
) -> Bool {
  opaque
  0 <= file < names.size and file < files.size and every offer, _ in names[file].offers {
    every at, outcome in outcomes {
      if fit.is_plainly(names[file].offers[offer], names[file], outcome.item)
          and rulings.is_undecided(ruled, at, files[file].identity()) {
        is_served(outcome, file, offer, outcomes)
      }
    }
  }
}

// One document can't answer two items, so it may confirm another instead, with the same number, or
// be accepted for another.
spec fn is_served(outcome: Outcome, file: Int, offer: Int, outcomes: [Outcome]) -> Bool {
  outcome.status() is :confirmed or any other in outcomes {
    other.answer?.place.file == file
      and other.answer?.place.offer == offer
      and (other.answer?.is_accepted == true
        or (other.status() is :confirmed
          and (outcome.item.reference is none
            or other.item.reference?.key == outcome.item.reference?.key)))
  }
}

// Whether the outcomes are as the decision asks.
spec fn is_obeyed(decision: Decision, outcomes: [Outcome], files: [Received]) -> Bool {
  match decision.action {
    :accept(_) => any outcome in outcomes {
      outcome.status() is :confirmed | :accepted
        and outcome.answer is some(answer)
        and decisions.accepts(decision, outcome.item, answer.file.identity(), files)
    }
    :reject(named) => every outcome in outcomes {
      if decisions.is_about(decision, outcome.item) and outcome.answer is some(answer) {
        not decisions.is_named(answer.file.identity(), named, files)
      }
    }
    :waive => any outcome in outcomes {
      decisions.is_about(decision, outcome.item) and outcome.status() is not :missing
    }
  }
}

// Whether a file answers an item or is an extra, and is shown there with its `replacement`, if any.
spec fn is_mentioned(
  file: Received,
  replacement: Text?,
  outcomes: [Outcome],
  unmatched: [Extra],
) -> Bool {
  outcomes.any(
    outcome => outcome.answer is some(answer)
      and answer.file == file
      and fit.names_replacement(answer.fit, replacement)
  ) or unmatched.any(extra => is_extra_for(extra, file, replacement))
}

spec fn is_extra_for(extra: Extra, file: Received, replacement: Text?) -> Bool {
  extra.path == file.path
    and (replacement is none or (extra.reason is :replaced_by(path) and replacement == path))
}
