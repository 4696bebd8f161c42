// Why a plain match is confirmed and the rulings are followed, given what the assignment checks.
part of findings

spec fn is_made_from(outcome: Outcome, choice: Candidate?, places: [Place]) -> Bool {
  pair = choice else return outcome.answer is none
  outcome.answer is some(answer)
    and places.get(pair.offer) == answer.place
    and answer.fit.wanted == outcome.item.reference
    and answer.fit.is_confirmed() == pair.is_confirmed
    and answer.fit.score() == pair.score
    and (answer.is_accepted or not pair.is_required)
}

// Whether the outcome of the item at `at` is as ruled, and is only accepted or waived by a ruling.
spec fn follows_rulings(outcome: Outcome, at: Int, items: [Expected], ruled: Rulings) -> Bool {
  ruling = ruled.by_item.get(at) else return false
  if outcome.is_waived and ruling.waivers == 0 { return false }
  answer = outcome.answer else return ruling.accepted is none
  file = answer.file.identity()
  not ruling.rejected.has(file)
    and (ruling.accepted is none or (ruling.accepted == file and answer.is_accepted))
    and (not answer.is_accepted or any twin, item in items {
      item.title == outcome.item.title and ruled.by_item.get(twin)?.accepted == file
    })
}

// Whether an answer by a replaced file is accepted, and has the replacement among its doubts.
spec fn heeds_replacement(outcome: Outcome, names: [Label]) -> Bool {
  answer = outcome.answer else return true
  label = names.get(answer.place.file) else return false
  label.replacement() is none
    or (answer.is_accepted and fit.names_replacement(answer.fit, label.replacement()))
}

// Whether each waived title has a document that isn't requested.
spec fn uses_waivers(outcomes: [Outcome], ruled: Rulings) -> Bool {
  every at, outcome in outcomes {
    ruled.by_item.get(at)?.waivers == 0
      or outcomes.any(
        each => each.item.title == outcome.item.title and each.status() is not :missing
      )
  }
}

// Whether a required item with the same title is answered by the same file.
spec fn has_required_twin(
  at: Int,
  items: [Expected],
  places: [Place],
  chosen: [Candidate?],
) -> Bool {
  chosen.get(at) is some(some(pair)) and any choice in chosen {
    choice is some(twin)
      and twin.is_required
      and items.get(twin.item)?.title == items.get(at)?.title
      and places.get(twin.offer)?.file == places.get(pair.offer)?.file
  }
}

// An item without a number scores too little to take the document, and one with another is kept
// from it.
proof fn sure_pair_serves(
  pair: Candidate,
  candidates: [Candidate],
  choices: [Size?],
  places: [Place],
  outcomes: [Outcome],
  items: [Expected],
  names: [Label],
) {
  require pair.item < items.size and pair.offer < places.size
  require outcomes.size == items.size and choices.size == items.size
  require naming.are_consistent(names) and is_plain_at(items[pair.item], places[pair.offer], names)
  require assignment.is_given_its_due(pair, candidates, choices)
  require items[pair.item].reference is none or pair.score >= 5000
  require every at, outcome in outcomes {
    outcome.item == items[at]
      and is_made_from(outcome, assignment.chosen_for(at, candidates, choices), places)
  }

  require every outcome in outcomes {
    if outcome.answer is some(answer)
        and outcome.status() is :confirmed
        and not answer.is_accepted {
      hides_nothing(outcome.item, answer.place, items, names)
    }
  }

  claim is_served(outcomes[pair.item], places[pair.offer].file, places[pair.offer].offer, outcomes)
}

proof fn recorded_is_obeyed(
  decision: Decision,
  outcomes: [Outcome],
  items: [Expected],
  files: [Received],
  ruled: Rulings,
) {
  require rulings.is_recorded(decision, ruled.by_item, items, files)
  require outcomes.size == items.size and uses_waivers(outcomes, ruled)
  require every at, outcome in outcomes {
    outcome.item == items[at] and follows_rulings(outcome, at, items, ruled)
  }

  claim is_obeyed(decision, outcomes, files)
}
