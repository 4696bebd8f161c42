// Has the assignment choose among the candidates, and makes an outcome for each item.
part of findings

// `names` has each file's label, and `kept` the positions of the names that the files go by.
fn match_up(
  items: [Expected],
  files: [Received],
  names: [Label],
  kept: [Size],
  ruled: Rulings,
) -> List<Outcome> {
  proved require naming.are_consistent(names)
    and files.size == names.size
    and ruled.by_item.size == items.size
  proved require every j in 0..kept.size {
    every i in 0..j { kept[i] != kept[j] }
  }

  claim result.size == items.size
  claim every at, outcome in result { outcome.item == items[at] }

  // An answer is one of the documents that its file's name offers.
  claim every outcome in result {
    if outcome.answer is some(answer) {
      files.get(answer.place.file) == answer.file
        and is_offered(answer.place, names)
        and kept.has(answer.place.file)
    }
  }

  // No such document answers two items, so a name that offers one answers at most one.
  claim every a, first in result {
    every b, second in result {
      if a != b and first.answer is some(x) and second.answer is some(y) { x.place != y.place }
    }
  }

  claim every outcome in result {
    if outcome.answer is some(answer) { answer.fit.wanted == outcome.item.reference }
  }

  // A confirmed item's own kind and number were read from the path of its file.
  claim every outcome in result {
    if outcome.status() is :confirmed {
      is_borne_out(outcome, names) and is_unblemished(outcome, names)
    }
  }

  claim every outcome in result {
    if outcome.answer is some(answer) and not answer.is_accepted {
      not fit.is_clearly_a_rivals(outcome.item, names[answer.place.file])
    }
  }

  // A document that's named as a listed one never keeps another number from being requested.
  claim every outcome in result {
    if outcome.answer is some(answer) and not answer.is_accepted {
      hides_nothing(outcome.item, answer.place, items, names)
    }
  }

  claim every outcome in result { heeds_replacement(outcome, names) }
  claim every file in kept { confirms_its_items(file, result, files, names, ruled) }
  claim every at, outcome in result { follows_rulings(outcome, at, items, ruled) }
  claim uses_waivers(result, ruled)

  places = all_places(names, kept)
  candidates = all_candidates(items, places, files, names, ruled)
  choices = assignment.assign(items.size, places.size, candidates)
  accepted = accepted_items(items, places, choices.map(choice => choice.map(at => candidates[at])))
  var outcomes = List<Outcome>()
  for at, item in items {
    invariant outcomes.size == at

    // This carries what the assignment says of its pairs over to the outcomes.
    invariant every done, outcome in outcomes {
      outcome.item == items[done]
        and is_made_from(outcome, assignment.chosen_for(done, candidates, choices), places)
    }

    invariant every done, outcome in outcomes { follows_rulings(outcome, done, items, ruled) }
    invariant uses_waivers(outcomes, ruled)
    invariant every outcome in outcomes { heeds_replacement(outcome, names) }

    ruling = ruled.by_item[at]
    var answer: Answer? = none
    if choices[at] is some(choice) {
      place = places[candidates[choice].offer]
      found = fit_at(at, place, items, files, names, ruled) else panic("a candidate has a fit")
      answer = Answer { place, file: files[place.file], fit: found, is_accepted: accepted[at] }
    } else if ruling.accepted is not none {
      panic("the flow left out an accepted file")
    }

    is_waived = answer is none and has_waiver_left(ruling, item, outcomes)
    outcomes.push(Outcome { item, answer, is_waived })
  }

  // Every plain match is a confirmed candidate, so it's enough that each of those is served.
  prove every pair in candidates {
    if pair.is_confirmed
        and not pair.is_required
        and is_plain_at(items[pair.item], places[pair.offer], names) {
      is_served(outcomes[pair.item], places[pair.offer].file, places[pair.offer].offer, outcomes)
    }
  } by {
    sure_pair_serves(pair, candidates, choices, places, outcomes, items, names)
  }

  outcomes
}

// The rest is only for claims. It shows why a plain match is confirmed, given what the assignment
// checks.

spec fn is_made_from(outcome: Outcome, choice: Candidate?, places: [Place]) -> Bool {
  pair = choice else return outcome.answer is none
  outcome.answer is some(answer)
    and places.get(pair.offer) == answer.place
    and answer.fit.wanted == outcome.item.reference
    and answer.fit.is_confirmed() == pair.is_confirmed
    and answer.fit.score() == pair.score
    and (answer.is_accepted or not pair.is_required)
}

// Whether an answer by a replaced file is accepted, and has the replacement among its doubts.
spec fn heeds_replacement(outcome: Outcome, names: [Label]) -> Bool {
  answer = outcome.answer else return true
  label = names.get(answer.place.file) else return false
  label.replacement() is none
    or (answer.is_accepted and fit.names_replacement(answer.fit, label.replacement()))
}

// An item without a number scores too little to take the document, and one with another is kept
// from it.
proof fn sure_pair_serves(
  pair: Candidate,
  candidates: [Candidate],
  choices: [Size?],
  places: [Place],
  outcomes: [Outcome],
  items: [Expected],
  names: [Label],
) {
  require pair.item < items.size and pair.offer < places.size
  require outcomes.size == items.size and choices.size == items.size
  require naming.are_consistent(names) and is_plain_at(items[pair.item], places[pair.offer], names)
  require assignment.is_given_its_due(pair, candidates, choices)
  require items[pair.item].reference is none or pair.score >= 5000
  require every at, outcome in outcomes {
    outcome.item == items[at]
      and is_made_from(outcome, assignment.chosen_for(at, candidates, choices), places)
  }

  require every outcome in outcomes {
    if outcome.answer is some(answer)
        and outcome.status() is :confirmed
        and not answer.is_accepted {
      hides_nothing(outcome.item, answer.place, items, names)
    }
  }

  claim is_served(outcomes[pair.item], places[pair.offer].file, places[pair.offer].offer, outcomes)
}
