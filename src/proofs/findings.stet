// Why a plain match is confirmed, given what the assignment checks.
part of findings

spec fn is_made_from(outcome: Outcome, choice: Candidate?, places: [Place]) -> Bool {
  pair = choice else return outcome.answer is none
  outcome.answer is some(answer)
    and places.get(pair.offer) == answer.place
    and answer.fit.wanted == outcome.item.reference
    and answer.fit.is_confirmed() == pair.is_confirmed
    and answer.fit.score() == pair.score
}

// An item without a number scores too little to take the document, and one with another is kept
// from it.
proof fn sure_pair_serves(
  pair: Candidate,
  candidates: [Candidate],
  choices: [Size?],
  places: [Place],
  outcomes: [Outcome],
  items: [Expected],
  names: [Label],
) {
  require pair.item < items.size and pair.offer < places.size
  require outcomes.size == items.size and choices.size == items.size
  require are_consistent(names) and is_plain_at(items[pair.item], places[pair.offer], names)
  require assignment.is_given_its_due(pair, candidates, choices)
  require items[pair.item].reference is none or pair.score >= 5000
  require every at, outcome in outcomes {
    outcome.item == items[at]
      and is_made_from(outcome, assignment.chosen_for(at, candidates, choices), places)
  }

  require every outcome in outcomes {
    if outcome.answer is some(answer) { hides_nothing(outcome.item, answer.place, items, names) }
  }

  claim is_served(outcomes[pair.item], places[pair.offer].file, places[pair.offer].offer, outcomes)
}
