// Says which of the chosen pairs the clerk's accepts settle, and which items the waivers do.
part of findings

// Returns whether each item's `chosen` pair is accepted. A file may confirm one document and be
// doubtful for another with the same title. An accept can't say which it means, so it settles both.
fn accepted_items(items: [Expected], places: [Place], chosen: [Candidate?]) -> List<Bool> {
  claim result.size == chosen.size
  claim every at, choice in chosen { choice?.is_required != true or result[at] }
  claim every at, is_accepted in result {
    not is_accepted
      or chosen[at]?.is_required == true
      or has_required_twin(at, items, places, chosen)
  }

  var accepted = chosen.map(choice => choice?.is_required == true)
  for choice in chosen {
    sure = choice else continue
    if not (sure.is_required and sure.is_confirmed) { continue }
    for at, other in chosen {
      pair = other else continue
      if accepted[at] or pair.is_confirmed { continue }
      if places[pair.offer].file == places[sure.offer].file
          and items[at].title == items[sure.item].title {
        accepted[at] = true
        break
      }
    }
  }

  accepted
}

// Where documents share a title, each waiver goes to the first that's left without an answer.
fn has_waiver_left(ruling: Ruling, item: Expected, earlier: [Outcome]) -> Bool {
  ruling.waivers > 0
    and ruling.waivers > earlier.count(each => each.is_waived and each.item.title == item.title)
}

// The rest is only for claims.

// Whether a required item with the same title is answered by the same file.
spec fn has_required_twin(
  at: Int,
  items: [Expected],
  places: [Place],
  chosen: [Candidate?],
) -> Bool {
  chosen.get(at) is some(some(pair)) and any choice in chosen {
    choice is some(twin)
      and twin.is_required
      and items.get(twin.item)?.title == items.get(at)?.title
      and places.get(twin.offer)?.file == places.get(pair.offer)?.file
  }
}

// Whether the outcome of the item at `at` is as ruled, and is only accepted or waived by a ruling.
spec fn follows_rulings(outcome: Outcome, at: Int, items: [Expected], ruled: Rulings) -> Bool {
  ruling = ruled.by_item.get(at) else return false
  if outcome.is_waived and ruling.waivers == 0 { return false }
  answer = outcome.answer else return ruling.accepted is none
  file = answer.file.identity()
  not ruling.rejected.has(file)
    and (ruling.accepted is none or (ruling.accepted == file and answer.is_accepted))
    and (not answer.is_accepted or any twin, item in items {
      item.title == outcome.item.title and ruled.by_item.get(twin)?.accepted == file
    })
}

// Whether each waived title has a document that isn't requested.
spec fn uses_waivers(outcomes: [Outcome], ruled: Rulings) -> Bool {
  every at, outcome in outcomes {
    ruled.by_item.get(at)?.waivers == 0
      or outcomes.any(
        each => each.item.title == outcome.item.title and each.status() is not :missing
      )
  }
}

proof fn recorded_is_obeyed(
  decision: Decision,
  outcomes: [Outcome],
  items: [Expected],
  files: [Received],
  ruled: Rulings,
) {
  require rulings.is_recorded(decision, ruled.by_item, items, files)
  require outcomes.size == items.size and uses_waivers(outcomes, ruled)
  require every at, outcome in outcomes {
    outcome.item == items[at] and follows_rulings(outcome, at, items, ruled)
  }

  claim is_obeyed(decision, outcomes, files)
}
