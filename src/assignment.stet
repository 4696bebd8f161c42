// Finds the best overall way to pair the items of the list with the documents in the files.
import graph

pub const max_score = 6000
pub type Score = Int where 1 <= it <= max_score

// A pair that could be made.
pub data Candidate {
  item: Size,
  offer: Size,
  is_confirmed: Bool,
  score: Score,
  is_required: Bool = false,     // its item has to be answered, whatever that costs the others
  is_last_resort: Bool = false,  // such an item avoids this pair, even at the cost of a sure one
}

// Whether a confirmed pair's item is confirmed, or else its offer confirms another item, and to
// make the pair all the same wouldn't raise the total score. A required item may take any offer.
pub spec fn is_given_its_due(pair: Candidate, candidates: [Candidate], choices: [Size?]) -> Bool {
  own = chosen_for(pair.item, candidates, choices)
  own?.is_confirmed == true or any item in 0..choices.size {
    chosen_for(item, candidates, choices) is some(rival)
      and rival.offer == pair.offer
      and (rival.is_required
        or (rival.is_confirmed and pair.score <= rival.score + (own?.score else 0)))
  }
}

pub spec fn chosen_for(item: Int, candidates: [Candidate], choices: [Size?]) -> Candidate? {
  candidates.get(try (try choices.get(item)))
}

// Returns each item's position in `candidates`, or none if nothing answers it. The pairing
// answers the required items, which has to be possible, and avoids their last resorts. Then it has
// as many confirmed pairs as it can, and then the highest total score.
pub fn assign(item_count: Size, offer_count: Size, candidates: [Candidate]) -> List<Size?> {
  claim result.size == item_count
  claim every item, choice in result {
    if choice is some(at) { at < candidates.size and candidates[at].item == item }
  }

  // No document in a file answers two items.
  claim every a, first in result {
    every b, second in result {
      if a != b and first is some(x) and second is some(y) {
        candidates[x].offer != candidates[y].offer
      }
    }
  }

  // A sure match is never given up for guesses. This is checked, as the flow isn't proved.
  claim every pair in candidates {
    if pair.is_confirmed and not pair.is_required { is_given_its_due(pair, candidates, result) }
  }

  var choices: List<Size?> = List.filled(item_count, none)
  var is_taken = List.filled(offer_count, false)
  for at in cheapest_flow(item_count, offer_count, candidates) {
    invariant every item, choice in choices {
      if choice is some(x) {
        x < candidates.size
          and candidates[x].item == item
          and candidates[x].offer < offer_count
          and is_taken[candidates[x].offer]
      }
    }

    candidate = candidates[at]
    if is_taken[candidate.offer] { panic("the flow used an offer twice") }
    is_taken[candidate.offer] = true
    choices[candidate.item] = at
  }

  if passes_over_sure_pair(offer_count, candidates, choices) {
    panic("the flow passed over a sure pair")
  }

  choices
}

fn passes_over_sure_pair(offer_count: Size, candidates: [Candidate], choices: [Size?]) -> Bool {
  claim result or every pair in candidates {
    if pair.is_confirmed and not pair.is_required { is_given_its_due(pair, candidates, choices) }
  }

  chosen = choices.map(choice => choice.map(at => candidates[at]))

  // The score with which each offer confirms an item, if it does. A required item can't be outbid.
  var confirms: List<Score?> = List.filled(offer_count, none)
  for choice in chosen {
    invariant every offer, score in confirms {
      score is none or any item in 0..choices.size {
        chosen_for(item, candidates, choices) is some(rival)
          and rival.offer == offer
          and (rival.is_required or (rival.is_confirmed and rival.score == score))
      }
    }

    pair = choice else continue
    if pair.is_required {
      confirms[pair.offer] = max_score
    } else if pair.is_confirmed {
      confirms[pair.offer] = pair.score
    }
  }

  for pair in candidates {
    own = chosen[pair.item]
    if not pair.is_confirmed or pair.is_required or own?.is_confirmed == true { continue }
    rival_score = confirms[pair.offer] else return true
    if pair.score > rival_score + (own?.score else 0) { return true }
  }

  false
}

// Sends one unit from each item to the sink, either through an offer or, at the highest cost,
// directly. A required item has no direct way. Returns the positions of the candidates that carry
// one.
fn cheapest_flow(item_count: Size, offer_count: Size, candidates: [Candidate]) -> List<Size> {
  // One more confirmed pair is worth more than all the scores together.
  confirmed_bonus = max_score * min(item_count, offer_count) + 1
  unanswered_cost = confirmed_bonus + max_score
  (source, sink) = (item_count + offer_count, item_count + offer_count + 1)

  var edges = List<(Int, Int)>(), costs = List<u32>()
  var is_required = List.filled(item_count, false)
  for candidate in candidates {
    if candidate.is_required { is_required[candidate.item] = true }
    gain = candidate.score + if candidate.is_confirmed { confirmed_bonus } else { 0 }
    edges.push((candidate.item, item_count + candidate.offer))
    costs.push(
      u32(unanswered_cost - gain + if candidate.is_last_resort { unanswered_cost } else { 0 })
    )
  }

  for item in 0..item_count {
    edges.push((source, item))
    costs.push(0)
    if is_required[item] { continue }
    edges.push((item, sink))
    costs.push(u32(unanswered_cost))
  }

  for offer in 0..offer_count {
    edges.push((item_count + offer, sink))
    costs.push(0)
  }

  network = graph.Network.from_edges(sink + 1, edges) else panic("over a billion candidates")
  flow = network.min_cost_flow(source, sink, List.filled(edges.size, u32(1)), costs, item_count)
  var used = List<Size>()
  for at in 0..candidates.size {
    if flow.edge_flows[at] > 0 { used.push(at) }
  }

  used
}
