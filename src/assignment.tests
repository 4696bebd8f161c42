type Few = Int where 0 <= it < 4
data Pair { item: Few, offer: Few, is_confirmed: Bool, score: Score }
type Pairs = List<Pair> where it.size <= 12

// Returns the best count of confirmed pairs and total score, by trying every pairing.
fn best_by_trying_all(candidates: [Candidate]) -> (Int, Int) {
  first = candidates.first() else return (0, 0)
  rest = candidates[1..]
  (confirmed, score) = best_by_trying_all(
    rest.filter(other => other.item != first.item and other.offer != first.offer)
  )
  with_first = (confirmed + if first.is_confirmed { 1 } else { 0 }, score + first.score)
  without_first = best_by_trying_all(rest)
  if with_first > without_first { with_first } else { without_first }
}

test "no other pairing is better" (pairs: Pairs) {
  candidates = pairs.map(pair => {
    Candidate {
      item: pair.item,
      offer: pair.offer,
      is_confirmed: pair.is_confirmed,
      score: pair.score,
    }
  })

  chosen = assign(4, 4, candidates).filter_map(choice => choice.map(at => candidates[at]))
  expect (chosen.count(each => each.is_confirmed), chosen.sum(each => Int(each.score)))
    == best_by_trying_all(candidates)
}

// Returns the best count of required pairs, then of confirmed ones, and then the total score.
fn best_with_required(candidates: [Candidate]) -> (Int, Int, Int) {
  first = candidates.first() else return (0, 0, 0)
  rest = candidates[1..]
  (required, confirmed, score) = best_with_required(
    rest.filter(other => other.item != first.item and other.offer != first.offer)
  )
  with_first = (
    required + if first.is_required { 1 } else { 0 },
    confirmed + if first.is_confirmed { 1 } else { 0 },
    score + first.score,
  )
  without_first = best_with_required(rest)
  if with_first > without_first { with_first } else { without_first }
}

test "no other pairing that answers the required items is better" (pairs: Pairs, count: Few) {
  candidates = pairs.map(each => {
    Candidate {
      ..pair(each.item, each.offer, each.is_confirmed, each.score),
      is_required: each.item <= count,
    }
  })

  chosen = assign(4, 4, candidates).filter_map(choice => choice.map(at => candidates[at]))
  expect best_with_required(candidates)
    == (
      chosen.count(each => each.is_required),
      chosen.count(each => each.is_confirmed),
      chosen.sum(each => Int(each.score)),
    )
}

fn pair(item: Size, offer: Size, is_confirmed: Bool, score: Score) -> Candidate {
  Candidate { item, offer, is_confirmed, score }
}

test "an item gives up its favorite so that another is answered too" {
  candidates = [pair(0, 0, true, 900), pair(0, 1, true, 800), pair(1, 0, true, 100)]
  expect assign(2, 2, candidates) == [some(1), some(2)]
}

test "a confirmed pair isn't traded for two doubtful ones" {
  candidates = [pair(0, 0, true, 1), pair(0, 1, false, max_score), pair(1, 0, false, max_score)]
  expect assign(2, 2, candidates) == [some(0), none]
}

test "a required item takes the offer of a sure pair" {
  candidates = [
    pair(0, 0, true, max_score),
    Candidate { ..pair(1, 0, false, 1), is_required: true },
  ]
  expect assign(2, 1, candidates) == [none, some(1)]
}

test "nothing to pair" {
  expect assign(0, each(0, 1), []).is_empty()
  expect assign(1, 0, []) == [none]
}

test "the check on the flow notices a sure pair that's passed over" {
  candidates = [
    pair(0, 0, true, 50),
    pair(0, 1, false, 30),
    pair(1, 0, true, 10),
    pair(2, 0, false, 90),
  ]
  choices: List<Size?> = each(
    [none, none, none],        // for nothing
    [some(1), none, none],     // for a guess at its item
    [none, none, some(3)],     // for a guess with its offer
    [some(1), some(2), none],  // for two pairs that are worth less
  )
  expect passes_over_sure_pair(2, candidates, choices)
  expect not passes_over_sure_pair(2, candidates, [some(0), none, none])
}
