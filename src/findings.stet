// Compares the list with the folder.
part proofs/findings

import ./assignment { Candidate }
import ./copies
import ./cover_list { Expected }
import ./decisions { Decision }
import ./fit { Fit, ListedAs }
import ./labels { Label, LabelReader }
import ./links
import ./naming
import ./received { Identity, Received, Unusable }
import ./rulings { Refusal, Ruling, Rulings }
import ./versions
import ./vocabulary { Vocabulary }

// The position of a file among those received, and of one document among those that its name
// offers.
pub data Place { file: Size, offer: Size }

pub data Answer { place: Place, file: Received, fit: Fit, is_accepted: Bool }

// What became of one expected document.
pub data Outcome { item: Expected, answer: Answer?, is_waived: Bool = false }

pub type Status = confirmed | doubtful | accepted | waived | missing

pub fn Outcome.status(self) -> Status {
  answer = @answer else return if @is_waived { :waived } else { :missing }
  if answer.fit.is_confirmed() { return :confirmed }
  if answer.is_accepted { :accepted } else { :doubtful }
}

pub data Extra { path: Text, reason: ExtraReason = :unused }

pub type ExtraReason =
  | unused
  | also_holds(List<Text>)  // a combined file, with the titles of the documents that aren't listed
  | same_file_as(Text)
  | replaced_by(Text)

pub data Findings { outcomes: List<Outcome>, extras: List<Extra>, refusals: List<Refusal> }

// Whether two names lead to one file.
spec fn is_one_file(a: Received, b: Received) -> Bool {
  a.stat.device == b.stat.device and a.stat.inode == b.stat.inode
}

spec fn is_offered(place: Place, names: [Label]) -> Bool {
  place.file < names.size and place.offer < names[place.file].offers.size
}

spec fn is_borne_out(outcome: Outcome, names: [Label]) -> Bool {
  place = outcome.answer?.place else return false
  is_offered(place, names)
    and names[place.file].offers[place.offer].readings.any(
      reading => fit.agrees(reading, outcome.item)
    )
}

spec fn is_unblemished(outcome: Outcome, names: [Label]) -> Bool {
  place = outcome.answer?.place else return false
  is_offered(place, names) and fit.has_nothing_against(names[place.file], outcome.item)
}

// Whether the likeliest number in the answering file's path isn't the item's.
spec fn has_other_number(outcome: Outcome, names: [Label]) -> Bool {
  place = outcome.answer?.place else return false
  wanted = outcome.item.reference else return false
  if not is_offered(place, names) { return false }
  readings = names[place.file].offers[place.offer].readings
  readings.first_where(reading => reading.reference is not none)?.reference?.key != wanted.key
}

// Whether the document at `place` can answer `wanted` without being passed off as another number.
spec fn hides_nothing(wanted: Expected, place: Place, items: [Expected], names: [Label]) -> Bool {
  number = wanted.reference else return true
  if not is_offered(place, names) { return false }
  label = names[place.file]
  fit.keeps_its_number(label.offers[place.offer], label, number.key, items)
}

// Whether every item that a document in the file at `file` plainly is gets its due, unless there's
// a ruling on the pair.
spec fn confirms_its_items(
  file: Int,
  outcomes: [Outcome],
  files: [Received],
  names: [Label],
  ruled: Rulings,
) -> Bool {
  opaque
  0 <= file < names.size and file < files.size and every offer, _ in names[file].offers {
    every at, outcome in outcomes {
      if fit.is_plainly(names[file].offers[offer], names[file], outcome.item)
          and rulings.is_undecided(ruled, at, files[file].identity()) {
        is_served(outcome, file, offer, outcomes)
      }
    }
  }
}

// One document can't answer two items, so it may confirm another instead, with the same number, or
// be accepted for another.
spec fn is_served(outcome: Outcome, file: Int, offer: Int, outcomes: [Outcome]) -> Bool {
  outcome.status() is :confirmed or any other in outcomes {
    other.answer?.place.file == file
      and other.answer?.place.offer == offer
      and (other.answer?.is_accepted == true
        or (other.status() is :confirmed
          and (outcome.item.reference is none
            or other.item.reference?.key == outcome.item.reference?.key)))
  }
}

spec fn is_obeyed(decision: Decision, outcomes: [Outcome], files: [Received]) -> Bool {
  match decision.action {
    :accept(_) => any outcome in outcomes {
      outcome.status() is :confirmed | :accepted
        and outcome.answer is some(answer)
        and decisions.accepts(decision, outcome.item, answer.file.identity(), files)
    }
    :reject(named) => every outcome in outcomes {
      if decisions.is_about(decision, outcome.item) and outcome.answer is some(answer) {
        not decisions.is_named(answer.file.identity(), named, files)
      }
    }
    :waive => any outcome in outcomes {
      decisions.is_about(decision, outcome.item) and outcome.status() is not :missing
    }
  }
}

// Whether a file answers an item or is an extra, and is shown there with its `replacement`, if any.
spec fn is_mentioned(
  file: Received,
  replacement: Text?,
  outcomes: [Outcome],
  unmatched: [Extra],
) -> Bool {
  outcomes.any(
    outcome => outcome.answer is some(answer)
      and answer.file == file
      and fit.names_replacement(answer.fit, replacement)
  ) or unmatched.any(extra => is_extra_for(extra, file, replacement))
}

spec fn is_extra_for(extra: Extra, file: Received, replacement: Text?) -> Bool {
  extra.path == file.path
    and (replacement is none or (extra.reason is :replaced_by(path) and replacement == path))
}

pub fn compare(
  items: [Expected],
  files: [Received],
  unusable: [Unusable],
  known: Vocabulary,
  decided: [Decision],
) -> Findings {
  spec as_read = naming.read_names(items, files, unusable, known)
  spec as_ruled = rulings.settle(decided, items, files, as_read)
  spec numbered = versions.numbered_by_mark(files, items, LabelReader(known, items))

  // Every expected document has exactly one outcome.
  claim result.outcomes.size == items.size
  claim every at, outcome in result.outcomes { outcome.item == items[at] }

  // An answer is one of the given files, and one of the documents that its name offers.
  claim every outcome in result.outcomes {
    if outcome.answer is some(answer) {
      files.get(answer.place.file) == answer.file and is_offered(answer.place, as_read)
    }
  }

  // A file answers two items only as two documents of one name, however many names links give it.
  claim every a, first in result.outcomes {
    every b, second in result.outcomes {
      if a != b
          and first.answer is some(x)
          and second.answer is some(y)
          and is_one_file(x.file, y.file) {
        x.place.file == y.place.file and x.place.offer != y.place.offer
      }
    }
  }

  // Nothing is confirmed by a file with another number, or with none.
  claim every outcome in result.outcomes {
    if outcome.status() is :confirmed and outcome.item.reference is some(number) {
      outcome.answer is some(answer) and answer.fit.found is some(found) and found.key == number.key
    }
  }

  // A confirmed item's own kind and number were read from the path of its file, and a number that
  // the path gives only besides another isn't enough.
  claim every outcome in result.outcomes {
    if outcome.status() is :confirmed {
      is_borne_out(outcome, as_read) and not has_other_number(outcome, as_read)
    }
  }

  // Nothing is confirmed by a path with a warning word that the item lacks, or by a possible copy.
  claim every outcome in result.outcomes {
    if outcome.status() is :confirmed { is_unblemished(outcome, as_read) }
  }

  // So a file and its copy never both confirm something.
  claim every first in result.outcomes {
    every second in result.outcomes {
      if first.status() is :confirmed
          and second.status() is :confirmed
          and first.answer is some(x)
          and second.answer is some(y)
          and copies.repeats(x.file.path, y.file.path) {
        is_one_file(x.file, y.file)
      }
    }
  }

  // A file that has a later version never confirms, and only answers what it's accepted for.
  claim every outcome in result.outcomes {
    if outcome.answer is some(answer) and versions.is_outdated(answer.file, files, numbered) {
      outcome.status() is :accepted
    }
  }

  // Just those files are replaced, each by its latest version.
  claim naming.marks_replaced_files(as_read, files, numbered)

  // Nothing is confirmed beside a later version that's empty, broken or partly downloaded.
  claim every outcome in result.outcomes {
    if outcome.answer is some(answer) and outcome.status() is :confirmed {
      not versions.has_unusable_later_version(answer.file, files, unusable, numbered)
    }
  }

  // No other file is doubted for that.
  claim naming.marks_unusable_later_versions(as_read, files, unusable, numbered)

  // A path that has the description of an item's rival, and lacks its own, never answers it unless
  // it's accepted.
  claim every outcome in result.outcomes {
    if outcome.answer is some(answer) and not answer.is_accepted {
      not fit.is_clearly_a_rivals(outcome.item, as_read[answer.place.file])
    }
  }

  // A document that's named as a listed one never keeps another number from being requested,
  // unless it's accepted for that number.
  claim every outcome in result.outcomes {
    if outcome.answer is some(answer) and not answer.is_accepted {
      hides_nothing(outcome.item, answer.place, items, as_read)
    }
  }

  // A file with exactly the listed kind and number is confirmed, under the name that it goes by.
  claim every file in files {
    any at, name in files {
      is_one_file(name, file) and confirms_its_items(at, result.outcomes, files, as_read, as_ruled)
    }
  }

  // Every decision is either obeyed or refused.
  claim every decision in decided {
    is_obeyed(decision, result.outcomes, files)
      or result.refusals.any(refusal => refusal.line == decision.line)
  }

  // Nothing is accepted or waived unless the clerk says so, and nothing else is ruled either.
  claim rulings.are_grounded(as_ruled, decided, items, files)
  claim every outcome in result.outcomes {
    if outcome.answer is some(answer) and answer.is_accepted {
      decided.any(each => decisions.accepts(each, outcome.item, answer.file.identity(), files))
    }
  }

  claim every outcome in result.outcomes {
    if outcome.is_waived { decided.any(each => decisions.waives(each, outcome.item)) }
  }

  // No file is dropped without a word, and one that's replaced is shown with what replaced it.
  claim every at, file in files {
    is_mentioned(file, as_read[at].replacement(), result.outcomes, result.extras)
  }

  names = naming.read_names(items, files, unusable, known)
  ruled = rulings.settle(decided, items, files, names)
  chosen = links.best_names(items, files, names, ruled)
  kept = chosen.values()
  outcomes = match_up(items, files, names, kept, ruled)
  prove every decision in decided {
    if rulings.is_recorded(decision, ruled.by_item, items, files) {
      is_obeyed(decision, outcomes, files)
    }
  } by {
    recorded_is_obeyed(decision, outcomes, items, files, ruled)
  }

  prove every file in kept { confirms_its_items(file, outcomes, files, as_read, as_ruled) }

  var unmatched = extras(outcomes, files, names, kept, ruled)
  for at, file in files {
    invariant every done in files[..at] {
      chosen.get(done.identity()) is some(best)
        and kept.has(best)
        and best < files.size
        and is_one_file(files[best], done)
        and confirms_its_items(best, outcomes, files, as_read, as_ruled)
    }

    invariant every name in 0..files.size {
      if name < at or kept.has(name) {
        is_mentioned(files[name], names[name].replacement(), outcomes, unmatched)
      }
    }

    best = chosen.get(file.identity()) else panic("every file has a best name")
    if best != at {
      unmatched.push(left_over(file, names[at], :same_file_as(files[best].path)))
    }
  }

  Findings {
    outcomes,
    extras: unmatched.sorted_by(extra => extra.path[..]),
    refusals: ruled.refusals,
  }
}

// `names` has each file's label, and `kept` the positions of the names that the files go by.
fn match_up(
  items: [Expected],
  files: [Received],
  names: [Label],
  kept: [Size],
  ruled: Rulings,
) -> List<Outcome> {
  proved require naming.are_consistent(names)
    and files.size == names.size
    and ruled.by_item.size == items.size
  proved require every j in 0..kept.size {
    every i in 0..j { kept[i] != kept[j] }
  }

  claim result.size == items.size
  claim every at, outcome in result { outcome.item == items[at] }

  // An answer is one of the documents that its file's name offers.
  claim every outcome in result {
    if outcome.answer is some(answer) {
      files.get(answer.place.file) == answer.file
        and is_offered(answer.place, names)
        and kept.has(answer.place.file)
    }
  }

  // No such document answers two items, so a name that offers one answers at most one.
  claim every a, first in result {
    every b, second in result {
      if a != b and first.answer is some(x) and second.answer is some(y) { x.place != y.place }
    }
  }

  claim every outcome in result {
    if outcome.answer is some(answer) { answer.fit.wanted == outcome.item.reference }
  }

  // A confirmed item's own kind and number were read from the path of its file.
  claim every outcome in result {
    if outcome.status() is :confirmed {
      is_borne_out(outcome, names) and is_unblemished(outcome, names)
    }
  }

  claim every outcome in result {
    if outcome.answer is some(answer) and not answer.is_accepted {
      not fit.is_clearly_a_rivals(outcome.item, names[answer.place.file])
    }
  }

  // A document that's named as a listed one never keeps another number from being requested.
  claim every outcome in result {
    if outcome.answer is some(answer) and not answer.is_accepted {
      hides_nothing(outcome.item, answer.place, items, names)
    }
  }

  claim every outcome in result { heeds_replacement(outcome, names) }
  claim every file in kept { confirms_its_items(file, result, files, names, ruled) }
  claim every at, outcome in result { follows_rulings(outcome, at, items, ruled) }
  claim uses_waivers(result, ruled)

  places = all_places(names, kept)
  candidates = all_candidates(items, places, files, names, ruled)
  choices = assignment.assign(items.size, places.size, candidates)
  accepted = accepted_items(items, places, choices.map(choice => choice.map(at => candidates[at])))
  var outcomes = List<Outcome>()
  for at, item in items {
    invariant outcomes.size == at

    // This carries what the assignment says of its pairs over to the outcomes.
    invariant every done, outcome in outcomes {
      outcome.item == items[done]
        and is_made_from(outcome, assignment.chosen_for(done, candidates, choices), places)
    }

    invariant every done, outcome in outcomes { follows_rulings(outcome, done, items, ruled) }
    invariant uses_waivers(outcomes, ruled)
    invariant every outcome in outcomes { heeds_replacement(outcome, names) }

    ruling = ruled.by_item[at]
    var answer: Answer? = none
    if choices[at] is some(choice) {
      place = places[candidates[choice].offer]
      found = fit_at(at, place, items, files, names, ruled) else panic("a candidate has a fit")
      answer = Answer { place, file: files[place.file], fit: found, is_accepted: accepted[at] }
    } else if ruling.accepted is not none {
      panic("the flow left out an accepted file")
    }

    is_waived = answer is none and has_waiver_left(ruling, item, outcomes)
    outcomes.push(Outcome { item, answer, is_waived })
  }

  // Every plain match is a confirmed candidate, so it's enough that each of those is served.
  prove every pair in candidates {
    if pair.is_confirmed
        and not pair.is_required
        and is_plain_at(items[pair.item], places[pair.offer], names) {
      is_served(outcomes[pair.item], places[pair.offer].file, places[pair.offer].offer, outcomes)
    }
  } by {
    sure_pair_serves(pair, candidates, choices, places, outcomes, items, names)
  }

  outcomes
}

// Returns whether each item's `chosen` pair is accepted. A file may confirm one document and be
// doubtful for another with the same title. An accept can't say which it means, so it settles both.
fn accepted_items(items: [Expected], places: [Place], chosen: [Candidate?]) -> List<Bool> {
  claim result.size == chosen.size
  claim every at, choice in chosen { choice?.is_required != true or result[at] }
  claim every at, is_accepted in result {
    not is_accepted
      or chosen[at]?.is_required == true
      or has_required_twin(at, items, places, chosen)
  }

  var accepted = chosen.map(choice => choice?.is_required == true)
  for choice in chosen {
    sure = choice else continue
    if not (sure.is_required and sure.is_confirmed) { continue }
    for at, other in chosen {
      pair = other else continue
      if accepted[at] or pair.is_confirmed { continue }
      if places[pair.offer].file == places[sure.offer].file
          and items[at].title == items[sure.item].title {
        accepted[at] = true
        break
      }
    }
  }

  accepted
}

// Where documents share a title, each waiver goes to the first that's left without an answer.
fn has_waiver_left(ruling: Ruling, item: Expected, earlier: [Outcome]) -> Bool {
  ruling.waivers > 0
    and ruling.waivers > earlier.count(each => each.is_waived and each.item.title == item.title)
}

spec fn has_all_offers(places: [Place], file: Int, names: [Label]) -> Bool {
  0 <= file < names.size and every offer in 0..names[file].offers.size {
    places.any(place => place.file == file and place.offer == offer)
  }
}

fn all_places(names: [Label], kept: [Size]) -> List<Place> {
  proved require every j in 0..kept.size {
    every i in 0..j { kept[i] != kept[j] }
  }

  claim every place in result { kept.has(place.file) and is_offered(place, names) }
  claim every file in kept { has_all_offers(result, file, names) }
  claim every j in 0..result.size {
    every i in 0..j { result[i] != result[j] }
  }

  var places = List<Place>()
  for at, file in kept {
    invariant every place in places { kept[..at].has(place.file) and is_offered(place, names) }
    invariant every j in 0..places.size {
      every i in 0..j { places[i] != places[j] }
    }

    for offer in 0..names[file].offers.size { places.push(Place { file, offer }) }
  }

  places
}

spec fn is_plain_at(item: Expected, place: Place, names: [Label]) -> Bool {
  is_offered(place, names)
    and fit.is_plainly(names[place.file].offers[place.offer], names[place.file], item)
}

spec fn is_open_and_plain(
  item: Int,
  place: Place,
  items: [Expected],
  files: [Received],
  names: [Label],
  ruled: Rulings,
) -> Bool {
  items.get(item) is some(expected)
    and files.get(place.file) is some(file)
    and is_plain_at(expected, place, names)
    and rulings.is_undecided(ruled, item, file.identity())
}

fn all_candidates(
  items: [Expected],
  places: [Place],
  files: [Received],
  names: [Label],
  ruled: Rulings,
) -> List<Candidate> {
  proved require naming.are_consistent(names)
  claim every pair in result {
    pair.item < items.size
      and pair.offer < places.size
      and pair.is_required == (ruled.by_item[pair.item].accepted is not none)
      and (pair.is_required or hides_nothing(items[pair.item], places[pair.offer], items, names))
  }

  // Each pair is rated as its fit is.
  claim every pair in result {
    fit_at(pair.item, places[pair.offer], items, files, names, ruled) is some(found)
      and pair.is_confirmed == found.is_confirmed()
      and pair.score == found.score()
  }

  // No plain match is left out.
  claim every item in 0..items.size {
    every offer, place in places {
      if is_open_and_plain(item, place, items, files, names, ruled) {
        result.any(pair => pair.item == item and pair.offer == offer and pair.is_confirmed)
      }
    }
  }

  listed = places.map(place => listed_at(items, place, names))
  var candidates = List<Candidate>()
  for item in 0..items.size {
    invariant every done in 0..item {
      every offer, place in places {
        if is_open_and_plain(done, place, items, files, names, ruled) {
          candidates.any(pair => pair.item == done and pair.offer == offer and pair.is_confirmed)
        }
      }
    }

    is_required = ruled.by_item[item].accepted is not none
    for offer, place in places {
      // The same holds of this item, as far as it has got.
      invariant every done in 0..offer {
        if is_open_and_plain(item, places[done], items, files, names, ruled) {
          candidates.any(pair => pair.item == item and pair.offer == done and pair.is_confirmed)
        }
      }

      found = fit_at(item, place, items, files, names, ruled) else continue
      hides_number = found.hides_number(listed[offer])
      if hides_number and not is_required { continue }
      candidates.push(Candidate {
        item,
        offer,
        is_confirmed: found.is_confirmed(),
        score: found.score(),
        is_required,
        is_last_resort: hides_number,
      })
    }
  }

  candidates
}

// Returns none if the name, a later version or a decision keeps the document at `place` from
// answering the item.
fn fit_at(
  item: Size,
  place: Place,
  items: [Expected],
  files: [Received],
  names: [Label],
  ruled: Rulings,
) -> Fit? {
  claim if is_open_and_plain(item, place, items, files, names, ruled) {
    result is some(found) and found.is_confirmed()
  }

  claim if result is some(found) and names[place.file].replacement() is not none {
    ruled.by_item[item].accepted is not none
      and fit.names_replacement(found, names[place.file].replacement())
  }

  (file, label) = (files[place.file].identity(), names[place.file])
  if not ruled.allows(item, file) { return none }
  if label.later is some(:usable(_)) and ruled.by_item[item].accepted is none { return none }
  if ruled.misnamed.has(file) { return fit.mismatch(items[item], label) }
  fit.best(items[item], label.offers[place.offer], label)
}

fn listed_at(items: [Expected], place: Place, names: [Label]) -> ListedAs {
  label = names[place.file]
  fit.listed_as(items, label.offers[place.offer], label)
}

fn extras(
  outcomes: [Outcome],
  files: [Received],
  names: [Label],
  kept: [Size],
  ruled: Rulings,
) -> List<Extra> {
  proved require files.size == names.size and every outcome in outcomes {
    heeds_replacement(outcome, names)
      and (outcome.answer is not some(answer) or files.get(answer.place.file) == answer.file)
  }

  claim every file in kept {
    file < files.size and is_mentioned(files[file], names[file].replacement(), outcomes, result)
  }

  used = Set.of(outcomes.filter_map(outcome => outcome.answer?.place))
  var found = List<Extra>()
  for file in kept {
    var unlisted = List<Text>(), is_used = false
    for at, offer in names[file].offers {
      invariant not is_used or outcomes.any(outcome => outcome.answer?.place.file == file)

      if used.has(Place { file, offer: at }) {
        is_used = true
      } else if offer.is_sure() {
        unlisted.push(offer.title())
      }
    }

    if not is_used {
      found.push(left_over(files[file], names[file], :unused))
    } else if not unlisted.is_empty() and not ruled.misnamed.has(files[file].identity()) {
      found.push(Extra { path: files[file].path, reason: :also_holds(unlisted) })
    }
  }

  found
}

// The extra for a name that answers nothing. That it's replaced outranks any other reason.
fn left_over(file: Received, label: Label, take otherwise: ExtraReason) -> Extra {
  claim is_extra_for(result, file, label.replacement())

  reason = if label.later is some(:usable(latest)) {
    ExtraReason.replaced_by(latest)
  } else {
    otherwise
  }

  Extra { path: file.path, reason }
}
