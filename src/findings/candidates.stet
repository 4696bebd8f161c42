// Lists every pair of an item and a document in a file that could answer it, for the assignment to
// choose from.
part of findings

fn all_places(names: [Label], kept: [Size]) -> List<Place> {
  proved require every j in 0..kept.size {
    every i in 0..j { kept[i] != kept[j] }
  }

  claim every place in result { kept.has(place.file) and is_offered(place, names) }
  claim every file in kept { has_all_offers(result, file, names) }
  claim every j in 0..result.size {
    every i in 0..j { result[i] != result[j] }
  }

  var places = List<Place>()
  for at, file in kept {
    invariant every place in places { kept[..at].has(place.file) and is_offered(place, names) }
    invariant every j in 0..places.size {
      every i in 0..j { places[i] != places[j] }
    }

    for offer in 0..names[file].offers.size { places.push(Place { file, offer }) }
  }

  places
}

fn all_candidates(
  items: [Expected],
  places: [Place],
  files: [Received],
  names: [Label],
  ruled: Rulings,
) -> List<Candidate> {
  proved require naming.are_consistent(names)
  claim every pair in result {
    pair.item < items.size
      and pair.offer < places.size
      and pair.is_required == (ruled.by_item[pair.item].accepted is not none)
      and (pair.is_required or hides_nothing(items[pair.item], places[pair.offer], items, names))
  }

  // Each pair is rated as its fit is.
  claim every pair in result { is_rated_by_fit(pair, items, places, files, names, ruled) }

  // No plain match is left out.
  claim every item in 0..items.size {
    every offer, place in places {
      if is_open_and_plain(item, place, items, files, names, ruled) {
        result.any(pair => pair.item == item and pair.offer == offer and pair.is_confirmed)
      }
    }
  }

  listed = places.map(place => listed_at(items, place, names))
  var candidates = List<Candidate>()
  for item in 0..items.size {
    invariant every pair in candidates { is_rated_by_fit(pair, items, places, files, names, ruled) }

    // No plain match of an earlier item is left out.
    invariant every done in 0..item {
      every offer, place in places {
        if is_open_and_plain(done, place, items, files, names, ruled) {
          candidates.any(pair => pair.item == done and pair.offer == offer and pair.is_confirmed)
        }
      }
    }

    is_required = ruled.by_item[item].accepted is not none
    for offer, place in places {
      // No plain match of this item is left out either, as far as it has got.
      invariant every done in 0..offer {
        if is_open_and_plain(item, places[done], items, files, names, ruled) {
          candidates.any(pair => pair.item == item and pair.offer == done and pair.is_confirmed)
        }
      }

      found = fit_at(item, place, items, files, names, ruled) else continue
      hides_number = found.hides_number(listed[offer])
      if hides_number and not is_required { continue }
      candidates.push(Candidate {
        item,
        offer,
        is_confirmed: found.is_confirmed(),
        score: found.score(),
        is_required,
        is_last_resort: hides_number,
      })
    }
  }

  candidates
}

// Returns none if the name, a later version or a decision keeps the document at `place` from
// answering the item.
fn fit_at(
  item: Size,
  place: Place,
  items: [Expected],
  files: [Received],
  names: [Label],
  ruled: Rulings,
) -> Fit? {
  claim if is_open_and_plain(item, place, items, files, names, ruled) {
    result is some(found) and found.is_confirmed()
  }

  claim if result is some(found) and names[place.file].replacement() is not none {
    ruled.by_item[item].accepted is not none
      and fit.names_replacement(found, names[place.file].replacement())
  }

  (file, label) = (files[place.file].identity(), names[place.file])
  if not ruled.allows(item, file) { return none }
  if label.later is some(:usable(_)) and ruled.by_item[item].accepted is none { return none }
  if ruled.misnamed.has(file) { return fit.mismatch(items[item], label) }
  fit.best(items[item], label.offers[place.offer], label)
}

fn listed_at(items: [Expected], place: Place, names: [Label]) -> ListedAs {
  label = names[place.file]
  fit.listed_as(items, label.offers[place.offer], label)
}

// The rest is only for the claims above.

spec fn has_all_offers(places: [Place], file: Int, names: [Label]) -> Bool {
  0 <= file < names.size and every offer in 0..names[file].offers.size {
    places.any(place => place.file == file and place.offer == offer)
  }
}

spec fn is_plain_at(item: Expected, place: Place, names: [Label]) -> Bool {
  is_offered(place, names)
    and fit.is_plainly(names[place.file].offers[place.offer], names[place.file], item)
}

spec fn is_open_and_plain(
  item: Int,
  place: Place,
  items: [Expected],
  files: [Received],
  names: [Label],
  ruled: Rulings,
) -> Bool {
  items.get(item) is some(expected)
    and files.get(place.file) is some(file)
    and is_plain_at(expected, place, names)
    and rulings.is_undecided(ruled, item, file.identity())
}

spec fn is_rated_by_fit(
  pair: Candidate,
  items: [Expected],
  places: [Place],
  files: [Received],
  names: [Label],
  ruled: Rulings,
) -> Bool {
  places.get(pair.offer) is some(place)
    and pair.item < items.size
    and fit_at(pair.item, place, items, files, names, ruled) is some(found)
    and pair.is_confirmed == found.is_confirmed()
    and pair.score == found.score()
}
