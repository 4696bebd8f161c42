// Compares the list with the folder.
import ./assignment { Candidate }
import ./cover_list { Expected }
import ./fit { Fit }
import ./labels { Label, LabelReader }
import ./received { Received }
import ./vocabulary { Vocabulary }

// The position of a file, and of one document among those that its name offers.
pub data Place { file: Size, offer: Size }

pub data Answer { place: Place, file: Received, fit: Fit }

// What became of one expected document.
pub data Outcome { item: Expected, answer: Answer? }

pub type Status = confirmed | doubtful | missing

pub fn Outcome.status(self) -> Status {
  answer = @answer else return :missing
  if answer.fit.is_confirmed() { :confirmed } else { :doubtful }
}

pub data Extra { path: Text, reason: ExtraReason = :unused }

pub type ExtraReason =
  | unused
  | also_holds(List<Text>)  // a combined file, with the titles of the documents that aren't listed
  | same_file_as(Text)

pub data Findings { outcomes: List<Outcome>, extras: List<Extra> }

pub fn compare(items: [Expected], files: [Received], known: Vocabulary) -> Findings {
  reader = LabelReader(known, items.filter_map(item => item.reference))
  names = files.map(file => reader.label(file.path))
  chosen = best_names(items, files, names)
  distinct = chosen.values().map(at => files[at])
  distinct_names = chosen.values().map(at => names[at])
  outcomes = match_up(items, distinct, distinct_names)

  var unmatched = extras(outcomes, distinct, distinct_names)
  for at, file in files {
    best = chosen.get(file.identity()) else panic("every file has a best name")
    if best != at {
      unmatched.push(Extra { path: file.path, reason: :same_file_as(files[best].path) })
    }
  }

  Findings { outcomes, extras: unmatched.sorted_by(extra => extra.path[..]) }
}

// Links give one file several names, but it's still one file. So it goes by the name that suits the
// list best, or in a tie by its real one. Returns that name's position for each file's identity.
fn best_names(items: [Expected], files: [Received], names: [Label]) -> Map<(Int, Int), Size> {
  var chosen = Map<(Int, Int), Size>()
  for at, file in files {
    if chosen.get(file.identity()) is some(rival) {
      rank = (worth(names[at], items), not file.is_link)
      if rank <= (worth(names[rival], items), not files[rival].is_link) { continue }
    }

    chosen[file.identity()] = at
  }

  chosen
}

// Returns how many documents a name would confirm if it had no competition, and their total score.
fn worth(label: Label, items: [Expected]) -> (Int, Int) {
  fits = label.offers.filter_map(offer => {
    items.filter_map(item => fit.best(item, offer, label)).max_by(each => each.rank())
  })

  (fits.count(each => each.is_confirmed()), fits.sum(each => Int(each.score())))
}

fn match_up(items: [Expected], files: [Received], names: [Label]) -> List<Outcome> {
  var places = List<Place>()
  for file, label in names {
    for offer in 0..label.offers.size { places.push(Place { file, offer }) }
  }

  var candidates = List<Candidate>()
  for item, expected in items {
    for offer, place in places {
      found = fit_at(expected, place, names) else continue
      candidates.push(Candidate {
        item,
        offer,
        is_confirmed: found.is_confirmed(),
        score: found.score(),
      })
    }
  }

  choices = assignment.assign(items.size, places.size, candidates)
  List.filled_by(items.size, at => {
    answer = choices[at].map(choice => {
      place = places[candidates[choice].offer]
      Answer {
        place,
        file: files[place.file],
        fit: fit_at(items[at], place, names) else panic("a candidate has a fit"),
      }
    })

    Outcome { item: items[at], answer }
  })
}

fn fit_at(item: Expected, place: Place, names: [Label]) -> Fit? {
  label = names[place.file]
  fit.best(item, label.offers[place.offer], label)
}

fn extras(outcomes: [Outcome], files: [Received], names: [Label]) -> List<Extra> {
  used = Set.of(outcomes.filter_map(outcome => outcome.answer?.place))
  var found = List<Extra>()
  for file, label in names {
    var unlisted = List<Text>(), is_used = false
    for at, offer in label.offers {
      if used.has(Place { file, offer: at }) {
        is_used = true
      } else if offer.is_sure() {
        unlisted.push(offer.title())
      }
    }

    if not is_used {
      found.push(Extra { path: files[file].path })
    } else if not unlisted.is_empty() {
      found.push(Extra { path: files[file].path, reason: :also_holds(unlisted) })
    }
  }

  found
}
