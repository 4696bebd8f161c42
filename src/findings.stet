// Compares the list with the folder.
import ./assignment { Candidate }
import ./cover_list { Expected }
import ./fit { Fit }
import ./labels { Label, LabelReader }
import ./received { Received }
import ./vocabulary { Vocabulary }

// The position of a file, and of one document among those that its name offers.
pub data Place { file: Size, offer: Size }

pub data Answer { place: Place, file: Received, fit: Fit }

// What became of one expected document.
pub data Outcome { item: Expected, answer: Answer? }

pub type Status = confirmed | doubtful | missing

pub fn Outcome.status(self) -> Status {
  answer = @answer else return :missing
  if answer.fit.is_confirmed() { :confirmed } else { :doubtful }
}

// A file that answers nothing, or a combined one with documents that the list doesn't have.
pub data Extra { path: Text, unlisted: List<Text> = [] }

pub data Findings { outcomes: List<Outcome>, extras: List<Extra> }

pub fn compare(items: [Expected], files: [Received], known: Vocabulary) -> Findings {
  reader = LabelReader(known, items.filter_map(item => item.reference))
  names = files.map(file => reader.label(file.path))
  outcomes = match_up(items, files, names)
  Findings { outcomes, extras: extras(outcomes, files, names) }
}

fn match_up(items: [Expected], files: [Received], names: [Label]) -> List<Outcome> {
  var places = List<Place>()
  for file, label in names {
    for offer in 0..label.offers.size { places.push(Place { file, offer }) }
  }

  var candidates = List<Candidate>()
  for item, expected in items {
    for offer, place in places {
      found = fit_at(expected, place, names) else continue
      candidates.push(Candidate {
        item,
        offer,
        is_confirmed: found.is_confirmed(),
        score: found.score(),
      })
    }
  }

  choices = assignment.assign(items.size, places.size, candidates)
  List.filled_by(items.size, at => {
    answer = choices[at].map(choice => {
      place = places[candidates[choice].offer]
      Answer {
        place,
        file: files[place.file],
        fit: fit_at(items[at], place, names) else panic("a candidate has a fit"),
      }
    })

    Outcome { item: items[at], answer }
  })
}

fn fit_at(item: Expected, place: Place, names: [Label]) -> Fit? {
  label = names[place.file]
  fit.best(item, label.offers[place.offer], label)
}

fn extras(outcomes: [Outcome], files: [Received], names: [Label]) -> List<Extra> {
  used = Set.of(outcomes.filter_map(outcome => outcome.answer?.place))
  var found = List<Extra>()
  for file, label in names {
    var unlisted = List<Text>(), is_used = false
    for at, offer in label.offers {
      if used.has(Place { file, offer: at }) {
        is_used = true
      } else if offer.is_sure() {
        unlisted.push(offer.title())
      }
    }

    if not is_used {
      found.push(Extra { path: files[file].path })
    } else if not unlisted.is_empty() {
      found.push(Extra { path: files[file].path, unlisted })
    }
  }

  found
}
