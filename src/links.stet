// Chooses the one name that a file goes by, where links give it several.
import ./cover_list { Expected }
import ./fit { Fit }
import ./labels { Label }
import ./received { Identity, Received }
import ./rulings { Rulings }

// Links give one file several names, but it's still one file. So it goes by the name that suits the
// list best, or in a tie by its real one. Returns that name's position for each file's identity.
pub fn best_names(
  items: [Expected],
  files: [Received],
  names: [Label],
  ruled: Rulings,
) -> Map<Identity, Size> {
  claim every identity, at in result { at < files.size and files[at].identity() == identity }

  var chosen = Map<Identity, Size>()
  for at, file in files {
    if not ruled.allows_name(at, file.identity()) { continue }
    if chosen.get(file.identity()) is some(rival) {
      rank = (worth(names[at], file, items, ruled), not file.is_link)
      if rank <= (worth(names[rival], file, items, ruled), not files[rival].is_link) { continue }
    }

    chosen[file.identity()] = at
  }

  chosen
}

// Returns how many of its file's accepted items a name would confirm, how many of all items if it
// had no competition, how many listed documents it's named as, and its total score. So no number of
// guesses outweighs a listed document.
fn worth(label: Label, file: Received, items: [Expected], ruled: Rulings) -> (Int, Int, Int, Int) {
  var best_fits = List<Fit>(), confirmable = Set<Size>()
  for offer in label.offers {
    var fits = List<Fit>()
    for at, item in items {
      found = fit.best(item, offer, label) else continue
      if not ruled.allows(at, file.identity()) { continue }
      if found.is_confirmed() { confirmable.add(at) }
      fits.push(found)
    }

    if fits.max_by(each => each.rank()) is some(best) { best_fits.push(best) }
  }

  // Several documents in one file may all suit the same item, which only one of them can have.
  confirmed = min(best_fits.count(each => each.is_confirmed()), confirmable.size)
  listed = label.offers.count(offer => fit.listed_as(items, offer, label) is :itself(_))
  accepted = confirmable.count(at => ruled.by_item[at].accepted is not none)
  (accepted, confirmed, listed, best_fits.sum(each => Int(each.score())))
}
