// Works out which of the clerk's decisions can be obeyed, and what they ask of the match.
import ./allotment { Allotment }
import ./cover_list { Expected }
import ./decisions { Decision, NamedFile }
import ./fit
import ./labels { Label }
import ./received { Identity, Received }

// Why a decision can't be obeyed. The first that applies is given.
pub table Obstacle | explanation: Str {
  no_document      | "no such document is expected"
  no_file          | "no usable file has that path"
  size_changed     | "the file's size has changed"
  conflict         | "it conflicts with an earlier line"
}

pub data Refusal { line: Int, obstacle: Obstacle }

// What's been decided about one expected document.
pub data Ruling {
  accepted: Identity? = none,
  rejected: Set<Identity> = Set(),
  waivers: Size = 0,  // how many of the documents with its title may go unanswered
}

pub data Rulings {
  by_item: List<Ruling>,
  // For each accepted file, the positions of the names that fit all of its accepted documents.
  fitting: Map<Identity, Map<Size, Allotment>> = Map(),
  // The files that are accepted though no name fits, each with the position of the name given.
  misnamed: Map<Identity, Size> = Map(),
  refusals: List<Refusal> = [],
}

// Whether the decisions leave a file free to answer the item at that position.
pub fn Rulings.allows(self, item: Size, file: Identity) -> Bool {
  ruling = @by_item[item]
  if ruling.rejected.has(file) { return false }
  if ruling.accepted is some(accepted) { accepted == file } else { not @misnamed.has(file) }
}

// Whether a file can do all that it's accepted for under the name at that position.
pub fn Rulings.allows_name(self, name: Size, file: Identity) -> Bool {
  if @misnamed.get(file) is some(given) { return name == given }
  @fitting.get(file) is not some(fitting) or fitting.has(name)
}

// `names` has each file's label.
pub fn settle(
  decided: [Decision],
  items: [Expected],
  files: [Received],
  names: [Label],
) -> Rulings {
  (titles, paths) = (decisions.printed_titles(items), decisions.printed_paths(files))
  var rulings = Rulings { by_item: items.map(_ => Ruling {}) }
  for decision in decided {
    {
      titled = positions_of(decision.title, titles)
      if titled.is_empty() { fail Obstacle.no_document }
      match decision.action {
        :accept(file) => rulings.accept(titled, find_files(file, files, paths), items, files, names)
        :reject(file) =>
          rulings.reject(covered_by(titled, items), find_files(file, files, paths), files)
        :waive => for item in titled { rulings.by_item[item].waivers += 1 }
      }
    } catch obstacle {
      rulings.refusals.push(Refusal { line: decision.line, obstacle })
    }
  }

  rulings
}

fn positions_of(text: Str, all: [Text]) -> List<Size> {
  var found = List<Size>()
  for at, each in all {
    if each == text { found.push(at) }
  }

  found
}

// There may be several, since names that differ only in what can't be printed look alike.
fn find_files(named: NamedFile, files: [Received], paths: [Text]) -> List<Size> {
  with_path = positions_of(named.path, paths)
  if with_path.is_empty() { fail Obstacle.no_file }
  found = with_path.filter(at => named.size is none or named.size == files[at].stat.size)
  if found.is_empty() { fail Obstacle.size_changed }
  found
}

// Returns the items that a rejection for the `titled` ones covers.
fn covered_by(titled: [Size], items: [Expected]) -> List<Size> {
  var covered = List<Size>()
  for at, item in items {
    if titled.has(at) or item.is_counted_with(items[titled[0]]) { covered.push(at) }
  }

  covered
}

fn Rulings.reject(edit self, covered: [Size], named: [Size], files: [Received]) {
  if @has_accepted(covered, named, files) { fail Obstacle.conflict }
  for item in covered {
    for at in named { @by_item[item].rejected.add(files[at].identity()) }
  }
}

// Whether one of the `named` files is accepted for one of the items at these `positions`.
fn Rulings.has_accepted(self, positions: [Size], named: [Size], files: [Received]) -> Bool {
  positions.any(item => named.any(at => @by_item[item].accepted == files[at].identity()))
}

// Gives one of the `named` files to the first of the `titled` items that has none yet.
fn Rulings.accept(
  edit self,
  titled: [Size],
  named: [Size],
  items: [Expected],
  files: [Received],
  names: [Label],
) {
  if titled.first_where(item => @by_item[item].accepted is none) is some(item) {
    open = named.filter(at => @allows(item, files[at].identity()))
    for at in open {
      if @make_room(items[item], files[at].identity(), files, names) {
        @by_item[item].accepted = files[at].identity()
        return
      }
    }

    // No name fits, so it takes a whole file.
    if open.first_where(at => not @fitting.has(files[at].identity())) is some(at) {
      @misnamed[files[at].identity()] = at
      @by_item[item].accepted = files[at].identity()
      return
    }
  }

  // A line may just repeat an earlier one.
  if not @has_accepted(titled, named, files) { fail Obstacle.conflict }
}

// Keeps those of a file's names that fit the item as well as the ones that it's already accepted
// for. Returns false, and changes nothing, if there are none.
fn Rulings.make_room(
  edit self,
  item: Expected,
  file: Identity,
  files: [Received],
  names: [Label],
) -> Bool {
  is_first = not @fitting.has(file)
  edit fitting = @fitting.get_or_insert_by(file, () => all_names(file, files, names))
  var roomy = Set<Size>()
  for name, edit allotment in fitting {
    if allotment.add(offers_for(item, names[name])) { roomy.add(name) }
  }

  if not roomy.is_empty() {
    fitting.retain((name, _) => roomy.has(name))
  } else if is_first {
    _ = @fitting.swap_remove(file)
  }

  not roomy.is_empty()
}

fn all_names(file: Identity, files: [Received], names: [Label]) -> Map<Size, Allotment> {
  var found = Map<Size, Allotment>()
  for at, each in files {
    if each.identity() == file { found[at] = Allotment(names[at].offers.size) }
  }

  found
}

// Returns the positions of the documents in a name that could be the item.
fn offers_for(item: Expected, label: Label) -> List<Size> {
  var found = List<Size>()
  for at, offer in label.offers {
    if fit.best(item, offer, label) is not none { found.push(at) }
  }

  found
}
