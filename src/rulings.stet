// Works out which of the clerk's decisions can be obeyed, and what they ask of the match.
import ./cover_list { Expected }
import ./decisions { Decision, NamedFile }
import ./received { Identity, Received }

// Why a decision can't be obeyed. The first that applies is given.
pub table Obstacle | explanation: Str {
  no_document      | "no such document is expected"
  no_file          | "no usable file has that path"
  size_changed     | "the file's size has changed"
}

pub data Refusal { line: Int, obstacle: Obstacle }

// What's been decided about one expected document.
pub data Ruling {
  rejected: Set<Identity> = Set(),
  waivers: Size = 0,  // how many of the documents with its title may go unanswered
}

pub data Rulings { by_item: List<Ruling>, refusals: List<Refusal> = [] }

// Whether the decisions leave a file free to answer the item at that position.
pub fn Rulings.allows(self, item: Size, file: Identity) -> Bool {
  not @by_item[item].rejected.has(file)
}

pub fn settle(decided: [Decision], items: [Expected], files: [Received]) -> Rulings {
  (titles, paths) = (decisions.printed_titles(items), decisions.printed_paths(files))
  var rulings = Rulings { by_item: items.map(_ => Ruling {}) }
  for decision in decided {
    {
      titled = positions_of(decision.title, titles)
      if titled.is_empty() { fail Obstacle.no_document }
      if decision.action is :reject(file) {
        rulings.reject(covered_by(titled, items), find_files(file, files, paths), files)
      } else if decision.action is :waive {
        for item in titled { rulings.by_item[item].waivers += 1 }
      }
    } catch obstacle {
      rulings.refusals.push(Refusal { line: decision.line, obstacle })
    }
  }

  rulings
}

fn positions_of(text: Str, all: [Text]) -> List<Size> {
  var found = List<Size>()
  for at, each in all {
    if each == text { found.push(at) }
  }

  found
}

// There may be several, since names that differ only in what can't be printed look alike.
fn find_files(named: NamedFile, files: [Received], paths: [Text]) -> List<Size> {
  with_path = positions_of(named.path, paths)
  if with_path.is_empty() { fail Obstacle.no_file }
  found = with_path.filter(at => named.size is none or named.size == files[at].stat.size)
  if found.is_empty() { fail Obstacle.size_changed }
  found
}

// Returns the items that a rejection for the `titled` ones covers.
fn covered_by(titled: [Size], items: [Expected]) -> List<Size> {
  var covered = List<Size>()
  for at, item in items {
    if titled.has(at) or item.is_counted_with(items[titled[0]]) { covered.push(at) }
  }

  covered
}

fn Rulings.reject(edit self, covered: [Size], named: [Size], files: [Received]) {
  for item in covered {
    for at in named { @by_item[item].rejected.add(files[at].identity()) }
  }
}
