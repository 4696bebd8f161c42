// Works out which of the clerk's decisions can be obeyed, and what they ask of the match.
import ./allotment { Allotment }
import ./cover_list { Expected }
import ./decisions { Decision, NamedFile }
import ./fit
import ./labels { Label }
import ./received { Identity, Received }

// Why a decision can't be obeyed. The first that applies is given.
pub table Obstacle | explanation: Str {
  no_document      | "no such document is expected"
  no_file          | "no usable file has that path"
  size_changed     | "the file's size has changed"
  conflict         | "it conflicts with an earlier line"
}

pub data Refusal { line: Int, obstacle: Obstacle }

// What's been decided about one expected document.
pub data Ruling {
  accepted: Identity? = none,
  rejected: Set<Identity> = Set(),
  // The files that are rejected for one of its count. Unlike those above, they can be accepted.
  covered: Set<Identity> = Set(),
  waivers: Size = 0,  // how many of the documents with its title may go unanswered
}

pub data Rulings {
  by_item: List<Ruling>,
  // For each accepted file, the positions of the names that fit all of its accepted documents.
  fitting: Map<Identity, Map<Size, Allotment>> = Map(),
  // The files that are accepted though no name fits, each with the position of the name given.
  misnamed: Map<Identity, Size> = Map(),
  refusals: List<Refusal> = [],
}

// Whether the decisions leave a file free to answer the item at that position.
pub fn Rulings.allows(self, item: Size, file: Identity) -> Bool {
  ruling = @by_item[item]
  if ruling.rejected.has(file) { return false }
  if ruling.accepted is some(accepted) { return accepted == file }
  not ruling.covered.has(file) and not @misnamed.has(file)
}

// Whether a pair is left to the names alone.
pub spec fn is_undecided(ruled: Rulings, item: Int, file: Identity) -> Bool {
  ruled.by_item.get(item) is some(ruling)
    and ruling.accepted is none
    and not ruling.rejected.has(file)
    and not ruling.covered.has(file)
    and not ruled.misnamed.has(file)
}

// Whether a file can do all that it's accepted for under the name at that position.
pub fn Rulings.allows_name(self, name: Size, file: Identity) -> Bool {
  if @misnamed.get(file) is some(given) { return name == given }
  @fitting.get(file) is not some(fitting) or fitting.has(name)
}

// Whether the rulings ask for all that the decision does.
pub spec fn is_recorded(
  decision: Decision,
  by_item: [Ruling],
  items: [Expected],
  files: [Received],
) -> Bool {
  by_item.size == items.size and match decision.action {
    :accept(_) => any at, item in items {
      by_item[at].accepted is some(file) and decisions.accepts(decision, item, file, files)
    }
    :reject(named) => every at, item in items {
      every file in files {
        if decisions.is_about(decision, item)
            and decisions.is_named(file.identity(), named, files) {
          by_item[at].rejected.has(file.identity())
        }
      }
    }
    :waive => any at, item in items {
      decisions.is_about(decision, item) and by_item[at].waivers > 0
    }
  }
}

// Whether the rulings ask for nothing but what some decision does.
pub spec fn are_grounded(
  ruled: Rulings,
  decided: [Decision],
  items: [Expected],
  files: [Received],
) -> Bool {
  ruled.by_item.size == items.size
    and (every at, ruling in ruled.by_item {
      (ruling.accepted is not some(file)
          or decided.any(each => decisions.accepts(each, items[at], file, files)))
        and (ruling.waivers == 0 or decided.any(each => decisions.waives(each, items[at])))
        and (every file in ruling.rejected {
          decided.any(each => decisions.mentions(each, file, files))
        })
        and every file in ruling.covered {
          decided.any(each => decisions.mentions(each, file, files))
        }
    })
    and every file, _ in ruled.misnamed {
      decided.any(each => decisions.mentions(each, file, files))
    }
}

// Whether nothing that was ruled has been taken back.
spec fn extends(later: [Ruling], earlier: [Ruling]) -> Bool {
  later.size == earlier.size and every at, ruling in earlier {
    (ruling.accepted is none or later[at].accepted == ruling.accepted)
      and later[at].waivers >= ruling.waivers
      and every file in ruling.rejected { later[at].rejected.has(file) }
  }
}

// `names` has each file's label.
pub fn settle(
  decided: [Decision],
  items: [Expected],
  files: [Received],
  names: [Label],
) -> Rulings {
  claim every decision in decided {
    is_recorded(decision, result.by_item, items, files)
      or result.refusals.any(refusal => refusal.line == decision.line)
  }

  claim are_grounded(result, decided, items, files)

  (titles, paths) = (decisions.printed_titles(items), decisions.printed_paths(files))
  var rulings = Rulings { by_item: items.map(_ => Ruling {}) }
  for at, decision in decided {
    invariant are_grounded(rulings, decided, items, files)
    invariant every done in decided[..at] {
      is_recorded(done, rulings.by_item, items, files)
        or rulings.refusals.any(refusal => refusal.line == done.line)
    }

    {
      titled = positions_of(decision.title, titles)
      if titled.is_empty() { fail Obstacle.no_document }
      match decision.action {
        :accept(file) => rulings.accept(titled, find_files(file, files, paths), items, files, names)
        :reject(file) =>
          rulings.reject(titled, covered_by(titled, items), find_files(file, files, paths), files)
        :waive => rulings.waive(titled)
      }
    } catch obstacle {
      rulings.refusals.push(Refusal { line: decision.line, obstacle })
    }
  }

  rulings
}

fn positions_of(text: Str, all: [Text]) -> List<Size> {
  claim every at in result { all.get(at) == text }
  claim every at, each in all { each != text or result.has(at) }

  var found = List<Size>()
  for at, each in all {
    if each == text { found.push(at) }
  }

  found
}

// There may be several, since names that differ only in what can't be printed look alike.
fn find_files(named: NamedFile, files: [Received], paths: [Text]) -> List<Size> {
  proved require paths == decisions.printed_paths(files)
  claim if succeeds {
    every at in result {
      at < files.size and decisions.is_named(files[at].identity(), named, files)
    }
  }

  claim if succeeds {
    every file in files {
      if decisions.is_named(file.identity(), named, files) {
        result.any(at => files[at].identity() == file.identity())
      }
    }
  }

  with_path = positions_of(named.path, paths)
  if with_path.is_empty() { fail Obstacle.no_file }
  found = with_path.filter(at => named.size is none or named.size == files[at].stat.size)
  if found.is_empty() { fail Obstacle.size_changed }
  found
}

// Returns the items that are counted with the `titled` ones.
fn covered_by(titled: [Size], items: [Expected]) -> List<Size> {
  var covered = List<Size>()
  for at, item in items {
    if item.is_counted_with(items[titled[0]]) { covered.push(at) }
  }

  covered
}

fn Rulings.reject(edit self, titled: [Size], covered: [Size], named: [Size], files: [Received]) {
  claim identical(self, Rulings { ..old self, by_item: @by_item })
  claim extends(@by_item, old @by_item)
  claim every item, ruling in @by_item {
    before = (old @by_item)[item]
    ruling.accepted == before.accepted
      and ruling.waivers == before.waivers
      and (every file in ruling.rejected {
        before.rejected.has(file) or named.any(at => files.get(at)?.identity() == file)
      })
      and every file in ruling.covered {
        before.covered.has(file) or named.any(at => files.get(at)?.identity() == file)
      }
  }

  claim if succeeds {
    every item in titled {
      every at in named { @by_item[item].rejected.has(files[at].identity()) }
    }
  }

  if @has_accepted(titled, named, files) { fail Obstacle.conflict }
  for item in titled {
    for at in named { @by_item[item].rejected.add(files[at].identity()) }
  }

  for item in covered {
    for at in named { @by_item[item].covered.add(files[at].identity()) }
  }
}

fn Rulings.waive(edit self, titled: [Size]) {
  claim identical(self, Rulings { ..old self, by_item: @by_item })
  claim @by_item.size == (old @by_item).size
  claim every item, ruling in @by_item {
    before = (old @by_item)[item]
    identical(ruling, Ruling { ..before, waivers: ruling.waivers })
      and if titled.has(item) {
        ruling.waivers > before.waivers
      } else {
        ruling.waivers == before.waivers
      }
  }

  for item in titled { @by_item[item].waivers += 1 }
}

// Whether one of the `named` files is accepted for one of the items at these `positions`.
fn Rulings.has_accepted(self, positions: [Size], named: [Size], files: [Received]) -> Bool {
  positions.any(item => named.any(at => @by_item[item].accepted == files[at].identity()))
}

fn Rulings.can_accept(self, item: Size, file: Identity) -> Bool {
  not @by_item[item].rejected.has(file) and not @misnamed.has(file)
}

// Gives one of the `named` files to the first of the `titled` items that has none yet.
fn Rulings.accept(
  edit self,
  titled: [Size],
  named: [Size],
  items: [Expected],
  files: [Received],
  names: [Label],
) {
  claim @refusals == old @refusals and @by_item.size == (old @by_item).size
  claim every item, ruling in @by_item {
    before = (old @by_item)[item]
    identical(ruling, Ruling { ..before, accepted: ruling.accepted })
      and (ruling.accepted == before.accepted
        or (before.accepted is none
          and titled.has(item)
          and named.any(at => files.get(at)?.identity() == ruling.accepted)))
  }

  claim every file, _ in @misnamed {
    (old @misnamed).has(file) or named.any(at => files.get(at)?.identity() == file)
  }

  claim if succeeds {
    any item in titled {
      any at in named {
        at < files.size and @by_item.get(item)?.accepted == files[at].identity()
      }
    }
  }

  if titled.first_where(item => @by_item[item].accepted is none) is some(item) {
    open = named.filter(at => @can_accept(item, files[at].identity()))
    for at in open {
      if @make_room(items[item], files[at].identity(), files, names) {
        @by_item[item].accepted = files[at].identity()
        return
      }
    }

    // No name fits, so it takes a whole file.
    if open.first_where(at => not @fitting.has(files[at].identity())) is some(at) {
      @misnamed[files[at].identity()] = at
      @by_item[item].accepted = files[at].identity()
      return
    }
  }

  // A line may just repeat an earlier one.
  if not @has_accepted(titled, named, files) { fail Obstacle.conflict }
}

// Keeps those of a file's names that fit the item as well as the ones that it's already accepted
// for. Returns false, and changes nothing, if there are none.
fn Rulings.make_room(
  edit self,
  item: Expected,
  file: Identity,
  files: [Received],
  names: [Label],
) -> Bool {
  is_first = not @fitting.has(file)
  edit fitting = @fitting.get_or_insert_by(file, () => all_names(file, files, names))
  var roomy = Set<Size>()
  for name, edit allotment in fitting {
    if allotment.add(offers_for(item, names[name])) { roomy.add(name) }
  }

  if not roomy.is_empty() {
    fitting.retain((name, _) => roomy.has(name))
  } else if is_first {
    _ = @fitting.swap_remove(file)
  }

  not roomy.is_empty()
}

fn all_names(file: Identity, files: [Received], names: [Label]) -> Map<Size, Allotment> {
  var found = Map<Size, Allotment>()
  for at, each in files {
    if each.identity() == file { found[at] = Allotment(names[at].offers.size) }
  }

  found
}

// Returns the positions of the documents in a name that could be the item.
fn offers_for(item: Expected, label: Label) -> List<Size> {
  var found = List<Size>()
  for at, offer in label.offers {
    if fit.best(item, offer, label) is not none { found.push(at) }
  }

  found
}
