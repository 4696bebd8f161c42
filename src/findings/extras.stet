// Collects the names that answer nothing, and the unlisted documents in those that do.
part of findings

pub data Extra { path: Text, reason: ExtraReason = :unused }

pub type ExtraReason =
  | unused
  | also_holds(List<Text>)  // a combined file, with the titles of the documents that aren't listed
  | same_file_as(Text)
  | replaced_by(Text)

// `chosen` has the position of the name that each file goes by. The result is sorted by path.
fn all_extras(
  outcomes: [Outcome],
  files: [Received],
  names: [Label],
  chosen: Map<Identity, Size>,
  ruled: Rulings,
) -> List<Extra> {
  proved require files.size == names.size and every outcome in outcomes {
    heeds_replacement(outcome, names)
      and (outcome.answer is not some(answer) or files.get(answer.place.file) == answer.file)
  }

  claim every file in files { chosen.has(file.identity()) }
  claim every at, file in files {
    is_mentioned(file, names[at].replacement(), outcomes, result)
  }

  kept = chosen.values()
  var found = kept_extras(outcomes, files, names, kept, ruled)
  for at, file in files {
    invariant every done in files[..at] { chosen.has(done.identity()) }
    invariant every name in 0..files.size {
      if name < at or kept.has(name) {
        is_mentioned(files[name], names[name].replacement(), outcomes, found)
      }
    }

    best = chosen.get(file.identity()) else panic("every file has a best name")
    if best != at {
      found.push(left_over(file, names[at], :same_file_as(files[best].path)))
    }
  }

  found.sorted_by(extra => extra.path[..])
}

// Returns the extras among the names that the files go by.
fn kept_extras(
  outcomes: [Outcome],
  files: [Received],
  names: [Label],
  kept: [Size],
  ruled: Rulings,
) -> List<Extra> {
  proved require files.size == names.size and every outcome in outcomes {
    heeds_replacement(outcome, names)
      and (outcome.answer is not some(answer) or files.get(answer.place.file) == answer.file)
  }

  claim every file in kept {
    file < files.size and is_mentioned(files[file], names[file].replacement(), outcomes, result)
  }

  used = Set.of(outcomes.filter_map(outcome => outcome.answer?.place))
  var found = List<Extra>()
  for file in kept {
    var unlisted = List<Text>(), is_used = false
    for at, offer in names[file].offers {
      invariant not is_used or outcomes.any(outcome => outcome.answer?.place.file == file)

      if used.has(Place { file, offer: at }) {
        is_used = true
      } else if offer.is_sure() {
        unlisted.push(offer.title())
      }
    }

    if not is_used {
      found.push(left_over(files[file], names[file], :unused))
    } else if not unlisted.is_empty() and not ruled.misnamed.has(files[file].identity()) {
      found.push(Extra { path: files[file].path, reason: :also_holds(unlisted) })
    }
  }

  found
}

// The extra for a name that answers nothing. That it's replaced outranks any other reason.
fn left_over(file: Received, label: Label, take otherwise: ExtraReason) -> Extra {
  claim is_extra_for(result, file, label.replacement())

  reason = if label.later is some(:usable(latest)) {
    ExtraReason.replaced_by(latest)
  } else {
    otherwise
  }

  Extra { path: file.path, reason }
}
