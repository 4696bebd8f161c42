// Collects the names that answer nothing, and the unlisted documents in those that do.
part of findings

fn extras(
  outcomes: [Outcome],
  files: [Received],
  names: [Label],
  kept: [Size],
  ruled: Rulings,
) -> List<Extra> {
  proved require files.size == names.size and every outcome in outcomes {
    heeds_replacement(outcome, names)
      and (outcome.answer is not some(answer) or files.get(answer.place.file) == answer.file)
  }

  claim every file in kept {
    file < files.size and is_mentioned(files[file], names[file].replacement(), outcomes, result)
  }

  used = Set.of(outcomes.filter_map(outcome => outcome.answer?.place))
  var found = List<Extra>()
  for file in kept {
    var unlisted = List<Text>(), is_used = false
    for at, offer in names[file].offers {
      invariant not is_used or outcomes.any(outcome => outcome.answer?.place.file == file)

      if used.has(Place { file, offer: at }) {
        is_used = true
      } else if offer.is_sure() {
        unlisted.push(offer.title())
      }
    }

    if not is_used {
      found.push(left_over(files[file], names[file], :unused))
    } else if not unlisted.is_empty() and not ruled.misnamed.has(files[file].identity()) {
      found.push(Extra { path: files[file].path, reason: :also_holds(unlisted) })
    }
  }

  found
}

// The extra for a name that answers nothing. That it's replaced outranks any other reason.
fn left_over(file: Received, label: Label, take otherwise: ExtraReason) -> Extra {
  claim is_extra_for(result, file, label.replacement())

  reason = if label.later is some(:usable(latest)) {
    ExtraReason.replaced_by(latest)
  } else {
    otherwise
  }

  Extra { path: file.path, reason }
}
