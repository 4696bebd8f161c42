// Gives each file its label: what its own path says, and whether the other names in the folder make
// it a copy or an older version.
import ./copies
import ./cover_list { Expected }
import ./labels { Label, LabelReader }
import ./received { Received, Unusable }
import ./versions
import ./vocabulary { Vocabulary }

pub fn read_names(
  items: [Expected],
  files: [Received],
  unusable: [Unusable],
  known: Vocabulary,
) -> List<Label> {
  spec by_mark = versions.numbered_by_mark(files, items, LabelReader(known, items))

  // Each label is read from its own file's path.
  claim result.size == files.size
  claim every at, file in files {
    identical(result[at], Label {
      ..LabelReader(known, items).label(file.path),
      original: copies.originals(files).get(file.identity()),
      later: versions.later_versions(files, unusable, by_mark)[at],
    })
  }

  claim are_consistent(result)
  claim marks_replaced_files(result, files, by_mark)
    and marks_unusable_later_versions(result, files, unusable, by_mark)

  reader = LabelReader(known, items)
  originals = copies.originals(files)
  numbered = versions.numbered_by_mark(files, items, reader)
  later = versions.later_versions(files, unusable, numbered)
  List.filled_by(files.size, at => Label {
    ..reader.label(files[at].path),
    original: originals.get(files[at].identity()),
    later: later[at],
  })
}

// Whether each label is sure of at most one number for each document, and of nothing that it only
// mentions.
pub spec fn are_consistent(names: [Label]) -> Bool {
  every label in names {
    every offer in label.offers {
      labels.has_no_rival_numbers(offer.readings) and labels.doubts_mentions(offer)
    }
  }
}

// Whether just the files that have a later, usable version are marked so, each with the latest.
pub spec fn marks_replaced_files(names: [Label], files: [Received], numbered: Set<Text>) -> Bool {
  names.size == files.size and every at, file in files {
    match names[at].replacement() {
      some(path) => versions.replaces(path, file, files, numbered)
      none => not versions.is_outdated(file, files, numbered)
    }
  }
}

// Whether just the latest usable versions that have a later, unusable one are marked so.
pub spec fn marks_unusable_later_versions(
  names: [Label],
  files: [Received],
  unusable: [Unusable],
  numbered: Set<Text>,
) -> Bool {
  names.size == files.size and every at, file in files {
    (names[at].later is some(:unusable(_)))
      == (not versions.is_outdated(file, files, numbered)
        and versions.has_unusable_later_version(file, files, unusable, numbered))
  }
}
