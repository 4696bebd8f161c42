// Looks through the shipper's folder. It opens each file, but reads none.
import file_details
import io
import ./received { Flaw, Received, Unusable }

// Both lists are sorted by path.
pub data Contents { files: List<Received>, unusable: List<Unusable> }

// `ignored` are the check's own inputs, since the list is often saved in the folder.
pub fn scan(top: Path, ignored: [io.Stat]) -> Contents {
  var files = List<Received>(), unusable = List<Unusable>()
  entries = io.walk(
    top,
    enter: path => not received.is_hidden_or_temporary(path),
    on_failure: (path, e) => unusable.push(Unusable { path, flaw: :unreadable(e.reason) }),
  )

  for entry in entries {
    if received.is_hidden_or_temporary(entry.name) {
      unusable.push(Unusable { path: entry.name, flaw: :hidden_or_temporary })
    } else if entry.stat.kind is not :folder {
      file = examine(entry) catch flaw {
        unusable.push(Unusable { path: entry.name, flaw })
        continue
      }

      if not ignored.any(input => input.is_same_file(file.stat)) { files.push(file) }
    }
  }

  Contents { files, unusable: unusable.sorted_by(each => each.path[..]) }
}

fn examine(entry: io.WalkEntry) -> Received fails Flaw {
  is_link = entry.stat.kind is :link
  target = if is_link { follow(entry.path) } else { some(entry.stat) }
  file = received.receive(entry.name, target, is_link)
  _ = file_details.open_regular_file(entry.path) catch e { fail Flaw.unreadable(e.reason) }
  file
}

// The runtime refuses a link that leaves the folder, so a shipper can't point at the desk's files.
fn follow(link: Path) -> io.Stat? fails Flaw {
  io.stat(link) catch e {
    fail match e.reason {
      :denied => Flaw.link_out
      :invalid => Flaw.link_loop
      else => Flaw.unreadable(e.reason)
    }
  }
}
