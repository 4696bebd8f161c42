// Looks through the shipper's folder. It opens each file, but reads none.
import file_details
import io
import system
import ./received { Flaw, Identity, Received, Unusable }

// Both lists are sorted by path.
pub data Contents { files: List<Received>, unusable: List<Unusable> }

// `ignored` are the check's own inputs, since the list is often saved in the folder. The entries
// in `unreported` are left out even if they're empty, hidden or otherwise unusable.
pub fn scan(top: Path, ignored: [io.Stat], unreported: [Identity] = []) -> Contents {
  var files = List<Received>(), unusable = List<Unusable>()
  entries = io.walk(
    top,
    enter: path => not received.is_hidden_or_temporary(path),
    on_failure: (path, e) => unusable.push(Unusable { path, flaw: :unreadable(e.reason) }),
  )

  for entry in entries {
    if unreported.has((entry.stat.device, entry.stat.inode)) { continue }
    if received.is_hidden_or_temporary(entry.name) {
      unusable.push(Unusable { path: entry.name, flaw: :hidden_or_temporary })
    } else if entry.stat.kind is not :folder {
      file = examine(top, entry) catch flaw {
        unusable.push(Unusable { path: entry.name, flaw })
        continue
      }

      if not ignored.any(input => input.is_same_file(file.stat)) { files.push(file) }
    }
  }

  Contents { files, unusable: unusable.sorted_by(each => each.path[..]) }
}

fn examine(top: Path, entry: io.WalkEntry) -> Received fails Flaw {
  is_link = entry.stat.kind is :link
  target = if is_link { follow(top, entry) } else { some(entry.stat) }
  file = received.receive(entry.name, target, is_link)
  _ = file_details.open_regular_file(entry.path) catch e { fail Flaw.unreadable(e.reason) }
  file
}

// The runtime refuses a link that leaves the folder, so a shipper can't point at the desk's files.
// It also logs advice that's meant for a programmer, so the plain cases are caught before it sees
// them.
fn follow(top: Path, link: io.WalkEntry) -> io.Stat? fails Flaw {
  {
    target = file_details.link_target(link.path)
    if points_out(link.name, target, io.real_path(top)) { fail Flaw.link_out }
    io.stat(link.path)
  } catch io.Error(e) {
    fail match e.reason {
      :denied => Flaw.link_out
      :invalid => Flaw.link_loop
      else => Flaw.unreadable(e.reason)
    }
  }
}

// Goes by the text of the link's target alone. `top` is the folder's absolute path.
fn points_out(link: Str, target: [u8], top: Str) -> Bool {
  if target.starts_with("/") {
    return not target.starts_with(system.raw_name_bytes("{top.trim_suffix("/")}/"))
  }

  climbs = target.split('/').list().find_where(name => name != "..") else target.split('/').count()
  climbs > link.count("/")
}
