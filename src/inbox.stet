// Files of events go from inbox to state/working, and to done once their events are saved. A file
// that a crash leaves in between is read again, which is safe because events have ids.
import io

pub fn prepare(top: Path) {
  for folder in [done_path(top), working_path(top), inbox_path(top)] {
    io.make_folders(folder)
    io.sync(folder)  // An earlier run may have died before its last move was safe from a power cut.
  }
}

fn inbox_path(top: Path) -> Path { "{top}/inbox" }
fn working_path(top: Path) -> Path { "{top}/state/working" }
fn done_path(top: Path) -> Path { "{top}/done" }

pub data Taken {
  names: List<Text>,
  unreadable: List<Text> = [],  // These stay in the inbox, until someone lets the worker read them.
  has_more: Bool = false,       // Some files have to wait until these are finished.
}

// Moves the waiting files out of their senders' reach, so that none is replaced while it's read.
// Returns them in the order to read them in, with those that an earlier run left first.
pub fn take_files(top: Path) -> Taken {
  var taken = Taken { names: io.list_names(working_path(top)) }
  left_over = Set.of(taken.names)
  for entry in io.list(inbox_path(top)) {
    name = entry.name
    if entry.stat.kind != :file or name.starts_with(".") or not name.ends_with(".jsonl") {
      continue
    }

    if left_over.has(name) { return Taken { ..taken, has_more: true } }
    is_taken = take_if_readable(top, name) catch io.Error { reason: :missing, .. } {
      continue  // Its sender took it back.
    }

    if is_taken { taken.names.push(name) } else { taken.unreadable.push(name) }
  }

  taken
}

// Being denied isn't a failure, since one sender's mistake mustn't stop everyone's orders.
fn take_if_readable(top: Path, name: Str) -> Bool {
  waiting: Path = "{inbox_path(top)}/{name}"
  _ = io.open(waiting) catch io.Error { reason: :denied, .. } { return false }
  io.rename(waiting, taken_path(top, name))
  true
}

pub fn taken_path(top: Path, name: Str) -> Path { "{working_path(top)}/{name}" }

pub fn finish(top: Path, name: Str) {
  io.make_folders(done_path(top))  // Someone may have removed it, to free space.
  io.rename(taken_path(top, name), "{done_path(top)}/{name}")

  // A rename does nothing if both names are hard links to one file.
  if io.exists(taken_path(top, name)) { io.remove(taken_path(top, name)) }
}
