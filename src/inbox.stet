// Files of events go from inbox to state/working, and to done once their events are saved. A file
// that a crash leaves in between is read again, which is safe because events have ids.
import io

pub fn prepare(top: Path) {
  for folder in [done_path(top), working_path(top), inbox_path(top)] {
    io.make_folders(folder)
    io.sync(folder)  // An earlier run may have died before its last move was safe from a power cut.
  }
}

fn inbox_path(top: Path) -> Path { "{top}/inbox" }
fn working_path(top: Path) -> Path { "{top}/state/working" }
fn done_path(top: Path) -> Path { "{top}/done" }

pub data Taken {
  names: List<Text>,
  unreadable: List<Text> = [],  // These stay in the inbox, until someone lets the worker read them.
  has_more: Bool = false,       // Some files have to wait until these are finished.
}

// Moves the waiting files out of their senders' reach, so that none is replaced while it's read.
// Returns them in the order to read them in, with those that an earlier run left first.
pub fn take_files(top: Path) -> Taken {
  var taken = Taken { names: io.list_names(working_path(top)) }
  waiting = list_waiting(top)
  last = waiting.last() else return taken
  loop {
    (names, is_all) = list_without_gaps(top, last)
    in_use = Set.of(taken.names)
    taken.unreadable.clear()  // They're in each listing.
    for name in names {
      if in_use.has(name) { return Taken { ..taken, has_more: true } }
      is_taken = take_if_readable(top, name) catch io.Error { reason: :missing, .. } {
        continue  // Its sender took it back.
      }

      if is_taken { taken.names.push(name) } else { taken.unreadable.push(name) }
    }

    if is_all { return taken }
  }
}

fn list_waiting(top: Path) -> List<Text> {
  io.list(inbox_path(top))
    .filter(entry => entry.stat.kind == :file)
    .map(entry => entry.name)
    .filter(name => not name.starts_with(".") and name.ends_with(".jsonl"))
}

// A listing can miss a file that comes meanwhile, and still have one that came after it. The next
// listing has them both, so the two can be trusted for as far as they agree. Returns those names,
// up to `last`, and whether they're all that are waiting up to there.
fn list_without_gaps(top: Path, last: Str) -> (List<Text>, Bool) {
  earlier = Set.of(list_waiting(top))
  var names = list_waiting(top).filter(name => name <= last)
  gap = names.find_where(name => not earlier.has(name))
  if gap is some(at) { names.truncate(at) }
  (names, gap is none)
}

// Being denied isn't a failure, since one sender's mistake mustn't stop everyone's orders.
fn take_if_readable(top: Path, name: Str) -> Bool {
  waiting: Path = "{inbox_path(top)}/{name}"
  _ = io.open(waiting) catch io.Error { reason: :denied, .. } { return false }
  io.rename(waiting, taken_path(top, name))
  true
}

pub fn taken_path(top: Path, name: Str) -> Path { "{working_path(top)}/{name}" }

pub fn finish(top: Path, name: Str) {
  io.make_folders(done_path(top))  // Someone may have removed it, to free space.
  io.rename(taken_path(top, name), "{done_path(top)}/{name}")

  // A rename does nothing if both names are hard links to one file.
  if io.exists(taken_path(top, name)) { io.remove(taken_path(top, name)) }
}
