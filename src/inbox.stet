// Files of events go from inbox to state/working, and to done once their events are saved. A file
// that a crash leaves in between is read again, which is safe because events have ids.
import io
import ./locked { LockedFolder }

pub fn prepare(top: LockedFolder) {
  top.make("done")
  top.make("state/working")
  top.make("inbox")

  // An earlier run may have died before its last move was safe from a power cut.
  for folder in [open_done(top), open_working(top), top.open("inbox")] { folder.sync() }
}

fn open_working(top: LockedFolder) -> io.Folder { top.open("state/working") }

fn open_done(top: LockedFolder) -> io.Folder {
  top.open("done") catch io.Error { reason: :missing, .. } {
    top.make("done")  // Someone has removed it, to free space.
    top.open("done")
  }
}

pub data Taken {
  names: List<Text>,
  unreadable: List<Text> = [],  // These stay in the inbox, until someone lets the worker read them.
  has_more: Bool = false,       // Some files have to wait until these are finished.
}

// Moves the waiting files out of their senders' reach, so that none is replaced while it's read.
// Returns them in the order to read them in, with those that an earlier run left first.
pub fn take_files(top: LockedFolder) -> Taken {
  (working, inbox) = (open_working(top), top.open("inbox"))
  var taken = Taken { names: working.list_names() }
  waiting = list_waiting(inbox)
  last = waiting.last() else return taken
  loop {
    (names, is_all) = list_without_gaps(inbox, last)
    in_use = Set.of(taken.names)
    taken.unreadable.clear()  // They're in each listing.
    for name in names {
      if in_use.has(name) { return Taken { ..taken, has_more: true } }
      is_taken = take_if_readable(inbox, working, name) catch io.Error { reason: :missing, .. } {
        continue  // Its sender took it back.
      }

      if is_taken { taken.names.push(name) } else { taken.unreadable.push(name) }
    }

    if is_all { return taken }
  }
}

fn list_waiting(inbox: io.Folder) -> List<Text> {
  inbox.list()
    .filter(entry => entry.stat.kind == :file)
    .map(entry => entry.name)
    .filter(name => not name.starts_with(".") and name.ends_with(".jsonl"))
}

// A listing can miss a file that comes meanwhile, and still have one that came after it. The next
// listing has them both, so the two can be trusted for as far as they agree. Returns those names,
// up to `last`, and whether they're all that are waiting up to there.
fn list_without_gaps(inbox: io.Folder, last: Str) -> (List<Text>, Bool) {
  earlier = Set.of(list_waiting(inbox))
  var names = list_waiting(inbox).filter(name => name <= last)
  gap = names.find_where(name => not earlier.has(name))
  if gap is some(at) { names.truncate(at) }
  (names, gap is none)
}

// Being denied isn't a failure, since one sender's mistake mustn't stop everyone's orders.
fn take_if_readable(inbox: io.Folder, working: io.Folder, name: Str) -> Bool {
  _ = inbox.open(name) catch io.Error { reason: :denied, .. } { return false }
  inbox.rename(name, name, into: working)
  true
}

pub fn open_taken(top: LockedFolder, name: Str) -> io.File { open_working(top).open(name) }

pub fn finish(top: LockedFolder, name: Str) {
  (working, done) = (open_working(top), open_done(top))
  working.rename(name, name, into: done)

  // A rename does nothing if both names are hard links to one file.
  if working.exists(name) { working.remove(name) }
}
