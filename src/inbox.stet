// Files of events go from inbox to state/working, and to done once their events are saved. A file
// that a crash leaves in between is read again, which is safe because events have ids.
import io
import ./locked { LockedFolder }

pub fn prepare(top: LockedFolder) {
  top.make("done")
  top.make("state/working")
  top.make("inbox")

  // An earlier run may have died before its last move was safe from a power cut.
  for folder in [open_done(top), open_working(top), top.open("inbox")] { folder.sync() }
}

fn open_working(top: LockedFolder) -> io.Folder { top.open("state/working") }

fn open_done(top: LockedFolder) -> io.Folder {
  top.open("done") catch io.Error { reason: :missing, .. } {
    top.make("done")  // Someone has removed it, to free space.
    top.open("done")
  }
}

pub data Taken {
  names: List<Text>,
  unreadable: List<Text> = [],  // These stay in the inbox, until someone lets the worker read them.
  has_more: Bool = false,       // Some files have to wait until these are finished.
}

// Moves the waiting files out of their senders' reach, so that none is replaced while it's read.
// Returns them in the order to read them in, with those that an earlier run left first.
pub fn take_files(top: LockedFolder) -> Taken {
  (working, inbox) = (open_working(top), top.open("inbox"))
  var taken = Taken { names: working.list_names() }
  var listings = Listings {}
  loop {
    listing = listings.add(list_waiting(inbox))
    in_use = Set.of(taken.names)
    taken.unreadable.clear()  // They're in each listing.
    for name in listing.ready {
      if in_use.has(name) { return Taken { ..taken, has_more: true } }
      is_taken = take_if_readable(inbox, working, name) catch io.Error { reason: :missing, .. } {
        continue  // Its sender took it back.
      }

      if is_taken { taken.names.push(name) } else { taken.unreadable.push(name) }
    }

    if not listing.is_backlog_held { return taken }
  }
}

fn list_waiting(inbox: io.Folder) -> List<Text> {
  inbox.list()
    .filter(entry => entry.stat.kind == :file)
    .map(entry => entry.name)
    .filter(name => not name.starts_with(".") and name.ends_with(".jsonl"))
}

// A listing can miss a file that comes meanwhile, and still have one that came after it. The next
// listing has them both. So a file is held until that next listing, and for as long as one with an
// earlier name is held that may have come before it.
type Listings { count: Int = 0, first_listed_in: Map<Text, Int> = Map() }

const first_listing = 1

// The backlog is the files of the first listing. A round waits for just those, so that a sender who
// never pauses can't keep it from ending.
data Listing { ready: List<Text>, is_backlog_held: Bool }

// `names` has to be sorted.
fn Listings.add(edit self, names: [Text]) -> Listing {
  @count += 1
  var ready = List<Text>()
  var held_since: Int? = none  // the earliest listing of any file that has been held so far
  for name in names {
    listed_in = @first_listed_in.get_or_insert(name, @count)
    is_new = listed_in == @count
    if is_new or (held_since is some(held) and may_have_come_before(held, listed_in)) {
      held_since = min(held_since else listed_in, listed_in)
    } else {
      ready.push(name)
    }
  }

  Listing { ready, is_backlog_held: held_since == first_listing }
}

// Takes the listings that first had two files. A file that came first can be listed one later, but
// no more.
fn may_have_come_before(listed_in: Int, other_listed_in: Int) -> Bool {
  listed_in <= other_listed_in + 1
}

// Being denied isn't a failure, since one sender's mistake mustn't stop everyone's orders.
fn take_if_readable(inbox: io.Folder, working: io.Folder, name: Str) -> Bool {
  _ = inbox.open(name) catch io.Error { reason: :denied, .. } { return false }
  inbox.rename(name, name, into: working)
  true
}

pub fn open_taken(top: LockedFolder, name: Str) -> io.File { open_working(top).open(name) }

pub fn finish(top: LockedFolder, name: Str) {
  (working, done) = (open_working(top), open_done(top))
  working.rename(name, name, into: done)

  // A rename does nothing if both names are hard links to one file.
  if working.exists(name) { working.remove(name) }
}
