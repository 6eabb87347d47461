// Keeps the books on disk, and hands out each order and report once, whenever the worker dies.
//
// Saving state/books is the one step that makes a change count. Before it, the ids of new events go
// at the end of state/seen and outgoing files are staged under hidden names, and the books say how
// much of each belongs to them. After it, the staged files get their real names.
//
// The folder's path can come to lead to another worker's folder, so it's only safe for reading.
// The functions that take a Path are limited to that, and every change goes through LockedFolder.
import bytes { Bytes }
import io
import ./books { Books }
import ./intake { Seen }
import ./locked { LockedFolder }

pub table Tray | folder_name: Str {
  outbox       | "outbox"
  reports      | "reports"
}

const state_folder = "state"

// A case's name is its file's name in that folder.
type StateFile = books | seen

// These are written out, since a path that's made from `name` would follow fewer links.
fn StateFile.path_in(self, top: Path) -> Path {
  match self {
    :books => "{top}/state/books"
    :seen => "{top}/state/seen"
  }
}

fn StateFile.damaged(self) -> Damaged { Damaged { file: "{state_folder}/{@name}" } }

// A name must never be used twice.
pub data Outgoing { tray: Tray, name: Text, contents: Text }

data Saved { books: Books = Books {}, seen_size: Size = 0, staged: List<(Tray, Text)> = [] }

Saved is Bytes { is_saved = true }

pub data Damaged { file: Text }

// There are no books, but `waiting` is an order or a report from earlier ones.
pub data StateLost { waiting: Text }

// After a commit fails, the store has to be opened again.
pub type Store { pub readonly top: LockedFolder, saved: Saved }

pub fn Store.books(self) -> edit Books { @saved.books }

// A file is staged in its own tray. A power cut during a move between folders could leave it in
// both, and it would be sent again.
fn staged_name(name: Str) -> Text { ".{name}.staged" }

// Removes staged files, and the temporary files of saves that were cut short.
fn remove_leftovers(folder: io.Folder) {
  for name in folder.list_names() {
    if name.starts_with(".") and (name.ends_with(".staged") or name.ends_with(".saving~")) {
      folder.remove(name)
    }
  }
}

fn Tray.is_own_name(self, name: Str) -> Bool {
  number = match self {
    :outbox => name.strip_prefix(books.order_prefix)?.strip_suffix(".json")
    :reports => name.strip_suffix(".txt")
  }

  number is some(digits) and digits.size >= 6 and digits.bytes.all(byte => byte.is_digit())
}

// New books number their orders and reports from 1.
fn check_nothing_is_waiting(top: Path) uses files.read {
  for tray in Tray.all {
    names = io.list_names("{top}/{tray.folder_name}") catch io.Error { reason: :missing, .. } {
      continue
    }

    if names.first_where(each => tray.is_own_name(each)) is some(name) {
      fail StateLost { waiting: "{tray.folder_name}/{name}" }
    }
  }
}

fn load(top: Path) -> Saved uses files.read {
  // state/seen is made after the books, so looking at it first is right even if a worker is
  // starting.
  has_been_used = io.exists(StateFile.seen.path_in(top))
  contents = io.read(StateFile.books.path_in(top)) catch io.Error { reason: :missing, .. } {
    // Starting afresh would order everything again, under numbers that have been used.
    if has_been_used { fail StateFile.books.damaged() }
    return Saved {}
  }

  bytes.try_decode<Saved>(contents) else fail StateFile.books.damaged()
}

// Returns the books as they were last saved. It needs no lock, so it works beside a worker.
pub fn read_books(top: Path) -> Books uses files.read { load(top).books }

// Finishes or discards what an earlier run left half done.
pub fn open(take top: LockedFolder) -> (Store, Seen) {
  // If the path leads these two reads elsewhere, `top.open` fails before any file is changed.
  saved = load(top.path)
  if not io.exists(StateFile.books.path_in(top.path)) { check_nothing_is_waiting(top.path) }
  top.make(state_folder)
  for tray in Tray.all {
    top.make(tray.folder_name)
    top.open(tray.folder_name).sync()
  }

  state = top.open(state_folder)
  store = Store { top, saved }

  // The earlier run may have died before its last save was safe from a power cut.
  store.save()
  store.publish()
  for tray in Tray.all { remove_leftovers(store.open_tray(tray)) }
  remove_leftovers(state)

  records = state.open_to_write(StateFile.seen.name).read_exact(0, store.saved.seen_size)
    else fail StateFile.seen.damaged()
  (store, Seen.from_records(records) else fail StateFile.seen.damaged())
}

fn Store.open_tray(self, tray: Tray) -> io.Folder { @top.open(tray.folder_name) }

// Saves the books and the records of the events that changed them, and sends the files, all or
// nothing.
pub fn Store.commit(edit self, seen_records: Str, files: [Outgoing]) {
  // Nothing is sent until the books that know of it have been saved.
  claim before Store.publish(_) { Store.save returned _ }

  // A file from before a fresh start may have been put back, or left by a build that didn't check.
  for file in files {
    tray = @open_tray(file.tray)
    if tray.exists(file.name) { fail tray.error(file.name, :exists) }
  }

  if not seen_records.is_empty() {
    var seen = @top.open(state_folder).open_appender(StateFile.seen.name)
    if seen.size < @saved.seen_size { fail StateFile.seen.damaged() }

    // What a failed commit left is cut off. If its sync failed, writing over it wouldn't last.
    seen.cut_to(@saved.seen_size)
    seen.add(seen_records)
    seen.sync()
    @saved.seen_size += seen_records.size
  }

  for file in files {
    @open_tray(file.tray).save(staged_name(file.name), file.contents)
  }

  @saved.staged = files.map(file => (file.tray, file.name))
  @save()
  @publish()

  // What went into a folder that has just been replaced mustn't be called saved.
  @top.check_is_in_place()
}

fn Store.save(self) {
  // A failure isn't hidden, or commit would send orders that the books will forget.
  claim if succeeds { io.Folder.save returned _ }

  @top.open(state_folder).save(StateFile.books.name, bytes.encode(@saved))
}

// A file that's no longer staged has been sent, even if its reader has taken it since.
fn Store.publish(self) {
  for (tray, name) in @saved.staged {
    folder = @open_tray(tray)
    if folder.exists(staged_name(name)) { folder.rename(staged_name(name), name) }
  }
}
