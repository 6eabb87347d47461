// The worker's folder, while it has the lock. Its path can come to lead to another folder, which
// another worker may have. So files are only changed through folders that were opened inside this
// one.
import io

pub type LockedFolder { pub readonly path: Path, opened: io.Folder, lock: io.Lock }

pub data AlreadyRunning {}

// The path no longer leads to the folder that was locked.
pub data Replaced {}

pub fn lock(path: Path) -> LockedFolder {
  opened = io.Folder.open_to_edit(path)
  held = opened.lock(0s) catch io.Error { reason: :busy, .. } { fail AlreadyRunning {} }
  LockedFolder { path, opened, lock: held }
}

pub fn LockedFolder.check_is_in_place(self) {
  is_in_place =
    io.stat(@path) is some(there) and @opened.stat() is some(own) and own.is_same_file(there)
  if not is_in_place { fail Replaced {} }
}

// It goes by the path, so that `name` may be a link, and the check afterward shows where that led.
pub fn LockedFolder.open(self, name: Str) -> io.Folder {
  claim if succeeds { LockedFolder.check_is_in_place returned _ }

  path = @path.inside(name) else panic("the worker's folders have plain names")
  folder = io.Folder.open_to_edit(path) catch e {
    @check_is_in_place()
    fail e
  }

  @check_is_in_place()
  folder
}

// Makes a folder, unless it or a link is there.
pub fn LockedFolder.make(self, name: Str) {
  match name.cut_last('/') {
    (above, some(last)) => @open(above).make_folders(last)
    (_, none) => @opened.make_folders(name)
  } catch io.Error { reason: :link, .. } {}
}
