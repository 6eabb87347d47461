// Files of events go from inbox to state/working, and to done once their events are saved. A file
// that a crash leaves in between is read again, which is safe because events have ids.
import io

pub fn prepare(top: Path) {
  for folder in [done_path(top), working_path(top), inbox_path(top)] {
    io.make_folders(folder)
    io.sync(folder)  // An earlier run may have died before its last move was safe from a power cut.
  }
}

fn inbox_path(top: Path) -> Path { "{top}/inbox" }
fn working_path(top: Path) -> Path { "{top}/state/working" }
fn done_path(top: Path) -> Path { "{top}/done" }

// `has_more` says that some files have to wait until these are finished.
pub data Taken { names: List<Text>, has_more: Bool = false }

// Moves the waiting files out of their senders' reach, so that none is replaced while it's read.
// Returns them in the order to read them in, with those that an earlier run left first.
pub fn take_files(top: Path) -> Taken {
  var names = io.list_names(working_path(top))
  left_over = Set.of(names)
  for entry in io.list(inbox_path(top)) {
    name = entry.name
    if entry.stat.kind != :file or name.starts_with(".") or not name.ends_with(".jsonl") {
      continue
    }

    if left_over.has(name) { return Taken { names, has_more: true } }
    io.rename(
      "{inbox_path(top)}/{name}",
      taken_path(top, name),
    ) catch io.Error { reason: :missing, .. } {
      continue  // Its sender took it back.
    }

    names.push(name)
  }

  Taken { names }
}

pub fn taken_path(top: Path, name: Str) -> Path { "{working_path(top)}/{name}" }

pub fn finish(top: Path, name: Str) {
  io.make_folders(done_path(top))  // Someone may have removed it, to free space.
  io.rename(taken_path(top, name), "{done_path(top)}/{name}")
}
