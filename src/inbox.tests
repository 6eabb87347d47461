import system { At, FakeDisk }

with Fs, Disk, FileInfo, FileControl = FakeDisk.new()

type Sender = ann | bob

// A file that comes while the inbox is being listed, and that the listing may or may not have.
data Arrival { sender: Sender, is_listed: Bool }
type Burst = List<Arrival> where it.size <= 4

// Lists the inbox as a real disk does, with one burst coming during each listing.
type BusyInbox { bursts: List<Burst>, sent: Int = 0 }

// Only the inbox has this file.
const marker = "marker"

// Sends the next burst, and returns the files that the listing misses.
fn BusyInbox.send_burst(edit self) -> List<Text> {
  var missed = List<Text>()
  for arrival in @bursts.pop() else [] {
    @sent += 1
    name = "{arrival.sender.name}-{@sent.zero_pad(2)}.jsonl"
    io.save("w/inbox/{name}", "") catch e { panic("{e}") }
    if not arrival.is_listed { missed.push(name) }
  }

  missed
}

BusyInbox is Fs {
  forward begin, read, write, stat_path, prefetch, mkdir, mkdir_above, rename, remove

  fn list(edit self, at: At) -> Fs.list {
    missed = if Fs.list(at) is :ok(before) and before.has(marker) { @send_burst() } else { [] }
    :ok(names) = Fs.list(at) else return Fs.list(at)
    :ok(names.filter(name => not missed.has(name)))
  }

  fn list_with_stat(edit self, at: At) -> Fs.list_with_stat {
    :ok(names) = @list(at) else return Fs.list_with_stat(at)
    :ok(entries) = Fs.list_with_stat(at) else panic("it has just been listed")
    :ok(entries.filter(entry => names.has(entry.name)))
  }
}

fn with_waiting(file: Str) -> LockedFolder {
  io.make_folders("w/state")
  top = locked.lock("w")
  prepare(top)
  for name in [marker, file] { io.save("w/inbox/{name}", "") }
  top
}

test "each sender's files are taken in order, whichever a listing misses" (bursts: [Burst; 8]) {
  top = with_waiting(each("ann-00.jsonl", "bob-00.jsonl"))
  var counted = List<Text>()
  with Fs = BusyInbox { bursts } {
    for _ in 0..=bursts.size {
      names = take_files(top).names
      counted.append(names)
      for name in names { finish(top, name) }

      // No burst keeps a round from the file that was waiting for it.
      expect counted.any(name => name.ends_with("-00.jsonl"))
    }
  }

  expect counted.size == 1 + bursts.sum(burst => burst.size)
  for sender in Sender.all {
    expect counted.filter(name => name.starts_with(sender.name)).is_sorted()
  }
}

test "a sender that never pauses doesn't keep a round from a file with a later name" {
  top = with_waiting("last.jsonl")
  is_listed = each(true, false)
  burst: Burst = Sender.all.map(sender => Arrival { sender, is_listed })
  names = with Fs = BusyInbox { bursts: List.filled(50, burst) } { take_files(top).names }
  expect names.has("last.jsonl") and names.size < 10
}
