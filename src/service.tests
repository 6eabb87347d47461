// These tests run the real main as a long-running worker, on a simulated machine.
import file_details
import sim
import tasks
import time
import server/scenarios { HostProcess, read_file, run_command, start_command, wait, write_file }
import ./end_to_end/tool { event_line, set_mode, with_tool }
import ./factory

fn today() -> Day { time.date(Clock.now()).day_number() }

fn demand(id: Str, name: Str, quantity: Int, day: Day) -> Text {
  fields = `"type":"demand","date":"` + "{units.format_day(day)}\",\"quantity\":{quantity}"
  event_line(id, name, "\"job\":\"{id}\",{fields}")
}

fn order(number: Int) -> Text? { read_file("w/outbox/RO-{number.zero_pad(6)}.json") }

fn stop(process: HostProcess) {
  process.signal(:term)
  expect process.wait_for_exit(1m) == 0
}

test "a basket leaves as its last day begins, with no event to prompt it" with scenarios {
  with_tool(() => {
    last_day = today() + 2
    process = start_command("run w --stdin")
    process.type_text(demand("a", "bolt", 5, last_day + 5).trim())
    process.close_input()
    wait(2s)

    scenarios.move_clock(time.Date.from_day_number(last_day).start_of_day() - Clock.now() - 10s)
    wait(8s)
    expect order(1) is none
    wait(4s)
    expect order(1) is not none
    stop(process)
  })
}

test "a basket that ships free leaves as its order day begins" with scenarios {
  with_tool(() => {
    order_day = time.Date.from_day_number(today() + 8).monday()
    weekly = factory.catalog_json.replace("100}", `100, "order_days": ["mon"]}`)
    write_file("w/catalog.json", weekly)
    scenarios.move_clock(order_day.start_of_day() - Clock.now() - 10s)
    process = start_command("run w --stdin")
    process.type_text(demand("a", "bolt", 200, today() + 30))
    wait(8s)
    expect order(1) is none
    wait(4s)
    expect order(1) is some(text) and text.contains("\"date\": \"{order_day}\"")
    stop(process)
  })
}

test "senders that act at the same time fill one basket" with scenarios {
  with_tool(() => {
    process = start_command("run w --stdin")
    day = today() + 30
    _ = tasks.map_index(4, sender => {
      for at in 0..5 {
        line = demand("{sender}-{at}", "bolt", 10, day)
        if sender == 0 {
          process.type_text(line)
        } else {
          write_file("w/inbox/{sender}-{at}.jsonl", line + line)
        }

        _ = tasks.sleep(300ms * (sender + 1))
      }
    })

    wait(2s)
    expect order(1) is some(text) and text.contains(`"quantity": 200,`)
    expect order(2) is none
    expect run_command("once w").stderr == "reorder: another worker is using that folder\n"
    stop(process)
  })
}

fn gears(id: Str, kind: Str, quantity: Int) -> Text {
  event_line(id, "gear", "\"type\":\"{kind}\",\"quantity\":{quantity}")
}

fn gears_on_shelf() -> Int? { run_command("project w gear").stdout.cut(' ').0.to_int() }

test "a line doesn't overtake a file that was already waiting" with scenarios {
  with_tool(() => {
    process = start_command("run w --stdin")
    wait(2200ms)
    write_file("w/inbox/a.jsonl", gears("count", "recount", 100))
    wait(200ms)
    process.type_text(gears("out", "withdrawal", 30))
    wait(2s)
    expect gears_on_shelf() == 70
    expect process.stdout() == "saved: 2 new, 0 repeated, 0 rejected, up to out\n"
    stop(process)
  })
}

type Pause = Int where 0 <= it <= 1500
data Sending { is_file: Bool, is_recount: Bool, quantity: u8, pause_ms: Pause }

test "events count in the order they're sent, by either input" (sendings: [Sending; 6])
    with scenarios {
  with_tool(() => {
    write_file("w/{each("inbox", "state/working")}/0.jsonl", gears("first", "recount", 9))
    process = start_command("run w --stdin")
    var shelf = 9
    for at, sending in sendings {
      quantity = Int(sending.quantity) + 1
      shelf = if sending.is_recount { quantity } else { shelf + quantity }
      line = gears("e{at}", if sending.is_recount { "recount" } else { "delivery" }, quantity)
      if sending.is_file {
        write_file("w/inbox/{at + 1}.jsonl", line)
      } else {
        process.type_text(line)
        expect scenarios.becomes_true(2s, () => process.stdout().contains("up to e{at}\n"))
        expect gears_on_shelf() == shelf
      }

      wait(Duration.from_ms(sending.pause_ms))
    }

    wait(2s)
    expect gears_on_shelf() == shelf
    stop(process)
  })
}

test "a new catalog is used at once, and a broken one is reported and ignored" with scenarios {
  with_tool(() => {
    process = start_command("run w")
    write_file("w/inbox/a.jsonl", demand("a", "bolt", 20, today() + 30))
    wait(2s)
    write_file("w/catalog.json", "\{")
    wait(5s)
    expect process.stdout().count("catalog: the earlier one is still in use") == 1
    expect order(1) is none

    write_file("w/catalog.json", factory.catalog_json.replace("100", "10"))
    wait(2s)
    expect order(1) is not none
    stop(process)
  })
}

test "a catalog that can't be read is reported once, and used as soon as it can be" with scenarios {
  with_tool(() => {
    process = start_command("run w")
    write_file("w/inbox/a.jsonl", demand("a", "bolt", 20, today() + 30))
    wait(2500ms)

    // With this lead time, today is the basket's last day.
    write_file("w/catalog.json", factory.catalog_json.replace(`"lead_days": 5`, `"lead_days": 30`))
    set_mode("catalog.json", 0o200)
    wait(5s)
    expect order(1) is none

    set_mode("catalog.json", 0o644)
    wait(2s)
    expect order(1) is not none
    expect process.stdout().count("catalog: the earlier one is still in use") == 1
    stop(process)
  })
}

// Writes over the catalog as `cp -p` does, from files that all have the same time.
fn copy_over_catalog(contents: Str) {
  scenarios.main_host().run_function(() => {
    {
      file = io.open_to_write("w/catalog.json")
      file.resize(0)
      file.write_at(0, contents)
      file_details.set_metadata(file, modified: system.FileTime.of(Moment.from_ms(0)))
    } catch e {
      panic("{e}")
    }
  })
}

fn link_catalog_to_itself() {
  scenarios.remove_file("w/catalog.json")
  scenarios.main_host().run_function(() => {
    file_details.make_symlink("catalog.json", "w/catalog.json") catch e { panic("{e}") }
  })
}

test "a new catalog is used even if it has the size and the time of the old one" with scenarios {
  with_tool(() => {
    copy_over_catalog(factory.catalog_json)
    process = start_command("run w")
    write_file("w/inbox/a.jsonl", demand("a", "nut", 20, today() + 30))
    wait(2500ms)
    copy_over_catalog(factory.catalog_json.replace(`"lead_days": 10`, `"lead_days": 30`))
    wait(2s)
    expect order(1) is not none
    stop(process)
  })
}

test "a catalog that becomes a bad link is reported, and orders go on" with scenarios {
  with_tool(() => {
    process = start_command("run w")
    wait(2500ms)
    link_catalog_to_itself()
    write_file("w/inbox/a.jsonl", demand("a", "nut", 20, today() + 10))
    wait(5s)
    expect order(1) is not none
    expect process.stdout().count("catalog: the earlier one is still in use") == 1
    stop(process)
  })
}

test "a file that can't be read is reported each day, and read as soon as it can be"
    with scenarios {
  with_tool(() => {
    process = start_command("run w")
    wait(2500ms)
    write_file("w/inbox/a.jsonl", gears("in", "delivery", 7))
    set_mode("inbox/a.jsonl", 0o200)
    wait(5s)
    scenarios.move_clock(24h)
    wait(5s)
    expect process.stdout().count("unreadable: a.jsonl") == 2

    set_mode("inbox/a.jsonl", 0o644)
    wait(2s)
    expect gears_on_shelf() == 7
    stop(process)
  })
}

fn copy_folder(from: Path, to: Path) {
  (source, target) = (io.Folder.open_to_read(from), io.Folder.open_or_create(to))
  for entry in source.walk("", _ => true) {
    if entry.stat.kind == :folder {
      target.make_folders(entry.name)
    } else {
      target.save(entry.name, source.read(entry.name))
    }
  }
}

// The worker is given the folder itself, or a link to it.
table Way | path: Str | replacement: Str {
  direct  | "w"       | "w"
  linked  | "link"    | "copy"
}

fn start_by(way: Way) -> HostProcess {
  scenarios.main_host().run_function(() => {
    file_details.make_symlink("w", "link") catch e { panic("{e}") }
  })

  start_command("run {way.path} --stdin")
}

// Makes the worker's path lead to a copy of its folder.
fn replace_folder(way: Way) {
  scenarios.main_host().run_function(() => {
    {
      copy_folder("w", "copy")
      match way {
        :direct => {
          io.rename("w", "old")
          io.rename("copy", "w")
        }
        :linked => {
          io.remove("link")
          file_details.make_symlink("copy", "link")
        }
      }
    } catch e {
      panic("{e}")
    }
  })
}

test "a worker whose folder is replaced stops, and a second one's saves are kept" with scenarios {
  way = each(Way.all)
  with_tool(() => {
    process = start_by(way)
    wait(2100ms)
    replace_folder(way)
    write_file("{way.replacement}/inbox/a.jsonl", gears("a", "delivery", 500))
    expect run_command("once {way.path}").stdout.starts_with("saved: 1 new")
    write_file("{way.replacement}/inbox/b.jsonl", gears("b", "withdrawal", 7))
    wait(2s)
    expect run_command("once {way.path}").exit_code == 0
    expect run_command("project {way.path} gear").stdout.starts_with("493 on the shelf")
    expect process.wait_for_exit(1m) == 1
    expect process.stderr() == "reorder: the folder was moved or replaced while it was in use\n"
  })
}

fn is_folder_locked() -> Bool {
  scenarios.main_host().run_function(() => {
    _ = io.lock("w/", 0s) catch e { return e.reason is :busy }
    false
  })
}

fn files_in(folder: Str) -> Map<Text, List<u8>> {
  scenarios.main_host().edit_disk(disk => {
    disk.files.filter((path, _) => path.starts_with("{folder}/"))
  })
}

// Starting, and a round with a file, a line, an order and a report, take fewer than this.
const most_file_operations = 400

test "whenever its folder is replaced, a worker leaves the new one alone and loses nothing"
    with scenarios {
  (way, operation) = (each(Way.all), each(1..=most_file_operations))
  with_tool(() => {
    expect run_command("once w").exit_code == 0
    write_file("w/inbox/a.jsonl", demand("a", "bolt", 20, today()))
    process = start_by(way)
    process.type_text(gears("in", "delivery", 7))
    (_, paused) = sim.pause_at_file_operation(
      operation,
      1m,
      () => wait(1m),
      _ => {
        has_lock = is_folder_locked()
        replace_folder(way)
        (has_lock, files_in(way.replacement), process.stdout())
      },
    )

    (was_locked, copied, output) = paused else panic("it looks at its inbox every second")
    if operation == most_file_operations {
      expect copied.has("{way.replacement}/done/a.jsonl") and output.contains("up to in")
    }

    if not was_locked { return }
    expect files_in(way.replacement) == copied
    expect process.wait_for_exit(1m) == 1

    expect run_command("once {way.path}").exit_code == 0
    expect files_in("{way.replacement}/outbox").keys()
      == ["{way.replacement}/outbox/RO-000001.json"]
    if process.stdout().contains("up to in") {
      expect run_command("project {way.path} gear").stdout.starts_with("7 on the shelf")
    }
  })
}

test "a shutdown saves the whole lines that were read, even on a slow disk" with scenarios {
  with_tool(() => {
    process = start_command("run w --stdin")
    wait(2s)
    scenarios.set_disk_fault(:slow(200ms))
    process.type_text(demand("a", "bolt", 100, today() + 30))
    wait(50ms)
    process.type_text(demand("b", "bolt", 100, today() + 30) + `{"id":`)
    wait(50ms)
    stop(process)
    expect order(1) is not none and not process.stdout().contains("rejected:")
  })
}

test "a worker that can't save stops, and sends nothing" with scenarios {
  with_tool(() => {
    process = start_command("run w --stdin")
    wait(2s)
    scenarios.set_disk_fault(:full)
    process.type_text(demand("a", "bolt", 200, today() + 30))
    expect process.wait_for_exit(1m) == 1
    expect order(1) is none and process.stdout() == ""
  })
}

// Gives a new worker time to save a line, kills it, and returns what it printed.
fn send_and_kill(line: Str) -> Text {
  process = start_command("run w --stdin")
  process.type_text(line)
  wait(500ms)
  process.signal(:kill)
  _ = process.wait_for_exit(1m)
  process.stdout()
}

test "whatever fails, a line that was called saved is kept, and counts once" with scenarios {
  with_tool(() => {
    line = `{"id":"in","type":"delivery","part":"gear","quantity":7}` + "\n"
    expect run_command("once w").exit_code == 0
    var output = ""
    simulate(() => { output = send_and_kill(line) })
    scenarios.power_loss()

    shelf = "7 on the shelf, safety stock 0"
    if output.contains("up to in") {
      expect run_command("project w gear").stdout.starts_with(shelf)
    }

    expect send_and_kill(line).contains("up to in")
    expect run_command("project w gear").stdout.starts_with(shelf)
  })
}
