// What survives a crash, a failing disk or the loss of state/.
import io
import server/scenarios { CommandResult, read_file, run_command, write_file }
import ../storage
import ./tool { bolts_needed, no_belts, once, printed, with_tool }

// Takes an order out of the outbox, as the program that mails them would.
fn collect_order(number: Int) -> Text? {
  path = "w/outbox/RO-00000{number}.json"
  contents = try read_file(path)
  scenarios.remove_file(path)
  contents
}

test "whatever fails, each event counts once and each order is sent once" with scenarios {
  with_tool(() => {
    expect run_command(once).exit_code == 0
    write_file("w/inbox/a.jsonl", `{"id":"out","type":"withdrawal","part":"belt","quantity":3}`)
    simulate(() => { _ = run_command(once) })

    first = collect_order(1)
    expect run_command(once).exit_code == 0
    second = collect_order(1)
    expect (first is none) != (second is none)
    expect (first else second else "").contains(`"quantity": 5,`)

    scenarios.power_loss()
    expect run_command(once) == printed([])
    expect collect_order(2) is none and read_file("w/reports/000002.txt") is none
    expect read_file("w/reports/000001.txt") is not none
    expect run_command("project w belt").stdout.starts_with("-3 on the shelf")
  })
}

test "whatever fails, a refusal is reported once and moved once" with scenarios {
  with_tool(() => {
    write_file("w/inbox/a.jsonl", bolts_needed("2027-03-06"))
    expect run_command(once).exit_code == 0 and collect_order(1) is not none
    write_file("w/inbox/b.jsonl", `{"id":"no","type":"refuse","order":"RO-000001","part":"bolt"}`)
    simulate(() => { _ = run_command(once) })

    expect run_command(once).exit_code == 0
    expect collect_order(1) is none and collect_order(3) is none
    expect collect_order(2) is some(moved)
      and moved.contains(`"supplier": "brix"`)
      and moved.contains(`"quantity": 50,`)
    expect read_file("w/reports/000001.txt")
      == "2027-03-01 declined: acme won't deliver 30 of bolt on RO-000001\n"
        + "2027-03-01 runs out: bolt on 2027-03-06, before what's ordered can come\n"
    expect read_file("w/reports/000002.txt") is none
  })
}

fn remove_state() {
  scenarios.main_host().run_function(() => {
    io.remove_tree("w/state") catch e { panic("{e}") }
  })
}

fn whole_disk() -> (Map<Text, List<u8>>, Map<Text, Bool>) {
  scenarios.main_host().edit_disk(disk => (disk.files, disk.folders))
}

test "a worker that has lost state/ won't start beside an order or a report" with scenarios {
  with_tool(() => {
    write_file("w/inbox/a.jsonl", `{"id":"e1","type":"withdrawal","part":"bolt","quantity":5}`)
    waiting = each("outbox/RO-000001.json", "outbox/RO-1000000.json", "reports/000007.txt")
    write_file("w/{waiting}", `{"order":"RO-000001"}`)
    before = whole_disk()
    expect run_command(each(once, "run w")) == CommandResult {
      exit_code: 1,
      stderr: "reorder: state/ is missing, and starting afresh could replace {waiting}\n",
    }

    expect whole_disk() == before
  })
}

test "a worker starts afresh beside files that aren't orders or reports" with scenarios {
  with_tool(() => {
    for name in ["RO-000001.json.sent", "RO-sample.json", "000001.txt", "sent/RO-000001.json"] {
      write_file("w/outbox/{name}", "")
    }

    for name in ["readme.txt", "2027.txt", "RO-000001.json", ".000001.txt.staged"] {
      write_file("w/reports/{name}", "")
    }

    write_file("w/inbox/a.jsonl", no_belts)
    expect run_command(once).stdout.contains("ordered: RO-000001")
  })
}

test "a running worker stops when state/ is removed, and can't be started again" with scenarios {
  with_tool(() => {
    write_file("w/inbox/a.jsonl", no_belts)
    process = scenarios.start_command("run w")
    scenarios.wait(2500ms)
    remove_state()
    expect process.wait_for_exit(1m) == 1
    expect run_command(once).exit_code == 1
  })
}

type Serial = Int where 1 <= it <= 3

// A collector takes a file away, and may put it back, as a mailer does that couldn't send it.
type Chore = work | remove_state | collect(storage.Tray, Serial) | put_back(storage.Tray, Serial)

fn tray_file(tray: storage.Tray, number: Int) -> Text {
  match tray {
    :outbox => "w/outbox/RO-{number.zero_pad(6)}.json"
    :reports => "w/reports/{number.zero_pad(6)}.txt"
  }
}

test "whenever state/ is removed, no file that's waiting is replaced" (chores: [Chore; 12])
    with scenarios {
  with_tool(() => {
    var waiting = Map<Text, Text>(), has_books = false, next = 1
    for at, chore in chores {
      match chore {
        :work => {
          // Each round has a new order and a new report.
          event = `{"id":"ID","type":"withdrawal","part":"belt","quantity":1}`
          write_file("w/inbox/{at}.jsonl", event.replace("ID", "{at}") + "\nnot an event")
          new_files = storage.Tray.all.map(tray => tray_file(tray, next))
          has_books = has_books or waiting.is_empty()
          is_safe = has_books and not new_files.any(path => waiting.has(path))
          expect run_command(once).exit_code == if is_safe { 0 } else { 1 }
          if is_safe {
            for path in new_files { waiting[path] = read_file(path) else panic("it wasn't sent") }
            next += 1
          }
        }
        :remove_state => {
          remove_state()
          has_books = false
          next = 1
        }
        :collect(tray, number) => {
          scenarios.remove_file(tray_file(tray, number))
          waiting.swap_remove(tray_file(tray, number))
        }
        :put_back(tray, number) => {
          path = tray_file(tray, number)
          write_file(path, waiting.get_or_insert(path, "an earlier one"))
        }
      }

      for path, contents in waiting { expect read_file(path) == contents }
    }
  })
}
