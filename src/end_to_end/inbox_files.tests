// Which files of events are read, and in what order.
import file_details
import io
import server/scenarios { read_file, run_command, write_file }
import ../factory
import ./tool { bolts_needed, no_belts, once, printed, set_mode, with_tool }

test "a backlog is read in the order of its names, before anything is ordered" with scenarios {
  with_tool(() => {
    write_file("w/inbox/2.jsonl", `{"id":"in","type":"delivery","part":"belt","quantity":2}`)
    write_file("w/inbox/1.jsonl", no_belts)
    for unfinished in ["3.tmp", ".3.jsonl"] { write_file("w/inbox/{unfinished}", "half a") }
    expect run_command(once) == printed(["saved: 2 new, 0 repeated, 0 rejected, up to in"])
  })
}

test "a file that a crash left is read before a new one of its name" with scenarios {
  with_tool(() => {
    write_file("w/state/working/a.jsonl", bolts_needed("2027-03-20"))
    write_file("w/inbox/a.jsonl", no_belts.replace("0", "2"))
    expect run_command(once) == printed([
      "saved: 1 new, 0 repeated, 0 rejected, up to plan",
      "saved: 1 new, 0 repeated, 0 rejected, up to count",
    ])
  })
}

fn hard_link(from: Path, at: Path) {
  scenarios.main_host().run_function(() => {
    io.remove(at) catch e { panic("{e}") }
    file_details.make_hard_link(from, at) catch e { panic("{e}") }
  })
}

test "a file that's linked back from done/ doesn't hold up the next of its name" with scenarios {
  with_tool(() => {
    write_file("w/inbox/a.jsonl", bolts_needed("2027-03-20"))
    expect run_command(once).exit_code == 0
    hard_link("w/done/a.jsonl", "w/inbox/a.jsonl")
    expect run_command(once) == printed(["saved: 0 new, 1 repeated, 0 rejected, up to plan"])
    expect run_command(once) == printed([])

    write_file("w/inbox/a.jsonl", no_belts)
    expect run_command(once) == printed([
      "saved: 1 new, 0 repeated, 0 rejected, up to count",
      "ordered: RO-000001 from brix, 1 line for 80.00 (urgent)",
    ])
  })
}

test "a folder that has one file in both state/working/ and done/ recovers" with scenarios {
  with_tool(() => {
    write_file("w/inbox/a.jsonl", bolts_needed("2027-03-20"))
    expect run_command(once).exit_code == 0
    hard_link("w/done/a.jsonl", "w/state/working/a.jsonl")
    write_file("w/inbox/a.jsonl", no_belts)
    expect run_command(once) == printed([
      "saved: 0 new, 1 repeated, 0 rejected, up to plan",
      "saved: 1 new, 0 repeated, 0 rejected, up to count",
      "ordered: RO-000001 from brix, 1 line for 80.00 (urgent)",
    ])
    expect read_file("w/done/a.jsonl") == no_belts
  })
}

type FileName = a | b

// A sender has its own files in mine/, and can also take one from done/.
type Origin = mine | done
data Resend { origin: Origin, from: FileName, to: FileName, ends_batch: Bool }

test "sending hard links does just what sending copies does" (resends: [Resend; 8]) with scenarios {
  with_tool(() => {
    for top in ["links", "copies"] {
      write_file("{top}/catalog.json", factory.catalog_json)
      write_file("{top}/mine/a.jsonl", no_belts)
      write_file("{top}/mine/b.jsonl", "not an event")
      expect run_command("once {top}").exit_code == 0
    }

    for resend in resends {
      (origin, from, to) = (resend.origin.name, resend.from.name, resend.to.name)
      write_file("copies/inbox/{to}.jsonl", read_file("copies/{origin}/{from}.jsonl") else continue)
      hard_link("links/{origin}/{from}.jsonl", "links/inbox/{to}.jsonl")
      if resend.ends_batch {
        expect run_command("once links") == run_command("once copies")
        expect run_command("once links") == printed([])
      }
    }
  })
}

test "a file that can't be read is reported and kept, and doesn't hold up others" with scenarios {
  with_tool(() => {
    for name in ["a", "b"] {
      write_file("w/inbox/{name}.jsonl", bolts_needed("2027-03-20"))
    }

    set_mode("inbox/a.jsonl", 0o200)
    expect run_command(once) == printed([
      "saved: 1 new, 0 repeated, 0 rejected, up to plan",
      "unreadable: a.jsonl was skipped, since permission was denied",
    ])

    expect read_file("w/done/a.jsonl") is none
    set_mode("inbox/a.jsonl", 0o644)
    expect run_command(once) == printed(["saved: 0 new, 1 repeated, 0 rejected, up to plan"])
  })
}
