// The commands and their exit codes, with the real main on a simulated machine. end_to_end/ has the
// other tests of that kind, by subject.
import server/scenarios { CommandResult, check_concurrent, read_file, run_command, write_file }
import ./end_to_end/tool {
  acme, bolts_needed, brix, never_free, no_belts, once, once_with, printed, with_tool,
  write_catalog,
}

test "a need is held across runs, ordered, refused and moved" with scenarios {
  with_tool(() => {
    write_file("w/inbox/a.jsonl", bolts_needed("2027-03-20"))
    expect run_command(once) == printed(["saved: 1 new, 0 repeated, 0 rejected, up to plan"])
    expect read_file("w/inbox/a.jsonl") is none and read_file("w/done/a.jsonl") is not none

    expect run_command("once w --today 2027-03-14") == printed([])
    expect run_command("once w --today 2027-03-15")
      == printed(["ordered: RO-000001 from acme, 1 line for 15.00 (urgent)"])
    expect (read_file("w/outbox/RO-000001.json") else "").contains(`"due": "2027-03-20"`)

    refusal = `{"id":"no","type":"refuse","order":"RO-000001","part":"bolt"}`
    write_file("w/inbox/a.jsonl", bolts_needed("2027-03-20") + refusal)
    expect run_command("once w --today 2027-03-15").stdout.lines()[..2] == [
      "saved: 1 new, 1 repeated, 0 rejected, up to no",
      "ordered: RO-000002 from brix, 1 line for 30.00 (urgent)",
    ]
    expect read_file("w/reports/000001.txt")
      == "2027-03-15 declined: acme won't deliver 30 of bolt on RO-000001\n"
        + "2027-03-15 runs out: bolt on 2027-03-20, before what's ordered can come\n"
  })
}

test "mistakes have their exit codes" with scenarios {
  with_tool(() => {
    expect run_command("once w --today 9999-12-31").exit_code == 2
    expect run_command("once nowhere").exit_code == 1
    write_file("w/state/books", "?")
    expect run_command(once)
      == CommandResult { exit_code: 1, stderr: "reorder: state/books is missing or damaged\n" }
    write_file("w/catalog.json", "[]")
    expect run_command(once).exit_code == 2
  })
}

test "steady use with no days of cover stops the worker, which names the part" with scenarios {
  with_tool(() => {
    write_catalog(
      [acme, brix],
      `"bolt": {"monthly_use": 90, "cover_days": 20}, "washer": {"monthly_use": 1}`,
    )
    expect once_with("2027-03-01", [("e1", `"type":"recount","quantity":0`)]) == CommandResult {
      exit_code: 2,
      stderr: "reorder: catalog.json: washer has a monthly_use, so it needs cover_days\n",
    }
  })
}

test "a mistake in a part's terms stops the worker, which names the part" with scenarios {
  with_tool(() => {
    write_catalog(never_free, `"bolt": {}, "washer": {"cover_days": -1}`)
    expect once_with("2027-03-01", [("e1", `"type":"recount","quantity":0`)]) == CommandResult {
      exit_code: 2,
      stderr: "reorder: catalog.json: parts.washer.cover_days: must be 0 to 3650\n",
    }
  })
}

test "two workers at once order the same as one" with scenarios {
  with_tool(() => {
    write_file("w/inbox/a.jsonl", no_belts)
    check_concurrent(once, once, busy: ["another worker"])
  })
}

test "status and project read the saved books, even beside a worker" with scenarios {
  with_tool(() => {
    write_file("w/inbox/a.jsonl", no_belts)
    check_concurrent("status w --today 2027-03-01", once)
  })
}

test "project shows a part that's in the books, and refuses any other" with scenarios {
  with_tool(() => {
    write_file("w/inbox/a.jsonl", no_belts)
    expect run_command(once).exit_code == 0
    expect run_command("project w belt --today 2027-03-01") == printed([
      "0 on the shelf, safety stock 2",
      "date        in  out  stock",
      "2027-03-01   0    0      0  short",
      "2027-03-04   2    0      2",
    ])
    expect run_command("project w gear")
      == CommandResult { exit_code: 2, stderr: "reorder: no event has named the part gear\n" }
  })
}
