// These tests run the real main on a simulated machine.
import file_details
import server/scenarios { CommandResult, check_concurrent, read_file, run_command, write_file }
import ./end_to_end/tool {
  acme, bolts_needed, brix, cobb, never_free, no_belts, once, once_with, once_with_parts, printed,
  set_mode, supplier_entry, with_tool, write_catalog,
}
import ./factory

test "a need is held across runs, ordered, refused and moved" with scenarios {
  with_tool(() => {
    write_file("w/inbox/a.jsonl", bolts_needed("2027-03-20"))
    expect run_command(once) == printed(["saved: 1 new, 0 repeated, 0 rejected, up to plan"])
    expect read_file("w/inbox/a.jsonl") is none and read_file("w/done/a.jsonl") is not none

    expect run_command("once w --today 2027-03-14") == printed([])
    expect run_command("once w --today 2027-03-15")
      == printed(["ordered: RO-000001 from acme, 1 line for 15.00 (urgent)"])
    expect (read_file("w/outbox/RO-000001.json") else "").contains(`"due": "2027-03-20"`)

    refusal = `{"id":"no","type":"refuse","order":"RO-000001","part":"bolt"}`
    write_file("w/inbox/a.jsonl", bolts_needed("2027-03-20") + refusal)
    expect run_command("once w --today 2027-03-15").stdout.lines()[..2] == [
      "saved: 1 new, 1 repeated, 0 rejected, up to no",
      "ordered: RO-000002 from brix, 1 line for 30.00 (urgent)",
    ]
    expect read_file("w/reports/000001.txt")
      == "2027-03-15 declined: acme won't deliver 30 of bolt on RO-000001\n"
        + "2027-03-15 runs out: bolt on 2027-03-20, before what's ordered can come\n"
  })
}

test "a backlog is read in the order of its names, before anything is ordered" with scenarios {
  with_tool(() => {
    write_file("w/inbox/2.jsonl", `{"id":"in","type":"delivery","part":"belt","quantity":2}`)
    write_file("w/inbox/1.jsonl", no_belts)
    for unfinished in ["3.tmp", ".3.jsonl"] { write_file("w/inbox/{unfinished}", "half a") }
    expect run_command(once) == printed(["saved: 2 new, 0 repeated, 0 rejected, up to in"])
  })
}

test "a file that a crash left is read before a new one of its name" with scenarios {
  with_tool(() => {
    write_file("w/state/working/a.jsonl", bolts_needed("2027-03-20"))
    write_file("w/inbox/a.jsonl", no_belts.replace("0", "2"))
    expect run_command(once) == printed([
      "saved: 1 new, 0 repeated, 0 rejected, up to plan",
      "saved: 1 new, 0 repeated, 0 rejected, up to count",
    ])
  })
}

fn hard_link(from: Path, at: Path) {
  scenarios.main_host().run_function(() => {
    io.remove(at) catch e { panic("{e}") }
    file_details.make_hard_link(from, at) catch e { panic("{e}") }
  })
}

test "a file that's linked back from done/ doesn't hold up the next of its name" with scenarios {
  with_tool(() => {
    write_file("w/inbox/a.jsonl", bolts_needed("2027-03-20"))
    expect run_command(once).exit_code == 0
    hard_link("w/done/a.jsonl", "w/inbox/a.jsonl")
    expect run_command(once) == printed(["saved: 0 new, 1 repeated, 0 rejected, up to plan"])
    expect run_command(once) == printed([])

    write_file("w/inbox/a.jsonl", no_belts)
    expect run_command(once) == printed([
      "saved: 1 new, 0 repeated, 0 rejected, up to count",
      "ordered: RO-000001 from brix, 1 line for 80.00 (urgent)",
    ])
  })
}

test "a folder that has one file in both state/working/ and done/ recovers" with scenarios {
  with_tool(() => {
    write_file("w/inbox/a.jsonl", bolts_needed("2027-03-20"))
    expect run_command(once).exit_code == 0
    hard_link("w/done/a.jsonl", "w/state/working/a.jsonl")
    write_file("w/inbox/a.jsonl", no_belts)
    expect run_command(once) == printed([
      "saved: 0 new, 1 repeated, 0 rejected, up to plan",
      "saved: 1 new, 0 repeated, 0 rejected, up to count",
      "ordered: RO-000001 from brix, 1 line for 80.00 (urgent)",
    ])
    expect read_file("w/done/a.jsonl") == no_belts
  })
}

type FileName = a | b

// A sender has its own files in mine/, and can also take one from done/.
type Origin = mine | done
data Resend { origin: Origin, from: FileName, to: FileName, ends_batch: Bool }

test "sending hard links does just what sending copies does" (resends: [Resend; 8]) with scenarios {
  with_tool(() => {
    for top in ["links", "copies"] {
      write_file("{top}/catalog.json", factory.catalog_json)
      write_file("{top}/mine/a.jsonl", no_belts)
      write_file("{top}/mine/b.jsonl", "not an event")
      expect run_command("once {top}").exit_code == 0
    }

    for resend in resends {
      (origin, from, to) = (resend.origin.name, resend.from.name, resend.to.name)
      write_file("copies/inbox/{to}.jsonl", read_file("copies/{origin}/{from}.jsonl") else continue)
      hard_link("links/{origin}/{from}.jsonl", "links/inbox/{to}.jsonl")
      if resend.ends_batch {
        expect run_command("once links") == run_command("once copies")
        expect run_command("once links") == printed([])
      }
    }
  })
}

test "a file that can't be read is reported and kept, and doesn't hold up others" with scenarios {
  with_tool(() => {
    for name in ["a", "b"] {
      write_file("w/inbox/{name}.jsonl", bolts_needed("2027-03-20"))
    }

    set_mode("inbox/a.jsonl", 0o200)
    expect run_command(once) == printed([
      "saved: 1 new, 0 repeated, 0 rejected, up to plan",
      "unreadable: a.jsonl was skipped, since permission was denied",
    ])

    expect read_file("w/done/a.jsonl") is none
    set_mode("inbox/a.jsonl", 0o644)
    expect run_command(once) == printed(["saved: 0 new, 1 repeated, 0 rejected, up to plan"])
  })
}

test "mistakes have their exit codes" with scenarios {
  with_tool(() => {
    expect run_command("once w --today 9999-12-31").exit_code == 2
    expect run_command("once nowhere").exit_code == 1
    write_file("w/state/books", "?")
    expect run_command(once)
      == CommandResult { exit_code: 1, stderr: "reorder: state/books is missing or damaged\n" }
    write_file("w/catalog.json", "[]")
    expect run_command(once).exit_code == 2
  })
}

test "two workers at once order the same as one" with scenarios {
  with_tool(() => {
    write_file("w/inbox/a.jsonl", no_belts)
    check_concurrent(once, once, busy: ["another worker"])
  })
}

test "status and project read the saved books, even beside a worker" with scenarios {
  with_tool(() => {
    write_file("w/inbox/a.jsonl", no_belts)
    check_concurrent("status w --today 2027-03-01", once)
  })
}

test "project shows a part that's in the books, and refuses any other" with scenarios {
  with_tool(() => {
    write_file("w/inbox/a.jsonl", no_belts)
    expect run_command(once).exit_code == 0
    expect run_command("project w belt --today 2027-03-01") == printed([
      "0 on the shelf, safety stock 2",
      "date        in  out  stock",
      "2027-03-01   0    0      0  short",
      "2027-03-04   2    0      2",
    ])
    expect run_command("project w gear")
      == CommandResult { exit_code: 2, stderr: "reorder: no event has named the part gear\n" }
  })
}

// Takes an order out of the outbox, as the program that mails them would.
fn collect_order(number: Int) -> Text? {
  path = "w/outbox/RO-00000{number}.json"
  contents = try read_file(path)
  scenarios.remove_file(path)
  contents
}

test "whatever fails, each event counts once and each order is sent once" with scenarios {
  with_tool(() => {
    expect run_command(once).exit_code == 0
    write_file("w/inbox/a.jsonl", `{"id":"out","type":"withdrawal","part":"belt","quantity":3}`)
    simulate(() => { _ = run_command(once) })

    first = collect_order(1)
    expect run_command(once).exit_code == 0
    second = collect_order(1)
    expect (first is none) != (second is none)
    expect (first else second else "").contains(`"quantity": 5,`)

    scenarios.power_loss()
    expect run_command(once) == printed([])
    expect collect_order(2) is none and read_file("w/reports/000002.txt") is none
    expect read_file("w/reports/000001.txt") is not none
    expect run_command("project w belt").stdout.starts_with("-3 on the shelf")
  })
}

test "whatever fails, a refusal is reported once and moved once" with scenarios {
  with_tool(() => {
    write_file("w/inbox/a.jsonl", bolts_needed("2027-03-06"))
    expect run_command(once).exit_code == 0 and collect_order(1) is not none
    write_file("w/inbox/b.jsonl", `{"id":"no","type":"refuse","order":"RO-000001","part":"bolt"}`)
    simulate(() => { _ = run_command(once) })

    expect run_command(once).exit_code == 0
    expect collect_order(1) is none and collect_order(3) is none
    expect collect_order(2) is some(moved)
      and moved.contains(`"supplier": "brix"`)
      and moved.contains(`"quantity": 50,`)
    expect read_file("w/reports/000001.txt")
      == "2027-03-01 declined: acme won't deliver 30 of bolt on RO-000001\n"
        + "2027-03-01 runs out: bolt on 2027-03-06, before what's ordered can come\n"
    expect read_file("w/reports/000002.txt") is none
  })
}

test "a reply or a delivery for no open line reaches purchasing" with scenarios {
  with_tool(() => {
    reply = `{"id":"yes","type":"confirm","order":"P7","part":"bolt"}`
    write_file("w/inbox/a.jsonl", reply)
    expect run_command(once).stdout.starts_with("saved: 0 new, 0 repeated, 1 rejected\n")
    expect read_file("w/reports/000001.txt")
      == "2027-03-01 rejected: a.jsonl line 1: that order has no open line for that part: {reply}\n"

    write_file(
      "w/inbox/b.jsonl",
      `{"id":"in","type":"delivery","order":"P7","part":"bolt","quantity":4}`,
    )
    expect run_command(once).exit_code == 0
    expect read_file("w/reports/000002.txt")
      == "2027-03-01 unexpected: 4 of bolt were shelved, but P7 has no open line for them\n"
  })
}

test "purchasing is told when a remainder goes back to the supplier that declined it"
    with scenarios {
  with_tool(() => {
    write_file("w/inbox/a.jsonl", no_belts)
    expect run_command(once).exit_code == 0
    write_file(
      "w/inbox/b.jsonl",
      `{"id":"no","type":"refuse","order":"RO-000001","part":"belt"}`
        + "\n"
        + `{"id":"more","type":"demand","part":"belt","job":"J1","quantity":3,"date":"2027-04-01"}`,
    )
    expect run_command(once).stdout.contains("ordered: RO-000002 from brix, 1 line for 200.00")
    expect read_file("w/reports/000001.txt")
      == "2027-03-01 declined: brix won't deliver 2 of belt on RO-000001\n"
        + "2027-03-01 no other source: 2 of belt will be asked for again, now that 5 are needed\n"

    write_file("w/inbox/c.jsonl", `{"id":"no 2","type":"refuse","order":"RO-000002","part":"belt"}`)
    expect run_command(once).stdout.lines()[1..] == [
      "declined: brix won't deliver 5 of belt on RO-000002",
      "no source: 5 of belt needed by 2027-03-01, declined by brix",
    ]
    expect run_command(once) == printed([])
  })
}

test "a name can't put control characters on a terminal or in a report" with scenarios {
  with_tool(() => {
    name = "a" + each(`\u009b`, `\u0085`, `\u202e`) + "b"
    lines = `{"id":"1","type":"ordered","order":"NAME","supplier":"NAME","date":"2027-01-01",`
      + `"part":"NAME","quantity":1}`
      + "\n"
      + `{"id":"NAME","type":"recount","part":"belt","quantity":0}`
    write_file("w/inbox/a.jsonl", lines.replace("NAME", name))
    write_file("w/catalog.json", factory.catalog_json.replace("brix", name))
    shown: List<Text> = [
      run_command(once).stdout,
      run_command("status w --today 2027-03-01").stdout,
      read_file("w/reports/000001.txt") else "",
    ]
    for text in shown {
      expect text.contains("overdue: 1 of a")
      expect text.char_list().all(char => char == '\n' or not char.is_unsafe_to_print())
    }
  })
}

const two_sources = `
  "bolt": {"sources": [
    {"supplier": "acme", "pack": 50, "minimum": 100, "pack_price": 12.5, "lead_days": 5},
    {"supplier": "brix", "pack": 20, "pack_price": 6, "lead_days": 3}
  ]}
  `

test "a delivery with no order is reported once, if its part has open lines" with scenarios {
  with_tool(() => {
    write_catalog([acme, brix], two_sources)
    write_file("w/inbox/last.jsonl", `{"id":"e5","type":"delivery","part":"nut","quantity":5}`)
    unmatched = "unmatched: 100 of bolt were shelved with no order, and may belong to H2, H1"
    expect once_with("2027-03-01", [
      ("e1", `"type":"delivery","quantity":7`),
      ("e2", `"type":"ordered","order":"H2","supplier":"acme","quantity":100,"date":"2027-03-09"`),
      ("e3", `"type":"ordered","order":"H1","supplier":"brix","quantity":40,"date":"2027-03-05"`),
      ("e4", `"type":"delivery","quantity":100`),
      ("e4", `"type":"delivery","quantity":100`),
    ]) == printed(["saved: 5 new, 1 repeated, 0 rejected, up to e5", unmatched])
    expect read_file("w/reports/000001.txt") == "2027-03-01 {unmatched}\n"
    expect run_command("once w --today 2027-03-02") == printed([])

    // This is how README.md says to put the books right.
    expect once_with("2027-03-02", [
      ("e6", `"type":"delivery","order":"H2","quantity":100`),
      ("e7", `"type":"withdrawal","quantity":100`),
    ]) == printed(["saved: 2 new, 0 repeated, 0 rejected, up to e7"])
    expect run_command("project w bolt --today 2027-03-02") == printed([
      "107 on the shelf, safety stock 0",
      "date        in  out  stock",
      "2027-03-02   0    0    107",
      "2027-03-05  40    0    147",
    ])
  })
}

test "a cut of one piece doesn't take another job's hundred with it" with scenarios {
  with_tool(() => {
    write_catalog([acme, brix], `
      "bolt": {"sources": [
        {"supplier": "acme", "pack_price": 0.1, "lead_days": 3},
        {"supplier": "brix", "pack_price": 0.2, "lead_days": 20}
      ]}
      `)
    expect once_with("2027-03-02", [
      ("e1", `"type":"demand","job":"J1","quantity":10,"date":"2027-03-04"`),
      ("e2", `"type":"ordered","order":"H1","supplier":"acme","quantity":10,"date":"2027-03-04"`),
      ("e3", `"type":"demand","job":"J2","quantity":100,"date":"2027-03-12"`),
      ("e4", `"type":"reduce","order":"H1","quantity":9`),
    ])
      == printed([
        "saved: 4 new, 0 repeated, 0 rejected, up to e4",
        "ordered: RO-000001 from acme, 1 line for 10.00 (urgent)",
        "ordered: RO-000002 from brix, 1 line for 0.20 (urgent)",
        "declined: acme won't deliver 1 of bolt on H1",
        "runs out: bolt on 2027-03-04, before what's ordered can come",
      ])
  })
}

test "a part is in two baskets, and its remainder stays when the other leaves" with scenarios {
  with_tool(() => {
    write_catalog([acme, brix], two_sources)
    expect once_with("2027-03-01", [
      ("e1", `"type":"demand","job":"J1","quantity":400,"date":"2027-03-22"`),
    ])
      == printed([
        "saved: 1 new, 0 repeated, 0 rejected, up to e1",
        "ordered: RO-000001 from acme, 1 line for 100.00 (free_shipping)",
      ])

    expect once_with("2027-03-02", [
      ("e2", `"type":"demand","job":"J2","quantity":160,"date":"2027-03-30"`),
      ("e3", `"type":"reduce","order":"RO-000001","quantity":370`),
    ])
      == printed([
        "saved: 2 new, 0 repeated, 0 rejected, up to e3",
        "declined: acme won't deliver 30 of bolt on RO-000001",
      ])
    expect run_command("status w --today 2027-03-02") == printed([
      "Basket for acme: 37.50 of 100.00, leaves by 2027-03-25",
      "part  quantity   cost  needed on   order by",
      "bolt       150  37.50  2027-03-30  2027-03-25",
      "",
      "Basket for brix: 12.00 of 250.00, leaves by 2027-03-19",
      "part  quantity   cost  needed on   order by",
      "bolt        40  12.00  2027-03-22  2027-03-19",
      "",
      "On order",
      "order      supplier  part  to come  due         confirmed",
      "RO-000001  acme      bolt      370  2027-03-06  yes",
    ])

    expect once_with("2027-03-03", [
      ("e4", `"type":"demand","job":"J3","quantity":250,"date":"2027-04-05"`),
    ])
      == printed([
        "saved: 1 new, 0 repeated, 0 rejected, up to e4",
        "ordered: RO-000002 from acme, 1 line for 100.00 (free_shipping)",
      ])

    expect once_with("2027-04-02", [
      ("e5", `"type":"delivery","order":"RO-000001","quantity":370`),
      ("e6", `"type":"delivery","order":"RO-000002","quantity":400`),
    ])
      == printed([
        "saved: 2 new, 0 repeated, 0 rejected, up to e6",
        "ordered: RO-000003 from brix, 1 line for 12.00 (urgent)",
      ])
  })
}

const slow_and_fast = `
  "bolt": {"sources": [
    {"supplier": "acme", "pack": 50, "pack_price": 10, "lead_days": 20},
    {"supplier": "brix", "pack": 10, "pack_price": 3, "lead_days": 3}
  ]},
  "nut": {"sources": [
    {"supplier": "brix", "pack": 50, "pack_price": 5, "lead_days": 20},
    {"supplier": "cobb", "pack": 10, "pack_price": 2, "lead_days": 3}
  ]}
  `

// Returns the events for a part's jobs, and for a line of 100 that's due for the first and is cut
// to
// 70.
fn cut_by_30(name: Str, supplier: Str, order: Str, jobs: [(Int, Str)]) -> List<(Text, Text, Text)> {
  var fields: List<Text> = [
    `"type":"ordered","quantity":100,`
      + "\"order\":\"{order}\",\"supplier\":\"{supplier}\",\"date\":\"{jobs[0].1}\"",
    `"type":"reduce","quantity":70,` + "\"order\":\"{order}\"",
  ]
  for at, (quantity, date) in jobs {
    fields.push(
      `"type":"demand",` + "\"job\":\"J{at}\",\"quantity\":{quantity},\"date\":\"{date}\""
    )
  }

  var events = List<(Text, Text, Text)>()
  for at, each in fields { events.push(("{name}{at + 1}", name, each)) }
  events
}

const bolts_declined = "declined: acme won't deliver 30 of bolt on H1"

test "a remainder leaves with the other line, whose spare pieces would come too late"
    with scenarios {
  with_tool(() => {
    write_catalog([acme, brix, cobb], slow_and_fast)
    events = cut_by_30("bolt", "acme", "H1", [(100, "2027-03-11"), (5, "2027-03-22")])
    expect once_with_parts("2027-03-01", events)
      == printed(["saved: 4 new, 0 repeated, 0 rejected, up to bolt4", bolts_declined])
    expect run_command("status w --today 2027-03-01").stdout
      .contains("Basket for brix: 9.00 of 250.00, leaves by 2027-03-08\n")
    expect run_command("status w --today 2027-03-02") == printed([
      "Basket for acme: 10.00 of 100.00, ready to leave",
      "part  quantity   cost  needed on   order by",
      "bolt        50  10.00  2027-03-22  2027-03-02",
      "",
      "Basket for brix: 9.00 of 250.00, ready to leave",
      "part  quantity  cost  needed on   order by",
      "bolt        30  9.00  2027-03-11  2027-03-08",
      "",
      "On order",
      "order  supplier  part  to come  due         confirmed",
      "H1     acme      bolt       70  2027-03-11  yes",
    ])
    expect run_command("once w --today 2027-03-02") == printed([
      "ordered: RO-000001 from acme, 1 line for 10.00 (urgent)",
      "ordered: RO-000002 from brix, 1 line for 9.00 (urgent)",
    ])
  })
}

test "a remainder that would shrink leaves whole, in the catalog's order" with scenarios {
  with_tool(() => {
    write_catalog([brix, acme, cobb], slow_and_fast)
    events = cut_by_30("bolt", "acme", "H1", [(100, "2027-03-11"), (490, "2027-04-10")])
    expect once_with_parts("2027-03-01", events) == printed([
      "saved: 4 new, 0 repeated, 0 rejected, up to bolt4",
      "ordered: RO-000001 from brix, 1 line for 9.00 (urgent)",
      "ordered: RO-000002 from acme, 1 line for 100.00 (free_shipping)",
      bolts_declined,
    ])
  })
}

test "a remainder waits if the other line costs no day anything" with scenarios {
  cases: List<List<(Int, Str)>> = [
    [(100, "2027-03-11"), (491, "2027-04-10")],  // The 21 that are left still take three packs.
    [(100, "2027-03-21"), (490, "2027-04-10")],  // The other line comes on the day.
    [(90, "2027-03-11"), (10, "2027-03-26"), (490, "2027-04-10")],  // The 20 that are left will do.
  ]
  jobs = cases[each(0..3)]
  with_tool(() => {
    write_catalog([acme, brix, cobb], slow_and_fast)
    events = cut_by_30("bolt", "acme", "H1", jobs)
    expect once_with_parts("2027-03-01", events) == printed([
      "saved: {jobs.size + 2} new, 0 repeated, 0 rejected, up to bolt{jobs.size + 2}",
      "ordered: RO-000001 from acme, 1 line for 100.00 (free_shipping)",
      bolts_declined,
    ])
  })
}

test "a basket that leaves for one remainder takes another part's along" with scenarios {
  with_tool(() => {
    write_catalog([cobb, brix, acme], slow_and_fast)
    events = cut_by_30("bolt", "acme", "H1", [(100, "2027-03-11"), (5, "2027-03-21")])
      + cut_by_30("nut", "brix", "H2", [(100, "2027-03-11"), (5, "2027-04-10")])
    expect once_with_parts("2027-03-01", events) == printed([
      "saved: 8 new, 0 repeated, 0 rejected, up to nut4",
      "ordered: RO-000001 from cobb, 1 line for 6.00 (urgent)",
      "ordered: RO-000002 from brix, 2 lines for 14.00 (urgent)",
      "ordered: RO-000003 from acme, 1 line for 10.00 (urgent)",
      bolts_declined,
      "declined: brix won't deliver 30 of nut on H2",
    ])
  })
}

test "steady use is seen coming, ships free, and isn't bought again when it's late" with scenarios {
  with_tool(() => {
    write_catalog(
      [acme, brix],
      `
        "bolt": {"safety_stock": 20, "monthly_use": 90, "cover_days": 20, "sources": [
          {"supplier": "acme", "pack": 50, "pack_price": 10, "lead_days": 5}
        ]},
        "nut": {"monthly_use": 45, "sources": [
          {"supplier": "acme", "pack": 10, "pack_price": 1, "lead_days": 10}
        ]}
        `,
      cover_days: 30,
    )
    expect once_with_parts("2027-03-01", [
      ("e1", "bolt", `"type":"recount","quantity":60`),
      ("e2", "nut", `"type":"recount","quantity":31`),
      ("e3", "bolt", `"type":"demand","job":"J1","quantity":10,"date":"2027-03-05"`),
      ("e4", "bolt", `"type":"demand","job":"J2","quantity":500,"date":"2027-03-27"`),
    ]) == printed(["saved: 4 new, 0 repeated, 0 rejected, up to e4"])
    expect run_command("status w --today 2027-03-01") == printed([
      "Basket for acme: 13.00 of 100.00, leaves by 2027-03-07",
      "part  quantity   cost  needed on   order by",
      "bolt        50  10.00  2027-03-12  2027-03-07",
      "nut         30   3.00  2027-03-23  2027-03-13",
    ])
    expect run_command("project w bolt --today 2027-03-01") == printed([
      "60 on the shelf, safety stock 20, monthly use 90, horizon 2027-03-26",
      "date        in  out  stock",
      "2027-03-01   0    0     60",
      "2027-03-05   0   22     38",
      "2027-03-12   0   21     17  short",
      "2027-03-26   0   42    -25  short",
      "2027-03-27   0  500   -525  short",
    ])

    expect run_command("once w --today 2027-03-02")
      == printed(["ordered: RO-000001 from acme, 2 lines for 113.00 (free_shipping)"])
    expect once_with_parts("2027-03-03", [
      ("e5", "bolt", `"type":"confirm","order":"RO-000001","date":"2027-05-01"`),
      ("e6", "bolt", `"type":"demand","job":"J3","quantity":1000,"date":"2027-09-01"`),
      ("e7", "nut", `"type":"demand","job":"J3","quantity":1000,"date":"2027-09-01"`),
      ("e8", "nut", `"type":"refuse","order":"RO-000001"`),
    ])
      == printed([
        "saved: 4 new, 0 repeated, 0 rejected, up to e8",
        "declined: acme won't deliver 30 of nut on RO-000001",
        "runs out: bolt on 2027-03-20, before what's ordered can come",
        "no source: 29 of nut needed by 2027-03-25, declined by acme",
      ])
  })
}

test "an empty shelf is refilled, however slow the use or quick the source" with scenarios {
  with_tool(() => {
    write_catalog(never_free, `
      "bolt": {"monthly_use": 5, "cover_days": 60, "sources": [
        {"supplier": "acme", "pack_price": 1, "lead_days": 5}
      ]},
      "nut": {"monthly_use": 1, "cover_days": 0, "sources": [
        {"supplier": "acme", "pack_price": 2, "lead_days": 10},
        {"supplier": "brix", "pack_price": 3, "lead_days": 3}
      ]},
      "washer": {"monthly_use": 300, "cover_days": 2, "sources": [
        {"supplier": "acme", "pack_price": 1, "lead_days": 0}
      ]},
      "wire": {"monthly_use": 5, "cover_days": 60, "sources": [
        {"supplier": "cobb", "pack_price": 1, "lead_days": 5}
      ]}
      `)
    expect once_with_parts("2027-03-01", [
      ("e1", "bolt", `"type":"recount","quantity":0`),
      ("e2", "nut", `"type":"recount","quantity":0`),
      ("e3", "washer", `"type":"recount","quantity":0`),
      ("e4", "wire", `"type":"recount","quantity":1`),
    ])
      == printed([
        "saved: 4 new, 0 repeated, 0 rejected, up to e4",
        "ordered: RO-000001 from acme, 3 lines for 32.00 (urgent)",
        "runs out: nut on 2027-03-04, before what's ordered can come",
      ])
    expect once_with_parts("2027-03-02", [
      ("e5", "washer", `"type":"delivery","order":"RO-000001","quantity":20`),
      ("e6", "nut", `"type":"refuse","order":"RO-000001"`),
    ])
      == printed([
        "saved: 2 new, 0 repeated, 0 rejected, up to e6",
        "ordered: RO-000002 from brix, 1 line for 3.00 (urgent)",
        "declined: acme won't deliver 1 of nut on RO-000001",
      ])
  })
}

test "a source that declined one piece is still asked for hundreds" with scenarios {
  with_tool(() => {
    write_catalog(never_free, `
      "bolt": {"sources": [
        {"supplier": "acme", "pack_price": 1, "lead_days": 5},
        {"supplier": "brix", "pack_price": 1, "lead_days": 3}
      ]}
      `)
    expect once_with("2027-03-26", [
      ("e1", `"type":"demand","job":"J","quantity":500,"date":"2027-03-31"`),
      ("e2", `"type":"ordered","order":"H1","supplier":"brix","quantity":10,"date":"2027-03-26"`),
      ("e3", `"type":"reduce","order":"H1","quantity":9`),
      ("e4", `"type":"delivery","order":"H1","quantity":9`),
    ])
      == printed([
        "saved: 4 new, 0 repeated, 0 rejected, up to e4",
        "ordered: RO-000001 from acme, 1 line for 491.00 (urgent)",
        "declined: brix won't deliver 1 of bolt on H1",
      ])
    expect once_with("2027-03-27", [("e5", `"type":"refuse","order":"RO-000001"`)]) == printed([
      "saved: 1 new, 0 repeated, 0 rejected, up to e5",
      "declined: acme won't deliver 491 of bolt on RO-000001",
    ])
    expect run_command("status w --today 2027-03-29") == printed([
      "Basket for brix: 491.00 of 1000.00, ready to leave",
      "part  quantity    cost  needed on   order by",
      "bolt       491  491.00  2027-03-31  2027-03-29",
      "",
      "Problems",
      "runs out: bolt on 2027-03-31, before what's ordered can come",
    ])
    expect run_command("once w --today 2027-03-28")
      == printed(["ordered: RO-000002 from brix, 1 line for 491.00 (urgent)"])
    expect once_with("2027-03-29", [("e6", `"type":"refuse","order":"RO-000002"`)]) == printed([
      "saved: 1 new, 0 repeated, 0 rejected, up to e6",
      "declined: brix won't deliver 491 of bolt on RO-000002",
      "no source: 491 of bolt needed by 2027-03-31, declined by acme, brix",
    ])
  })
}

test "steady use with no days of cover stops the worker, which names the part" with scenarios {
  with_tool(() => {
    write_catalog(
      [acme, brix],
      `"bolt": {"monthly_use": 90, "cover_days": 20}, "washer": {"monthly_use": 1}`,
    )
    expect once_with("2027-03-01", [("e1", `"type":"recount","quantity":0`)]) == CommandResult {
      exit_code: 2,
      stderr: "reorder: catalog.json: washer has a monthly_use, so it needs cover_days\n",
    }
  })
}

test "a mistake in a part's terms stops the worker, which names the part" with scenarios {
  with_tool(() => {
    write_catalog(never_free, `"bolt": {}, "washer": {"cover_days": -1}`)
    expect once_with("2027-03-01", [("e1", `"type":"recount","quantity":0`)]) == CommandResult {
      exit_code: 2,
      stderr: "reorder: catalog.json: parts.washer.cover_days: must be 0 to 3650\n",
    }
  })
}

test "the most use, lead time and cover work on the last date that's allowed" with scenarios {
  with_tool(() => {
    write_catalog([acme, brix], `
      "bolt": {"monthly_use": 1000000000, "cover_days": 3650, "sources": [
        {"supplier": "acme", "pack_price": 1000000000, "lead_days": 3650}
      ]}
      `)
    expect once_with("9980-12-31", [("e1", `"type":"recount","quantity":0`)]) == printed([
      "saved: 1 new, 0 repeated, 0 rejected, up to e1",
      "ordered: RO-000001 from acme, 1 line for 231300000000000000000.00 (free_shipping)",
      "runs out: bolt on 9981-01-01, before what's ordered can come",
    ])
    expect run_command("project w bolt --today 9980-12-31").stdout.contains("horizon 9999-12-31\n")
  })
}

test "a line for a far job doesn't hide a near need, and only listed parts have a horizon"
    with scenarios {
  with_tool(() => {
    write_catalog(
      [acme, brix],
      `
        "bolt": {"sources": [{"supplier": "acme", "pack": 1, "pack_price": 1, "lead_days": 5}]},
        "nut": {"sources": [{"supplier": "acme", "pack": 1, "pack_price": 0.1, "lead_days": 5}]},
        "washer": {}
        `,
      cover_days: 10,
    )
    by_hand = `"type":"ordered","order":"H1","supplier":"acme","quantity":100,"date":"2027-03-14"`
    expect once_with_parts("2027-03-01", [
      ("e1", "bolt", `"type":"demand","job":"J1","quantity":40,"date":"2027-03-06"`),
      ("e2", "bolt", by_hand),
      ("e3", "bolt", `"type":"demand","job":"J2","quantity":300,"date":"2027-03-20"`),
      ("e4", "nut", `"type":"demand","job":"J1","quantity":40,"date":"2027-03-06"`),
      ("e5", "nut", by_hand),
      ("e6", "nut", `"type":"demand","job":"J2","quantity":70,"date":"2027-03-20"`),
      ("e7", "washer", `"type":"demand","job":"J3","quantity":5,"date":"2027-03-11"`),
      ("e8", "washer", `"type":"demand","job":"J4","quantity":7,"date":"2027-03-12"`),
      ("e9", "wire", `"type":"demand","job":"J5","quantity":9,"date":"2027-12-01"`),
    ])
      == printed([
        "saved: 9 new, 0 repeated, 0 rejected, up to e9",
        "ordered: RO-000001 from acme, 2 lines for 41.00 (urgent)",
        "runs out: nut on 2027-03-06, before what's ordered can come",
        "no source: 5 of washer needed by 2027-03-11, and the catalog has no supplier for it",
        "no source: 9 of wire needed by 2027-12-01, and the catalog has no supplier for it",
      ])
  })
}

test "a remainder that can't come by the horizon is still moved, once" with scenarios {
  with_tool(() => {
    write_catalog([acme, brix], `
      "bolt": {"cover_days": 0, "sources": [
        {"supplier": "acme", "pack": 50, "pack_price": 10, "lead_days": 5},
        {"supplier": "brix", "pack": 10, "pack_price": 3, "lead_days": 20}
      ]}
      `)
    expect once_with("2027-03-01", [
      ("e1", `"type":"demand","job":"J1","quantity":100,"date":"2027-03-06"`),
      ("e2", `"type":"ordered","order":"H1","supplier":"acme","quantity":100,"date":"2027-03-06"`),
      ("e3", `"type":"reduce","order":"H1","quantity":70`),
      ("e4", `"type":"demand","job":"J2","quantity":5000,"date":"2027-03-07"`),
    ])
      == printed([
        "saved: 4 new, 0 repeated, 0 rejected, up to e4",
        "ordered: RO-000001 from brix, 1 line for 9.00 (urgent)",
        bolts_declined,
        "runs out: bolt on 2027-03-06, before what's ordered can come",
      ])
    expect run_command(once) == printed([])
  })
}

// 2027-03-01 is a Monday.
const acme_twice_weekly: Text = supplier_entry("acme", 100, `["thu", "mon"]`)

const three_parts = `
  "bolt": {"sources": [{"supplier": "acme", "pack": 50, "pack_price": 25, "lead_days": 5}]},
  "nut": {"sources": [{"supplier": "acme", "pack": 100, "pack_price": 4, "lead_days": 10}]},
  "washer": {"sources": [{"supplier": "brix", "pack": 10, "pack_price": 10, "lead_days": 3}]}
  `

test "a basket goes on collecting until an order day, and is judged afresh then" with scenarios {
  with_tool(() => {
    write_catalog([acme_twice_weekly, supplier_entry("brix", 50)], three_parts)
    expect once_with_parts("2027-03-02", [
      ("e1", "bolt", `"type":"demand","job":"J1","quantity":200,"date":"2027-03-23"`),
      ("e2", "washer", `"type":"demand","job":"J1","quantity":50,"date":"2027-03-23"`),
    ])
      == printed([
        "saved: 2 new, 0 repeated, 0 rejected, up to e2",
        "ordered: RO-000001 from brix, 1 line for 50.00 (free_shipping)",
      ])
    expect run_command("status w --today 2027-03-02") == printed([
      "Basket for acme: 100.00 of 100.00, leaves by 2027-03-04",
      "part  quantity    cost  needed on   order by",
      "bolt       200  100.00  2027-03-23  2027-03-18",
      "",
      "On order",
      "order      supplier  part    to come  due         confirmed",
      "RO-000001  brix      washer       50  2027-03-05  no",
    ])
    expect once_with_parts("2027-03-04", [
      ("e3", "nut", `"type":"demand","job":"J1","quantity":150,"date":"2027-03-25"`),
    ])
      == printed([
        "saved: 1 new, 0 repeated, 0 rejected, up to e3",
        "ordered: RO-000002 from acme, 2 lines for 108.00 (free_shipping)",
      ])

    // The next basket ships free on Saturday, but no longer does on Monday.
    expect once_with_parts("2027-03-06", [
      ("e4", "washer", `"type":"delivery","quantity":50,"order":"RO-000001"`),
      ("e5", "bolt", `"type":"demand","job":"J2","quantity":200,"date":"2027-03-30"`),
    ]) == printed(["saved: 2 new, 0 repeated, 0 rejected, up to e5"])
    expect once_with("2027-03-08", [
      ("e6", `"type":"demand","job":"J2","quantity":50,"date":"2027-03-30"`),
    ]) == printed(["saved: 1 new, 0 repeated, 0 rejected, up to e6"])
    expect run_command("status w --today 2027-03-08") == printed([
      "Basket for acme: 25.00 of 100.00, leaves by 2027-03-25",
      "part  quantity   cost  needed on   order by",
      "bolt        50  25.00  2027-03-30  2027-03-25",
      "",
      "On order",
      "order      supplier  part  to come  due         confirmed",
      "RO-000002  acme      bolt      200  2027-03-09  no",
      "RO-000002  acme      nut       200  2027-03-14  no",
    ])
    expect once_with_parts("2027-03-25", [
      ("e7", "bolt", `"type":"delivery","quantity":200,"order":"RO-000002"`),
      ("e8", "nut", `"type":"delivery","quantity":200,"order":"RO-000002"`),
    ])
      == printed([
        "saved: 2 new, 0 repeated, 0 rejected, up to e8",
        "ordered: RO-000003 from acme, 1 line for 25.00 (urgent)",
      ])
  })
}

test "a supplier with an empty list of order days breaks the catalog" with scenarios {
  with_tool(() => {
    write_catalog([acme_twice_weekly, supplier_entry("brix", 50, "[]")], three_parts)
    expect once_with("2027-03-01", [
      ("e1", `"type":"demand","job":"J1","quantity":200,"date":"2027-03-23"`),
    ])
      == CommandResult {
        exit_code: 2,
        stderr: "reorder: catalog.json: suppliers.brix.order_days: "
          + "must have at least one day, and none twice\n",
      }
  })
}

fn remove_state() {
  scenarios.main_host().run_function(() => {
    io.remove_tree("w/state") catch e { panic("{e}") }
  })
}

fn whole_disk() -> (Map<Text, List<u8>>, Map<Text, Bool>) {
  scenarios.main_host().edit_disk(disk => (disk.files, disk.folders))
}

test "a worker that has lost state/ won't start beside an order or a report" with scenarios {
  with_tool(() => {
    write_file("w/inbox/a.jsonl", `{"id":"e1","type":"withdrawal","part":"bolt","quantity":5}`)
    waiting = each("outbox/RO-000001.json", "outbox/RO-1000000.json", "reports/000007.txt")
    write_file("w/{waiting}", `{"order":"RO-000001"}`)
    before = whole_disk()
    expect run_command(each(once, "run w")) == CommandResult {
      exit_code: 1,
      stderr: "reorder: state/ is missing, and starting afresh could replace {waiting}\n",
    }

    expect whole_disk() == before
  })
}

test "a worker starts afresh beside files that aren't orders or reports" with scenarios {
  with_tool(() => {
    for name in ["RO-000001.json.sent", "RO-sample.json", "000001.txt", "sent/RO-000001.json"] {
      write_file("w/outbox/{name}", "")
    }

    for name in ["readme.txt", "2027.txt", "RO-000001.json", ".000001.txt.staged"] {
      write_file("w/reports/{name}", "")
    }

    write_file("w/inbox/a.jsonl", no_belts)
    expect run_command(once).stdout.contains("ordered: RO-000001")
  })
}

test "a running worker stops when state/ is removed, and can't be started again" with scenarios {
  with_tool(() => {
    write_file("w/inbox/a.jsonl", no_belts)
    process = scenarios.start_command("run w")
    scenarios.wait(2500ms)
    remove_state()
    expect process.wait_for_exit(1m) == 1
    expect run_command(once).exit_code == 1
  })
}

type Serial = Int where 1 <= it <= 3

// A collector takes a file away, and may put it back, as a mailer does that couldn't send it.
type Chore = work | remove_state | collect(storage.Tray, Serial) | put_back(storage.Tray, Serial)

fn tray_file(tray: storage.Tray, number: Int) -> Text {
  match tray {
    :outbox => "w/outbox/RO-{number.zero_pad(6)}.json"
    :reports => "w/reports/{number.zero_pad(6)}.txt"
  }
}

test "whenever state/ is removed, no file that's waiting is replaced" (chores: [Chore; 12])
    with scenarios {
  with_tool(() => {
    var waiting = Map<Text, Text>(), has_books = false, next = 1
    for at, chore in chores {
      match chore {
        :work => {
          // Each round has a new order and a new report.
          event = `{"id":"ID","type":"withdrawal","part":"belt","quantity":1}`
          write_file("w/inbox/{at}.jsonl", event.replace("ID", "{at}") + "\nnot an event")
          new_files = storage.Tray.all.map(tray => tray_file(tray, next))
          has_books = has_books or waiting.is_empty()
          is_safe = has_books and not new_files.any(path => waiting.has(path))
          expect run_command(once).exit_code == if is_safe { 0 } else { 1 }
          if is_safe {
            for path in new_files { waiting[path] = read_file(path) else panic("it wasn't sent") }
            next += 1
          }
        }
        :remove_state => {
          remove_state()
          has_books = false
          next = 1
        }
        :collect(tray, number) => {
          scenarios.remove_file(tray_file(tray, number))
          waiting.swap_remove(tray_file(tray, number))
        }
        :put_back(tray, number) => {
          path = tray_file(tray, number)
          write_file(path, waiting.get_or_insert(path, "an earlier one"))
        }
      }

      for path, contents in waiting { expect read_file(path) == contents }
    }
  })
}

test "through rejected events and an overdue line, the only source is asked again and again"
    with scenarios {
  with_tool(() => {
    write_catalog([acme, brix], `
      "bolt": {"safety_stock": 10, "sources": [
        {"supplier": "acme", "pack": 10, "minimum": 20, "pack_price": 5, "lead_days": 5}
      ]}
      `)
    reused_id = `{"id":"e3","type":"withdrawal","part":"bolt","quantity":26,"job":"J1"}`
    no_line = `{"id":"e4","type":"confirm","part":"bolt","order":"H9"}`
    own_number = `{"id":"e5","type":"ordered","part":"bolt","order":"RO-000007",`
      + `"supplier":"acme","quantity":10,"date":"2027-03-04"}`
    lines: List<Str> = [
      `{"id":"e1","type":"recount","part":"bolt","quantity":40}`,
      `{"id":"e2","type":"demand","part":"bolt","job":"J1","quantity":60,"date":"2027-03-06"}`,
      `{"id":"e3","type":"withdrawal","part":"bolt","quantity":25,"job":"J1"}`,
      reused_id,
      no_line,
      own_number,
    ]
    write_file("w/inbox/a.jsonl", lines.join("\n") + "\n")
    expect run_command(once) == printed([
      "saved: 3 new, 0 repeated, 3 rejected, up to e3",
      "ordered: RO-000001 from acme, 1 line for 15.00 (urgent)",
      "rejected: a.jsonl line 4: a different event has had that id: {reused_id}",
      "rejected: a.jsonl line 5: that order has no open line for that part: {no_line}",
      "rejected: a.jsonl line 6: numbers that begin with RO- are the worker's own: {own_number}",
    ])

    delivery = `{"id":"e4","type":"delivery","part":"bolt","order":"RO-000001","quantity":12}`
    unexpected = `{"id":"e5","type":"delivery","part":"bolt","order":"H9","quantity":3}`
    too_many = `{"id":"e6","type":"reduce","part":"bolt","order":"RO-000001","quantity":31}`
    write_file("w/inbox/b.jsonl", "{delivery}\n{unexpected}\n{too_many}\n")
    expect run_command("once w --today 2027-03-07") == printed([
      "saved: 2 new, 0 repeated, 1 rejected, up to e5",
      "unexpected: 3 of bolt were shelved, but H9 has no open line for them",
      "rejected: b.jsonl line 3: that's more than the line is for: {too_many}",
      "overdue: 18 of bolt on RO-000001, due 2027-03-06",
    ])

    expect once_with("2027-03-08", [("e6", `"type":"refuse","order":"RO-000001"`)]) == printed([
      "saved: 1 new, 0 repeated, 0 rejected, up to e6",
      "declined: acme won't deliver 18 of bolt on RO-000001",
      "no source: 15 of bolt needed by 2027-03-08, declined by acme",
    ])
    expect once_with("2027-03-09", [("e7", `"type":"withdrawal","quantity":6`)]) == printed([
      "saved: 1 new, 0 repeated, 0 rejected, up to e7",
      "ordered: RO-000002 from acme, 1 line for 15.00 (urgent)",
      "no other source: 15 of bolt will be asked for again, now that 21 are needed",
      "runs out: bolt on 2027-03-09, before what's ordered can come",
    ])
    expect once_with("2027-03-10", [
      ("e8", `"type":"refuse","order":"RO-000002"`),
      ("e9", `"type":"demand","job":"J1","quantity":20,"date":"2027-03-12"`),
      ("e10", `"type":"retry"`),
    ])
      == printed([
        "saved: 3 new, 0 repeated, 0 rejected, up to e10",
        "ordered: RO-000003 from acme, 1 line for 10.00 (urgent)",
        "declined: acme won't deliver 30 of bolt on RO-000002",
      ])
  })
}

test "a refusal that has lapsed comes back from a line that still carries it" with scenarios {
  with_tool(() => {
    write_catalog([supplier_entry("acme", 0), supplier_entry("brix", 0)], `
      "bolt": {"sources": [
        {"supplier": "acme", "pack_price": 1, "lead_days": 5},
        {"supplier": "brix", "pack_price": 2, "lead_days": 3}
      ]}
      `)

    // Neither of these is named like a file of events, so they add nothing to the order.
    write_file("w/inbox/X.JSONL", `{"id":"x1","type":"withdrawal","part":"bolt","quantity":7}`)
    write_file(
      "w/inbox/.hidden.jsonl",
      `{"id":"x2","type":"withdrawal","part":"bolt","quantity":9}`,
    )
    expect once_with("2027-03-01", [
      ("e1", `"type":"demand","job":"J","quantity":500,"date":"2027-03-31"`),
      ("e2", `"type":"ordered","order":"H1","supplier":"brix","quantity":50,"date":"2027-03-04"`),
      ("e3", `"type":"refuse","order":"H1"`),
    ])
      == printed([
        "saved: 3 new, 0 repeated, 0 rejected, up to e3",
        "ordered: RO-000001 from acme, 1 line for 500.00 (free_shipping)",
        "declined: brix won't deliver 50 of bolt on H1",
      ])
    expect once_with("2027-03-02", [("e4", `"type":"reduce","order":"RO-000001","quantity":300`)])
      == printed([
        "saved: 1 new, 0 repeated, 0 rejected, up to e4",
        "ordered: RO-000002 from brix, 1 line for 400.00 (free_shipping)",
        "declined: acme won't deliver 200 of bolt on RO-000001",
      ])
    expect once_with("2027-03-03", [("e5", `"type":"reduce","order":"RO-000001","quantity":270`)])
      == printed([
        "saved: 1 new, 0 repeated, 0 rejected, up to e5",
        "declined: acme won't deliver 30 of bolt on RO-000001",
        "no source: 30 of bolt needed by 2027-03-31, declined by brix, acme",
      ])
  })
}
