// What purchasing is told.
import server/scenarios { read_file, run_command, write_file }
import ../factory
import ./tool {
  acme, brix, no_belts, once, once_with, printed, two_sources, with_tool, write_catalog,
}

test "a reply or a delivery for no open line reaches purchasing" with scenarios {
  with_tool(() => {
    reply = `{"id":"yes","type":"confirm","order":"P7","part":"bolt"}`
    write_file("w/inbox/a.jsonl", reply)
    expect run_command(once).stdout.starts_with("saved: 0 new, 0 repeated, 1 rejected\n")
    expect read_file("w/reports/000001.txt")
      == "2027-03-01 rejected: a.jsonl line 1: that order has no open line for that part: {reply}\n"

    write_file(
      "w/inbox/b.jsonl",
      `{"id":"in","type":"delivery","order":"P7","part":"bolt","quantity":4}`,
    )
    expect run_command(once).exit_code == 0
    expect read_file("w/reports/000002.txt")
      == "2027-03-01 unexpected: 4 of bolt were shelved, but P7 has no open line for them\n"
  })
}

test "a delivery with no order is reported once, if its part has open lines" with scenarios {
  with_tool(() => {
    write_catalog([acme, brix], two_sources)
    write_file("w/inbox/last.jsonl", `{"id":"e5","type":"delivery","part":"nut","quantity":5}`)
    unmatched = "unmatched: 100 of bolt were shelved with no order, and may belong to H2, H1"
    expect once_with("2027-03-01", [
      ("e1", `"type":"delivery","quantity":7`),
      ("e2", `"type":"ordered","order":"H2","supplier":"acme","quantity":100,"date":"2027-03-09"`),
      ("e3", `"type":"ordered","order":"H1","supplier":"brix","quantity":40,"date":"2027-03-05"`),
      ("e4", `"type":"delivery","quantity":100`),
      ("e4", `"type":"delivery","quantity":100`),
    ]) == printed(["saved: 5 new, 1 repeated, 0 rejected, up to e5", unmatched])
    expect read_file("w/reports/000001.txt") == "2027-03-01 {unmatched}\n"
    expect run_command("once w --today 2027-03-02") == printed([])

    // This is how README.md says to put the books right.
    expect once_with("2027-03-02", [
      ("e6", `"type":"delivery","order":"H2","quantity":100`),
      ("e7", `"type":"withdrawal","quantity":100`),
    ]) == printed(["saved: 2 new, 0 repeated, 0 rejected, up to e7"])
    expect run_command("project w bolt --today 2027-03-02") == printed([
      "107 on the shelf, safety stock 0",
      "date        in  out  stock",
      "2027-03-02   0    0    107",
      "2027-03-05  40    0    147",
    ])
  })
}

test "purchasing is told when a remainder goes back to the supplier that declined it"
    with scenarios {
  with_tool(() => {
    write_file("w/inbox/a.jsonl", no_belts)
    expect run_command(once).exit_code == 0
    write_file(
      "w/inbox/b.jsonl",
      `{"id":"no","type":"refuse","order":"RO-000001","part":"belt"}`
        + "\n"
        + `{"id":"more","type":"demand","part":"belt","job":"J1","quantity":3,"date":"2027-04-01"}`,
    )
    expect run_command(once).stdout.contains("ordered: RO-000002 from brix, 1 line for 200.00")
    expect read_file("w/reports/000001.txt")
      == "2027-03-01 declined: brix won't deliver 2 of belt on RO-000001\n"
        + "2027-03-01 no other source: 2 of belt will be asked for again, now that 5 are needed\n"

    write_file("w/inbox/c.jsonl", `{"id":"no 2","type":"refuse","order":"RO-000002","part":"belt"}`)
    expect run_command(once).stdout.lines()[1..] == [
      "declined: brix won't deliver 5 of belt on RO-000002",
      "no source: 5 of belt needed by 2027-03-01, declined by brix",
    ]
    expect run_command(once) == printed([])
  })
}

test "through rejected events and an overdue line, the only source is asked again and again"
    with scenarios {
  with_tool(() => {
    write_catalog([acme, brix], `
      "bolt": {"safety_stock": 10, "sources": [
        {"supplier": "acme", "pack": 10, "minimum": 20, "pack_price": 5, "lead_days": 5}
      ]}
      `)
    reused_id = `{"id":"e3","type":"withdrawal","part":"bolt","quantity":26,"job":"J1"}`
    no_line = `{"id":"e4","type":"confirm","part":"bolt","order":"H9"}`
    own_number = `{"id":"e5","type":"ordered","part":"bolt","order":"RO-000007",`
      + `"supplier":"acme","quantity":10,"date":"2027-03-04"}`
    lines: List<Str> = [
      `{"id":"e1","type":"recount","part":"bolt","quantity":40}`,
      `{"id":"e2","type":"demand","part":"bolt","job":"J1","quantity":60,"date":"2027-03-06"}`,
      `{"id":"e3","type":"withdrawal","part":"bolt","quantity":25,"job":"J1"}`,
      reused_id,
      no_line,
      own_number,
    ]
    write_file("w/inbox/a.jsonl", lines.join("\n") + "\n")
    expect run_command(once) == printed([
      "saved: 3 new, 0 repeated, 3 rejected, up to e3",
      "ordered: RO-000001 from acme, 1 line for 15.00 (urgent)",
      "rejected: a.jsonl line 4: a different event has had that id: {reused_id}",
      "rejected: a.jsonl line 5: that order has no open line for that part: {no_line}",
      "rejected: a.jsonl line 6: numbers that begin with RO- are the worker's own: {own_number}",
    ])

    delivery = `{"id":"e4","type":"delivery","part":"bolt","order":"RO-000001","quantity":12}`
    unexpected = `{"id":"e5","type":"delivery","part":"bolt","order":"H9","quantity":3}`
    too_many = `{"id":"e6","type":"reduce","part":"bolt","order":"RO-000001","quantity":31}`
    write_file("w/inbox/b.jsonl", "{delivery}\n{unexpected}\n{too_many}\n")
    expect run_command("once w --today 2027-03-07") == printed([
      "saved: 2 new, 0 repeated, 1 rejected, up to e5",
      "unexpected: 3 of bolt were shelved, but H9 has no open line for them",
      "rejected: b.jsonl line 3: that's more than the line is for: {too_many}",
      "overdue: 18 of bolt on RO-000001, due 2027-03-06",
    ])

    expect once_with("2027-03-08", [("e6", `"type":"refuse","order":"RO-000001"`)]) == printed([
      "saved: 1 new, 0 repeated, 0 rejected, up to e6",
      "declined: acme won't deliver 18 of bolt on RO-000001",
      "no source: 15 of bolt needed by 2027-03-08, declined by acme",
    ])
    expect once_with("2027-03-09", [("e7", `"type":"withdrawal","quantity":6`)]) == printed([
      "saved: 1 new, 0 repeated, 0 rejected, up to e7",
      "ordered: RO-000002 from acme, 1 line for 15.00 (urgent)",
      "no other source: 15 of bolt will be asked for again, now that 21 are needed",
      "runs out: bolt on 2027-03-09, before what's ordered can come",
    ])
    expect once_with("2027-03-10", [
      ("e8", `"type":"refuse","order":"RO-000002"`),
      ("e9", `"type":"demand","job":"J1","quantity":20,"date":"2027-03-12"`),
      ("e10", `"type":"retry"`),
    ])
      == printed([
        "saved: 3 new, 0 repeated, 0 rejected, up to e10",
        "ordered: RO-000003 from acme, 1 line for 10.00 (urgent)",
        "declined: acme won't deliver 30 of bolt on RO-000002",
      ])
  })
}

test "a name can't put control characters on a terminal or in a report" with scenarios {
  with_tool(() => {
    name = "a" + each(`\u009b`, `\u0085`, `\u202e`) + "b"
    lines = `{"id":"1","type":"ordered","order":"NAME","supplier":"NAME","date":"2027-01-01",`
      + `"part":"NAME","quantity":1}`
      + "\n"
      + `{"id":"NAME","type":"recount","part":"belt","quantity":0}`
    write_file("w/inbox/a.jsonl", lines.replace("NAME", name))
    write_file("w/catalog.json", factory.catalog_json.replace("brix", name))
    shown: List<Text> = [
      run_command(once).stdout,
      run_command("status w --today 2027-03-01").stdout,
      read_file("w/reports/000001.txt") else "",
    ]
    for text in shown {
      expect text.contains("overdue: 1 of a")
      expect text.char_list().all(char => char == '\n' or not char.is_unsafe_to_print())
    }
  })
}
