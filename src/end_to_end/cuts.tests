// Where a remainder goes, and when it leaves.
import server/scenarios { run_command, write_file }
import ./tool {
  acme, brix, cobb, never_free, once, once_with, once_with_parts, printed, supplier_entry,
  two_sources, with_tool, write_catalog,
}

test "a cut of one piece doesn't take another job's hundred with it" with scenarios {
  with_tool(() => {
    write_catalog([acme, brix], `
      "bolt": {"sources": [
        {"supplier": "acme", "pack_price": 0.1, "lead_days": 3},
        {"supplier": "brix", "pack_price": 0.2, "lead_days": 20}
      ]}
      `)
    expect once_with("2027-03-02", [
      ("e1", `"type":"demand","job":"J1","quantity":10,"date":"2027-03-04"`),
      ("e2", `"type":"ordered","order":"H1","supplier":"acme","quantity":10,"date":"2027-03-04"`),
      ("e3", `"type":"demand","job":"J2","quantity":100,"date":"2027-03-12"`),
      ("e4", `"type":"reduce","order":"H1","quantity":9`),
    ])
      == printed([
        "saved: 4 new, 0 repeated, 0 rejected, up to e4",
        "ordered: RO-000001 from acme, 1 line for 10.00 (urgent)",
        "ordered: RO-000002 from brix, 1 line for 0.20 (urgent)",
        "declined: acme won't deliver 1 of bolt on H1",
        "runs out: bolt on 2027-03-04, before what's ordered can come",
      ])
  })
}

test "a part is in two baskets, and its remainder stays when the other leaves" with scenarios {
  with_tool(() => {
    write_catalog([acme, brix], two_sources)
    expect once_with("2027-03-01", [
      ("e1", `"type":"demand","job":"J1","quantity":400,"date":"2027-03-22"`),
    ])
      == printed([
        "saved: 1 new, 0 repeated, 0 rejected, up to e1",
        "ordered: RO-000001 from acme, 1 line for 100.00 (free_shipping)",
      ])

    expect once_with("2027-03-02", [
      ("e2", `"type":"demand","job":"J2","quantity":160,"date":"2027-03-30"`),
      ("e3", `"type":"reduce","order":"RO-000001","quantity":370`),
    ])
      == printed([
        "saved: 2 new, 0 repeated, 0 rejected, up to e3",
        "declined: acme won't deliver 30 of bolt on RO-000001",
      ])
    expect run_command("status w --today 2027-03-02") == printed([
      "Basket for acme: 37.50 of 100.00, leaves by 2027-03-25",
      "part  quantity   cost  needed on   order by",
      "bolt       150  37.50  2027-03-30  2027-03-25",
      "",
      "Basket for brix: 12.00 of 250.00, leaves by 2027-03-19",
      "part  quantity   cost  needed on   order by",
      "bolt        40  12.00  2027-03-22  2027-03-19",
      "",
      "On order",
      "order      supplier  part  to come  due         confirmed",
      "RO-000001  acme      bolt      370  2027-03-06  yes",
    ])

    expect once_with("2027-03-03", [
      ("e4", `"type":"demand","job":"J3","quantity":250,"date":"2027-04-05"`),
    ])
      == printed([
        "saved: 1 new, 0 repeated, 0 rejected, up to e4",
        "ordered: RO-000002 from acme, 1 line for 100.00 (free_shipping)",
      ])

    expect once_with("2027-04-02", [
      ("e5", `"type":"delivery","order":"RO-000001","quantity":370`),
      ("e6", `"type":"delivery","order":"RO-000002","quantity":400`),
    ])
      == printed([
        "saved: 2 new, 0 repeated, 0 rejected, up to e6",
        "ordered: RO-000003 from brix, 1 line for 12.00 (urgent)",
      ])
  })
}

const slow_and_fast = `
  "bolt": {"sources": [
    {"supplier": "acme", "pack": 50, "pack_price": 10, "lead_days": 20},
    {"supplier": "brix", "pack": 10, "pack_price": 3, "lead_days": 3}
  ]},
  "nut": {"sources": [
    {"supplier": "brix", "pack": 50, "pack_price": 5, "lead_days": 20},
    {"supplier": "cobb", "pack": 10, "pack_price": 2, "lead_days": 3}
  ]}
  `

// Returns the events for a part's jobs, and for a line of 100 that's due for the first and is cut
// to 70.
fn cut_by_30(name: Str, supplier: Str, order: Str, jobs: [(Int, Str)]) -> List<(Text, Text, Text)> {
  var fields: List<Text> = [
    `"type":"ordered","quantity":100,`
      + "\"order\":\"{order}\",\"supplier\":\"{supplier}\",\"date\":\"{jobs[0].1}\"",
    `"type":"reduce","quantity":70,` + "\"order\":\"{order}\"",
  ]
  for at, (quantity, date) in jobs {
    fields.push(
      `"type":"demand",` + "\"job\":\"J{at}\",\"quantity\":{quantity},\"date\":\"{date}\""
    )
  }

  var events = List<(Text, Text, Text)>()
  for at, each in fields { events.push(("{name}{at + 1}", name, each)) }
  events
}

const bolts_declined = "declined: acme won't deliver 30 of bolt on H1"

test "a remainder leaves with the other line, whose spare pieces would come too late"
    with scenarios {
  with_tool(() => {
    write_catalog([acme, brix, cobb], slow_and_fast)
    events = cut_by_30("bolt", "acme", "H1", [(100, "2027-03-11"), (5, "2027-03-22")])
    expect once_with_parts("2027-03-01", events)
      == printed(["saved: 4 new, 0 repeated, 0 rejected, up to bolt4", bolts_declined])
    expect run_command("status w --today 2027-03-01").stdout
      .contains("Basket for brix: 9.00 of 250.00, leaves by 2027-03-08\n")
    expect run_command("status w --today 2027-03-02") == printed([
      "Basket for acme: 10.00 of 100.00, ready to leave",
      "part  quantity   cost  needed on   order by",
      "bolt        50  10.00  2027-03-22  2027-03-02",
      "",
      "Basket for brix: 9.00 of 250.00, ready to leave",
      "part  quantity  cost  needed on   order by",
      "bolt        30  9.00  2027-03-11  2027-03-08",
      "",
      "On order",
      "order  supplier  part  to come  due         confirmed",
      "H1     acme      bolt       70  2027-03-11  yes",
    ])
    expect run_command("once w --today 2027-03-02") == printed([
      "ordered: RO-000001 from acme, 1 line for 10.00 (urgent)",
      "ordered: RO-000002 from brix, 1 line for 9.00 (urgent)",
    ])
  })
}

test "a remainder that would shrink leaves whole, in the catalog's order" with scenarios {
  with_tool(() => {
    write_catalog([brix, acme, cobb], slow_and_fast)
    events = cut_by_30("bolt", "acme", "H1", [(100, "2027-03-11"), (490, "2027-04-10")])
    expect once_with_parts("2027-03-01", events) == printed([
      "saved: 4 new, 0 repeated, 0 rejected, up to bolt4",
      "ordered: RO-000001 from brix, 1 line for 9.00 (urgent)",
      "ordered: RO-000002 from acme, 1 line for 100.00 (free_shipping)",
      bolts_declined,
    ])
  })
}

test "a remainder waits if the other line costs no day anything" with scenarios {
  cases: List<List<(Int, Str)>> = [
    [(100, "2027-03-11"), (491, "2027-04-10")],  // The 21 that are left still take three packs.
    [(100, "2027-03-21"), (490, "2027-04-10")],  // The other line comes on the day.
    [(90, "2027-03-11"), (10, "2027-03-26"), (490, "2027-04-10")],  // The 20 that are left will do.
  ]
  jobs = cases[each(0..3)]
  with_tool(() => {
    write_catalog([acme, brix, cobb], slow_and_fast)
    events = cut_by_30("bolt", "acme", "H1", jobs)
    expect once_with_parts("2027-03-01", events) == printed([
      "saved: {jobs.size + 2} new, 0 repeated, 0 rejected, up to bolt{jobs.size + 2}",
      "ordered: RO-000001 from acme, 1 line for 100.00 (free_shipping)",
      bolts_declined,
    ])
  })
}

test "a basket that leaves for one remainder takes another part's along" with scenarios {
  with_tool(() => {
    write_catalog([cobb, brix, acme], slow_and_fast)
    events = cut_by_30("bolt", "acme", "H1", [(100, "2027-03-11"), (5, "2027-03-21")])
      + cut_by_30("nut", "brix", "H2", [(100, "2027-03-11"), (5, "2027-04-10")])
    expect once_with_parts("2027-03-01", events) == printed([
      "saved: 8 new, 0 repeated, 0 rejected, up to nut4",
      "ordered: RO-000001 from cobb, 1 line for 6.00 (urgent)",
      "ordered: RO-000002 from brix, 2 lines for 14.00 (urgent)",
      "ordered: RO-000003 from acme, 1 line for 10.00 (urgent)",
      bolts_declined,
      "declined: brix won't deliver 30 of nut on H2",
    ])
  })
}

test "a remainder that can't come by the horizon is still moved, once" with scenarios {
  with_tool(() => {
    write_catalog([acme, brix], `
      "bolt": {"cover_days": 0, "sources": [
        {"supplier": "acme", "pack": 50, "pack_price": 10, "lead_days": 5},
        {"supplier": "brix", "pack": 10, "pack_price": 3, "lead_days": 20}
      ]}
      `)
    expect once_with("2027-03-01", [
      ("e1", `"type":"demand","job":"J1","quantity":100,"date":"2027-03-06"`),
      ("e2", `"type":"ordered","order":"H1","supplier":"acme","quantity":100,"date":"2027-03-06"`),
      ("e3", `"type":"reduce","order":"H1","quantity":70`),
      ("e4", `"type":"demand","job":"J2","quantity":5000,"date":"2027-03-07"`),
    ])
      == printed([
        "saved: 4 new, 0 repeated, 0 rejected, up to e4",
        "ordered: RO-000001 from brix, 1 line for 9.00 (urgent)",
        bolts_declined,
        "runs out: bolt on 2027-03-06, before what's ordered can come",
      ])
    expect run_command(once) == printed([])
  })
}

test "a source that declined one piece is still asked for hundreds" with scenarios {
  with_tool(() => {
    write_catalog(never_free, `
      "bolt": {"sources": [
        {"supplier": "acme", "pack_price": 1, "lead_days": 5},
        {"supplier": "brix", "pack_price": 1, "lead_days": 3}
      ]}
      `)
    expect once_with("2027-03-26", [
      ("e1", `"type":"demand","job":"J","quantity":500,"date":"2027-03-31"`),
      ("e2", `"type":"ordered","order":"H1","supplier":"brix","quantity":10,"date":"2027-03-26"`),
      ("e3", `"type":"reduce","order":"H1","quantity":9`),
      ("e4", `"type":"delivery","order":"H1","quantity":9`),
    ])
      == printed([
        "saved: 4 new, 0 repeated, 0 rejected, up to e4",
        "ordered: RO-000001 from acme, 1 line for 491.00 (urgent)",
        "declined: brix won't deliver 1 of bolt on H1",
      ])
    expect once_with("2027-03-27", [("e5", `"type":"refuse","order":"RO-000001"`)]) == printed([
      "saved: 1 new, 0 repeated, 0 rejected, up to e5",
      "declined: acme won't deliver 491 of bolt on RO-000001",
    ])
    expect run_command("status w --today 2027-03-29") == printed([
      "Basket for brix: 491.00 of 1000.00, ready to leave",
      "part  quantity    cost  needed on   order by",
      "bolt       491  491.00  2027-03-31  2027-03-29",
      "",
      "Problems",
      "runs out: bolt on 2027-03-31, before what's ordered can come",
    ])
    expect run_command("once w --today 2027-03-28")
      == printed(["ordered: RO-000002 from brix, 1 line for 491.00 (urgent)"])
    expect once_with("2027-03-29", [("e6", `"type":"refuse","order":"RO-000002"`)]) == printed([
      "saved: 1 new, 0 repeated, 0 rejected, up to e6",
      "declined: brix won't deliver 491 of bolt on RO-000002",
      "no source: 491 of bolt needed by 2027-03-31, declined by acme, brix",
    ])
  })
}

test "a refusal that has lapsed comes back from a line that still carries it" with scenarios {
  with_tool(() => {
    write_catalog([supplier_entry("acme", 0), supplier_entry("brix", 0)], `
      "bolt": {"sources": [
        {"supplier": "acme", "pack_price": 1, "lead_days": 5},
        {"supplier": "brix", "pack_price": 2, "lead_days": 3}
      ]}
      `)

    // Neither of these is named like a file of events, so they add nothing to the order.
    write_file("w/inbox/X.JSONL", `{"id":"x1","type":"withdrawal","part":"bolt","quantity":7}`)
    write_file(
      "w/inbox/.hidden.jsonl",
      `{"id":"x2","type":"withdrawal","part":"bolt","quantity":9}`,
    )
    expect once_with("2027-03-01", [
      ("e1", `"type":"demand","job":"J","quantity":500,"date":"2027-03-31"`),
      ("e2", `"type":"ordered","order":"H1","supplier":"brix","quantity":50,"date":"2027-03-04"`),
      ("e3", `"type":"refuse","order":"H1"`),
    ])
      == printed([
        "saved: 3 new, 0 repeated, 0 rejected, up to e3",
        "ordered: RO-000001 from acme, 1 line for 500.00 (free_shipping)",
        "declined: brix won't deliver 50 of bolt on H1",
      ])
    expect once_with("2027-03-02", [("e4", `"type":"reduce","order":"RO-000001","quantity":300`)])
      == printed([
        "saved: 1 new, 0 repeated, 0 rejected, up to e4",
        "ordered: RO-000002 from brix, 1 line for 400.00 (free_shipping)",
        "declined: acme won't deliver 200 of bolt on RO-000001",
      ])
    expect once_with("2027-03-03", [("e5", `"type":"reduce","order":"RO-000001","quantity":270`)])
      == printed([
        "saved: 1 new, 0 repeated, 0 rejected, up to e5",
        "declined: acme won't deliver 30 of bolt on RO-000001",
        "no source: 30 of bolt needed by 2027-03-31, declined by brix, acme",
      ])
  })
}
