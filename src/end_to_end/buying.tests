// How far ahead parts are bought, and on which days.
import server/scenarios { CommandResult, run_command }
import ./tool {
  acme, brix, never_free, once_with, once_with_parts, printed, supplier_entry, with_tool,
  write_catalog,
}

test "steady use is seen coming, ships free, and isn't bought again when it's late" with scenarios {
  with_tool(() => {
    write_catalog(
      [acme, brix],
      `
        "bolt": {"safety_stock": 20, "monthly_use": 90, "cover_days": 20, "sources": [
          {"supplier": "acme", "pack": 50, "pack_price": 10, "lead_days": 5}
        ]},
        "nut": {"monthly_use": 45, "sources": [
          {"supplier": "acme", "pack": 10, "pack_price": 1, "lead_days": 10}
        ]}
        `,
      cover_days: 30,
    )
    expect once_with_parts("2027-03-01", [
      ("e1", "bolt", `"type":"recount","quantity":60`),
      ("e2", "nut", `"type":"recount","quantity":31`),
      ("e3", "bolt", `"type":"demand","job":"J1","quantity":10,"date":"2027-03-05"`),
      ("e4", "bolt", `"type":"demand","job":"J2","quantity":500,"date":"2027-03-27"`),
    ]) == printed(["saved: 4 new, 0 repeated, 0 rejected, up to e4"])
    expect run_command("status w --today 2027-03-01") == printed([
      "Basket for acme: 13.00 of 100.00, leaves by 2027-03-07",
      "part  quantity   cost  needed on   order by",
      "bolt        50  10.00  2027-03-12  2027-03-07",
      "nut         30   3.00  2027-03-23  2027-03-13",
    ])
    expect run_command("project w bolt --today 2027-03-01") == printed([
      "60 on the shelf, safety stock 20, monthly use 90, horizon 2027-03-26",
      "date        in  out  stock",
      "2027-03-01   0    0     60",
      "2027-03-05   0   22     38",
      "2027-03-12   0   21     17  short",
      "2027-03-26   0   42    -25  short",
      "2027-03-27   0  500   -525  short",
    ])

    expect run_command("once w --today 2027-03-02")
      == printed(["ordered: RO-000001 from acme, 2 lines for 113.00 (free_shipping)"])
    expect once_with_parts("2027-03-03", [
      ("e5", "bolt", `"type":"confirm","order":"RO-000001","date":"2027-05-01"`),
      ("e6", "bolt", `"type":"demand","job":"J3","quantity":1000,"date":"2027-09-01"`),
      ("e7", "nut", `"type":"demand","job":"J3","quantity":1000,"date":"2027-09-01"`),
      ("e8", "nut", `"type":"refuse","order":"RO-000001"`),
    ])
      == printed([
        "saved: 4 new, 0 repeated, 0 rejected, up to e8",
        "declined: acme won't deliver 30 of nut on RO-000001",
        "runs out: bolt on 2027-03-20, before what's ordered can come",
        "no source: 29 of nut needed by 2027-03-25, declined by acme",
      ])
  })
}

test "an empty shelf is refilled, however slow the use or quick the source" with scenarios {
  with_tool(() => {
    write_catalog(never_free, `
      "bolt": {"monthly_use": 5, "cover_days": 60, "sources": [
        {"supplier": "acme", "pack_price": 1, "lead_days": 5}
      ]},
      "nut": {"monthly_use": 1, "cover_days": 0, "sources": [
        {"supplier": "acme", "pack_price": 2, "lead_days": 10},
        {"supplier": "brix", "pack_price": 3, "lead_days": 3}
      ]},
      "washer": {"monthly_use": 300, "cover_days": 2, "sources": [
        {"supplier": "acme", "pack_price": 1, "lead_days": 0}
      ]},
      "wire": {"monthly_use": 5, "cover_days": 60, "sources": [
        {"supplier": "cobb", "pack_price": 1, "lead_days": 5}
      ]}
      `)
    expect once_with_parts("2027-03-01", [
      ("e1", "bolt", `"type":"recount","quantity":0`),
      ("e2", "nut", `"type":"recount","quantity":0`),
      ("e3", "washer", `"type":"recount","quantity":0`),
      ("e4", "wire", `"type":"recount","quantity":1`),
    ])
      == printed([
        "saved: 4 new, 0 repeated, 0 rejected, up to e4",
        "ordered: RO-000001 from acme, 3 lines for 32.00 (urgent)",
        "runs out: nut on 2027-03-04, before what's ordered can come",
      ])
    expect once_with_parts("2027-03-02", [
      ("e5", "washer", `"type":"delivery","order":"RO-000001","quantity":20`),
      ("e6", "nut", `"type":"refuse","order":"RO-000001"`),
    ])
      == printed([
        "saved: 2 new, 0 repeated, 0 rejected, up to e6",
        "ordered: RO-000002 from brix, 1 line for 3.00 (urgent)",
        "declined: acme won't deliver 1 of nut on RO-000001",
      ])
  })
}

test "the most use, lead time and cover work on the last date that's allowed" with scenarios {
  with_tool(() => {
    write_catalog([acme, brix], `
      "bolt": {"monthly_use": 1000000000, "cover_days": 3650, "sources": [
        {"supplier": "acme", "pack_price": 1000000000, "lead_days": 3650}
      ]}
      `)
    expect once_with("9980-12-31", [("e1", `"type":"recount","quantity":0`)]) == printed([
      "saved: 1 new, 0 repeated, 0 rejected, up to e1",
      "ordered: RO-000001 from acme, 1 line for 231300000000000000000.00 (free_shipping)",
      "runs out: bolt on 9981-01-01, before what's ordered can come",
    ])
    expect run_command("project w bolt --today 9980-12-31").stdout.contains("horizon 9999-12-31\n")
  })
}

test "a line for a far job doesn't hide a near need, and only listed parts have a horizon"
    with scenarios {
  with_tool(() => {
    write_catalog(
      [acme, brix],
      `
        "bolt": {"sources": [{"supplier": "acme", "pack": 1, "pack_price": 1, "lead_days": 5}]},
        "nut": {"sources": [{"supplier": "acme", "pack": 1, "pack_price": 0.1, "lead_days": 5}]},
        "washer": {}
        `,
      cover_days: 10,
    )
    by_hand = `"type":"ordered","order":"H1","supplier":"acme","quantity":100,"date":"2027-03-14"`
    expect once_with_parts("2027-03-01", [
      ("e1", "bolt", `"type":"demand","job":"J1","quantity":40,"date":"2027-03-06"`),
      ("e2", "bolt", by_hand),
      ("e3", "bolt", `"type":"demand","job":"J2","quantity":300,"date":"2027-03-20"`),
      ("e4", "nut", `"type":"demand","job":"J1","quantity":40,"date":"2027-03-06"`),
      ("e5", "nut", by_hand),
      ("e6", "nut", `"type":"demand","job":"J2","quantity":70,"date":"2027-03-20"`),
      ("e7", "washer", `"type":"demand","job":"J3","quantity":5,"date":"2027-03-11"`),
      ("e8", "washer", `"type":"demand","job":"J4","quantity":7,"date":"2027-03-12"`),
      ("e9", "wire", `"type":"demand","job":"J5","quantity":9,"date":"2027-12-01"`),
    ])
      == printed([
        "saved: 9 new, 0 repeated, 0 rejected, up to e9",
        "ordered: RO-000001 from acme, 2 lines for 41.00 (urgent)",
        "runs out: nut on 2027-03-06, before what's ordered can come",
        "no source: 5 of washer needed by 2027-03-11, and the catalog has no supplier for it",
        "no source: 9 of wire needed by 2027-12-01, and the catalog has no supplier for it",
      ])
  })
}

// 2027-03-01 is a Monday.
const acme_twice_weekly: Text = supplier_entry("acme", 100, `["thu", "mon"]`)

const three_parts = `
  "bolt": {"sources": [{"supplier": "acme", "pack": 50, "pack_price": 25, "lead_days": 5}]},
  "nut": {"sources": [{"supplier": "acme", "pack": 100, "pack_price": 4, "lead_days": 10}]},
  "washer": {"sources": [{"supplier": "brix", "pack": 10, "pack_price": 10, "lead_days": 3}]}
  `

test "a basket goes on collecting until an order day, and is judged afresh then" with scenarios {
  with_tool(() => {
    write_catalog([acme_twice_weekly, supplier_entry("brix", 50)], three_parts)
    expect once_with_parts("2027-03-02", [
      ("e1", "bolt", `"type":"demand","job":"J1","quantity":200,"date":"2027-03-23"`),
      ("e2", "washer", `"type":"demand","job":"J1","quantity":50,"date":"2027-03-23"`),
    ])
      == printed([
        "saved: 2 new, 0 repeated, 0 rejected, up to e2",
        "ordered: RO-000001 from brix, 1 line for 50.00 (free_shipping)",
      ])
    expect run_command("status w --today 2027-03-02") == printed([
      "Basket for acme: 100.00 of 100.00, leaves by 2027-03-04",
      "part  quantity    cost  needed on   order by",
      "bolt       200  100.00  2027-03-23  2027-03-18",
      "",
      "On order",
      "order      supplier  part    to come  due         confirmed",
      "RO-000001  brix      washer       50  2027-03-05  no",
    ])
    expect once_with_parts("2027-03-04", [
      ("e3", "nut", `"type":"demand","job":"J1","quantity":150,"date":"2027-03-25"`),
    ])
      == printed([
        "saved: 1 new, 0 repeated, 0 rejected, up to e3",
        "ordered: RO-000002 from acme, 2 lines for 108.00 (free_shipping)",
      ])

    // The next basket ships free on Saturday, but no longer does on Monday.
    expect once_with_parts("2027-03-06", [
      ("e4", "washer", `"type":"delivery","quantity":50,"order":"RO-000001"`),
      ("e5", "bolt", `"type":"demand","job":"J2","quantity":200,"date":"2027-03-30"`),
    ]) == printed(["saved: 2 new, 0 repeated, 0 rejected, up to e5"])
    expect once_with("2027-03-08", [
      ("e6", `"type":"demand","job":"J2","quantity":50,"date":"2027-03-30"`),
    ]) == printed(["saved: 1 new, 0 repeated, 0 rejected, up to e6"])
    expect run_command("status w --today 2027-03-08") == printed([
      "Basket for acme: 25.00 of 100.00, leaves by 2027-03-25",
      "part  quantity   cost  needed on   order by",
      "bolt        50  25.00  2027-03-30  2027-03-25",
      "",
      "On order",
      "order      supplier  part  to come  due         confirmed",
      "RO-000002  acme      bolt      200  2027-03-09  no",
      "RO-000002  acme      nut       200  2027-03-14  no",
    ])
    expect once_with_parts("2027-03-25", [
      ("e7", "bolt", `"type":"delivery","quantity":200,"order":"RO-000002"`),
      ("e8", "nut", `"type":"delivery","quantity":200,"order":"RO-000002"`),
    ])
      == printed([
        "saved: 2 new, 0 repeated, 0 rejected, up to e8",
        "ordered: RO-000003 from acme, 1 line for 25.00 (urgent)",
      ])
  })
}

test "a supplier with an empty list of order days breaks the catalog" with scenarios {
  with_tool(() => {
    write_catalog([acme_twice_weekly, supplier_entry("brix", 50, "[]")], three_parts)
    expect once_with("2027-03-01", [
      ("e1", `"type":"demand","job":"J1","quantity":200,"date":"2027-03-23"`),
    ])
      == CommandResult {
        exit_code: 2,
        stderr: "reorder: catalog.json: suppliers.brix.order_days: "
          + "must have at least one day, and none twice\n",
      }
  })
}
