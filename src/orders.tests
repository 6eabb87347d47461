import ./factory { hear, usual_catalog, want }
import ./problems
import ./refusals

// Places the day's orders, and describes each in a line.
fn sent(edit state: Books, today: Day, catalog: Catalog? = none) -> List<Text> {
  place_ready(edit state, catalog else usual_catalog(), today).map(order => {
    lines = order.lines.map(line => "{line.quantity} {line.part}").join(", ")
    "{order.order} {order.supplier} {order.reason.name} {order.total}: {lines}"
  })
}

test "a basket leaves when it reaches free shipping, and not a cent before" {
  var state = Books {}
  want(edit state, "bolt", 190, 50)
  want(edit state, "nut", 499, 50)
  expect sent(edit state, 1) == []
  want(edit state, "nut", 1, 60)
  expect sent(edit state, 1) == ["RO-000001 acme free_shipping 100.00: 190 bolt, 500 nut"]
}

test "the whole basket leaves on the last day of its most urgent part" {
  var state = Books {}
  want(edit state, "bolt", 5, 28)
  want(edit state, "nut", 7, 30)  // It's needed later, but takes longer to come.
  want(edit state, "belt", 1, 30)
  hear(edit state, "belt", `"type":"recount","quantity":2`)
  for day in 1..20 { expect sent(edit state, day) == [] }
  expect sent(edit state, 20) == ["RO-000001 acme urgent 10.07: 20 bolt, 7 nut"]
  for day in 20..27 { expect sent(edit state, day) == [] }
  expect sent(edit state, 27) == ["RO-000002 brix urgent 40.00: 1 belt"]
  expect sent(edit state, 99) == []
}

test "a need that goes away leaves its basket" {
  var state = Books {}
  want(edit state, "bolt", 5, 28)
  expect sent(edit state, 1) == []
  hear(edit state, "bolt", `"type":"recount","quantity":5`)
  expect sent(edit state, 28) == []
}

test "a part that no event has named isn't bought" {
  var state = Books {}
  expect sent(edit state, 1) == []
  hear(edit state, "belt", `"type":"recount","quantity":0`)
  expect sent(edit state, 1) == ["RO-000001 brix urgent 80.00: 2 belt"]
}

test "an order says what's wanted, and when" {
  var state = Books {}
  want(edit state, "bolt", 21, 5)
  expect json.encode(place_ready(edit state, usual_catalog(), 0))
    == `[{"order":"RO-000001","supplier":"acme","date":"1970-01-01","reason":"urgent",`
      + `"total":"15.00","lines":[{"part":"bolt","quantity":30,"packs":3,"cost":"15.00",`
      + `"due":"1970-01-06"}]}]`
}

test "the largest quantities at the highest price add up exactly" {
  var state = Books {}
  for day in 20..30 { want(edit state, "nut", 1_000_000_000, day) }
  dear = catalog.parse(factory.catalog_json.replace("0.01", "1000000000"))
  expect place_ready(edit state, dear, 1)[0].total == "10000000000000000000.00"
}

// Returns books in which acme has been sent RO-000001, for 200 bolts that are needed on day 50.
fn with_bolts_ordered() -> Books {
  var state = Books {}
  want(edit state, "bolt", 200, 50)
  expect sent(edit state, 1) == ["RO-000001 acme free_shipping 100.00: 200 bolt"]
  state
}

fn refuse(edit state: Books, number: Int) {
  hear(edit state, "bolt", `"type":"refuse","order":"RO-00000` + "{number}\"")
}

test "a remainder goes to the second source, in its packs and by its lead time" {
  var state = with_bolts_ordered()
  hear(edit state, "bolt", `"type":"reduce","order":"RO-000001","quantity":170`)
  expect sent(edit state, 41) == []
  expect sent(edit state, 42) == ["RO-000002 brix urgent 30.00: 50 bolt"]

  // The next need goes to the first source again.
  want(edit state, "bolt", 40, 60)
  expect sent(edit state, 55) == ["RO-000003 acme urgent 10.00: 20 bolt"]
}

test "a remainder that isn't needed isn't moved" {
  var state = with_bolts_ordered()
  want(edit state, "bolt", 170, 50)
  hear(edit state, "bolt", `"type":"reduce","order":"RO-000001","quantity":170`)
  expect sent(edit state, 45) == []
  want(edit state, "bolt", 171, 50)
  expect sent(edit state, 45) == ["RO-000002 acme urgent 10.00: 20 bolt"]
}

fn with_bolts_refused_twice() -> Books {
  var state = with_bolts_ordered()
  refuse(edit state, 1)
  expect sent(edit state, 45) == ["RO-000002 brix urgent 120.00: 200 bolt"]
  refuse(edit state, 2)
  for day in 45..60 { expect sent(edit state, day) == [] }
  state
}

test "what every source has refused is only offered again when purchasing says so" {
  var state = with_bolts_refused_twice()
  hear(edit state, "bolt", `"type":"retry"`)
  expect sent(edit state, 60) == ["RO-000003 acme free_shipping 100.00: 200 bolt"]
}

test "old refusals don't stop a new need from being ordered" {
  var state = with_bolts_refused_twice()
  hear(edit state, "bolt", `"type":"delivery","quantity":150`)
  expect sent(edit state, 60) == []
  hear(edit state, "bolt", `"type":"withdrawal","quantity":10`)
  expect sent(edit state, 60) == ["RO-000003 acme urgent 30.00: 60 bolt"]
}

test "a cut by the only source doesn't strand a need that it was never asked for" {
  var state = Books {}
  want(edit state, "nut", 10_000, 50)
  expect sent(edit state, 1) == ["RO-000001 acme free_shipping 100.00: 10000 nut"]

  // The need is already in a basket, or it comes in the same round as the cut.
  want(edit state, "nut", 500, 30)
  if each(true, false) { expect sent(edit state, 2) == [] }
  hear(edit state, "nut", `"type":"reduce","order":"RO-000001","quantity":9999`)
  expect sent(edit state, 3) == []
  expect sent(edit state, 40) == ["RO-000002 acme urgent 5.01: 501 nut"]

  // Now it has declined them all.
  hear(edit state, "nut", `"type":"refuse","order":"RO-000002"`)
  for day in 40..43 { expect sent(edit state, day) == [] }
}

test "what was ordered by hand isn't ordered again" {
  var state = Books {}
  want(edit state, "nut", 30, 5)
  hear(
    edit state,
    "nut",
    `"type":"ordered","order":"P7","supplier":"zed","quantity":26,"date":"1970-01-05"`,
  )
  expect sent(edit state, 1) == ["RO-000001 acme urgent 0.04: 4 nut"]
}

test "a source that's added to the catalog gets what the others refused, and no more" {
  var state = with_bolts_refused_twice()
  hear(edit state, "bolt", `"type":"withdrawal","quantity":10`)
  var wider = usual_catalog()
  wider.suppliers["corvo"] = catalog.Supplier { free_shipping: 0 }
  wider.parts["bolt"].sources.push(catalog.Source {
    supplier: "corvo",
    pack_price: 1,
    lead_days: 0,
  })

  expect sent(edit state, 60, wider)
    == ["RO-000003 acme urgent 10.00: 20 bolt", "RO-000004 corvo free_shipping 200.00: 200 bolt"]
}

// Brix's basket gets the 30 bolts that were cut, which are two packs, and acme's gets any others.
fn with_bolts_cut() -> Books {
  var state = with_bolts_ordered()
  hear(edit state, "bolt", `"type":"reduce","order":"RO-000001","quantity":170`)
  state
}

test "a need that fits in the remainder's last pack gets no line of its own" {
  var state = with_bolts_cut()
  want(edit state, "bolt", 20, 60)
  expect sent(edit state, 60) == ["RO-000002 brix urgent 30.00: 50 bolt"]
}

test "when both lines leave together, only the remainder's takes the refusals" {
  var state = with_bolts_cut()
  want(edit state, "bolt", 21, 60)
  expect sent(edit state, 60)
    == ["RO-000002 acme urgent 10.00: 20 bolt", "RO-000003 brix urgent 30.00: 50 bolt"]
  expect state.stocks["bolt"].lines.map(line => line.declined_by.keys().join(""))
    == ["", "", "acme"]
}

test "a remainder that goes to the first source is rounded once, with the rest" {
  var state = Books {}
  want(edit state, "bolt", 30, 50)
  hear(
    edit state,
    "bolt",
    `"type":"ordered","order":"P7","supplier":"brix","quantity":5,"date":"1970-01-05"`,
  )
  hear(edit state, "bolt", `"type":"refuse","order":"P7"`)
  expect sent(edit state, 45) == ["RO-000001 acme urgent 15.00: 30 bolt"]
}

test "a remainder that the other line has covered doesn't come back with the next need" {
  var state = with_bolts_ordered(), bulk = usual_catalog()
  bulk.parts["bolt"].sources[0].minimum = 200
  hear(edit state, "bolt", `"type":"reduce","order":"RO-000001","quantity":199`)
  want(edit state, "bolt", 100, 60)
  expect sent(edit state, 2, bulk) == ["RO-000002 acme free_shipping 100.00: 200 bolt"]
  want(edit state, "bolt", 149, 70)
  expect sent(edit state, 65) == ["RO-000003 acme urgent 25.00: 50 bolt"]
}

test "a remainder that was saved with no count is still moved" {
  var state = with_bolts_cut()
  edit waiting = state.stocks["bolt"].refusals
  waiting = refusals.from_version_2(waiting.declined_by, each(none, 0), waiting.cuts)
  expect sent(edit state, 42) == ["RO-000002 brix urgent 30.00: 50 bolt"]
}

// A part takes 20 days from its first source, in packs of 50, and 3 days from its second.
fn slow_and_fast(first: Name, second: Name) -> Part {
  Part {
    sources: [
      catalog.Source { supplier: first, pack: 50, pack_price: 10, lead_days: 20 },
      catalog.Source { supplier: second, pack: 10, pack_price: 3, lead_days: 3 },
    ],
  }
}

fn order_by_hand(edit state: Books, name: Str, order: Str, supplier: Str, quantity: Int, due: Day) {
  hear(
    edit state,
    name,
    `"type":"ordered",`
      + "\"order\":\"{order}\",\"supplier\":\"{supplier}\","
      + "\"quantity\":{quantity},\"date\":\"{units.format_day(due)}\"",
  )
}

fn decline(edit state: Books, name: Str, supplier: Str, quantity: Int) {
  order_by_hand(edit state, name, "P1", supplier, quantity, 0)
  hear(edit state, name, `"type":"refuse","order":"P1"`)
}

fn refuse_30(edit state: Books, name: Str, supplier: Str) {
  decline(edit state, name, supplier, 30)
}

test "two baskets that would take each other along wait until one has a reason to leave" {
  var state = Books {}, ring = usual_catalog()
  for (name, first, second) in [("bolt", "acme", "brix"), ("nut", "brix", "acme")] {
    ring.parts[name] = slow_and_fast(first, second)
    refuse_30(edit state, name, first)
    want(edit state, name, 30, 10)
    want(edit state, name, 5, 60)
  }

  for day in 0..7 { expect sent(edit state, day, ring) == [] }
  expect sent(edit state, 7, ring) == [
    "RO-000001 acme urgent 19.00: 50 bolt, 30 nut",
    "RO-000002 brix urgent 19.00: 30 bolt, 50 nut",
  ]
}

test "a remainder is taken along for a day that's only below the safety stock" {
  var state = Books {}, catalog = usual_catalog()
  catalog.parts["bolt"] = Part { ..slow_and_fast("acme", "brix"), safety_stock: 40 }
  hear(edit state, "bolt", `"type":"recount","quantity":40`)
  refuse_30(edit state, "bolt", "acme")
  want(edit state, "bolt", 30, 19)
  want(edit state, "bolt", 5, 20)
  expect sent(edit state, 0, catalog)
    == ["RO-000001 acme urgent 10.00: 50 bolt", "RO-000002 brix urgent 9.00: 30 bolt"]
}

test "a remainder isn't taken along for a day that it can't reach" {
  var state = Books {}, catalog = usual_catalog()
  catalog.parts["bolt"] = slow_and_fast("acme", "brix")
  refuse_30(edit state, "bolt", "acme")
  order_by_hand(edit state, "bolt", "P2", "acme", 30, 3)
  want(edit state, "bolt", 30, 2)
  want(edit state, "bolt", 35, 20)
  expect sent(edit state, 0, catalog) == ["RO-000001 acme urgent 10.00: 50 bolt"]
  expect state.stocks["bolt"].refusals.declined_by.is_empty()
}

test "a remainder isn't taken along for a day after the other line is due" {
  var state = Books {}, catalog = usual_catalog()
  catalog.parts["bolt"] = slow_and_fast("acme", "brix")
  refuse_30(edit state, "bolt", "acme")
  order_by_hand(edit state, "bolt", "P2", "acme", 40, 60)
  want(edit state, "bolt", 75, 20)
  expect sent(edit state, 0, catalog) == ["RO-000001 acme urgent 10.00: 50 bolt"]
  expect problems.find(state, catalog, 0) == [:runs_out(part: "bolt", day: 20)]
}

test "a remainder is taken along for a day that only steady use makes short" {
  var state = Books {}, catalog = usual_catalog()
  catalog.parts["bolt"] = Part { ..slow_and_fast("acme", "brix"), monthly_use: 30, cover_days: 30 }
  catalog.suppliers["acme"].free_shipping = 10
  hear(edit state, "bolt", `"type":"recount","quantity":18`)
  refuse_30(edit state, "bolt", "acme")
  expect sent(edit state, 0, catalog)
    == ["RO-000001 acme free_shipping 10.00: 50 bolt", "RO-000002 brix urgent 9.00: 30 bolt"]
}

// Day 0 is a Thursday, so the Mondays are days 4, 11 and so on.
fn on_mondays(supplier: Str) -> Catalog {
  var weekly = usual_catalog()
  weekly.suppliers[supplier].order_days = [:mon]
  weekly
}

test "a basket that ships free waits for an order day, which may have several orders" {
  var state = Books {}
  want(edit state, "bolt", 200, 50)
  for day in 0..4 { expect sent(edit state, day, on_mondays("acme")) == [] }
  expect sent(edit state, 4, on_mondays("acme"))
    == ["RO-000001 acme free_shipping 100.00: 200 bolt"]
  want(edit state, "bolt", 210, 51)
  expect sent(edit state, 4, on_mondays("acme"))
    == ["RO-000002 acme free_shipping 105.00: 210 bolt"]
  expect state.stocks["bolt"].lines.all(line => line.due == 9)
}

test "a basket that can't wait for an order day leaves whole on its last day, and no sooner" {
  (bolts, sent_as) = each((200, "free_shipping 100.07"), (20, "urgent 10.07"))
  var state = Books {}
  want(edit state, "bolt", bolts, 50)
  want(edit state, "nut", 7, 19)
  for day in 5..9 { expect sent(edit state, day, on_mondays("acme")) == [] }

  // If that day had no round, the next one sends it.
  expect sent(edit state, each(9, 10), on_mondays("acme"))
    == ["RO-000001 acme {sent_as}: {bolts} bolt, 7 nut"]
  expect sent(edit state, 11, on_mondays("acme")) == []
}

// Acme's basket ships free, and would take along the remainder in brix's, which costs 9.00.
fn with_remainder_to_take_along(edit catalog: Catalog) -> Books {
  var state = Books {}
  catalog.parts["bolt"] = slow_and_fast("acme", "brix")
  catalog.suppliers["acme"].free_shipping = 10
  refuse_30(edit state, "bolt", "acme")
  want(edit state, "bolt", 30, 15)
  want(edit state, "bolt", 5, 60)
  state
}

test "a remainder is taken along on a day that isn't its supplier's order day" {
  (threshold, reason) = each((9, "free_shipping"), (10, "urgent"))
  var catalog = on_mondays("brix")
  catalog.suppliers["brix"].free_shipping = units.Hundredths.units(threshold * 100)
  var state = with_remainder_to_take_along(edit catalog)
  expect sent(edit state, 0, catalog)
    == ["RO-000001 acme free_shipping 10.00: 50 bolt", "RO-000002 brix {reason} 9.00: 30 bolt"]
}

test "a basket that's waiting for an order day takes no remainder along until then" {
  var catalog = on_mondays("acme")
  var state = with_remainder_to_take_along(edit catalog)
  for day in 0..4 { expect sent(edit state, day, catalog) == [] }
  expect sent(edit state, 4, catalog)
    == ["RO-000001 acme free_shipping 10.00: 50 bolt", "RO-000002 brix urgent 9.00: 30 bolt"]
}

test "if all have declined, the remainder goes to the source that declined the fewest" {
  cases: List<(List<(Str, Int)>, Int, List<Text>)> = [
    ([("acme", 60), ("brix", 40)], 100, ["RO-000001 brix urgent 60.00: 100 bolt"]),
    ([("brix", 50), ("acme", 50)], 100, ["RO-000001 acme urgent 50.00: 100 bolt"]),  // a tie
    ([("acme", 30), ("brix", 40), ("acme", 30)], 100, ["RO-000001 brix urgent 60.00: 100 bolt"]),
    ([("acme", 60), ("brix", 40)], 41, ["RO-000001 brix urgent 30.00: 50 bolt"]),
    ([("acme", 60), ("brix", 40)], 40, []),
    (
      [("acme", 60), ("brix", 40)],
      130,
      ["RO-000001 acme urgent 15.00: 30 bolt", "RO-000002 brix urgent 60.00: 100 bolt"],
    ),
  ]
  (declines, missing, expected) = cases[each(0..6)]
  var state = Books {}
  want(edit state, "bolt", missing, 0)
  for (supplier, quantity) in declines { decline(edit state, "bolt", supplier, quantity) }
  expect problems.asked_again(state, usual_catalog(), 0).is_empty()
  expect sent(edit state, 0) == expected
}

test "a refusal that comes back from a line that's cut twice counts once" {
  var state = Books {}
  want(edit state, "bolt", 100, 0)
  decline(edit state, "bolt", "brix", 30)
  expect sent(edit state, 0) == ["RO-000001 acme urgent 50.00: 100 bolt"]
  for quantity in [75, 50] {
    hear(edit state, "bolt", `"type":"reduce","order":"RO-000001","quantity":` + "{quantity}")
  }

  expect sent(edit state, 0) == ["RO-000002 brix urgent 30.00: 50 bolt"]

  // Both of acme's refusals went on that line, and they add up to all of it.
  refuse(edit state, 2)
  expect sent(edit state, 0) == []
}
