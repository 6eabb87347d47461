import ./factory { hear, usual_catalog, want }
import ./orders

// Places the day's orders, and returns what's reported after that.
fn reported(edit state: Books, today: Day) -> List<Text> {
  _ = orders.place_ready(edit state, usual_catalog(), today)
  take_unreported(edit state, usual_catalog(), today).map(problem => problem.message())
}

test "a need that's safely held, or that only dips into the safety stock, is no problem" {
  var state = Books {}
  want(edit state, "bolt", 5, 20)
  hear(edit state, "belt", `"type":"recount","quantity":0`)
  expect reported(edit state, 0) == []
}

test "a remainder that nobody will supply is reported once a day, until it's gone" {
  var state = Books {}
  want(edit state, "nut", 30, 10)
  expect reported(edit state, 0) == []
  hear(edit state, "nut", `"type":"reduce","order":"RO-000001","quantity":18`)
  for day in 0..2 {
    expect reported(edit state, day)
      == ["no source: 12 of nut needed by 1970-01-11, declined by acme"]
    expect reported(edit state, day) == []
  }

  hear(edit state, "nut", `"type":"delivery","quantity":12`)
  expect reported(edit state, 2) == []
}

test "a shortage of a part that isn't in the catalog" {
  var state = Books {}
  want(edit state, "gear", 3, 10)
  expect reported(edit state, 0)
    == ["no source: 3 of gear needed by 1970-01-11, and the catalog has no supplier for it"]
}

test "a refusal lapses while its part is out of the catalog too" {
  var state = Books {}
  hear(
    edit state,
    "gear",
    `"type":"ordered","order":"P7","supplier":"acme","quantity":5,"date":"1970-01-05"`,
  )
  hear(edit state, "gear", `"type":"refuse","order":"P7"`)
  expect reported(edit state, 0) == []

  want(edit state, "gear", 3, 400)
  var wider = usual_catalog()
  wider.parts["gear"] = usual_catalog().parts["nut"]
  expect orders.place_ready(edit state, wider, 390).map(order => order.summary())
    == ["ordered: RO-000001 from acme, 1 line for 0.03 (urgent)"]
}

test "demand inside the lead time is ordered, and reported too" {
  var state = Books {}
  want(edit state, "bolt", 20, 4)
  expect reported(edit state, 0) == ["runs out: bolt on 1970-01-05, before what's ordered can come"]
}

test "a gap that a held basket won't fill is reported at once" {
  var state = Books {}
  want(edit state, "bolt", 200, 30)
  expect reported(edit state, 0) == []
  want(edit state, "bolt", 10, 90)
  hear(edit state, "bolt", `"type":"confirm","order":"RO-000001","date":"1970-03-01"`)
  expect reported(edit state, 0) == ["runs out: bolt on 1970-01-31, before what's ordered can come"]
}

test "a line is overdue from the day after it was due" {
  var state = Books {}
  want(edit state, "bolt", 200, 30)
  expect reported(edit state, 0) == [] and reported(edit state, 5) == []
  expect reported(edit state, 6) == ["overdue: 200 of bolt on RO-000001, due 1970-01-06"]
}

test "a job doesn't run out for the other line's spare pieces, which would come later" {
  var state = Books {}, quick = usual_catalog()
  quick.parts["bolt"].sources[1] = catalog.Source { supplier: "brix", pack_price: 1, lead_days: 0 }
  want(edit state, "bolt", 200, 50)
  expect reported(edit state, 44) == []
  hear(edit state, "bolt", `"type":"reduce","order":"RO-000001","quantity":170`)
  want(edit state, "bolt", 1, 51)
  expect find(state, quick, 46).is_empty()

  // Acme's minimum is 20, which come on day 51, and would leave only 11 of the 30 for day 50.
  expect orders.place_ready(edit state, quick, 46).map(order => order.lines[0].quantity) == [20, 30]
  expect find(state, quick, 46).is_empty()
  expect orders.place_ready(edit state, quick, 50).is_empty()
}
