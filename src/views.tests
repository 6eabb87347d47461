import ./factory { hear, usual_catalog, want }
import ./stock { Line }

test "the status has baskets, open lines and problems" {
  var state = Books {}
  expect status(state, usual_catalog(), 0) == "Nothing is needed or on order.\n"

  hear(edit state, "belt", `"type":"recount","quantity":0`)
  expect status(state, usual_catalog(), 0)
    .starts_with("Basket for brix: 80.00 of 500.00, ready to leave\n")
  _ = orders.place_ready(edit state, usual_catalog(), 0)
  want(edit state, "bolt", 5, 28)
  want(edit state, "nut", 700, 30)
  expect status(state, usual_catalog(), 4) == """
    Basket for acme: 17.00 of 100.00, leaves by 1970-01-21
    part  quantity   cost  needed on   order by
    bolt        20  10.00  1970-01-29  1970-01-24
    nut        700   7.00  1970-01-31  1970-01-21

    On order
    order      supplier  part  to come  due         confirmed
    RO-000001  brix      belt        2  1970-01-04  no

    Problems
    overdue: 2 of belt on RO-000001, due 1970-01-04

    """
}

test "the status doesn't go by a refusal that the next round will drop" {
  var state = Books {}, raised = usual_catalog()
  hear(edit state, "belt", `"type":"recount","quantity":0`)
  _ = orders.place_ready(edit state, usual_catalog(), 0)
  hear(edit state, "belt", `"type":"refuse","order":"RO-000001"`)
  _ = orders.place_ready(edit state, usual_catalog(), 0)
  raised.parts["belt"].safety_stock = 3
  expect status(state, raised, 0).starts_with("Basket for brix: 120.00 of 500.00, ready to leave\n")
}

test "a basket that ships free leaves by its next order day, or by its last day if that's sooner" {
  // Day 5 is a Tuesday, and the next Monday is day 11. Bolts take 5 days to come.
  (bolts, needed_on, today, heading) = each(
    (200, 50, 5, "100.00 of 100.00, leaves by 1970-01-12"),
    (200, 50, 11, "100.00 of 100.00, ready to leave"),
    (200, 13, 5, "100.00 of 100.00, leaves by 1970-01-09"),
    (200, 13, 8, "100.00 of 100.00, ready to leave"),
    (190, 50, 5, "95.00 of 100.00, leaves by 1970-02-15"),
    (190, 50, 11, "95.00 of 100.00, leaves by 1970-02-15"),
  )
  var state = Books {}, weekly = usual_catalog()
  weekly.suppliers["acme"].order_days = [:mon]
  want(edit state, "bolt", bolts, needed_on)
  expect status(state, weekly, today).lines()[0] == "Basket for acme: {heading}"
}

test "a need that's too late is shown on the day that it's needed, or today if that has passed" {
  var state = Books {}
  want(edit state, "bolt", 20, 21)
  for (today, dates) in [(19, "1970-01-22  1970-01-20"), (22, "1970-01-23  1970-01-23")] {
    expect status(state, usual_catalog(), today).lines()[2] == "bolt        20  10.00  {dates}"
  }
}

test "a projection starts today, with whatever is overdue" {
  var stock = Stock { on_hand: 10 }
  stock.add_line(Line { order: "RO-1", supplier: "acme", quantity: 20, due: 9 })
  for (job, day) in [("a", 9), ("b", 1), ("c", 2), ("d", 7)] { stock.plan(job, day, 3) }
  expect stock_by_day(stock, Part { safety_stock: 4 }, 4) == """
    10 on the shelf, safety stock 4
    date        in  out  stock
    1970-01-05   0    6      4
    1970-01-08   0    3      1  short
    1970-01-10  20    3     18

    """
}

test "a horizon is shown even with no use, and no day gets two rows" {
  var stock = Stock { on_hand: 10 }
  stock.plan("a", 7, 11)
  expect stock_by_day(stock, Part { cover_days: 3 }, 4) == """
    10 on the shelf, safety stock 0, monthly use 0, horizon 1970-01-08
    date        in  out  stock
    1970-01-05   0    0     10
    1970-01-08   0   11     -1  short

    """
}
