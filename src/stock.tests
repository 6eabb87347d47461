test "movements add up, and a recount overrides them" {
  var stock = Stock {}
  stock.withdraw(4, none)
  expect stock.on_hand == -4
  stock.shelve(10)
  expect stock.on_hand == 6
  stock.recount(5)
  expect stock.on_hand == 5
}

test "a job's new demand replaces its old one, and 0 cancels it" {
  var stock = Stock {}
  stock.plan("J1", 10, 40)
  stock.plan("J1", 12, 30)
  expect stock.demands.values() == [Demand { day: 12, quantity: 30 }]
  stock.plan("J1", 12, 0)
  expect stock.demands.is_empty()
}

test "a withdrawal uses up the demand of its own job, and of no other" {
  var stock = Stock { on_hand: 100 }
  stock.plan("J1", 10, 40)
  stock.withdraw(5, each(none, "J2"))
  stock.withdraw(15, "J1")
  expect stock.on_hand == 80 and stock.demands.values() == [Demand { day: 10, quantity: 25 }]
  stock.withdraw(30, "J1")
  expect stock.on_hand == 50 and stock.demands.is_empty()
}
