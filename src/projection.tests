import ./stock { Line }

fn arriving(quantity: Int, due: Day) -> Line {
  Line { order: "RO-1", supplier: "acme", quantity, due }
}

fn first_below(stock: Stock, floor: Int, start: Day, part: Part = Part {}) -> Day? {
  first_day_below(stock, floor, start, part, 0)
}

test "a shortage starts on the day of the demand that causes it" {
  var stock = Stock { on_hand: 10 }
  stock.plan("late", 30, 5)
  stock.plan("early", 20, 6)
  expect first_below(stock, 0, 1) == 30
  expect first_below(stock, 5, 1) == 20
  expect first_below(stock, 5, 25) == 25
  expect first_below(stock, -1, 1) is none
}

test "what arrives on a day can be used on that day" {
  var stock = Stock { lines: [arriving(6, 20)] }
  stock.plan("J1", 20, 6)
  expect first_below(stock, 0, 1) is none
  stock.plan("J1", 19, 6)
  expect first_below(stock, 0, 1) == 19
  expect first_below(stock, 0, 20) is none
}

test "the part of a line that has come isn't expected again" {
  var stock = Stock { on_hand: 4, lines: [Line { ..arriving(6, 20), received: 4 }] }
  stock.plan("J1", 25, 7)
  expect first_below(stock, 0, 1) == 25
}

test "steady use can make a day short that has no change" {
  part = Part { monthly_use: 60, cover_days: 30 }
  expect first_below(Stock { on_hand: 10, lines: [arriving(50, 7)] }, 0, 0, part) == 6
  expect first_below(Stock { on_hand: 10, lines: [arriving(49, 6)] }, 0, 0, part) == 30
  expect first_below(Stock { on_hand: 10, lines: [arriving(50, 6)] }, 0, 0, part) is none
}
