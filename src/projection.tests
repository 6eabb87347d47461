import ./stock { Line }

fn arriving(quantity: Int, due: Day) -> Line {
  Line { order: "RO-1", supplier: "acme", quantity, due }
}

fn first_below(part: Stock, floor: Int, start: Day, terms: Part = Part {}) -> Day? {
  first_day_below(part, floor, start, terms, 0)
}

test "a shortage starts on the day of the demand that causes it" {
  var part = Stock { on_hand: 10 }
  part.plan("late", 30, 5)
  part.plan("early", 20, 6)
  expect first_below(part, 0, 1) == 30
  expect first_below(part, 5, 1) == 20
  expect first_below(part, 5, 25) == 25
  expect first_below(part, -1, 1) is none
}

test "what arrives on a day can be used on that day" {
  var part = Stock { lines: [arriving(6, 20)] }
  part.plan("J1", 20, 6)
  expect first_below(part, 0, 1) is none
  part.plan("J1", 19, 6)
  expect first_below(part, 0, 1) == 19
  expect first_below(part, 0, 20) is none
}

test "the part of a line that has come isn't expected again" {
  var part = Stock { on_hand: 4, lines: [Line { ..arriving(6, 20), received: 4 }] }
  part.plan("J1", 25, 7)
  expect first_below(part, 0, 1) == 25
}

test "steady use can make a day short that has no change" {
  terms = Part { monthly_use: 60, cover_days: 30 }
  expect first_below(Stock { on_hand: 10, lines: [arriving(50, 7)] }, 0, 0, terms) == 6
  expect first_below(Stock { on_hand: 10, lines: [arriving(49, 6)] }, 0, 0, terms) == 30
  expect first_below(Stock { on_hand: 10, lines: [arriving(50, 6)] }, 0, 0, terms) is none
}
