import ./stock { Line }
import ./units { Name, Quantity }

const acme = Source { supplier: "acme", pack: 10, minimum: 20, pack_price: 1, lead_days: 5 }

fn wanting(quantity: Quantity, day: Day) -> Stock {
  var stock = Stock {}
  stock.plan("J1", day, quantity)
  stock
}

fn Stock.with_line(take self, quantity: Int, due: Day, order: Name = "RO-1") -> Stock {
  @lines.push(Line { order, supplier: "acme", quantity, due })
  self
}

test "a need can wait until its lead time before the shortage" {
  expect find(wanting(33, 120), Part {}, acme, each(100, 115))
    == Need { quantity: 40, needed_on: 120, short_on: 120, send_by: 115 }
}

test "a need that's already late can't wait at all" {
  day: Day = each(50, 100, 104)
  expect find(wanting(3, day), Part {}, acme, 100)
    == Need { quantity: 20, needed_on: max(day, 100), short_on: 105, send_by: 100 }
}

test "a late need goes back only to the last day that isn't short" {
  var stock = wanting(30, 100).with_line(30, 102)
  stock.plan("J2", 103, 25)
  expect find(stock, Part {}, acme, 100)?.needed_on == 103
  stock.plan("J2", 102, 25)
  expect find(stock, Part {}, acme, 100)?.needed_on == 100
}

test "the safety stock is topped up, and being exactly at it is enough" {
  expect find(Stock { on_hand: 30 }, Part { safety_stock: 30 }, acme, 100) is none
  expect find(Stock { on_hand: 29 }, Part { safety_stock: 30 }, acme, 100)?.send_by == 100
}

test "an open line isn't ordered again, even if it's overdue or comes too late" {
  expect find(wanting(30, 120).with_line(30, each(90, 120, 500)), Part {}, acme, 100) is none
}

test "a line that comes too late makes the rest of the need urgent" {
  var stock = wanting(30, 110).with_line(30, 150)
  stock.plan("J2", 200, 25)
  expect find(stock, Part {}, acme, 100)
    == Need { quantity: 30, needed_on: 110, short_on: 110, send_by: 105 }
}

test "a gap that no order can reach doesn't hurry a later need" {
  var stock = wanting(30, 101).with_line(30, 105)
  stock.plan("J2", 200, 25)
  expect find(stock, Part {}, acme, 100)
    == Need { quantity: 30, needed_on: 200, short_on: 200, send_by: 195 }
}

test "demand on the calendar's last day" {
  expect find(wanting(1, 2_932_896), Part {}, acme, 100)?.send_by == 2_932_891
}

// On day 100, its horizon is day 115.
fn covered() -> Part { Part { cover_days: 10, sources: [acme] } }

test "a job is bought for once it's within the horizon" {
  expect find(wanting(33, 116), covered(), acme, 100) is none
  expect find(wanting(33, 116), covered(), acme, 101)
    == Need { quantity: 40, needed_on: 116, short_on: 116, send_by: 111 }
}

test "the worker's own lines count as here, and those ordered by hand from their due dates" {
  var stock = wanting(30, 110)
  stock.plan("far", 300, 500)
  expect unordered(stock.with_line(30, each(111, 400)), covered(), 100) == 0
  expect unordered(stock.with_line(30, 110, "H1"), covered(), 100) == 0
  expect unordered(stock.with_line(30, 111, "H1"), covered(), 100) == 30

  // No more is bought than all the jobs need.
  expect unordered(stock.with_line(520, 111, "H1"), covered(), 100) == 10
}

test "a gap that closes within the lead time isn't bought for" {
  var stock = wanting(30, 101).with_line(30, 105, "H1")
  stock.plan("far", 300, 500)
  expect unordered(stock, covered(), 100) == 0
}
