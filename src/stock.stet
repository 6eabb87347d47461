// All that's known about one part: what's on the shelf, what jobs will take and what's on order.
import ./units { Day, Name, PositiveQuantity, Quantity }

pub data Demand { day: Day, quantity: PositiveQuantity }

// A line of an order, for as long as some of it is still to come.
pub data Line { order: Name, supplier: Name, quantity: Int, received: Int = 0, due: Day }
  where 0 <= received < quantity

pub fn Line.outstanding(self) -> Int { @quantity - @received }

pub data Stock {
  // This may be negative, as when a withdrawal is heard of before the delivery that it came from.
  on_hand: Int = 0,
  demands: Map<Name, Demand> = Map(),  // by job
  lines: List<Line> = [],
}

// What a job takes is no longer ahead of it, so its demand shrinks too.
pub fn Stock.withdraw(edit self, quantity: PositiveQuantity, job: Name?) {
  @on_hand -= quantity
  if job is some(name) and @demands.get(name) is some(demand) {
    @plan(name, demand.day, max(demand.quantity - quantity, 0))
  }
}

pub fn Stock.shelve(edit self, quantity: PositiveQuantity) { @on_hand += quantity }

pub fn Stock.recount(edit self, quantity: Quantity) { @on_hand = quantity }

pub fn Stock.plan(edit self, job: Name, day: Day, quantity: Quantity) {
  if quantity == 0 { @demands.swap_remove(job) } else { @demands[job] = Demand { day, quantity } }
}

pub fn Stock.add_line(edit self, take line: Line) { @lines.push(line) }
