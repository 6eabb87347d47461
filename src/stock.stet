// All that's known about one part: what's on the shelf, what jobs will take and what's on order.
import bytes { Bytes }
import ./refusals { DeclinedBy, Refusals }
import ./units { Day, Name, PositiveQuantity, Quantity }

pub data Demand { day: Day, quantity: PositiveQuantity }

// A line of an order, for as long as some of it is still to come.
pub data Line {
  order: Name,
  supplier: Name,
  quantity: Int,
  received: Int = 0,
  due: Day,
  is_confirmed: Bool = false,
  declined_by: DeclinedBy = Map(),  // the suppliers that were asked for these pieces before
} where 0 <= received < quantity

pub fn Line.outstanding(self) -> Int { @quantity - @received }

pub data Stock {
  // This may be negative, as when a withdrawal is heard of before the delivery that it came from.
  on_hand: Int = 0,
  demands: Map<Name, Demand> = Map(),  // by job
  lines: List<Line> = [],
  refusals: Refusals = Refusals(),
}

// What a job takes is no longer ahead of it, so its demand shrinks too.
pub fn Stock.withdraw(edit self, quantity: PositiveQuantity, job: Name?) {
  @on_hand -= quantity
  if job is some(name) and @demands.get(name) is some(demand) {
    @plan(name, demand.day, max(demand.quantity - quantity, 0))
  }
}

pub fn Stock.shelve(edit self, quantity: PositiveQuantity) { @on_hand += quantity }

pub fn Stock.recount(edit self, quantity: Quantity) { @on_hand = quantity }

pub fn Stock.plan(edit self, job: Name, day: Day, quantity: Quantity) {
  if quantity == 0 { @demands.swap_remove(job) } else { @demands[job] = Demand { day, quantity } }
}

pub spec fn Stock.on_order(self) -> Int { @lines.sum(line => line.quantity - line.received) }

pub fn Stock.add_line(edit self, take line: Line) {
  // It counts as ordered at once, before any reply.
  claim @on_order() == old @on_order() + old line.quantity - old line.received

  @lines.push(line)
}

// Adds a line that the worker has ordered. A remainder takes its refusals along, so the part's next
// need starts at its first source. A line for a supplier that has declined isn't the remainder.
pub fn Stock.add_own_line(edit self, take line: Line) {
  if not @refusals.declined_by.has(line.supplier) {
    line.declined_by = @refusals.declined_by
    @refusals.clear()
  }

  @add_line(line)
}

pub fn Stock.find_line(self, order: Str) -> Size? {
  claim if result is some(at) { at < @lines.size and @lines[at].order == order }
  claim (result is none) == every line in @lines { line.order != order }

  @lines.find_where(line => line.order == order)
}

// Shelves a delivery for a line, and closes the line once all of it has come.
pub fn Stock.receive(edit self, at: Size, quantity: PositiveQuantity) {
  require at < @lines.size
  claim @on_hand == old @on_hand + quantity
  claim @on_order() == old @on_order() - min(quantity, (old @lines)[at].outstanding())

  @shelve(quantity)
  if quantity < @lines[at].outstanding() {
    @lines[at].received += quantity
  } else {
    _ = @lines.remove(at)
  }
}

pub fn Stock.confirm(edit self, at: Size, due: Day) {
  require at < @lines.size
  claim @on_order() == old @on_order()

  @lines[at].is_confirmed = true
  @lines[at].due = due
}

// Cuts a line down to `quantity`, or to what has already come if that's more. Returns how many
// pieces are no longer coming.
pub fn Stock.reduce(edit self, at: Size, quantity: Int) -> Int {
  require at < @lines.size and quantity < @lines[at].quantity
  claim result == (old @lines)[at].quantity - max(quantity, (old @lines)[at].received)
  claim @on_order() == old @on_order() - result and @on_hand == old @on_hand

  // The remainder won't go back to this supplier, or to one that it was moved from.
  claim @refusals.declined_by.has((old @lines)[at].supplier)
  claim every earlier, _ in (old @lines)[at].declined_by { @refusals.declined_by.has(earlier) }

  pieces = @lines[at].quantity - max(quantity, @lines[at].received)
  @refusals.add_cut(@lines[at].supplier, pieces, @lines[at].declined_by)

  if quantity <= @lines[at].received {
    _ = @lines.remove(at)
  } else {
    @lines[at].quantity = quantity
  }

  pieces
}

// Version 1 of the saved books had only the names of the suppliers that declined.
data LineV1 {
  order: Name,
  supplier: Name,
  quantity: Int,
  received: Int = 0,
  due: Day,
  is_confirmed: Bool = false,
  declined_by: Set<Name> = Set(),
} where 0 <= received < quantity

data StockV1 {
  on_hand: Int = 0,
  demands: Map<Name, Demand> = Map(),
  lines: List<Line> = [],
  declined_by: Set<Name> = Set(),
  unsourced: Int? = none,
}

pub LineV1 is Bytes
pub StockV1 is Bytes

pub Line is Bytes {
  version = 2
  fn upgrade(take old: LineV1) -> Line {
    Line {
      order: old.order,
      supplier: old.supplier,
      quantity: old.quantity,
      received: old.received,
      due: old.due,
      is_confirmed: old.is_confirmed,
      declined_by: refusals.for_any_number(old.declined_by),
    }
  }
}

// Version 2 had no Refusals. `unsourced` is their total.
data StockV2 {
  on_hand: Int = 0,
  demands: Map<Name, Demand> = Map(),
  lines: List<Line> = [],
  declined_by: DeclinedBy = Map(),
  unsourced: Int? = none,
  cuts: Size = 0,
}

pub StockV2 is Bytes {
  version = 2
  fn upgrade(take old: StockV1) -> StockV2 {
    StockV2 {
      on_hand: old.on_hand,
      demands: old.demands,
      lines: old.lines,
      declined_by: refusals.for_any_number(old.declined_by),
      unsourced: old.unsourced,
    }
  }
}

pub Stock is Bytes {
  version = 3
  fn upgrade(take old: StockV2) -> Stock {
    Stock {
      on_hand: old.on_hand,
      demands: old.demands,
      lines: old.lines,
      refusals: refusals.from_version_2(old.declined_by, old.unsourced, old.cuts),
    }
  }
}
