// The worker's state, and how each event changes it.
import time
import ./events { Event }
import ./notices { Notice }
import ./outcomes
import ./refusals
import ./stock { Line, Stock }
import ./units { Day, Name, Quantity }

// A part is in the books from its first event on, whether or not the catalog has it.
pub data Books {
  stocks: Map<Name, Stock> = Map(),
  orders_placed: Size = 0,
  reports_made: Size = 0,
  // The problems that purchasing has already been told of on the day `reported_on`.
  reported: Set<Text> = Set(),
  reported_on: Day? = none,
}

pub const order_prefix = "RO-"

// The worker ordered the line itself, since no order by hand can have such a number.
pub fn is_own(line: Line) -> Bool { line.order.starts_with(order_prefix) }

// The count can be read back from an order's number, so no two counts have the same one.
pub spec fn is_order_number(order: Name, count: Int) -> Bool {
  order.starts_with("RO-") and parsed_int(order.bytes[3..]) == count
}

pub fn Books.next_order_number(edit self) -> Name {
  claim @orders_placed == old @orders_placed + 1 and is_order_number(result, @orders_placed)

  @orders_placed += 1

  // allow(slow-guard): the number is only a few bytes long.
  "{order_prefix}{@orders_placed.zero_pad(6)}"
}

pub fn Books.next_report_number(edit self) -> Int {
  @reports_made += 1
  @reports_made
}

// A part that no event has named starts from an empty shelf.
spec fn Books.stock_for(self, event: Event) -> Stock { @stocks.get(event.part) else Stock {} }

// Applies an event, and returns what purchasing should hear about it.
pub fn Books.apply(edit self, event: Event) -> Notice? {
  spec action = event.action.value
  spec earlier = (old self).stock_for(event)

  // An event is rejected only if it doesn't fit the open lines, and then it changes nothing.
  claim succeeds == outcomes.is_acceptable(action, earlier)
  claim if fails { identical(self, old self) }

  // Only the event's own part changes.
  claim identical(self, Books { ..old self, stocks: @stocks })
  claim every other: Name {
    other == event.part or identical(@stocks.get(other), (old @stocks).get(other))
  }

  claim @stock_for(event).on_hand == outcomes.shelf_after(action, earlier.on_hand)
  claim every job: Name {
    outcomes.is_demand_right(job, action, earlier, @stock_for(event))
  }

  claim if succeeds { outcomes.are_lines_right(action, earlier, @stock_for(event)) }

  // Purchasing hears of every piece that's declined, and its supplier is marked.
  claim if outcomes.cut_by(action, earlier) is some((line, pieces)) {
    succeeds
      and result is some(:declined(name, order, supplier, declined))
      and (name, order, supplier) == (event.part, line.order, line.supplier)
      and declined == pieces
      and @stock_for(event).refusals.declined_by.has(supplier)
  }

  claim every supplier: Name {
    @stock_for(event).refusals.declined_by.has(supplier)
      == outcomes.has_declined_after(supplier, action, earlier)
  }

  claim @stock_for(event).refusals.pieces == outcomes.pieces_declined_after(action, earlier)

  // Each refusal counts once, for the pieces that its own supplier declined.
  claim @stock_for(event).refusals.cuts
    == earlier.refusals.cuts + if outcomes.cut_by(action, earlier) is none { 0 } else { 1 }
  claim every supplier: Name, cut: Int {
    refusals.pieces_in_cut(@stock_for(event).refusals.declined_by, supplier, cut)
      == outcomes.pieces_in_cut_after(supplier, cut, action, earlier)
  }

  claim every supplier: Name {
    refusals.is_for_any_number(@stock_for(event).refusals.declined_by, supplier)
      == outcomes.is_for_any_number_after(supplier, action, earlier)
  }

  // No delivery can count twice unnoticed: it comes off what's on order, or purchasing hears of it.
  claim if action is :delivery(_) and not earlier.lines.is_empty() {
    succeeds and (@stock_for(event).on_order() < earlier.on_order() or result is not none)
  }

  claim if action is :delivery(delivery) and delivery.order is none {
    succeeds and outcomes.is_unmatched_right(result, event.part, delivery.quantity, earlier)
  }

  name = event.part
  match event.action.value {
    :withdrawal(withdrawal) => @stock_of(name).withdraw(withdrawal.quantity, withdrawal.job)
    :delivery(delivery) => return @deliver(name, delivery)
    :recount(recount) => @stock_of(name).recount(recount.quantity)
    :demand(demand) => @stock_of(name).plan(demand.job, demand.date.day_number(), demand.quantity)
    :ordered(outside) => @enter_outside_order(name, outside)
    :confirm(reply) => return @answer(name, reply.order, none, reply.date)
    :reduce(reply) => return @answer(name, reply.order, reply.quantity, reply.date)
    :refuse(reply) => return @answer(name, reply.order, 0, none)
    :retry => if edit @stocks.get(name) is some(stock) { stock.refusals.clear() }
  }

  none
}

fn Books.stock_of(edit self, name: Name) -> edit Stock { @stocks.get_or_insert(name, Stock {}) }

// The pieces have come whatever the paperwork says, so a delivery is never rejected.
fn Books.deliver(edit self, name: Name, delivery: events.Delivery) -> Notice? {
  edit stock = @stock_of(name)
  if delivery.order is some(order) and stock.find_line(order) is some(at) {
    stock.receive(at, delivery.quantity)
    return none
  }

  stock.shelve(delivery.quantity)
  if delivery.order is some(order) {
    return :unexpected_delivery(part: name, order: order, quantity: delivery.quantity)
  }

  if stock.lines.is_empty() { return none }
  orders = stock.lines.map(line => line.order)
  :unmatched_delivery(part: name, quantity: delivery.quantity, orders: orders)
}

// Why an event is rejected: it doesn't fit the open lines.
pub table Misfit | message: Str {
  no_open_line   | "that order has no open line for that part"
  more_than_line | "that's more than the line is for"
  own_number     | "numbers that begin with RO- are the worker's own"
  already_open   | "that order already has an open line for that part"
}

fn Books.enter_outside_order(edit self, name: Name, outside: events.OutsideOrder) {
  if outside.order.starts_with(order_prefix) { fail Misfit.own_number }
  edit stock = @stock_of(name)
  if stock.find_line(outside.order) is not none { fail Misfit.already_open }
  stock.add_line(Line {
    order: outside.order,
    supplier: outside.supplier,
    quantity: outside.quantity,
    due: outside.date.day_number(),
  })
}

// Takes a supplier's word for a line. With no `quantity`, it will deliver all of it.
fn Books.answer(
  edit self,
  name: Name,
  order: Name,
  quantity: Quantity?,
  due: time.Date?,
) -> Notice? {
  edit stock = @stocks.get(name) else fail Misfit.no_open_line
  at = stock.find_line(order) else fail Misfit.no_open_line
  line = copy stock.lines[at]
  promised: Int = if quantity is some(reduced) { reduced } else { line.quantity }
  if promised > line.quantity { fail Misfit.more_than_line }

  stock.confirm(at, due.map(date => date.day_number()) else line.due)
  if promised == line.quantity { return none }
  pieces = stock.reduce(at, promised)
  :declined(part: name, order: order, supplier: line.supplier, pieces: pieces)
}
