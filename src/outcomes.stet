// What each event has to do to its part. Nothing here runs. Books.apply is proved against it.
import time
import ./events { Action }
import ./notices { Notice }
import ./refusals
import ./stock { Line, Stock }
import ./units { Name }

pub spec fn is_acceptable(action: Action, before: Stock) -> Bool {
  match action {
    :ordered(outside) => not outside.order.starts_with("RO-")
      and not before.lines.any(line => line.order == outside.order)
    :confirm(reply) => before.lines.any(line => line.order == reply.order)
    :refuse(reply) => before.lines.any(line => line.order == reply.order)
    :reduce(reply) =>
      before.find_line(reply.order) is some(at) and reply.quantity <= before.lines[at].quantity
    :withdrawal(_) | :delivery(_) | :recount(_) | :demand(_) | :retry => true
  }
}

pub spec fn shelf_after(action: Action, on_hand: Int) -> Int {
  match action {
    :withdrawal(withdrawal) => on_hand - withdrawal.quantity
    :delivery(delivery) => on_hand + delivery.quantity
    :recount(recount) => recount.quantity
    else => on_hand
  }
}

pub spec fn is_demand_right(job: Name, action: Action, before: Stock, after: Stock) -> Bool {
  earlier = before.demands.get(job)
  now = after.demands.get(job)
  match action {
    :demand(plan) if plan.job == job => is_demand_for(now, plan.quantity, plan.date.day_number())
    :withdrawal(taken) if taken.job == job and earlier is some(planned) =>
      is_demand_for(now, planned.quantity - taken.quantity, planned.day)
    else => now == earlier
  }
}

spec fn is_demand_for(demand: stock.Demand?, quantity: Int, day: Int) -> Bool {
  if demand is some(left) { left.quantity == quantity and left.day == day } else { quantity <= 0 }
}

// What a delivery or a reply says about the line of one order.
pub spec data News {
  order: Name,
  is_reply: Bool,
  delivered: Int = 0,
  total: Int? = none,
  due: time.Date? = none,
}

spec fn news_in(action: Action) -> News? {
  match action {
    :delivery(delivery) => News {
      order: try delivery.order,
      is_reply: false,
      delivered: delivery.quantity,
    }
    :confirm(reply) => News { order: reply.order, is_reply: true, due: reply.date }
    :reduce(reply) => News {
      order: reply.order,
      is_reply: true,
      total: reply.quantity,
      due: reply.date,
    }
    :refuse(reply) => News { order: reply.order, is_reply: true, total: 0 }
    else => none
  }
}

// Only the line of the order that's named changes, and it closes once no more of it is coming.
pub spec fn are_lines_right(action: Action, before: Stock, after: Stock) -> Bool {
  if action is :ordered(outside) {
    return after.lines.last() is some(line)
      and identical(after.lines, before.lines + [line])
      and (line.order, line.supplier) == (outside.order, outside.supplier)
      and line.quantity == outside.quantity
      and line.received == 0
      and line.declined_by.is_empty()
      and line.due == outside.date.day_number()
  }

  news = news_in(action) else return identical(after.lines, before.lines)
  at = before.find_line(news.order) else return identical(after.lines, before.lines)
  earlier = before.lines[at]
  total = news.total else earlier.quantity
  received = earlier.received + news.delivered
  if received >= total { return identical(after.lines, before.lines.without(at)) }

  after.lines.get(at) is some(line)
    and identical(after.lines, before.lines.with_item_at(at, line))
    and (line.order, line.supplier) == (earlier.order, earlier.supplier)
    and line.quantity == total
    and line.received == received
    and line.due == (news.due?.day_number() else earlier.due)
    and line.is_confirmed == (earlier.is_confirmed or news.is_reply)
    and identical(line.declined_by, earlier.declined_by)
}

// A delivery with no order gets a notice that names every open line's order, if there are any.
pub spec fn is_unmatched_right(notice: Notice?, name: Name, pieces: Int, before: Stock) -> Bool {
  if before.lines.is_empty() { return notice is none }
  notice is some(:unmatched_delivery(named, quantity, orders))
    and named == name
    and quantity == pieces
    and orders == before.lines.map(line => line.order)
}

// Returns the line that the action cuts, and how many of its pieces are no longer coming.
pub spec fn cut_by(action: Action, before: Stock) -> (Line, Int)? {
  news = try news_in(action)
  line = before.lines[try before.find_line(news.order)]
  total = try news.total
  if total < line.quantity { (line, line.quantity - max(total, line.received)) } else { none }
}

// A supplier counts as having declined from when a line that it was asked for is cut, until a
// retry.
pub spec fn has_declined_after(supplier: Name, action: Action, before: Stock) -> Bool {
  if action is :retry { return false }
  before.refusals.declined_by.has(supplier)
    or (cut_by(action, before) is some((line, _))
      and (line.supplier == supplier or line.declined_by.has(supplier)))
}

// Only the pieces that are cut from a line count as declined.
pub spec fn pieces_declined_after(action: Action, before: Stock) -> Int {
  if action is :retry { return 0 }
  before.refusals.pieces + if cut_by(action, before) is some((_, pieces)) { pieces } else { 0 }
}

// A cut is one new refusal, of its own pieces by its own supplier. Those on its line come back as
// they were, and one that's already waiting isn't added again.
pub spec fn pieces_in_cut_after(supplier: Name, cut: Int, action: Action, before: Stock) -> Int? {
  if action is :retry { return none }
  waiting = refusals.pieces_in_cut(before.refusals.declined_by, supplier, cut)
  (line, pieces) = cut_by(action, before) else return waiting
  if supplier == line.supplier and cut == before.refusals.cuts + 1 { return pieces }
  refusals.pieces_in_cut(line.declined_by, supplier, cut) else waiting
}

// No event makes a new refusal that's for any number of pieces.
pub spec fn is_for_any_number_after(supplier: Name, action: Action, before: Stock) -> Bool {
  if action is :retry { return false }
  refusals.is_for_any_number(before.refusals.declined_by, supplier)
    or (cut_by(action, before) is some((line, _))
      and refusals.is_for_any_number(line.declined_by, supplier))
}
