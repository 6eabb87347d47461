// What a round's orders have to be, in terms of the books before and after it. Nothing here runs.
// orders.place_ready is proved against it.
import ./baskets
import ./books { Books }
import ./catalog { Catalog, Part, Source }
import ./needs
import ./orders { Order, OrderLine }
import ./projection { projected_level }
import ./shares { Share }
import ./sourcing
import ./stock { Line, Stock }
import ./units { Day, Name }

pub spec fn source_of(name: Name, before: Books, catalog: Catalog, today: Day) -> Source? {
  sourcing.source_to_ask(try before.stocks.get(name), try catalog.parts.get(name), today)
}

pub spec fn share_of(
  name: Name,
  supplier: Name,
  before: Books,
  catalog: Catalog,
  today: Day,
) -> Share? {
  shares.share_for(try before.stocks.get(name), try catalog.parts.get(name), supplier, today)
}

// What's missing is worked out with every open line counted, confirmed or not.
pub spec fn is_line_right(
  line: OrderLine,
  supplier: Name,
  before: Books,
  catalog: Catalog,
  today: Day,
) -> Bool {
  share = share_of(line.part, supplier, before, catalog, today) else return false
  source = share.source
  line.quantity == line.packs * source.pack
    and line.quantity >= source.minimum
    and line.quantity >= share.pieces > 0
    and line.quantity - source.pack < max(share.pieces, source.minimum)
    and line.due.day_number() == today + source.lead_days
    and units.shows_cents(line.cost, cents_for(line, supplier, before, catalog, today))
}

// This doesn't go by the shares. A line for any supplier but the first is no more than the declined
// pieces, rounded up. Only refusals that the earliest builds saved have no count to go by.
pub spec fn moves_only_cut(
  line: OrderLine,
  supplier: Name,
  before: Books,
  catalog: Catalog,
) -> Bool {
  stock = before.stocks.get(line.part) else return false
  part = catalog.parts.get(line.part) else return false
  first = part.sources.first() else return false
  if supplier == first.supplier { return true }
  declined = stock.refusals.pieces
  stock.refusals.declined_by.has(first.supplier) and any source in part.sources {
    source.supplier == supplier
      and (declined <= 0 or line.quantity - source.pack < max(declined, source.minimum))
  }
}

// This doesn't go by what's missing. A day up to the horizon is short, and would still be with one
// pack fewer, unless the minimum takes that pack.
pub spec fn is_within_horizon(
  line: OrderLine,
  supplier: Name,
  before: Books,
  catalog: Catalog,
  today: Day,
) -> Bool {
  stock = before.stocks.get(line.part) else return false
  part = catalog.parts.get(line.part) else return false
  horizon = part.horizon(today) else return true
  any source in part.sources, day in today..=horizon {
    short = part.safety_stock - projected_level(stock, day, part, today)
    source.supplier == supplier
      and short > 0
      and line.quantity - source.pack < max(short, source.minimum)
  }
}

pub spec fn cents_for(
  line: OrderLine,
  supplier: Name,
  before: Books,
  catalog: Catalog,
  today: Day,
) -> Int {
  share = share_of(line.part, supplier, before, catalog, today) else return 0
  line.packs * share.source.pack_price.units
}

pub spec fn is_urgent(
  name: Name,
  supplier: Name,
  before: Books,
  catalog: Catalog,
  today: Day,
) -> Bool {
  share = share_of(name, supplier, before, catalog, today) else return false
  share.is_last_day(before.stocks[name], catalog.parts[name], today)
}

pub spec fn taken_along(
  name: Name,
  supplier: Name,
  before: Books,
  catalog: Catalog,
  today: Day,
) -> Name? {
  shares.taken_along(try before.stocks.get(name), try catalog.parts.get(name), supplier, today)
}

// An order's total is the sum of its lines, and its reason says whether that ships free.
pub spec fn is_rightly_sent(order: Order, before: Books, catalog: Catalog, today: Day) -> Bool {
  terms = catalog.suppliers.get(order.supplier) else return false
  cents = order.lines.sum(line => cents_for(line, order.supplier, before, catalog, today))
  not order.lines.is_empty()
    and order.date.day_number() == today
    and units.shows_cents(order.total, cents)
    and order.reason == if cents >= terms.free_shipping.units { :free_shipping } else { :urgent }
}

// The order ships free on one of its supplier's order days, or has a line at its last day.
pub spec fn has_own_reason(order: Order, before: Books, catalog: Catalog, today: Day) -> Bool {
  terms = catalog.suppliers.get(order.supplier) else return false
  (order.reason == :free_shipping and terms.is_order_day(today))
    or any line in order.lines { is_urgent(line.part, order.supplier, before, catalog, today) }
}

// A remainder that's waiting for `supplier` has to leave if the basket for `leader` does.
pub spec fn is_taken_along_by(
  supplier: Name,
  leader: Name,
  before: Books,
  catalog: Catalog,
  today: Day,
) -> Bool {
  any name: Name {
    taken_along(name, leader, before, catalog, today) == supplier
  }
}

pub spec fn has_a_reason(
  order: Order,
  placed: [Order],
  before: Books,
  catalog: Catalog,
  today: Day,
) -> Bool {
  has_own_reason(order, before, catalog, today) or any leader in placed {
    is_taken_along_by(order.supplier, leader.supplier, before, catalog, today)
  }
}

// The open line says what the supplier was sent.
pub spec fn is_entry_for(booked: Line, line: OrderLine, order: Name, supplier: Name) -> Bool {
  booked.order == order
    and booked.supplier == supplier
    and booked.quantity == line.quantity
    and booked.received == 0
    and booked.due == line.due.day_number()
}

// The part has gained such a line.
pub spec fn is_booked(line: OrderLine, order: Order, before: Books, after: Books) -> Bool {
  earlier = before.stocks.get(line.part) else return false
  now = after.stocks.get(line.part) else return false
  any at in earlier.lines.size..now.lines.size {
    is_entry_for(now.lines[at], line, order.order, order.supplier)
  }
}

// The part has kept its open lines, and has gained one for each order that it's on.
pub spec fn has_line_for_each(name: Name, placed: [Order], before: Books, after: Books) -> Bool {
  earlier = before.stocks.get(name) else return true
  now = after.stocks.get(name) else return false
  now.lines.size == earlier.lines.size + placed.count(order => is_on(name, order))
    and every at, line in earlier.lines { identical(now.lines[at], line) }
}

pub spec fn has_same_shelf_and_demand(name: Name, before: Books, after: Books) -> Bool {
  earlier = before.stocks.get(name) else return not after.stocks.has(name)
  after.stocks.get(name) is some(now)
    and now.on_hand == earlier.on_hand
    and identical(now.demands, earlier.demands)
}

pub spec fn has_same_lines(name: Name, before: Books, after: Books) -> Bool {
  identical(after.stocks.get(name)?.lines, before.stocks.get(name)?.lines)
}

pub spec fn is_on(name: Name, order: Order) -> Bool {
  any line in order.lines { line.part == name }
}

pub spec fn has_order_for(supplier: Name, placed: [Order]) -> Bool {
  any order in placed { order.supplier == supplier }
}

pub spec fn has_no_part_twice(order: Order) -> Bool {
  every i in 0..order.lines.size, j in 0..i { order.lines[i].part != order.lines[j].part }
}

// A part that isn't in the catalog has no safety stock and no horizon.
pub spec fn is_short(name: Name, state: Books, catalog: Catalog, today: Day) -> Bool {
  state.stocks.get(name) is some(stock)
    and needs.missing(stock, catalog.parts.get(name) else Part {}, today) > 0
}

// A share is only left for a supplier that got no order, and it hasn't grown.
pub spec fn is_left_of_share(
  name: Name,
  supplier: Name,
  placed: [Order],
  before: Books,
  after: Books,
  catalog: Catalog,
  today: Day,
) -> Bool {
  left = baskets.waiting_for(after, catalog, name, supplier, today) else return true
  not has_order_for(supplier, placed)
    and share_of(name, supplier, before, catalog, today) is some(share)
    and left.source == share.source
    and left.pieces <= share.pieces
}

// A part that's still short keeps its next source until that has had its order, so the other line's
// leaving doesn't send a remainder back. After that, the part starts at its first source again.
pub spec fn keeps_its_source(
  name: Name,
  placed: [Order],
  before: Books,
  after: Books,
  catalog: Catalog,
  today: Day,
) -> Bool {
  stock = after.stocks.get(name) else return true
  part = catalog.parts.get(name) else return true
  source_after = sourcing.next_source(stock, part)
  source = source_of(name, before, catalog, today) else return source_after is none
  if is_short(name, after, catalog, today) and not has_order_for(source.supplier, placed) {
    source_after == source
  } else {
    source_after == part.sources.first()
  }
}

// This doesn't go by which baskets leave. What's on order after the round, with what can still be
// sent in time, does as much to keep `day` from being short as the remainder could have done.
pub spec fn is_still_covered(
  name: Name,
  day: Int,
  before: Books,
  after: Books,
  catalog: Catalog,
  today: Day,
) -> Bool {
  earlier = before.stocks.get(name) else return true
  part = catalog.parts.get(name) else return true
  now = after.stocks.get(name) else return false
  remainder = shares.pieces_within(day - today, shares.remainder_share(earlier, part, today))
  projected_level(now, day, part, today) + shares.pieces_in_reach(day, now, part, today)
    >= min(projected_level(earlier, day, part, today) + remainder, part.safety_stock)
}

// The day that's one lead time away isn't short, unless the part has been declined or has a line
// that's due after it. With daily rounds, every day takes its turn at being that one.
pub spec fn is_stocked_in_time(name: Name, after: Books, catalog: Catalog, today: Day) -> Bool {
  stock = after.stocks.get(name) else return true
  part = catalog.parts.get(name) else return true
  first = part.sources.first() else return true
  day = today + first.lead_days
  if stock.refusals.declined_by.is_empty()
      and day <= units.end_of_calendar
      and (every line in stock.lines { line.due <= day }) {
    projected_level(stock, day, part, today) >= part.safety_stock
  }
}

// This doesn't go by the forecast. A part with steady use and an empty shelf is on order, or else
// has pieces missing and no source left, which `problems.find` reports.
pub spec fn is_not_left_empty(name: Name, after: Books, catalog: Catalog, today: Day) -> Bool {
  stock = after.stocks.get(name) else return true
  part = catalog.parts.get(name) else return true
  if part.monthly_use > 0
      and part.cover_days is not none
      and stock.on_hand <= 0
      and part.first_arrival(today) <= units.end_of_calendar {
    not stock.lines.is_empty()
      or (is_short(name, after, catalog, today) and sourcing.next_source(stock, part) is none)
  }
}

pub spec fn is_rightly_given_up(name: Name, state: Books, catalog: Catalog, today: Day) -> Bool {
  stock = state.stocks.get(name) else return true
  part = catalog.parts.get(name) else return true
  sourcing.is_rightly_given_up(stock, part, today)
}

pub spec fn has_no_refusals(name: Name, state: Books) -> Bool {
  stock = state.stocks.get(name) else return true
  stock.refusals.declined_by.is_empty()
}

// The newest line has taken the part's refusals, so that they don't apply to its next need. But a
// line for a supplier that has declined isn't the remainder, and neither takes nor clears them.
pub spec fn are_refusals_with_remainder(earlier: Stock, now: Stock) -> Bool {
  booked = now.lines.last() else return false
  if earlier.refusals.declined_by.has(booked.supplier) {
    booked.declined_by.is_empty()
      and identical(now.refusals.declined_by, earlier.refusals.declined_by)
      and now.refusals.pieces == earlier.refusals.pieces
  } else {
    identical(booked.declined_by, earlier.refusals.declined_by)
      and now.refusals.declined_by.is_empty()
      and now.refusals.pieces == 0
  }
}

// If the part is waiting for the supplier, an order tomorrow would do as well as one today. And on
// an order day, all that's waiting for that supplier wouldn't ship free.
pub spec fn is_rightly_held(
  name: Name,
  supplier: Name,
  state: Books,
  catalog: Catalog,
  today: Day,
) -> Bool {
  share = baskets.waiting_for(state, catalog, name, supplier, today) else return true
  not share.is_last_day(state.stocks[name], catalog.parts[name], today)
    and catalog.suppliers.get(supplier) is some(terms)
    and if terms.is_order_day(today) {
      baskets.total_waiting(state, catalog, supplier, today) < terms.free_shipping.units
    }
}
