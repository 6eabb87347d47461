// What a round's orders have to be, in terms of the books before and after it. Nothing here runs.
// orders.place_ready is proved against it.
import ./baskets
import ./books { Books }
import ./catalog { Catalog, Source }
import ./needs
import ./orders { Order, OrderLine }
import ./sourcing
import ./units { Day, Name }

pub spec fn source_of(name: Name, before: Books, terms: Catalog) -> Source? {
  sourcing.source_to_ask(try before.stocks.get(name), try terms.parts.get(name))
}

// What's missing is worked out with every open line counted, confirmed or not.
pub spec fn is_line_right(
  line: OrderLine,
  supplier: Name,
  before: Books,
  terms: Catalog,
  today: Day,
) -> Bool {
  source = source_of(line.part, before, terms) else return false
  missing = terms.parts[line.part].safety_stock - needs.final_level(before.stocks[line.part])
  source.supplier == supplier
    and line.quantity == line.packs * source.pack
    and line.quantity >= source.minimum
    and line.quantity >= missing > 0
    and line.quantity - source.pack < max(missing, source.minimum)
    and line.due.day_number() == today + source.lead_days
    and units.shows_cents(line.cost, cents_for(line, before, terms))
}

pub spec fn cents_for(line: OrderLine, before: Books, terms: Catalog) -> Int {
  source = source_of(line.part, before, terms) else return 0
  line.packs * source.pack_price.units
}

pub spec fn is_urgent(name: Name, before: Books, terms: Catalog, today: Day) -> Bool {
  source = source_of(name, before, terms) else return false
  needs.is_last_day(before.stocks[name], terms.parts[name].safety_stock, source, today)
}

// An order's total is the sum of its lines. It only leaves if that ships free or a line can't wait,
// and it says which.
pub spec fn is_rightly_sent(order: Order, before: Books, terms: Catalog, today: Day) -> Bool {
  supplier = terms.suppliers.get(order.supplier) else return false
  cents = order.lines.sum(line => cents_for(line, before, terms))
  not order.lines.is_empty()
    and order.date.day_number() == today
    and units.shows_cents(order.total, cents)
    and if cents >= supplier.free_shipping.units {
      order.reason == :free_shipping
    } else {
      order.reason == :urgent
        and any line in order.lines { is_urgent(line.part, before, terms, today) }
    }
}

// The part has gained one open line, which says what the supplier was sent.
pub spec fn is_booked(
  line: OrderLine,
  order: Name,
  supplier: Name,
  before: Books,
  after: Books,
) -> Bool {
  earlier = before.stocks.get(line.part) else return false
  now = after.stocks.get(line.part) else return false
  booked = now.lines.last() else return false
  identical(now.lines, earlier.lines + [booked])
    and booked.order == order
    and booked.supplier == supplier
    and booked.quantity == line.quantity
    and booked.received == 0
    and booked.due == line.due.day_number()
}

pub spec fn has_same_shelf_and_demand(name: Name, before: Books, after: Books) -> Bool {
  earlier = before.stocks.get(name) else return not after.stocks.has(name)
  after.stocks.get(name) is some(now)
    and now.on_hand == earlier.on_hand
    and identical(now.demands, earlier.demands)
}

pub spec fn has_same_lines(name: Name, before: Books, after: Books) -> Bool {
  identical(after.stocks.get(name)?.lines, before.stocks.get(name)?.lines)
}

pub spec fn is_ordered(name: Name, placed: [Order]) -> Bool {
  any order in placed {
    any line in order.lines { line.part == name }
  }
}

pub spec fn has_no_part_twice(order: Order) -> Bool {
  every i in 0..order.lines.size, j in 0..i { order.lines[i].part != order.lines[j].part }
}

// A part that isn't in the catalog has no safety stock.
pub spec fn is_short(name: Name, state: Books, terms: Catalog) -> Bool {
  state.stocks.get(name) is some(stock)
    and needs.final_level(stock) < (terms.parts.get(name)?.safety_stock else 0)
}

pub spec fn has_no_refusals(name: Name, state: Books) -> Bool {
  stock = state.stocks.get(name) else return true
  stock.declined_by.is_empty()
}

// The part's refusals are now those of its newest line, and don't apply to its next need.
pub spec fn has_moved_refusals(name: Name, before: Books, after: Books) -> Bool {
  earlier = before.stocks.get(name) else return false
  now = after.stocks.get(name) else return false
  now.lines.last() is some(booked)
    and identical(booked.declined_by, earlier.declined_by)
    and now.declined_by.is_empty()
    and now.unsourced is none
}

// If the part is waiting for a supplier, an order tomorrow would do as well as one today, and all
// that's waiting for that supplier wouldn't ship free.
pub spec fn is_rightly_held(name: Name, state: Books, terms: Catalog, today: Day) -> Bool {
  source = baskets.waiting_for(state, terms, name) else return true
  not needs.is_last_day(state.stocks[name], terms.parts[name].safety_stock, source, today)
    and terms.suppliers.get(source.supplier) is some(supplier)
    and baskets.total_waiting(state, terms, source.supplier) < supplier.free_shipping.units
}
