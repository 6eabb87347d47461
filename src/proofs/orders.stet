// The steps that prove place_ready's claims. A round has three states of the books: `before` it,
// `reviewed` once stale refusals have lapsed, and `after` its orders have been entered.
part of orders

spec fn is_reviewed(name: Name, before: Books, after: Books, terms: Catalog) -> Bool {
  has_same_shelf_and_demand(name, before, after)
    and has_same_lines(name, before, after)
    and (order_rules.is_short(name, before, terms) or order_rules.has_no_refusals(name, after))
    and if after.stocks.get(name) is some(stock) and terms.parts.get(name) is some(part) {
      sourcing.next_source(stock, part) == order_rules.source_of(name, before, terms)
    }
}

spec fn OrderLine.is_for(self, item: Item, today: Day) -> Bool {
  @part == item.part
    and @quantity == item.need.quantity
    and @packs == item.need.quantity / item.source.pack
    and @due.day_number() == today + item.source.lead_days
    and units.shows_cents(@cost, item.cost_in_cents())
}

spec fn Order.is_for(self, basket: Basket, today: Day) -> Bool {
  @supplier == basket.supplier
    and @date.day_number() == today
    and units.shows_cents(@total, baskets.price_of(basket.items))
    and @lines.size == basket.items.size
    and every i, line in @lines { line.is_for(basket.items[i], today) }
}

// The part has gained just this line.
spec fn is_entered(
  line: OrderLine,
  order: Name,
  supplier: Name,
  before: Books,
  after: Books,
) -> Bool {
  earlier = before.stocks.get(line.part) else return false
  now = after.stocks.get(line.part) else return false
  booked = now.lines.last() else return false
  identical(now.lines, earlier.lines + [booked])
    and order_rules.is_entry_for(booked, line, order, supplier)
    and order_rules.are_refusals_with_remainder(earlier, now)
}

spec fn exact_cost(item: Item) -> Int { item.cost_in_cents() }

// An order that copies a collected basket follows the rules.
proof fn order_is_right(
  order: Order,
  basket: Basket,
  before: Books,
  reviewed: Books,
  terms: Catalog,
  today: Day,
) {
  require every name: Name { is_reviewed(name, before, reviewed, terms) }
  require baskets.are_needed_from(basket.items, basket.supplier, reviewed, terms, today)
  require terms.suppliers.get(basket.supplier)?.free_shipping == basket.free_shipping
  require order.is_for(basket, today) and basket.reason_to_leave(today) == order.reason
  claim every line in order.lines { is_line_right(line, order.supplier, before, terms, today) }
  claim order_rules.is_rightly_sent(order, before, terms, today)

  prove every i, line in order.lines {
    order_rules.cents_for(line, order.supplier, before, terms) == basket.items[i].cost_in_cents()
  }

  prove order.lines.map(line => order_rules.cents_for(line, order.supplier, before, terms))
    == basket.items.map(item => exact_cost(item))
  prove order.lines.sum(line => order_rules.cents_for(line, order.supplier, before, terms))
    == baskets.price_of(basket.items)
  prove every i, item in basket.items {
    (item.need.send_by <= today)
      == order_rules.is_urgent(order.lines[i].part, order.supplier, before, terms, today)
  }
}
