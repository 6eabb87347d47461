// Turns the baskets that are ready into orders.
import json { Json }
import time
import ./baskets { Basket, Item, Reason }
import ./books { Books }
import ./catalog { Catalog }
import ./order_rules {
  has_same_lines, has_same_shelf_and_demand, is_booked, is_line_right, is_ordered,
}
import ./sourcing
import ./stock { Line }
import ./units { Day, Name }

// An order as the supplier gets it. Amounts are text, so that no reader rounds them.
pub data Order {
  order: Name,
  supplier: Name,
  date: time.Date,
  reason: Reason,
  total: Text,
  lines: List<OrderLine>,
}

pub data OrderLine { part: Name, quantity: Int, packs: Int, cost: Text, due: time.Date }

pub Order is Json

pub fn Order.summary(self) -> Text {
  lines = @lines.size.with_noun("line", "lines")
  "ordered: {@order} from {@supplier}, {lines} for {@total} ({@reason.name})"
}

// Places an order for each basket that leaves today, and enters its lines in the books.
pub fn place_ready(edit state: Books, terms: Catalog, today: Day) -> List<Order> {
  claim every order in result, line in order.lines {
    is_line_right(line, order.supplier, old state, terms, today)
  }

  claim every order in result { order_rules.is_rightly_sent(order, old state, terms, today) }

  // Orders are numbered on from the last.
  claim state.orders_placed == old state.orders_placed + result.size
  claim every i, order in result {
    books.is_order_number(order.order, old state.orders_placed + i + 1)
  }

  // No part is on two lines.
  claim every order in result { order_rules.has_no_part_twice(order) }
  claim every i in 0..result.size, j in 0..i {
    every line in result[i].lines, other in result[j].lines { line.part != other.part }
  }

  // The books gain the lines that are sent, and no others.
  claim every order in result, line in order.lines {
    is_booked(line, order.order, order.supplier, old state, state)
  }

  claim every name: Name {
    is_ordered(name, result) or has_same_lines(name, old state, state)
  }

  claim every name: Name { has_same_shelf_and_demand(name, old state, state) }

  // What's ordered is no longer needed, and what's left is right to hold.
  claim every order in result, line in order.lines {
    not order_rules.is_short(line.part, state, terms)
  }

  claim every name: Name { order_rules.is_rightly_held(name, state, terms, today) }

  review_declines(edit state, terms)
  spec reviewed = state
  collected = baskets.collect(state, terms, today)
  var placed = List<Order>()
  for at, basket in collected {
    invariant every order in placed { order_rules.is_rightly_sent(order, old state, terms, today) }
    invariant state.orders_placed == old state.orders_placed + placed.size
    invariant every i, order in placed {
      books.is_order_number(order.order, old state.orders_placed + i + 1)
    }

    invariant every order in placed { order_rules.has_no_part_twice(order) }
    invariant every i in 0..placed.size, j in 0..i { placed[i].supplier != placed[j].supplier }
    invariant every order in placed, line in order.lines {
      is_line_right(line, order.supplier, old state, terms, today)
    }

    invariant every order in placed, line in order.lines {
      is_booked(line, order.order, order.supplier, old state, state)
    }

    invariant every name: Name {
      is_ordered(name, placed) or identical(state.stocks.get(name), reviewed.stocks.get(name))
    }

    invariant every name: Name { has_same_shelf_and_demand(name, old state, state) }
    invariant every order in placed, later in at..collected.size {
      order.supplier != collected[later].supplier
    }

    invariant every i in 0..at, item in collected[i].items {
      is_ordered(item.part, placed)
        or order_rules.is_rightly_held(item.part, reviewed, terms, today)
    }

    reason = basket.reason_to_leave(today) else continue
    prove every item in basket.items { not is_ordered(item.part, placed) }
    sent = place(edit state, basket, reason, today)
    proof order_is_right(sent, basket, old state, reviewed, terms, today)
    placed.push(sent)
  }

  prove every order in placed, line in order.lines {
    baskets.waiting_for(state, terms, line.part) is none
  }

  prove every name: Name {
    baskets.waiting_for(state, terms, name) is none
      or identical(state.stocks.get(name), reviewed.stocks.get(name))
  }

  prove every supplier: Name {
    baskets.total_waiting(state, terms, supplier)
      <= baskets.total_waiting(reviewed, terms, supplier)
  } by {
    less_is_waiting(reviewed, state, terms, supplier)
  }

  placed
}

proof fn less_is_waiting(before: Books, after: Books, terms: Catalog, supplier: Name) {
  require every name: Name {
    baskets.waiting_for(after, terms, name) is none
      or identical(after.stocks.get(name), before.stocks.get(name))
  }

  claim baskets.total_waiting(after, terms, supplier)
    <= baskets.total_waiting(before, terms, supplier)
}

fn review_declines(edit state: Books, terms: Catalog) {
  claim identical(state, Books { ..old state, stocks: state.stocks })
  claim every name: Name { is_reviewed(name, old state, state, terms) }

  for name, part in terms.parts {
    invariant every each: Name {
      if _rest.has(each) {
        identical(state.stocks.get(each), (old state.stocks).get(each))
      } else {
        is_reviewed(each, old state, state, terms)
      }
    }

    if edit state.stocks.get(name) is some(stock) { sourcing.review(edit stock, part) }
  }
}

spec fn is_reviewed(name: Name, before: Books, after: Books, terms: Catalog) -> Bool {
  has_same_shelf_and_demand(name, before, after)
    and has_same_lines(name, before, after)
    and if after.stocks.get(name) is some(stock) and terms.parts.get(name) is some(part) {
      sourcing.next_source(stock, part) == order_rules.source_of(name, before, terms)
    }
}

spec fn OrderLine.is_for(self, item: Item, today: Day) -> Bool {
  @part == item.part
    and @quantity == item.need.quantity
    and @packs == item.need.quantity / item.source.pack
    and @due.day_number() == today + item.source.lead_days
    and units.shows_cents(@cost, item.cost_in_cents())
}

spec fn Order.is_for(self, basket: Basket, today: Day) -> Bool {
  @supplier == basket.supplier
    and @date.day_number() == today
    and units.shows_cents(@total, baskets.price_of(basket.items))
    and @lines.size == basket.items.size
    and every i, line in @lines { line.is_for(basket.items[i], today) }
}

proof fn order_is_right(
  order: Order,
  basket: Basket,
  before: Books,
  reviewed: Books,
  terms: Catalog,
  today: Day,
) {
  require every name: Name { is_reviewed(name, before, reviewed, terms) }
  require baskets.are_needed_from(basket.items, basket.supplier, reviewed, terms, today)
  require terms.suppliers.get(basket.supplier)?.free_shipping == basket.free_shipping
  require order.is_for(basket, today) and basket.reason_to_leave(today) == order.reason
  claim every line in order.lines { is_line_right(line, order.supplier, before, terms, today) }
  claim order_rules.is_rightly_sent(order, before, terms, today)

  prove every i, line in order.lines {
    order_rules.cents_for(line, before, terms) == basket.items[i].cost_in_cents()
  }

  prove order.lines.map(line => order_rules.cents_for(line, before, terms))
    == basket.items.map(item => item.cost_in_cents() + 0)
  prove order.lines.sum(line => order_rules.cents_for(line, before, terms))
    == baskets.price_of(basket.items)
  prove every i, item in basket.items {
    (item.need.send_by <= today) == order_rules.is_urgent(order.lines[i].part, before, terms, today)
  }
}

fn place(edit state: Books, basket: Basket, reason: Reason, today: Day) -> Order {
  proved require baskets.has_no_part_twice(basket.items)
  claim result.is_for(basket, today) and result.reason == reason
  claim state.orders_placed == old state.orders_placed + 1
  claim books.is_order_number(result.order, state.orders_placed)
  claim every line in result.lines {
    is_booked(line, result.order, result.supplier, old state, state)
  }

  claim every name: Name {
    baskets.has_part(basket.items, name)
      or identical(state.stocks.get(name), (old state.stocks).get(name))
  }

  claim every name: Name { has_same_shelf_and_demand(name, old state, state) }

  order = state.next_order_number()
  var lines = List<OrderLine>()
  for at, item in basket.items {
    invariant lines.size == at
    invariant every i, line in lines { line.is_for(basket.items[i], today) }
    invariant every line in lines { is_booked(line, order, basket.supplier, old state, state) }
    invariant every name: Name {
      (any i in 0..at { basket.items[i].part == name })
        or identical(state.stocks.get(name), (old state.stocks).get(name))
    }

    invariant every name: Name { has_same_shelf_and_demand(name, old state, state) }

    quantity = item.need.quantity
    due = today + item.source.lead_days
    edit part = state.stocks.get(item.part) else panic("only a part in the books has a need")

    // A remainder takes its history along, so the part's next need starts at its first source.
    part.add_line(Line {
      order,
      supplier: basket.supplier,
      quantity,
      due,
      declined_by: part.declined_by,
    })

    part.forget_declines()
    lines.push(OrderLine {
      part: item.part,
      quantity,
      packs: quantity / item.source.pack,
      cost: units.format_cents(item.cost_in_cents()),
      due: time.Date.from_day_number(due),
    })
  }

  Order {
    order,
    supplier: basket.supplier,
    date: time.Date.from_day_number(today),
    reason,
    total: units.format_cents(basket.total_in_cents()),
    lines,
  }
}
