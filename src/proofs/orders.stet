// The steps that prove place_ready's claims, in the round's order. A round has four states of the
// books: `before` it, `reviewed` once stale refusals have lapsed, `entered` once its orders are in,
// and `after` the second review.
part of orders

import ../needs

// 1. Refusals are reviewed, which changes no supplier's share.

spec fn is_reviewed(name: Name, before: Books, after: Books, catalog: Catalog, today: Day) -> Bool {
  has_same_shelf_and_demand(name, before, after)
    and has_same_lines(name, before, after)
    and (is_short(name, before, catalog, today) or has_no_refusals(name, after))
    and if after.stocks.get(name) is some(stock) and catalog.parts.get(name) is some(part) {
      sourcing.next_source(stock, part) == order_rules.source_of(name, before, catalog, today)
        and sourcing.source_to_ask(stock, part, today) == sourcing.next_source(stock, part)
        and sourcing.is_rightly_given_up(stock, part, today)
        and shares.remainder_share(stock, part, today)
          == shares.remainder_share(before.stocks[name], part, today)
    }
}

// A review leaves each supplier's share waiting for it.
proof fn review_keeps_share(
  name: Name,
  supplier: Name,
  before: Books,
  after: Books,
  catalog: Catalog,
  today: Day,
) {
  require is_reviewed(name, before, after, catalog, today)
  claim baskets.waiting_for(after, catalog, name, supplier, today)
    == share_of(name, supplier, before, catalog, today)
  claim share_of(name, supplier, after, catalog, today)
    == share_of(name, supplier, before, catalog, today)
  claim is_urgent(name, supplier, after, catalog, today)
    == is_urgent(name, supplier, before, catalog, today)
}

proof fn review_keeps_taken_along(
  name: Name,
  supplier: Name,
  before: Books,
  after: Books,
  catalog: Catalog,
  today: Day,
) {
  require is_reviewed(name, before, after, catalog, today)
  claim order_rules.taken_along(name, supplier, after, catalog, today)
    == order_rules.taken_along(name, supplier, before, catalog, today)
  claim if order_rules.taken_along(name, supplier, before, catalog, today) is some(follower) {
    baskets.waiting_for(after, catalog, name, supplier, today) is not none
      and baskets.waiting_for(after, catalog, name, follower, today) is not none
  }

  if before.stocks.get(name) is some(earlier) and catalog.parts.get(name) is some(part) {
    now = after.stocks[name]
    prove every day: Int { level_on(now, day) == level_on(earlier, day) }
  }
}

// 2. The baskets are collected from the reviewed books.

// The baskets have just what's waiting.
spec fn are_collected(collected: [Basket], state: Books, catalog: Catalog, today: Day) -> Bool {
  (every i in 0..collected.size, j in 0..i { collected[i].supplier != collected[j].supplier })
    and (every basket in collected {
      baskets.are_needed_from(basket.items, basket.supplier, state, catalog, today)
    })
    and every name: Name, supplier: Name {
      if baskets.waiting_for(state, catalog, name, supplier, today) is not none {
        any basket in collected {
          basket.supplier == supplier and baskets.has_part(basket.items, name)
        }
      }
    }
}

proof fn item_takes_along(
  item: Item,
  before: Books,
  reviewed: Books,
  catalog: Catalog,
  today: Day,
) {
  require is_reviewed(item.part, before, reviewed, catalog, today)
    and item.is_needed(reviewed, catalog, today)
  claim item.takes_along
    == order_rules.taken_along(item.part, item.source.supplier, before, catalog, today)

  review_keeps_taken_along(item.part, item.source.supplier, before, reviewed, catalog, today)
}

// What's settled before the first order is placed.
spec data Round {
  before: Books,
  reviewed: Books,
  catalog: Catalog,
  today: Day,
  collected: List<Basket>,
  leaving: Set<Name>,
}

spec fn Round.is_prepared(self) -> Bool {
  (every name: Name { is_reviewed(name, @before, @reviewed, @catalog, @today) })
    and are_collected(@collected, @reviewed, @catalog, @today)
    and (every basket in @collected { @catalog.suppliers.get(basket.supplier) == basket.terms })
    and departures.has_all_taken_along(@leaving, @collected)
    and departures.go_back_to_own_reasons(@leaving.keys(), @collected, @today)
}

// 3. Each basket that's leaving becomes an order, and goes in the books.

spec fn OrderLine.is_for(self, item: Item, today: Day) -> Bool {
  @part == item.part
    and @quantity == item.need.quantity
    and @packs == item.need.quantity / item.source.pack
    and @due.day_number() == today + item.source.lead_days
    and units.shows_cents(@cost, item.cost_in_cents())
}

spec fn Order.is_for(self, basket: Basket, today: Day) -> Bool {
  @supplier == basket.supplier
    and @date.day_number() == today
    and units.shows_cents(@total, baskets.price_of(basket.items))
    and (@reason == :free_shipping)
      == (baskets.price_of(basket.items) >= basket.terms.free_shipping.units)
    and @lines.size == basket.items.size
    and every i, line in @lines { line.is_for(basket.items[i], today) }
}

// The part has gained just this line.
spec fn is_entered(
  line: OrderLine,
  order: Name,
  supplier: Name,
  before: Books,
  after: Books,
) -> Bool {
  earlier = before.stocks.get(line.part) else return false
  now = after.stocks.get(line.part) else return false
  booked = now.lines.last() else return false
  identical(now.lines, earlier.lines + [booked])
    and order_rules.is_entry_for(booked, line, order, supplier)
    and order_rules.are_refusals_with_remainder(earlier, now)
}

// The books have gained just this order.
spec fn Order.is_entered(self, before: Books, after: Books) -> Bool {
  (every line in @lines { is_entered(line, @order, @supplier, before, after) })
    and (every name: Name { has_same_shelf_and_demand(name, before, after) })
    and every name: Name {
      order_rules.is_on(name, self) or identical(after.stocks.get(name), before.stocks.get(name))
    }
}

// The orders are for just the baskets that are leaving.
spec fn are_sent(
  placed: [Order],
  collected: [Basket],
  leaving: Set<Name>,
  before: Books,
  catalog: Catalog,
  today: Day,
) -> Bool {
  (every basket in collected {
    if leaving.has(basket.supplier) { has_order_for(basket.supplier, placed) }
  })
    and every order in placed {
      leaving.has(order.supplier) and any basket in collected {
        basket.supplier == order.supplier
          and if departures.has_own_reason(basket, today) {
            order_rules.has_own_reason(order, before, catalog, today)
          }
      }
    }
}

spec fn are_right_so_far(placed: [Order], before: Books, catalog: Catalog, today: Day) -> Bool {
  (every i in 0..placed.size, j in 0..i { placed[i].supplier != placed[j].supplier })
    and (every i, order in placed {
      books.is_order_number(order.order, before.orders_placed + i + 1)
        and is_rightly_sent(order, before, catalog, today)
        and order_rules.has_no_part_twice(order)
    })
    and every order in placed, line in order.lines {
      is_line_right(line, order.supplier, before, catalog, today)
    }
}

// An order that copies a collected basket follows the rules.
proof fn order_is_right(
  order: Order,
  basket: Basket,
  before: Books,
  reviewed: Books,
  catalog: Catalog,
  today: Day,
) {
  require every name: Name { is_reviewed(name, before, reviewed, catalog, today) }
  require baskets.are_needed_from(basket.items, basket.supplier, reviewed, catalog, today)
  require catalog.suppliers.get(basket.supplier) == basket.terms
  require order.is_for(basket, today)
  claim every line in order.lines { is_line_right(line, order.supplier, before, catalog, today) }
  claim is_rightly_sent(order, before, catalog, today)
  claim if departures.has_own_reason(basket, today) {
    order_rules.has_own_reason(order, before, catalog, today)
  }

  prove every item in basket.items {
    share_of(item.part, order.supplier, before, catalog, today) is some(share)
      and item.source == share.source
      and item.need.quantity == share.quantity()
      and (item.need.send_by <= today)
        == is_urgent(item.part, order.supplier, before, catalog, today)
  } by {
    review_keeps_share(item.part, order.supplier, before, reviewed, catalog, today)
  }

  prove every i, line in order.lines {
    order_rules.cents_for(line, order.supplier, before, catalog, today)
      == basket.items[i].cost_in_cents()
  }

  prove order.lines.map(line => order_rules.cents_for(line, order.supplier, before, catalog, today))
    == basket.items.map(item => item.cost_in_cents())
}

spec fn are_booked(placed: [Order], before: Books, after: Books) -> Bool {
  (every order in placed, line in order.lines { is_booked(line, order, before, after) })
    and (every name: Name { has_line_for_each(name, placed, before, after) })
    and every name: Name { has_same_shelf_and_demand(name, before, after) }
}

proof fn one_more_is_booked(
  placed: [Order],
  sent: Order,
  before: Books,
  so_far: Books,
  entered: Books,
) {
  require are_booked(placed, before, so_far) and sent.is_entered(so_far, entered)
  claim are_booked(placed + [sent], before, entered)

  prove every name: Name { has_line_for_each(name, placed + [sent], before, entered) }
}

spec fn is_sent(share: Share?, placed: [Order]) -> Bool {
  share is some(sent) and has_order_for(sent.source.supplier, placed)
}

// The part has gained the lines for those of its shares whose suppliers have had an order.
spec fn has_sent_shares(
  name: Name,
  placed: [Order],
  reviewed: Books,
  entered: Books,
  catalog: Catalog,
  today: Day,
) -> Bool {
  earlier = reviewed.stocks.get(name) else return not entered.stocks.has(name)
  now = entered.stocks.get(name) else return false
  part = catalog.parts.get(name) else return true
  is_remainder_sent = is_sent(shares.remainder_share(earlier, part, today), placed)
  is_other_sent = is_sent(shares.other_share(earlier, part, today), placed)
  shares.has_gained(earlier, now, part, today, is_remainder_sent, is_other_sent)
}

proof fn one_more_is_sent(
  name: Name,
  placed: [Order],
  sent: Order,
  basket: Basket,
  reviewed: Books,
  so_far: Books,
  entered: Books,
  catalog: Catalog,
  today: Day,
) {
  require has_sent_shares(name, placed, reviewed, so_far, catalog, today)
  require sent.is_entered(so_far, entered) and sent.is_for(basket, today)
  require not has_order_for(sent.supplier, placed) and sent.order.starts_with("RO-")
  require baskets.are_needed_from(basket.items, basket.supplier, reviewed, catalog, today)
  require share_of(name, basket.supplier, reviewed, catalog, today) is none
    or baskets.has_part(basket.items, name)
  claim has_sent_shares(name, placed + [sent], reviewed, entered, catalog, today)

  prove has_same_shelf_and_demand(name, so_far, entered)

  if basket.items.find_where(item => item.part == name) is some(at) {
    prove is_entered(sent.lines[at], sent.order, sent.supplier, so_far, entered)
    prove basket.items[at].is_needed(reviewed, catalog, today)
    earlier = reviewed.stocks[name]
    part = catalog.parts[name]
    shares.gains_one_more(
      earlier,
      so_far.stocks[name],
      entered.stocks[name],
      part,
      today,
      is_sent(shares.remainder_share(earlier, part, today), placed),
      is_sent(shares.other_share(earlier, part, today), placed),
      sent.supplier,
    )
  } else {
    prove not order_rules.is_on(name, sent)
  }
}

// The baskets before `at` have had their turn.
spec fn Round.has_reached(self, at: Int, placed: [Order], state: Books) -> Bool {
  0 <= at <= @collected.size
    // Just those that are leaving have had an order, and each order follows the rules.
    and are_sent(placed, @collected[..at], @leaving, @before, @catalog, @today)
    and are_right_so_far(placed, @before, @catalog, @today)
    // The books have gained just those orders.
    and state.orders_placed == @before.orders_placed + placed.size
    and are_booked(placed, @before, state)
    and (every name: Name {
      has_sent_shares(name, placed, @reviewed, state, @catalog, @today)
    })
    // No supplier whose basket is still to come has had an order.
    and (every order in placed, later in at..@collected.size {
      order.supplier != @collected[later].supplier
    })
    // Those that were passed over can wait.
    and every i in 0..at, item in @collected[i].items {
      has_order_for(@collected[i].supplier, placed)
        or is_rightly_held(item.part, @collected[i].supplier, @reviewed, @catalog, @today)
    }
}

proof fn Round.sends_one_more(
  self,
  at: Int,
  placed: [Order],
  sent: Order,
  so_far: Books,
  entered: Books,
) {
  require @is_prepared() and @has_reached(at, placed, so_far) and at < @collected.size
  require @leaving.has(@collected[at].supplier)
  require sent.is_for(@collected[at], @today) and sent.is_entered(so_far, entered)
  require entered.orders_placed == so_far.orders_placed + 1
  require books.is_order_number(sent.order, entered.orders_placed)
  claim @has_reached(at + 1, placed + [sent], entered)

  basket = @collected[at]
  order_is_right(sent, basket, @before, @reviewed, @catalog, @today)
  one_more_is_booked(placed, sent, @before, so_far, entered)
  prove every name: Name {
    has_sent_shares(name, placed + [sent], @reviewed, entered, @catalog, @today)
  } by {
    review_keeps_share(name, basket.supplier, @before, @reviewed, @catalog, @today)
    one_more_is_sent(name, placed, sent, basket, @reviewed, so_far, entered, @catalog, @today)
  }
}

// 4. Once every basket has had its turn, just the right ones have left.

spec fn leaves_with_other_line(
  name: Name,
  supplier: Name,
  placed: [Order],
  before: Books,
  catalog: Catalog,
  today: Day,
) -> Bool {
  follower = order_rules.taken_along(name, supplier, before, catalog, today) else return true
  not has_order_for(supplier, placed) or has_order_for(follower, placed)
}

proof fn Round.remainder_is_taken_along(self, name: Name, supplier: Name, placed: [Order]) {
  require is_reviewed(name, @before, @reviewed, @catalog, @today)
    and are_collected(@collected, @reviewed, @catalog, @today)
  require are_sent(placed, @collected, @leaving, @before, @catalog, @today)
  require departures.has_all_taken_along(@leaving, @collected)
  claim leaves_with_other_line(name, supplier, placed, @before, @catalog, @today)

  review_keeps_taken_along(name, supplier, @before, @reviewed, @catalog, @today)
  prove every basket in @collected, item in basket.items {
    item.part != name
      or item.takes_along
        == order_rules.taken_along(name, basket.supplier, @before, @catalog, @today)
  } by {
    if item.part == name { item_takes_along(item, @before, @reviewed, @catalog, @today) }
  }
}

proof fn Round.order_has_a_reason(self, order: Order, placed: [Order]) {
  require every name: Name { is_reviewed(name, @before, @reviewed, @catalog, @today) }
  require are_collected(@collected, @reviewed, @catalog, @today)
  require are_sent(placed, @collected, @leaving, @before, @catalog, @today)
    and any each in placed { identical(each, order) }
  require departures.go_back_to_own_reasons(@leaving.keys(), @collected, @today)
  claim has_a_reason(order, placed, @before, @catalog, @today)

  prove every basket in @collected, item in basket.items {
    item.takes_along
      == order_rules.taken_along(item.part, basket.supplier, @before, @catalog, @today)
  } by {
    item_takes_along(item, @before, @reviewed, @catalog, @today)
  }

  prove @leaving.keys().has(order.supplier)
}

// 5. Refusals are reviewed again, and whatever is still in a basket can wait.

proof fn Round.share_only_shrinks(
  self,
  name: Name,
  supplier: Name,
  placed: [Order],
  entered: Books,
  after: Books,
) {
  require is_reviewed(name, @before, @reviewed, @catalog, @today)
    and is_reviewed(name, entered, after, @catalog, @today)
  require has_sent_shares(name, placed, @reviewed, entered, @catalog, @today)
  claim is_left_of_share(name, supplier, placed, @before, after, @catalog, @today)
  claim baskets.cents_waiting(after, @catalog, name, supplier, @today)
    <= baskets.cents_waiting(@reviewed, @catalog, name, supplier, @today)
  claim if is_urgent(name, supplier, after, @catalog, @today) {
    is_urgent(name, supplier, @reviewed, @catalog, @today)
  }

  review_keeps_share(name, supplier, @before, @reviewed, @catalog, @today)
  review_keeps_share(name, supplier, entered, after, @catalog, @today)
  if @reviewed.stocks.get(name) is some(earlier) and @catalog.parts.get(name) is some(part) {
    shares.less_is_left(
      earlier,
      entered.stocks[name],
      part,
      @today,
      is_sent(shares.remainder_share(earlier, part, @today), placed),
      is_sent(shares.other_share(earlier, part, @today), placed),
      supplier,
    )
  }
}

// Ordering only takes pieces out of the baskets, so it can't make another basket ship free.
proof fn Round.held_basket_stays_held(
  self,
  supplier: Name,
  placed: [Order],
  entered: Books,
  after: Books,
) {
  require every name: Name { is_reviewed(name, @before, @reviewed, @catalog, @today) }
  require every name: Name { is_reviewed(name, entered, after, @catalog, @today) }
  require every name: Name {
    has_sent_shares(name, placed, @reviewed, entered, @catalog, @today)
  }

  require has_order_for(supplier, placed)
    or every name: Name { is_rightly_held(name, supplier, @reviewed, @catalog, @today) }
  claim every name: Name { is_rightly_held(name, supplier, after, @catalog, @today) }

  prove every name: Name {
    baskets.cents_waiting(after, @catalog, name, supplier, @today)
      <= baskets.cents_waiting(@reviewed, @catalog, name, supplier, @today)
  } by {
    @share_only_shrinks(name, supplier, placed, entered, after)
  }

  prove baskets.total_waiting(after, @catalog, supplier, @today)
    <= baskets.total_waiting(@reviewed, @catalog, supplier, @today)
  prove every name: Name { is_rightly_held(name, supplier, after, @catalog, @today) } by {
    review_keeps_share(name, supplier, @before, @reviewed, @catalog, @today)
  }
}

proof fn Round.source_is_kept(self, name: Name, placed: [Order], entered: Books, after: Books) {
  require is_reviewed(name, @before, @reviewed, @catalog, @today)
    and is_reviewed(name, entered, after, @catalog, @today)
  require has_sent_shares(name, placed, @reviewed, entered, @catalog, @today)
  claim keeps_its_source(name, placed, @before, after, @catalog, @today)
}

proof fn Round.day_stays_covered(
  self,
  name: Name,
  day: Int,
  placed: [Order],
  entered: Books,
  after: Books,
) {
  require is_reviewed(name, @before, @reviewed, @catalog, @today)
    and is_reviewed(name, entered, after, @catalog, @today)
  require has_sent_shares(name, placed, @reviewed, entered, @catalog, @today)
  require every supplier: Name {
    leaves_with_other_line(name, supplier, placed, @before, @catalog, @today)
  }

  claim is_still_covered(name, day, @before, after, @catalog, @today)

  if @reviewed.stocks.get(name) is some(earlier) and @catalog.parts.get(name) is some(part) {
    if shares.other_share(earlier, part, @today) is some(other) {
      review_keeps_taken_along(name, other.source.supplier, @before, @reviewed, @catalog, @today)
    }

    shares.day_stays_covered(
      earlier,
      entered.stocks[name],
      part,
      @today,
      is_sent(shares.remainder_share(earlier, part, @today), placed),
      is_sent(shares.other_share(earlier, part, @today), placed),
      day,
    )
  }
}

proof fn Round.ends_rightly(self, placed: [Order], entered: Books, after: Books) {
  require @is_prepared() and @has_reached(@collected.size, placed, entered)
  require every name: Name { is_reviewed(name, entered, after, @catalog, @today) }
  claim every name: Name, supplier: Name {
    leaves_with_other_line(name, supplier, placed, @before, @catalog, @today)
  } by {
    @remainder_is_taken_along(name, supplier, placed)
  }

  claim every order in placed { has_a_reason(order, placed, @before, @catalog, @today) } by {
    @order_has_a_reason(order, placed)
  }

  claim every name: Name, supplier: Name {
    is_left_of_share(name, supplier, placed, @before, after, @catalog, @today)
  } by {
    @share_only_shrinks(name, supplier, placed, entered, after)
  }

  claim every name: Name, supplier: Name {
    is_rightly_held(name, supplier, after, @catalog, @today)
  } by {
    @held_basket_stays_held(supplier, placed, entered, after)
  }

  claim every name: Name {
    keeps_its_source(name, placed, @before, after, @catalog, @today)
  } by {
    @source_is_kept(name, placed, entered, after)
  }

  claim every name: Name, day: Int {
    is_still_covered(name, day, @before, after, @catalog, @today)
  } by {
    @day_stays_covered(name, day, placed, entered, after)
  }
}

// 6. The claims about harm follow from the rules.

proof fn right_line_moves_only_cut(
  line: OrderLine,
  supplier: Name,
  before: Books,
  catalog: Catalog,
  today: Day,
) {
  require is_line_right(line, supplier, before, catalog, today)
  claim moves_only_cut(line, supplier, before, catalog)
}

proof fn right_line_is_within_horizon(
  line: OrderLine,
  supplier: Name,
  before: Books,
  catalog: Catalog,
  today: Day,
) {
  require is_line_right(line, supplier, before, catalog, today)
  claim is_within_horizon(line, supplier, before, catalog, today)

  needs.is_needed_by_horizon(before.stocks[line.part], catalog.parts[line.part], today)
}

proof fn held_part_is_stocked(name: Name, after: Books, catalog: Catalog, today: Day) {
  require every supplier: Name { is_rightly_held(name, supplier, after, catalog, today) }
  claim is_stocked_in_time(name, after, catalog, today)

  if after.stocks.get(name) is some(stock)
      and catalog.parts.get(name) is some(part)
      and part.sources.first() is some(first) {
    prove is_rightly_held(name, first.supplier, after, catalog, today)
    needs.horizon_only_puts_off(stock, part, today)
  }
}

proof fn held_part_is_not_empty(name: Name, after: Books, catalog: Catalog, today: Day) {
  require every supplier: Name { is_rightly_held(name, supplier, after, catalog, today) }
  claim is_not_left_empty(name, after, catalog, today)

  if after.stocks.get(name) is some(stock)
      and catalog.parts.get(name) is some(part)
      and sourcing.next_source(stock, part) is some(source) {
    prove is_rightly_held(name, source.supplier, after, catalog, today)
  }
}

proof fn does_no_harm(placed: [Order], before: Books, after: Books, catalog: Catalog, today: Day) {
  require are_right_so_far(placed, before, catalog, today)
  require every name: Name, supplier: Name {
    is_rightly_held(name, supplier, after, catalog, today)
  }

  claim every order in placed, line in order.lines {
    moves_only_cut(line, order.supplier, before, catalog)
  } by {
    right_line_moves_only_cut(line, order.supplier, before, catalog, today)
  }

  claim every order in placed, line in order.lines {
    is_within_horizon(line, order.supplier, before, catalog, today)
  } by {
    right_line_is_within_horizon(line, order.supplier, before, catalog, today)
  }

  claim every name: Name { is_stocked_in_time(name, after, catalog, today) } by {
    held_part_is_stocked(name, after, catalog, today)
  }

  claim every name: Name { is_not_left_empty(name, after, catalog, today) } by {
    held_part_is_not_empty(name, after, catalog, today)
  }
}
