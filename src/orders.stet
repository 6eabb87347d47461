// Turns the baskets that are ready into orders.
part proofs/orders

import json { Json }
import time
import ./basket_items { Item }
import ./baskets { Basket }
import ./books { Books }
import ./catalog { Catalog, Part }
import ./departures
import ./order_rules {
  has_line_for_each, has_order_for, has_same_lines, has_same_shelf_and_demand, is_booked,
  is_line_right, is_rightly_held, is_taken_along_by, is_urgent, share_of,
}
import ./projection { level_on }
import ./shares { Share }
import ./sourcing
import ./stock { Line, Stock }
import ./units { Day, Name }

pub type Reason = free_shipping | urgent

// An order as the supplier gets it. Amounts are text, so that no reader rounds them.
pub data Order {
  order: Name,
  supplier: Name,
  date: time.Date,
  reason: Reason,
  total: Text,
  lines: List<OrderLine>,
}

pub data OrderLine { part: Name, quantity: Int, packs: Int, cost: Text, due: time.Date }

pub Order is Json

pub fn Order.summary(self) -> Text {
  lines = @lines.size.with_noun("line", "lines")
  "ordered: {@order} from {@supplier}, {lines} for {@total} ({@reason.name})"
}

// Places an order for each basket that leaves today, and enters its lines in the books.
pub fn place_ready(edit state: Books, catalog: Catalog, today: Day) -> List<Order> {
  claim every order in result, line in order.lines {
    is_line_right(line, order.supplier, old state, catalog, today)
  }

  claim every order in result {
    order_rules.is_rightly_sent(order, old state, catalog, today)
  }

  // A basket only leaves for a reason of its own or to go with another, and then it always does.
  claim every order in result {
    order_rules.has_own_reason(order, old state, catalog, today) or any leader in result {
      is_taken_along_by(order.supplier, leader.supplier, old state, catalog, today)
    }
  }

  claim every order in result, supplier: Name {
    if is_taken_along_by(supplier, order.supplier, old state, catalog, today) {
      has_order_for(supplier, result)
    }
  }

  claim every order in result, line in order.lines {
    order_rules.moves_only_cut(line, order.supplier, old state, catalog)
  } by {
    right_line_moves_only_cut(line, order.supplier, old state, catalog, today)
  }

  // Nothing is bought for the days after a horizon, and no day goes short because of one.
  claim every order in result, line in order.lines {
    order_rules.is_within_horizon(line, order.supplier, old state, catalog, today)
  } by {
    right_line_is_within_horizon(line, order.supplier, old state, catalog, today)
  }

  claim every name: Name { order_rules.is_stocked_in_time(name, state, catalog, today) } by {
    held_part_is_stocked(name, state, catalog, today)
  }

  // Nobody can take a piece from an empty shelf, so its refill mustn't wait for a withdrawal.
  claim every name: Name { order_rules.is_not_left_empty(name, state, catalog, today) } by {
    held_part_is_not_empty(name, state, catalog, today)
  }

  // Orders are numbered on from the last.
  claim state.orders_placed == old state.orders_placed + result.size
  claim every i, order in result {
    books.is_order_number(order.order, old state.orders_placed + i + 1)
  }

  // No supplier is sent two lines for a part.
  claim every order in result { order_rules.has_no_part_twice(order) }
  claim every i in 0..result.size, j in 0..i { result[i].supplier != result[j].supplier }

  // The books gain the lines that are sent, and no others.
  claim every order in result, line in order.lines { is_booked(line, order, old state, state) }
  claim every name: Name { has_line_for_each(name, result, old state, state) }
  claim every name: Name { has_same_shelf_and_demand(name, old state, state) }

  // What's ordered is no longer needed: a share is only left for a supplier that got no order, and
  // it hasn't grown.
  claim every name: Name, supplier: Name {
    if baskets.waiting_for(state, catalog, name, supplier, today) is some(left) {
      not has_order_for(supplier, result)
        and share_of(name, supplier, old state, catalog, today) is some(share)
        and left.source == share.source
        and left.pieces <= share.pieces
    }
  }

  claim every name: Name, supplier: Name { is_rightly_held(name, supplier, state, catalog, today) }

  // A part's other line leaving first never costs a day that the remainder would have covered.
  claim every name: Name, day: Int {
    order_rules.is_still_covered(name, day, old state, state, catalog, today)
  }

  // A round can't get rid of a need by passing over its source.
  claim every name: Name {
    order_rules.keeps_its_source(name, result, old state, state, catalog, today)
  }

  // "No source" means that every source has declined at least that many pieces.
  claim every name: Name { order_rules.is_rightly_given_up(name, state, catalog, today) }

  // No refusal outlives its need, whether or not the catalog has the part.
  claim every name: Name {
    order_rules.is_short(name, state, catalog, today) or order_rules.has_no_refusals(name, state)
  }

  review_refusals(edit state, catalog, today)
  spec reviewed = state
  collected = baskets.collect(state, catalog, today)
  prove every name: Name, supplier: Name {
    share_of(name, supplier, reviewed, catalog, today)
      == baskets.waiting_for(reviewed, catalog, name, supplier, today)
  }

  leaving = departures.leaving(collected, today)
  var placed = List<Order>()
  for at, basket in collected {
    // So far, just the baskets that are leaving have had an order.
    invariant are_sent(placed, collected[..at], leaving, old state, catalog, today)

    // Each of those orders follows the rules.
    invariant are_right_so_far(placed, old state, catalog, today)

    // The prover can find this one too, but takes longer.
    invariant state.orders_placed == old state.orders_placed + placed.size

    // The baskets were worked out beforehand, and the books have gained just those that have left.
    invariant are_booked(placed, old state, state)
    invariant every name: Name {
      has_sent_shares(name, placed, reviewed, state, catalog, today)
    }

    // No supplier whose basket is still to come has had an order.
    invariant every order in placed, later in at..collected.size {
      order.supplier != collected[later].supplier
    }

    invariant every i in 0..at, item in collected[i].items {
      has_order_for(collected[i].supplier, placed)
        or is_rightly_held(item.part, collected[i].supplier, reviewed, catalog, today)
    }

    if not leaving.has(basket.supplier) { continue }
    reason = if basket.ships_free() { Reason.free_shipping } else { Reason.urgent }
    spec so_far = state
    sent = place(edit state, basket, reason, today)
    proof order_is_right(sent, basket, old state, reviewed, catalog, today)
    proof one_more_is_booked(placed, sent, old state, so_far, state)
    prove every name: Name {
      has_sent_shares(name, placed + [sent], reviewed, state, catalog, today)
    } by {
      one_more_is_sent(name, placed, sent, basket, reviewed, so_far, state, catalog, today)
    }

    placed.push(sent)
  }

  prove are_sent(placed, collected, leaving, old state, catalog, today)
  prove every name: Name, supplier: Name {
    leaves_with_other_line(name, supplier, placed, old state, catalog, today)
  } by {
    remainder_is_taken_along(
      name,
      supplier,
      placed,
      collected,
      leaving,
      old state,
      reviewed,
      catalog,
      today,
    )
  }

  prove every order in placed {
    order_rules.has_own_reason(order, old state, catalog, today) or any leader in placed {
      is_taken_along_by(order.supplier, leader.supplier, old state, catalog, today)
    }
  } by {
    order_has_a_reason(order, placed, collected, leaving, old state, reviewed, catalog, today)
  }

  // A line that was rounded up may cover some of a remainder that's still waiting.
  spec entered = state
  review_refusals(edit state, catalog, today)
  prove every name: Name, supplier: Name {
    is_left_of_share(name, supplier, placed, old state, state, catalog, today)
  } by {
    share_only_shrinks(name, supplier, placed, old state, reviewed, entered, state, catalog, today)
  }

  prove every name: Name, supplier: Name {
    is_rightly_held(name, supplier, state, catalog, today)
  } by {
    held_basket_stays_held(supplier, placed, old state, reviewed, entered, state, catalog, today)
  }

  prove every name: Name {
    order_rules.keeps_its_source(name, placed, old state, state, catalog, today)
  } by {
    source_is_kept(name, placed, old state, reviewed, entered, state, catalog, today)
  }

  prove every name: Name, day: Int {
    order_rules.is_still_covered(name, day, old state, state, catalog, today)
  } by {
    day_stays_covered(name, day, placed, old state, reviewed, entered, state, catalog, today)
  }

  placed
}

// Drops the refusals that are out of date.
pub fn review_refusals(edit state: Books, catalog: Catalog, today: Day) {
  claim identical(state, Books { ..old state, stocks: state.stocks })
  claim every name: Name { is_reviewed(name, old state, state, catalog, today) }

  for name, edit stock in state.stocks {
    invariant every each: Name {
      if _rest.has(each) {
        identical(state.stocks.get(each), (old state.stocks).get(each))
      } else {
        is_reviewed(each, old state, state, catalog, today)
      }
    }

    sourcing.review(edit stock, catalog.parts.get(name) else Part {}, today)
  }
}

fn place(edit state: Books, basket: Basket, reason: Reason, today: Day) -> Order {
  proved require baskets.has_no_part_twice(basket.items)
  claim result.is_for(basket, today) and result.reason == reason
  claim state.orders_placed == old state.orders_placed + 1
  claim books.is_order_number(result.order, state.orders_placed)
  claim result.is_entered(old state, state)

  order = state.next_order_number()
  var lines = List<OrderLine>()
  for at, item in basket.items {
    invariant lines.size == at
    invariant every i, line in lines { line.is_for(basket.items[i], today) }
    invariant every line in lines { is_entered(line, order, basket.supplier, old state, state) }
    invariant every name: Name {
      (any i in 0..at { basket.items[i].part == name })
        or identical(state.stocks.get(name), (old state.stocks).get(name))
    }

    invariant every name: Name { has_same_shelf_and_demand(name, old state, state) }

    quantity = item.need.quantity
    due = today + item.source.lead_days
    edit stock = state.stocks.get(item.part) else panic("only a part in the books has a need")
    stock.add_own_line(Line { order, supplier: basket.supplier, quantity, due })
    lines.push(OrderLine {
      part: item.part,
      quantity,
      packs: quantity / item.source.pack,
      cost: units.format_cents(item.cost_in_cents()),
      due: time.Date.from_day_number(due),
    })
  }

  Order {
    order,
    supplier: basket.supplier,
    date: time.Date.from_day_number(today),
    reason,
    total: units.format_cents(basket.total_in_cents()),
    lines,
  }
}
