// Turns the baskets that are ready into orders.
part proofs/orders

import json { Json }
import time
import ./basket_items { Item }
import ./baskets { Basket }
import ./books { Books }
import ./catalog { Catalog, Part }
import ./departures
import ./order_rules {
  has_a_reason, has_line_for_each, has_no_refusals, has_order_for, has_same_lines,
  has_same_shelf_and_demand, is_booked, is_left_of_share, is_line_right, is_not_left_empty,
  is_rightly_held, is_rightly_sent, is_short, is_still_covered, is_stocked_in_time,
  is_taken_along_by, is_urgent, is_within_horizon, keeps_its_source, moves_only_cut, share_of,
}
import ./projection { level_on }
import ./shares { Share }
import ./sourcing
import ./stock { Line, Stock }
import ./units { Day, Name }

pub type Reason = free_shipping | urgent

// An order as the supplier gets it. Amounts are text, so that no reader rounds them.
pub data Order {
  order: Name,
  supplier: Name,
  date: time.Date,
  reason: Reason,
  total: Text,
  lines: List<OrderLine>,
}

pub data OrderLine { part: Name, quantity: Int, packs: Int, cost: Text, due: time.Date }

pub Order is Json

pub fn Order.summary(self) -> Text {
  lines = @lines.size.with_noun("line", "lines")
  "ordered: {@order} from {@supplier}, {lines} for {@total} ({@reason.name})"
}

// Places an order for each basket that leaves today, and enters its lines in the books.
pub fn place_ready(edit state: Books, catalog: Catalog, today: Day) -> List<Order> {
  spec before = old state

  // Each order has the right lines and total, and they're numbered on from the last.
  claim every order in result, line in order.lines {
    is_line_right(line, order.supplier, before, catalog, today)
  }

  claim every order in result { is_rightly_sent(order, before, catalog, today) }
  claim state.orders_placed == before.orders_placed + result.size
  claim every i, order in result {
    books.is_order_number(order.order, before.orders_placed + i + 1)
  }

  // No supplier is sent two lines for a part.
  claim every order in result { order_rules.has_no_part_twice(order) }
  claim every i in 0..result.size, j in 0..i { result[i].supplier != result[j].supplier }

  // A basket only leaves for a reason of its own or to go with another, and then it always does.
  claim every order in result { has_a_reason(order, result, before, catalog, today) }
  claim every name: Name, supplier: Name { is_rightly_held(name, supplier, state, catalog, today) }
  claim every order in result, supplier: Name {
    if is_taken_along_by(supplier, order.supplier, before, catalog, today) {
      has_order_for(supplier, result)
    }
  }

  // The books gain just the lines that are sent, which are then no longer needed.
  claim every order in result, line in order.lines { is_booked(line, order, before, state) }
  claim every name: Name { has_line_for_each(name, result, before, state) }
  claim every name: Name { has_same_shelf_and_demand(name, before, state) }
  claim every name: Name, supplier: Name {
    is_left_of_share(name, supplier, result, before, state, catalog, today)
  }

  // A round can't get rid of a need by passing over its source, and "no source" means that every
  // source has declined that many pieces. No refusal outlives its need, even for an unlisted part.
  claim every name: Name {
    keeps_its_source(name, result, before, state, catalog, today)
  }

  claim every name: Name { order_rules.is_rightly_given_up(name, state, catalog, today) }
  claim every name: Name {
    is_short(name, state, catalog, today) or has_no_refusals(name, state)
  }

  // No more is moved than was cut, and nothing is bought for the days after a horizon.
  claim every order in result, line in order.lines {
    moves_only_cut(line, order.supplier, before, catalog)
  }

  claim every order in result, line in order.lines {
    is_within_horizon(line, order.supplier, before, catalog, today)
  }

  // No day goes short because of a horizon, or because a part's other line left first. And nobody
  // can take a piece from an empty shelf, so its refill mustn't wait for a withdrawal.
  claim every name: Name { is_stocked_in_time(name, state, catalog, today) }
  claim every name: Name, day: Int { is_still_covered(name, day, before, state, catalog, today) }
  claim every name: Name { is_not_left_empty(name, state, catalog, today) }

  review_refusals(edit state, catalog, today)
  collected = baskets.collect(state, catalog, today)
  leaving = departures.leaving(collected, today)
  spec round = Round { before, reviewed: state, catalog, today, collected, leaving }

  var placed = List<Order>()
  for at, basket in collected {
    invariant round.has_reached(at, placed, state)

    if not leaving.has(basket.supplier) { continue }
    spec so_far = state
    sent = place(edit state, basket, today)
    proof round.sends_one_more(at, placed, sent, so_far, state)
    placed.push(sent)
  }

  // A line that was rounded up may cover some of a remainder that's still waiting.
  spec entered = state
  review_refusals(edit state, catalog, today)
  proof round.ends_rightly(placed, entered, state)
  proof does_no_harm(placed, before, state, catalog, today)
  placed
}

// Drops the refusals that are out of date.
pub fn review_refusals(edit state: Books, catalog: Catalog, today: Day) {
  claim identical(state, Books { ..old state, stocks: state.stocks })
  claim every name: Name { is_reviewed(name, old state, state, catalog, today) }

  for name, edit stock in state.stocks {
    invariant every each: Name {
      if _rest.has(each) {
        identical(state.stocks.get(each), (old state.stocks).get(each))
      } else {
        is_reviewed(each, old state, state, catalog, today)
      }
    }

    sourcing.review(edit stock, catalog.parts.get(name) else Part {}, today)
  }
}

fn place(edit state: Books, basket: Basket, today: Day) -> Order {
  proved require baskets.has_no_part_twice(basket.items)
  claim result.is_for(basket, today)
  claim state.orders_placed == old state.orders_placed + 1
  claim books.is_order_number(result.order, state.orders_placed)
  claim result.is_entered(old state, state)

  order = state.next_order_number()
  var lines = List<OrderLine>()
  for at, item in basket.items {
    invariant lines.size == at
    invariant every i, line in lines { line.is_for(basket.items[i], today) }
    invariant every line in lines { is_entered(line, order, basket.supplier, old state, state) }
    invariant every name: Name {
      (any i in 0..at { basket.items[i].part == name })
        or identical(state.stocks.get(name), (old state.stocks).get(name))
    }

    invariant every name: Name { has_same_shelf_and_demand(name, old state, state) }

    quantity = item.need.quantity
    due = today + item.source.lead_days
    edit stock = state.stocks.get(item.part) else panic("only a part in the books has a need")
    stock.add_own_line(Line { order, supplier: basket.supplier, quantity, due })
    lines.push(OrderLine {
      part: item.part,
      quantity,
      packs: quantity / item.source.pack,
      cost: units.format_cents(item.cost_in_cents()),
      due: time.Date.from_day_number(due),
    })
  }

  Order {
    order,
    supplier: basket.supplier,
    date: time.Date.from_day_number(today),
    reason: if basket.ships_free() { :free_shipping } else { :urgent },
    total: units.format_cents(basket.total_in_cents()),
    lines,
  }
}
