// Turns the baskets that are ready into orders.
import json { Json }
import time
import ./baskets { Basket, Reason }
import ./books { Books }
import ./catalog { Catalog }
import ./sourcing
import ./stock { Line }
import ./units { Day, Name }

// An order as the supplier gets it. Amounts are text, so that no reader rounds them.
pub data Order {
  order: Name,
  supplier: Name,
  date: time.Date,
  reason: Reason,
  total: Text,
  lines: List<OrderLine>,
}

pub data OrderLine { part: Name, quantity: Int, packs: Int, cost: Text, due: time.Date }

pub Order is Json

pub fn Order.summary(self) -> Text {
  lines = @lines.size.with_noun("line", "lines")
  "ordered: {@order} from {@supplier}, {lines} for {@total} ({@reason.name})"
}

// Places an order for each basket that leaves today, and enters its lines in the books.
pub fn place_ready(edit state: Books, terms: Catalog, today: Day) -> List<Order> {
  for name, part in terms.parts {
    if edit state.stocks.get(name) is some(stock) { sourcing.review(edit stock, part) }
  }

  var placed = List<Order>()
  for basket in baskets.collect(state, terms, today) {
    reason = basket.reason_to_leave(today) else continue
    placed.push(place(edit state, basket, reason, today))
  }

  placed
}

fn place(edit state: Books, basket: Basket, reason: Reason, today: Day) -> Order {
  order = state.next_order_number()
  var lines = List<OrderLine>()
  for item in basket.items {
    quantity = item.need.quantity
    due = today + item.source.lead_days
    edit part = state.stocks.get(item.part) else panic("only a part in the books has a need")

    // A remainder takes its history along, so the part's next need starts at its first source.
    part.add_line(Line {
      order,
      supplier: basket.supplier,
      quantity,
      due,
      declined_by: part.declined_by,
    })

    part.forget_declines()
    lines.push(OrderLine {
      part: item.part,
      quantity,
      packs: quantity / item.source.pack,
      cost: units.format_cents(item.cost_in_cents()),
      due: time.Date.from_day_number(due),
    })
  }

  Order {
    order,
    supplier: basket.supplier,
    date: time.Date.from_day_number(today),
    reason,
    total: units.format_cents(basket.total_in_cents()),
    lines,
  }
}
