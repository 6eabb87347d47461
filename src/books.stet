// The worker's state, and how each event changes it.
import ./events { Event }
import ./stock { Stock }
import ./units { Name }

// A part is in the books from its first event on, whether or not the catalog has it.
pub data Books { stocks: Map<Name, Stock> = Map(), orders_placed: Size = 0 }

pub fn Books.next_order_number(edit self) -> Name {
  @orders_placed += 1
  "RO-{@orders_placed.zero_pad(6)}"
}

pub fn Books.apply(edit self, event: Event) {
  edit part = @stocks.get_or_insert(event.part, Stock {})
  match event.action.value {
    :withdrawal(withdrawal) => part.withdraw(withdrawal.quantity, withdrawal.job)
    :delivery(delivery) => part.shelve(delivery.quantity)
    :recount(recount) => part.recount(recount.quantity)
    :demand(demand) => part.plan(demand.job, demand.date.day_number(), demand.quantity)
  }
}
