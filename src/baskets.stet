// Collects needs by supplier, and decides when a basket leaves. Baskets are never saved. They're
// worked out from the books each time, so a need that goes away also leaves its basket.
import ./books { Books }
import ./catalog { Catalog, Source }
import ./needs { Need }
import ./sourcing
import ./units { Day, Money, Name }

pub data Item { part: Name, source: Source, need: Need }

pub fn Item.cost_in_cents(self) -> i128 { @source.cost_in_cents(@need.quantity) }

pub data Basket { supplier: Name, free_shipping: Money, items: List<Item> }

pub fn Basket.total_in_cents(self) -> i128 {
  claim result == @items.sum(item => item.cost_in_cents())

  var total: i128 = 0
  for item in @items { total += item.cost_in_cents() }
  total
}

pub type Reason = free_shipping | urgent

// Returns why the basket leaves today, or none if it's held.
pub fn Basket.reason_to_leave(self, today: Day) -> Reason? {
  // A basket is held exactly when it's under the amount, and all of its parts can wait.
  claim (result is none)
    == (@total_in_cents() < @free_shipping.units
      and every item in @items { item.need.send_by > today })
  claim (result == :free_shipping) == (@total_in_cents() >= @free_shipping.units)

  if @total_in_cents() >= @free_shipping.units { return :free_shipping }
  if @items.any(item => item.need.send_by <= today) { :urgent } else { none }
}

// Returns a basket for each supplier that something is needed from, in the catalog's order.
pub fn collect(state: Books, terms: Catalog, today: Day) -> List<Basket> {
  var by_supplier = Map<Name, List<Item>>()
  for name, part in terms.parts {
    stock = state.stocks.get(name) else continue
    source = sourcing.next_source(stock, part) else continue
    need = needs.find(stock, part.safety_stock, source, today) else continue
    by_supplier.get_or_insert(source.supplier, []).push(Item { part: name, source, need })
  }

  var baskets = List<Basket>()
  for name, supplier in terms.suppliers {
    items = by_supplier.swap_remove(name) else continue
    baskets.push(Basket { supplier: name, free_shipping: supplier.free_shipping, items })
  }

  if not by_supplier.is_empty() { panic("a catalog lists the supplier of every source") }
  baskets
}
