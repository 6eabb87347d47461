// Collects needs by supplier, and decides when a basket leaves. Baskets are never saved. They're
// worked out from the books each time, so a need that goes away also leaves its basket.
import ./books { Books }
import ./catalog { Catalog, Source }
import ./needs { Need }
import ./sourcing
import ./units { Day, Money, Name }

pub data Item { part: Name, source: Source, need: Need }

pub fn Item.cost_in_cents(self) -> i128 { @source.cost_in_cents(@need.quantity) }

pub data Basket { supplier: Name, free_shipping: Money, items: List<Item> }

pub fn Basket.total_in_cents(self) -> i128 {
  claim result == @items.sum(item => item.cost_in_cents())

  var total: i128 = 0
  for item in @items { total += item.cost_in_cents() }
  total
}

pub type Reason = free_shipping | urgent

// Returns why the basket leaves today, or none if it's held.
pub fn Basket.reason_to_leave(self, today: Day) -> Reason? {
  // A basket is held exactly when it's under the amount, and all of its parts can wait.
  claim (result is none)
    == (@total_in_cents() < @free_shipping.units
      and every item in @items { item.need.send_by > today })
  claim (result == :free_shipping) == (@total_in_cents() >= @free_shipping.units)

  if @total_in_cents() >= @free_shipping.units { return :free_shipping }
  if @items.any(item => item.need.send_by <= today) { :urgent } else { none }
}

// Returns the source that a part is waiting to be ordered from, if it's short and has one left.
pub spec fn waiting_for(state: Books, terms: Catalog, name: Name) -> Source? {
  part = try terms.parts.get(name)
  stock = try state.stocks.get(name)
  if needs.final_level(stock) < part.safety_stock {
    sourcing.next_source(stock, part)
  } else {
    none
  }
}

// What one part adds to a supplier's basket.
pub spec fn cents_waiting(state: Books, terms: Catalog, name: Name, supplier: Name) -> Int {
  source = waiting_for(state, terms, name) else return 0
  if source.supplier != supplier { return 0 }
  needs.packs_for(state.stocks[name], terms.parts[name].safety_stock, source)
    * source.pack_price.units
}

// What it would cost to order all that's waiting for a supplier.
pub spec fn total_waiting(state: Books, terms: Catalog, supplier: Name) -> Int {
  terms.parts.keys().sum(name => cents_waiting(state, terms, name, supplier))
}

pub spec fn Item.is_needed(self, state: Books, terms: Catalog, today: Day) -> Bool {
  part = terms.parts.get(@part) else return false
  stock = state.stocks.get(@part) else return false
  waiting_for(state, terms, @part) == @source
    and @need.quantity == needs.packs_for(stock, part.safety_stock, @source) * @source.pack
    and (@need.send_by <= today) == needs.is_last_day(stock, part.safety_stock, @source, today)
}

pub spec fn has_part(items: [Item], name: Name) -> Bool {
  any item in items { item.part == name }
}

pub spec fn has_no_part_twice(items: [Item]) -> Bool {
  every i in 0..items.size, j in 0..i { items[i].part != items[j].part }
}

pub spec fn are_needed_from(
  items: [Item],
  supplier: Name,
  state: Books,
  terms: Catalog,
  today: Day,
) -> Bool {
  not items.is_empty() and has_no_part_twice(items) and every item in items {
    item.source.supplier == supplier and item.is_needed(state, terms, today)
  }
}

pub spec fn price_of(items: [Item]) -> Int { items.sum(item => item.cost_in_cents()) }

fn items_by_supplier(state: Books, terms: Catalog, today: Day) -> Map<Name, List<Item>> {
  claim every supplier, items in result { are_needed_from(items, supplier, state, terms, today) }
  claim every name: Name {
    if waiting_for(state, terms, name) is some(source) {
      result.get(source.supplier) is some(items) and has_part(items, name)
    }
  }

  claim every supplier, items in result { price_of(items) == total_waiting(state, terms, supplier) }

  var by_supplier = Map<Name, List<Item>>()
  for name, part in terms.parts {
    invariant every supplier: Name {
      price_of(by_supplier.get(supplier) else [])
          + _rest.keys().sum(later => cents_waiting(state, terms, later, supplier))
        == total_waiting(state, terms, supplier)
    }

    invariant every supplier, items in by_supplier {
      are_needed_from(items, supplier, state, terms, today)
    }

    invariant every _, items in by_supplier {
      every item in items { not _rest.has(item.part) }
    }

    invariant every done: Name {
      if not _rest.has(done) and waiting_for(state, terms, done) is some(next) {
        by_supplier.get(next.supplier) is some(items) and has_part(items, done)
      }
    }

    stock = state.stocks.get(name) else continue
    source = sourcing.next_source(stock, part) else continue
    need = needs.find(stock, part.safety_stock, source, today) else continue
    by_supplier.get_or_insert(source.supplier, []).push(Item { part: name, source, need })
  }

  by_supplier
}

// Returns a basket for each supplier that something is needed from, in the catalog's order.
pub fn collect(state: Books, terms: Catalog, today: Day) -> List<Basket> {
  // Each supplier has at most one basket, and it holds just what's waiting for that supplier.
  claim every i in 0..result.size, j in 0..i { result[i].supplier != result[j].supplier }
  claim every basket in result {
    terms.suppliers.get(basket.supplier)?.free_shipping == basket.free_shipping
      and are_needed_from(basket.items, basket.supplier, state, terms, today)
      and price_of(basket.items) == total_waiting(state, terms, basket.supplier)
  }

  // No need is left out.
  claim every name: Name {
    if waiting_for(state, terms, name) is some(source) {
      any basket in result {
        basket.supplier == source.supplier and has_part(basket.items, name)
      }
    }
  }

  var by_supplier = items_by_supplier(state, terms, today)
  spec gathered = by_supplier
  var baskets = List<Basket>()
  for name, supplier in terms.suppliers {
    invariant every left, items in by_supplier { gathered.get(left) == items }
    invariant every basket in baskets {
      not by_supplier.has(basket.supplier)
        and gathered.get(basket.supplier) == basket.items
        and terms.suppliers.get(basket.supplier)?.free_shipping == basket.free_shipping
    }

    invariant every wanted, _ in gathered {
      by_supplier.has(wanted) or any basket in baskets { basket.supplier == wanted }
    }

    items = by_supplier.swap_remove(name) else continue
    baskets.push(Basket { supplier: name, free_shipping: supplier.free_shipping, items })
  }

  if not by_supplier.is_empty() { panic("a catalog lists the supplier of every source") }
  baskets
}
