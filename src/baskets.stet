// Collects the parts' items in a basket for each supplier. Baskets are never saved. They're worked
// out from the books each time, so a need that goes away also leaves its basket.
part proofs/baskets

import ./basket_items { Item, has_no_supplier_twice, items_for }
import ./books { Books }
import ./catalog { Catalog, Supplier }
import ./shares { Share }
import ./units { Day, Name }

pub data Basket { supplier: Name, terms: Supplier, items: List<Item> }

pub fn Basket.total_in_cents(self) -> i128 {
  claim result == @items.sum(item => item.cost_in_cents())

  var total: i128 = 0
  for item in @items { total += item.cost_in_cents() }
  total
}

pub fn Basket.ships_free(self) -> Bool {
  claim result == (price_of(@items) >= @terms.free_shipping.units)

  @total_in_cents() >= @terms.free_shipping.units
}

// Returns the share of a part that's waiting to be ordered from a supplier.
pub spec fn waiting_for(
  state: Books,
  catalog: Catalog,
  name: Name,
  supplier: Name,
  today: Day,
) -> Share? {
  shares.waiting_share(try state.stocks.get(name), try catalog.parts.get(name), supplier, today)
}

// What one part adds to a supplier's basket.
pub spec fn cents_waiting(
  state: Books,
  catalog: Catalog,
  name: Name,
  supplier: Name,
  today: Day,
) -> Int {
  share = waiting_for(state, catalog, name, supplier, today) else return 0
  share.cents()
}

// What it would cost to order all that's waiting for a supplier.
pub spec fn total_waiting(state: Books, catalog: Catalog, supplier: Name, today: Day) -> Int {
  catalog.parts.keys().sum(name => cents_waiting(state, catalog, name, supplier, today))
}

pub spec fn has_part(items: [Item], name: Name) -> Bool {
  any item in items { item.part == name }
}

pub spec fn has_no_part_twice(items: [Item]) -> Bool {
  every i in 0..items.size, j in 0..i { items[i].part != items[j].part }
}

pub spec fn are_needed_from(
  items: [Item],
  supplier: Name,
  state: Books,
  catalog: Catalog,
  today: Day,
) -> Bool {
  not items.is_empty() and has_no_part_twice(items) and every item in items {
    item.source.supplier == supplier and item.is_needed(state, catalog, today)
  }
}

pub spec fn price_of(items: [Item]) -> Int { items.sum(item => item.cost_in_cents()) }

fn add_items(edit by_supplier: Map<Name, List<Item>>, items: [Item]) {
  proved require has_no_supplier_twice(items)
  claim are_added(items, old by_supplier, by_supplier)

  for at, item in items {
    invariant are_added(items[..at], old by_supplier, by_supplier)

    by_supplier.get_or_insert(item.source.supplier, []).push(item)
  }
}

fn items_by_supplier(state: Books, catalog: Catalog, today: Day) -> Map<Name, List<Item>> {
  claim every supplier, items in result { are_needed_from(items, supplier, state, catalog, today) }
  claim every name: Name, supplier: Name {
    if waiting_for(state, catalog, name, supplier, today) is not none {
      result.get(supplier) is some(items) and has_part(items, name)
    }
  }

  claim every supplier, items in result {
    price_of(items) == total_waiting(state, catalog, supplier, today)
  }

  var by_supplier = Map<Name, List<Item>>()
  for name, part in catalog.parts {
    invariant every supplier: Name {
      price_of(by_supplier.get(supplier) else [])
          + _rest.keys().sum(later => cents_waiting(state, catalog, later, supplier, today))
        == total_waiting(state, catalog, supplier, today)
    }

    invariant every supplier, items in by_supplier {
      are_needed_from(items, supplier, state, catalog, today)
    }

    invariant every _, items in by_supplier {
      every item in items { not _rest.has(item.part) }
    }

    invariant every done: Name, supplier: Name {
      if not _rest.has(done) and waiting_for(state, catalog, done, supplier, today) is not none {
        by_supplier.get(supplier) is some(items) and has_part(items, done)
      }
    }

    stock = state.stocks.get(name) else continue
    added = items_for(name, stock, part, today)
    spec earlier = by_supplier
    add_items(edit by_supplier, added)
    prove every supplier: Name {
      has_joined(
        name,
        supplier,
        earlier.get(supplier),
        by_supplier.get(supplier),
        state,
        catalog,
        today,
      )
    } by {
      part_joins(name, supplier, added, earlier, by_supplier, state, catalog, today)
    }
  }

  by_supplier
}

// Returns a basket for each supplier that something is needed from, in the catalog's order.
pub fn collect(state: Books, catalog: Catalog, today: Day) -> List<Basket> {
  // Each supplier has at most one basket, and it holds just what's waiting for that supplier.
  claim every i in 0..result.size, j in 0..i { result[i].supplier != result[j].supplier }
  claim every basket in result {
    catalog.suppliers.get(basket.supplier) == basket.terms
      and are_needed_from(basket.items, basket.supplier, state, catalog, today)
      and price_of(basket.items) == total_waiting(state, catalog, basket.supplier, today)
  }

  // No need is left out.
  claim every name: Name, supplier: Name {
    if waiting_for(state, catalog, name, supplier, today) is not none {
      any basket in result { basket.supplier == supplier and has_part(basket.items, name) }
    }
  }

  var by_supplier = items_by_supplier(state, catalog, today)
  spec gathered = by_supplier
  var baskets = List<Basket>()
  for supplier, terms in catalog.suppliers {
    invariant every left, items in by_supplier { gathered.get(left) == items }
    invariant every basket in baskets {
      not by_supplier.has(basket.supplier)
        and gathered.get(basket.supplier) == basket.items
        and catalog.suppliers.get(basket.supplier) == basket.terms
    }

    invariant every wanted, _ in gathered {
      by_supplier.has(wanted) or any basket in baskets { basket.supplier == wanted }
    }

    items = by_supplier.swap_remove(supplier) else continue
    baskets.push(Basket { supplier, terms, items })
  }

  if not by_supplier.is_empty() { panic("a catalog lists the supplier of every source") }
  baskets
}
