// Decides which baskets leave today, and when the others will. A follower is a supplier whose
// basket is taken along by another's.
import graph
import ./baskets { Basket, price_of }
import ./units { Day, Name }

// The basket ships free on an order day, or one of its parts can't wait, whatever the day.
pub spec fn has_own_reason(basket: Basket, today: Day) -> Bool {
  (price_of(basket.items) >= basket.terms.free_shipping.units and basket.terms.is_order_day(today))
    or any item in basket.items { item.need.send_by <= today }
}

// Returns false if the basket can wait as long as the others do.
fn is_ready(basket: Basket, today: Day) -> Bool {
  claim result == has_own_reason(basket, today)

  (basket.ships_free() and basket.terms.is_order_day(today))
    or basket.items.any(item => item.need.send_by <= today)
}

// Returns the first day on which the basket will have a reason of its own, if it stays as it is.
pub fn leaves_by(basket: Basket, today: Day) -> Day {
  claim has_own_reason(basket, result)
  claim every day in today..result { not has_own_reason(basket, day) }

  last_day = basket.items.map(item => item.need.send_by).min() else panic("a basket has an item")
  if basket.ships_free() { min(last_day, basket.terms.next_order_day(today)) } else { last_day }
}

pub spec fn takes_along(basket: Basket, supplier: Name) -> Bool {
  any item in basket.items { item.takes_along == supplier }
}

pub spec fn has_all_taken_along(suppliers: Set<Name>, baskets: [Basket]) -> Bool {
  every basket in baskets, follower: Name {
    if suppliers.has(basket.supplier) and takes_along(basket, follower) { suppliers.has(follower) }
  }
}

// Each supplier's basket has a reason of its own, or is taken along by an earlier one's. So baskets
// that would only take each other along aren't among them.
pub spec fn go_back_to_own_reasons(suppliers: [Name], baskets: [Basket], today: Day) -> Bool {
  every at, supplier in suppliers {
    (any basket in baskets {
      basket.supplier == supplier and has_own_reason(basket, today)
    })
      or any earlier in 0..at, basket in baskets {
        basket.supplier == suppliers[earlier] and takes_along(basket, supplier)
      }
  }
}

// Returns the suppliers whose baskets leave today. Those are the ones with a reason of their own,
// the ones that they take along, and so on.
pub fn leaving(baskets: [Basket], today: Day) -> Set<Name> {
  claim every basket in baskets {
    if has_own_reason(basket, today) { result.has(basket.supplier) }
  }

  claim has_all_taken_along(result, baskets)
  claim go_back_to_own_reasons(result.keys(), baskets, today)

  ready = baskets.filter(basket => is_ready(basket, today))
  starts = ready.map(basket => basket.supplier)
  taken_along = taken_along_by_supplier(baskets)
  found = graph.reachable(starts, supplier => taken_along.get(supplier) else [])
  prove every basket in baskets {
    if found.has(basket.supplier) { found.keys().has(basket.supplier) }
  }

  found
}

// A supplier whose basket takes no other along has no entry.
fn taken_along_by_supplier(baskets: [Basket]) -> Map<Name, List<Name>> {
  claim every supplier: Name, follower: Name {
    (result.get(supplier) else []).has(follower) == any basket in baskets {
      basket.supplier == supplier and takes_along(basket, follower)
    }
  }

  var found = Map<Name, List<Name>>()
  for at, basket in baskets {
    invariant every supplier: Name, follower: Name {
      (found.get(supplier) else []).has(follower)
        == any each in baskets[..at] { each.supplier == supplier and takes_along(each, follower) }
    }

    followers = basket.items.filter_map(item => item.takes_along)
    if not followers.is_empty() { found.get_or_insert(basket.supplier, []).append(followers) }
  }

  found
}
