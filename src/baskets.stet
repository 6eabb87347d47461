// Collects needs by supplier, and decides when a basket leaves. Baskets are never saved. They're
// worked out from the books each time, so a need that goes away also leaves its basket.
part proofs/baskets

import graph
import ./books { Books }
import ./catalog { Catalog, Part, Source, Supplier }
import ./needs { Need }
import ./projection { level_on, projected_level }
import ./shares { Share }
import ./sourcing
import ./stock { Line, Stock }
import ./units { Day, Name }

// `takes_along` is the supplier of the part's remainder, if this line mustn't leave before that.
pub data Item { part: Name, source: Source, need: Need, takes_along: Name? = none }

pub fn Item.cost_in_cents(self) -> i128 { @source.cost_in_cents(@need.quantity) }

// A basket will leave in time, so its item can be counted on to come on its short day.
// It will be one of the worker's own lines, though it has no number yet.
pub fn Item.expected_line(self) -> Line {
  Line {
    order: books.order_prefix,
    supplier: @source.supplier,
    quantity: @need.quantity,
    due: @need.short_on,
  }
}

pub spec fn Item.is_share_of(self, stock: Stock, part: Part, today: Day) -> Bool {
  opaque

  shares.waiting_share(stock, part, @source.supplier, today) is some(share)
    and @source == share.source
    and @need.quantity == share.quantity()
    and @cost_in_cents() == share.cents()
    and (@need.send_by <= today) == share.is_last_day(stock, part, today)
    and @takes_along == shares.taken_along(stock, part, @source.supplier, today)
}

// How many pieces will have come by `day`, if each item leaves on its last day.
pub spec fn pieces_by(day: Int, items: [Item]) -> Int {
  items.sum(item => if item.need.short_on <= day { item.need.quantity } else { 0 })
}

// Returns what one part puts in the baskets. That's one item for all that's missing, or after a cut
// one for the remainder, and perhaps another that stays with the first source.
pub fn items_for(name: Name, stock: Stock, part: Part, today: Day) -> List<Item> {
  claim every item in result { item.part == name and item.is_share_of(stock, part, today) }
  claim has_no_supplier_twice(result)
  claim every supplier: Name {
    shares.waiting_share(stock, part, supplier, today) is none
      or any item in result { item.source.supplier == supplier }
  }

  // Every missing piece is in a basket, if the part has a source left.
  claim if sourcing.next_source(stock, part) is not none {
    result.sum(item => item.need.quantity) >= needs.missing(stock, part, today)
  }

  // Waiting does no harm: if each item leaves on its last day, no day is short that one of them
  // could have reached by leaving sooner.
  claim every item in result {
    item.need.short_on == item.need.send_by + item.source.lead_days
  }

  claim every item in result, day in today + item.source.lead_days..item.need.short_on {
    projected_level(stock, day, part, today) + pieces_by(day, result) >= part.safety_stock
  }

  // Nothing is counted on before it could come.
  claim every day: Int {
    pieces_by(day, result) <= shares.pieces_in_reach(day, stock, part, today)
  }

  source = sourcing.next_source(stock, part) else return []
  need = needs.find(stock, part, source, today) else return []
  first = part.sources[0]
  if source.supplier == first.supplier { return [Item { part: name, source, need }] }

  missing = needs.unordered(stock, part, today)
  pieces = stock.refusals.pieces_to_move(missing)
  if pieces == missing { return [Item { part: name, source, need }] }

  quantity = source.order_quantity(pieces)
  remainder = Item { part: name, source, need: Need { ..need, quantity } }
  prove remainder.is_share_of(stock, part, today)

  var expected = copy stock
  expected.add_line(remainder.expected_line())
  proof needs.own_line_counts(stock, expected, remainder.expected_line(), part, today)
  prove every day: Int {
    level_on(expected, day)
      == level_on(stock, day) + if need.short_on <= day { quantity } else { 0 }
  }

  other_need = needs.find(expected, part, first, today) else return [remainder]
  var other = Item { part: name, source: first, need: other_need }
  if would_let_down(other, remainder, stock, part, today) { other.takes_along = source.supplier }

  // The prover can do without this step, but takes much longer.
  prove other.is_share_of(stock, part, today)
  [remainder, other]
}

// If the other line leaves first, its spare pieces stand in for some of the remainder's. Returns
// whether they'd come too late for that.
fn would_let_down(other: Item, remainder: Item, stock: Stock, part: Part, today: Day) -> Bool {
  proved require other.need.quantity > 0
  spec pieces = needs.missing(stock, part, today) - other.need.quantity
  spec quantity = shares.quantity_for(remainder.source, pieces)
  claim result
    == (quantity < remainder.need.quantity
      and any day in today + remainder.source.lead_days..today + other.source.lead_days {
        projected_level(stock, day, part, today) + quantity < part.safety_stock
      })

  missing = needs.unordered(stock, part, today) - other.need.quantity
  left = if missing > 0 { remainder.source.order_quantity(missing) } else { 0 }
  if left >= remainder.need.quantity { return false }
  earliest = today + remainder.source.lead_days
  projection.first_day_below(stock, part.safety_stock - left, earliest, part, today) is some(day)
    and day < today + other.source.lead_days
}

pub data Basket { supplier: Name, terms: Supplier, items: List<Item> }

pub fn Basket.total_in_cents(self) -> i128 {
  claim result == @items.sum(item => item.cost_in_cents())

  var total: i128 = 0
  for item in @items { total += item.cost_in_cents() }
  total
}

pub fn Basket.ships_free(self) -> Bool {
  claim result == (price_of(@items) >= @terms.free_shipping.units)

  @total_in_cents() >= @terms.free_shipping.units
}

// The basket ships free on an order day, or one of its parts can't wait, whatever the day.
pub spec fn Basket.has_own_reason(self, today: Day) -> Bool {
  (price_of(@items) >= @terms.free_shipping.units and @terms.is_order_day(today))
    or any item in @items { item.need.send_by <= today }
}

// Returns false if the basket can wait as long as the others do.
fn Basket.is_ready(self, today: Day) -> Bool {
  claim result == @has_own_reason(today)

  (@ships_free() and @terms.is_order_day(today)) or @items.any(item => item.need.send_by <= today)
}

// Returns the first day on which the basket will have a reason of its own, if it stays as it is.
pub fn Basket.leaves_by(self, today: Day) -> Day {
  claim @has_own_reason(result)
  claim every day in today..result { not @has_own_reason(day) }

  last_day = @items.map(item => item.need.send_by).min() else panic("a basket has an item")
  if @ships_free() { min(last_day, @terms.next_order_day(today)) } else { last_day }
}

pub spec fn Basket.takes_along(self, supplier: Name) -> Bool {
  any item in @items { item.takes_along == supplier }
}

pub spec fn has_all_taken_along(suppliers: Set<Name>, baskets: [Basket]) -> Bool {
  every basket in baskets, follower: Name {
    if suppliers.has(basket.supplier) and basket.takes_along(follower) { suppliers.has(follower) }
  }
}

// Each supplier's basket has a reason of its own, or is taken along by an earlier one's. So baskets
// that would only take each other along aren't among them.
pub spec fn go_back_to_own_reasons(suppliers: [Name], baskets: [Basket], today: Day) -> Bool {
  every at, supplier in suppliers {
    (any basket in baskets { basket.supplier == supplier and basket.has_own_reason(today) })
      or any earlier in 0..at, basket in baskets {
        basket.supplier == suppliers[earlier] and basket.takes_along(supplier)
      }
  }
}

// Returns the suppliers whose baskets leave today. Those are the ones with a reason of their own,
// the ones that they take along, and so on.
pub fn leaving(baskets: [Basket], today: Day) -> Set<Name> {
  claim every basket in baskets {
    if basket.has_own_reason(today) { result.has(basket.supplier) }
  }

  claim has_all_taken_along(result, baskets)
  claim go_back_to_own_reasons(result.keys(), baskets, today)

  ready = baskets.filter(basket => basket.is_ready(today))
  starts = ready.map(basket => basket.supplier)
  taken_along = taken_along_by_supplier(baskets)
  found = graph.reachable(starts, supplier => taken_along.get(supplier) else [])
  prove every basket in baskets {
    if found.has(basket.supplier) { found.keys().has(basket.supplier) }
  }

  found
}

// A supplier whose basket takes no other along has no entry.
fn taken_along_by_supplier(baskets: [Basket]) -> Map<Name, List<Name>> {
  claim every supplier: Name, follower: Name {
    (result.get(supplier) else []).has(follower)
      == any basket in baskets { basket.supplier == supplier and basket.takes_along(follower) }
  }

  var found = Map<Name, List<Name>>()
  for at, basket in baskets {
    invariant every supplier: Name, follower: Name {
      (found.get(supplier) else []).has(follower)
        == any each in baskets[..at] { each.supplier == supplier and each.takes_along(follower) }
    }

    followers = basket.items.filter_map(item => item.takes_along)
    if not followers.is_empty() { found.get_or_insert(basket.supplier, []).append(followers) }
  }

  found
}

// Returns the share of a part that's waiting to be ordered from a supplier.
pub spec fn waiting_for(
  state: Books,
  catalog: Catalog,
  name: Name,
  supplier: Name,
  today: Day,
) -> Share? {
  shares.waiting_share(try state.stocks.get(name), try catalog.parts.get(name), supplier, today)
}

// What one part adds to a supplier's basket.
pub spec fn cents_waiting(
  state: Books,
  catalog: Catalog,
  name: Name,
  supplier: Name,
  today: Day,
) -> Int {
  share = waiting_for(state, catalog, name, supplier, today) else return 0
  share.cents()
}

// What it would cost to order all that's waiting for a supplier.
pub spec fn total_waiting(state: Books, catalog: Catalog, supplier: Name, today: Day) -> Int {
  catalog.parts.keys().sum(name => cents_waiting(state, catalog, name, supplier, today))
}

pub spec fn Item.is_needed(self, state: Books, catalog: Catalog, today: Day) -> Bool {
  part = catalog.parts.get(@part) else return false
  stock = state.stocks.get(@part) else return false
  @is_share_of(stock, part, today)
}

pub spec fn has_part(items: [Item], name: Name) -> Bool {
  any item in items { item.part == name }
}

pub spec fn has_no_part_twice(items: [Item]) -> Bool {
  every i in 0..items.size, j in 0..i { items[i].part != items[j].part }
}

pub spec fn are_needed_from(
  items: [Item],
  supplier: Name,
  state: Books,
  catalog: Catalog,
  today: Day,
) -> Bool {
  not items.is_empty() and has_no_part_twice(items) and every item in items {
    item.source.supplier == supplier and item.is_needed(state, catalog, today)
  }
}

pub spec fn price_of(items: [Item]) -> Int { items.sum(item => item.cost_in_cents()) }

spec fn has_no_supplier_twice(items: [Item]) -> Bool {
  every i in 0..items.size, j in 0..i { items[i].source.supplier != items[j].source.supplier }
}

fn add_items(edit by_supplier: Map<Name, List<Item>>, items: [Item]) {
  proved require has_no_supplier_twice(items)
  claim are_added(items, old by_supplier, by_supplier)

  for at, item in items {
    invariant are_added(items[..at], old by_supplier, by_supplier)

    by_supplier.get_or_insert(item.source.supplier, []).push(item)
  }
}

fn items_by_supplier(state: Books, catalog: Catalog, today: Day) -> Map<Name, List<Item>> {
  claim every supplier, items in result { are_needed_from(items, supplier, state, catalog, today) }
  claim every name: Name, supplier: Name {
    if waiting_for(state, catalog, name, supplier, today) is not none {
      result.get(supplier) is some(items) and has_part(items, name)
    }
  }

  claim every supplier, items in result {
    price_of(items) == total_waiting(state, catalog, supplier, today)
  }

  var by_supplier = Map<Name, List<Item>>()
  for name, part in catalog.parts {
    invariant every supplier: Name {
      price_of(by_supplier.get(supplier) else [])
          + _rest.keys().sum(later => cents_waiting(state, catalog, later, supplier, today))
        == total_waiting(state, catalog, supplier, today)
    }

    invariant every supplier, items in by_supplier {
      are_needed_from(items, supplier, state, catalog, today)
    }

    invariant every _, items in by_supplier {
      every item in items { not _rest.has(item.part) }
    }

    invariant every done: Name, supplier: Name {
      if not _rest.has(done) and waiting_for(state, catalog, done, supplier, today) is not none {
        by_supplier.get(supplier) is some(items) and has_part(items, done)
      }
    }

    stock = state.stocks.get(name) else continue
    added = items_for(name, stock, part, today)
    spec earlier = by_supplier
    add_items(edit by_supplier, added)
    prove every supplier: Name {
      has_joined(
        name,
        supplier,
        earlier.get(supplier),
        by_supplier.get(supplier),
        state,
        catalog,
        today,
      )
    } by {
      part_joins(name, supplier, added, earlier, by_supplier, state, catalog, today)
    }
  }

  by_supplier
}

// Returns a basket for each supplier that something is needed from, in the catalog's order.
pub fn collect(state: Books, catalog: Catalog, today: Day) -> List<Basket> {
  // Each supplier has at most one basket, and it holds just what's waiting for that supplier.
  claim every i in 0..result.size, j in 0..i { result[i].supplier != result[j].supplier }
  claim every basket in result {
    catalog.suppliers.get(basket.supplier) == basket.terms
      and are_needed_from(basket.items, basket.supplier, state, catalog, today)
      and price_of(basket.items) == total_waiting(state, catalog, basket.supplier, today)
  }

  // No need is left out.
  claim every name: Name, supplier: Name {
    if waiting_for(state, catalog, name, supplier, today) is not none {
      any basket in result { basket.supplier == supplier and has_part(basket.items, name) }
    }
  }

  var by_supplier = items_by_supplier(state, catalog, today)
  spec gathered = by_supplier
  var baskets = List<Basket>()
  for supplier, terms in catalog.suppliers {
    invariant every left, items in by_supplier { gathered.get(left) == items }
    invariant every basket in baskets {
      not by_supplier.has(basket.supplier)
        and gathered.get(basket.supplier) == basket.items
        and catalog.suppliers.get(basket.supplier) == basket.terms
    }

    invariant every wanted, _ in gathered {
      by_supplier.has(wanted) or any basket in baskets { basket.supplier == wanted }
    }

    items = by_supplier.swap_remove(supplier) else continue
    baskets.push(Basket { supplier, terms, items })
  }

  if not by_supplier.is_empty() { panic("a catalog lists the supplier of every source") }
  baskets
}
