// Works out the one or two lines that a part would be ordered on.
import ./books { Books }
import ./catalog { Catalog, Part, Source }
import ./needs { Need }
import ./projection { level_on, projected_level }
import ./shares
import ./sourcing
import ./stock { Line, Stock }
import ./units { Day, Name }

// A line that's still in a basket. `takes_along` is the supplier of the part's remainder, if this
// is the other line and mustn't leave before that.
pub data Item { part: Name, source: Source, need: Need, takes_along: Name? = none }

pub fn Item.cost_in_cents(self) -> i128 { @source.cost_in_cents(@need.quantity) }

// A basket will leave in time, so its item can be counted on to come on its short day.
// It will be one of the worker's own lines, though it has no number yet.
pub fn Item.expected_line(self) -> Line {
  Line {
    order: books.order_prefix,
    supplier: @source.supplier,
    quantity: @need.quantity,
    due: @need.short_on,
  }
}

pub spec fn Item.is_share_of(self, stock: Stock, part: Part, today: Day) -> Bool {
  opaque

  shares.waiting_share(stock, part, @source.supplier, today) is some(share)
    and @source == share.source
    and @need.quantity == share.quantity()
    and @cost_in_cents() == share.cents()
    and (@need.send_by <= today) == share.is_last_day(stock, part, today)
    and @takes_along == shares.taken_along(stock, part, @source.supplier, today)
}

pub spec fn Item.is_needed(self, state: Books, catalog: Catalog, today: Day) -> Bool {
  part = catalog.parts.get(@part) else return false
  stock = state.stocks.get(@part) else return false
  @is_share_of(stock, part, today)
}

pub spec fn has_no_supplier_twice(items: [Item]) -> Bool {
  every i in 0..items.size, j in 0..i { items[i].source.supplier != items[j].source.supplier }
}

// How many pieces will have come by `day`, if each item leaves on its last day.
pub spec fn pieces_by(day: Int, items: [Item]) -> Int {
  items.sum(item => if item.need.short_on <= day { item.need.quantity } else { 0 })
}

// Returns what one part puts in the baskets. That's one item for all that's missing, or after a cut
// one for the remainder, and perhaps another that stays with the first source.
pub fn items_for(name: Name, stock: Stock, part: Part, today: Day) -> List<Item> {
  claim every item in result { item.part == name and item.is_share_of(stock, part, today) }
  claim has_no_supplier_twice(result)
  claim every supplier: Name {
    shares.waiting_share(stock, part, supplier, today) is none
      or any item in result { item.source.supplier == supplier }
  }

  // Every missing piece is in a basket, if the part has a source left.
  claim if sourcing.next_source(stock, part) is not none {
    result.sum(item => item.need.quantity) >= needs.missing(stock, part, today)
  }

  // Waiting does no harm: if each item leaves on its last day, no day is short that one of them
  // could have reached by leaving sooner.
  claim every item in result {
    item.need.short_on == item.need.send_by + item.source.lead_days
  }

  claim every item in result, day in today + item.source.lead_days..item.need.short_on {
    projected_level(stock, day, part, today) + pieces_by(day, result) >= part.safety_stock
  }

  // Nothing is counted on before it could come.
  claim every day: Int {
    pieces_by(day, result) <= shares.pieces_in_reach(day, stock, part, today)
  }

  source = sourcing.next_source(stock, part) else return []
  need = needs.find(stock, part, source, today) else return []
  first = part.sources[0]
  if source.supplier == first.supplier { return [Item { part: name, source, need }] }

  missing = needs.unordered(stock, part, today)
  pieces = stock.refusals.pieces_to_move(missing)
  if pieces == missing { return [Item { part: name, source, need }] }

  quantity = source.order_quantity(pieces)
  remainder = Item { part: name, source, need: Need { ..need, quantity } }
  prove remainder.is_share_of(stock, part, today)

  var expected = copy stock
  expected.add_line(remainder.expected_line())
  proof needs.own_line_counts(stock, expected, remainder.expected_line(), part, today)
  prove every day: Int {
    level_on(expected, day)
      == level_on(stock, day) + if need.short_on <= day { quantity } else { 0 }
  }

  other_need = needs.find(expected, part, first, today) else return [remainder]
  var other = Item { part: name, source: first, need: other_need }
  if would_let_down(other, remainder, stock, part, today) { other.takes_along = source.supplier }

  // The prover can do without this step, but takes much longer.
  prove other.is_share_of(stock, part, today)
  [remainder, other]
}

// If the other line leaves first, its spare pieces stand in for some of the remainder's. Returns
// whether they'd come too late for that.
fn would_let_down(other: Item, remainder: Item, stock: Stock, part: Part, today: Day) -> Bool {
  proved require other.need.quantity > 0
  spec pieces = needs.missing(stock, part, today) - other.need.quantity
  spec quantity = shares.quantity_for(remainder.source, pieces)
  claim result
    == (quantity < remainder.need.quantity
      and any day in today + remainder.source.lead_days..today + other.source.lead_days {
        projected_level(stock, day, part, today) + quantity < part.safety_stock
      })

  missing = needs.unordered(stock, part, today) - other.need.quantity
  left = if missing > 0 { remainder.source.order_quantity(missing) } else { 0 }
  if left >= remainder.need.quantity { return false }
  earliest = today + remainder.source.lead_days
  projection.first_day_below(stock, part.safety_stock - left, earliest, part, today) is some(day)
    and day < today + other.source.lead_days
}
