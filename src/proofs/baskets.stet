// The steps that prove what one part's items do to each supplier's list.
part of baskets

spec fn are_added(
  items: [Item],
  before: Map<Name, List<Item>>,
  after: Map<Name, List<Item>>,
) -> Bool {
  (every item in items {
    after.get(item.source.supplier) is some(now)
      and now == (before.get(item.source.supplier) else []) + [item]
  })
    and every supplier: Name {
      after.get(supplier) == before.get(supplier)
        or any item in items { item.source.supplier == supplier }
    }
}

// The supplier's list has gained the part if it's waiting for that supplier, and nothing else.
spec fn has_joined(
  name: Name,
  supplier: Name,
  before: List<Item>?,
  after: List<Item>?,
  state: Books,
  catalog: Catalog,
  today: Day,
) -> Bool {
  if waiting_for(state, catalog, name, supplier, today) is none { return after == before }
  items = after else return false
  item = items.last() else return false
  items == (before else []) + [item]
    and item.part == name
    and are_needed_from(items, supplier, state, catalog, today)
    and price_of(items)
      == price_of(before else []) + cents_waiting(state, catalog, name, supplier, today)
}

proof fn part_joins(
  name: Name,
  supplier: Name,
  added: [Item],
  before: Map<Name, List<Item>>,
  after: Map<Name, List<Item>>,
  state: Books,
  catalog: Catalog,
  today: Day,
) {
  require are_added(added, before, after)
  require every item in added { item.part == name and item.is_needed(state, catalog, today) }
  require waiting_for(state, catalog, name, supplier, today) is none
    or any item in added { item.source.supplier == supplier }
  require if before.get(supplier) is some(items) {
    are_needed_from(items, supplier, state, catalog, today) and not has_part(items, name)
  }

  claim has_joined(name, supplier, before.get(supplier), after.get(supplier), state, catalog, today)
}
