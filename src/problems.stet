// Finds what ordering can't put right, so that a person has to.
import ./basket_items
import ./baskets
import ./books { Books }
import ./catalog { Catalog, Part }
import ./needs
import ./notices { Notice }
import ./projection { level_on, projected_level }
import ./shares
import ./sourcing
import ./stock { Stock }
import ./units { Day, Name }

// A part that isn't in the catalog has no safety stock and no horizon.
spec fn missing_from(name: Name, stock: Stock, catalog: Catalog, today: Day) -> Int {
  needs.missing(stock, part_named(name, catalog), today)
}

spec fn says_no_source(notice: Notice, name: Name, missing: Int) -> Bool {
  notice is :no_source(named, quantity, _, _) and named == name and quantity == missing
}

spec fn warns_by(notice: Notice, name: Name, day: Int) -> Bool {
  notice is :no_source(named, _, from, _) | :runs_out(named, from) and named == name and from <= day
}

// The shelf is empty on a day that's bought for, and would be even if the part's baskets were sent
// today.
spec fn is_beyond_help(day: Int, stock: Stock, part: Part, today: Day) -> Bool {
  day >= today
    and (if part.horizon(today) is some(horizon) { day <= horizon })
    and projected_level(stock, day, part, today) + shares.pieces_in_reach(day, stock, part, today)
      < 0
}

spec fn part_named(name: Name, catalog: Catalog) -> Part { catalog.parts.get(name) else Part {} }

// Whatever has happened to a part, if it's short then it's in a basket or among the problems.
pub proof fn no_shortage_is_dropped(state: Books, catalog: Catalog, today: Day, name: Name) {
  require state.stocks.get(name) is some(stock) and missing_from(name, stock, catalog, today) > 0
  claim if baskets.collect(state, catalog, today) returns collected
      and find(state, catalog, today) returns found {
    collected.any(basket => baskets.has_part(basket.items, name))
      or found.any(
        notice => says_no_source(
          notice,
          name,
          missing_from(name, state.stocks[name], catalog, today),
        )
      )
  }
}

pub fn find(state: Books, catalog: Catalog, today: Day) -> List<Notice> {
  claim every name, stock in state.stocks {
    if missing_from(name, stock, catalog, today) > 0
        and sourcing.next_source(stock, part_named(name, catalog)) is none {
      any notice in result {
        says_no_source(notice, name, missing_from(name, stock, catalog, today))
      }
    }
  }

  // No job finds the shelf empty without a warning, unless a basket can still prevent that.
  claim every name, stock in state.stocks, day: Int {
    if is_beyond_help(day, stock, part_named(name, catalog), today) {
      any notice in result { warns_by(notice, name, day) }
    }
  }

  var found = List<Notice>()
  for name, stock in state.stocks {
    if shortage(name, stock, catalog.parts.get(name) else Part {}, today) is some(notice) {
      found.push(notice)
    }

    for line in stock.lines {
      if line.due >= today { continue }
      found.push(
        :overdue(part: name, order: line.order, quantity: line.outstanding(), due: line.due)
      )
    }
  }

  found
}

fn shortage(name: Name, stock: Stock, part: Part, today: Day) -> Notice? {
  claim if needs.missing(stock, part, today) > 0 and sourcing.next_source(stock, part) is none {
    result is some(notice) and says_no_source(notice, name, needs.missing(stock, part, today))
  }

  claim every day: Int {
    if is_beyond_help(day, stock, part, today) {
      result is some(notice) and warns_by(notice, name, day)
    }
  }

  claim if result is some(:runs_out(_, day)) and part.horizon(today) is some(last) { day <= last }

  missing = needs.unordered(stock, part, today)
  if missing > 0 and sourcing.next_source(stock, part) is none {
    short_on = projection.first_day_below(stock, part.safety_stock, today, part, today)
      else panic("a stock that ends up short has a short day")
    return :no_source(
      part: name,
      quantity: missing,
      short_on: short_on,
      asked: stock.refusals.declined_by.keys(),
    )
  }

  // What's in a basket will leave in time, so it's counted here as if it were on order. Dipping
  // into the safety stock meanwhile is what that's for, and isn't reported.
  var expected = copy stock
  items = basket_items.items_for(name, stock, part, today)
  for at, item in items {
    invariant every day: Int {
      level_on(expected, day) == level_on(stock, day) + basket_items.pieces_by(day, items[..at])
    }

    expected.add_line(item.expected_line())
  }

  empty_on = try projection.first_day_below(expected, 0, today, part, today)
  if part.horizon(today) is some(horizon) and empty_on > horizon { return none }
  :runs_out(part: name, day: empty_on)
}

// Returns the remainders that the next round will put back in the basket of a supplier that has
// declined them whole. They're no longer among the problems after it.
pub fn asked_again(state: Books, catalog: Catalog, today: Day) -> List<Notice> {
  claim every name, part in catalog.parts {
    if state.stocks.get(name) is some(stock)
        and needs.missing(stock, part, today) > 0
        and sourcing.source_to_ask(stock, part, today) is some(source)
        and stock.refusals.declined_by.has(source.supplier)
        and sourcing.fallback(stock, part, today) is none {
      any notice in result { notice is :asked_again(named, _, _) and named == name }
    }
  }

  var found = List<Notice>()
  for name, part in catalog.parts {
    stock = state.stocks.get(name) else continue
    if part.sources.is_empty() or not sourcing.has_outgrown_refusals(stock, part, today) {
      continue
    }

    missing = needs.unordered(stock, part, today)
    found.push(:asked_again(part: name, declined: stock.refusals.pieces, missing: missing))
  }

  found
}

// Returns the problems that haven't been reported today. So each is reported when it appears or
// changes, and then once a day for as long as it lasts.
pub fn take_unreported(edit state: Books, catalog: Catalog, today: Day) -> List<Notice> {
  claim identical(state, Books {
    ..old state,
    reported: state.reported,
    reported_on: state.reported_on,
  })

  // A problem is only left out if it has been reported today, in the same words.
  claim every problem in find(old state, catalog, today) {
    result.has(problem)
      or (old state.reported_on == today and (old state.reported).has(problem.message()))
  }

  claim state.reported_on == today
  claim every message in state.reported {
    any problem in find(old state, catalog, today) { problem.message() == message }
  }

  current = find(state, catalog, today)
  if state.reported_on != today { state.reported.clear() }
  unreported = current.filter(problem => not state.reported.has(problem.message()))
  state.reported = Set.of(current.map(problem => problem.message()))
  state.reported_on = today
  unreported
}
