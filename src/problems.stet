// Finds what ordering can't put right, so that a person has to.
import ./books { Books }
import ./catalog { Catalog, Part }
import ./needs
import ./notices { Notice }
import ./projection
import ./sourcing
import ./stock { Line, Stock }
import ./units { Day, Name }

pub fn find(state: Books, terms: Catalog, today: Day) -> List<Notice> {
  var found = List<Notice>()
  for name, part in state.stocks {
    if shortage(name, part, terms.parts.get(name) else Part {}, today) is some(notice) {
      found.push(notice)
    }

    for line in part.lines {
      if line.due >= today { continue }
      found.push(
        :overdue(part: name, order: line.order, quantity: line.outstanding(), due: line.due)
      )
    }
  }

  found
}

fn shortage(name: Name, part: Stock, terms: Part, today: Day) -> Notice? {
  source = sourcing.next_source(part, terms)
  missing = needs.unordered(part, terms.safety_stock)
  if missing > 0 and source is none {
    short_on = projection.first_day_below(part, terms.safety_stock, today)
      else panic("a part that ends up short has a short day")
    return :unsourced(
      part: name,
      quantity: missing,
      short_on: short_on,
      asked: part.declined_by.keys(),
    )
  }

  // What's in a basket will leave in time, so it's counted here as if it were on order. Dipping
  // into the safety stock meanwhile is what that's for, and isn't reported.
  var expected = copy part
  if source is some(next) and needs.find(part, terms.safety_stock, next, today) is some(need) {
    expected.add_line(Line {
      order: "basket",
      supplier: next.supplier,
      quantity: need.quantity,
      due: need.short_on,
    })
  }

  :runs_out(part: name, day: try projection.first_day_below(expected, 0, today))
}

// Returns the problems that haven't been reported today. So each is reported when it appears or
// changes, and then once a day for as long as it lasts.
pub fn take_unreported(edit state: Books, terms: Catalog, today: Day) -> List<Notice> {
  if state.reported_on != today { state.reported.clear() }
  current = find(state, terms, today)
  unreported = current.filter(problem => not state.reported.has(problem.message()))
  state.reported = Set.of(current.map(problem => problem.message()))
  state.reported_on = today
  unreported
}
