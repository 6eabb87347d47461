// Projects a part's stock by day.
import ./books
import ./catalog { Part }
import ./forecast { use_by }
import ./stock { Stock }
import ./units { Day }

// What a projection means: the pieces left at the end of a day, if every open line comes when it's
// due and every job takes what it planned to. Whatever is overdue counts as if it had happened.
pub spec fn level_on(part: Stock, day: Int) -> Int {
  part.on_hand
    + part.lines.sum(line => if line.due <= day { line.quantity - line.received } else { 0 })
    - part.demands.values().sum(demand => if demand.day <= day { demand.quantity } else { 0 })
}

// That level, less the steady use. A day is short if this is below the safety stock.
pub spec fn projected_level(part: Stock, day: Int, terms: Part, today: Day) -> Int {
  level_on(part, day) - use_by(day, terms, today)
}

// The level that says how much to buy. The worker's own lines count as already here, so that one
// that's delayed isn't bought again.
pub spec fn buying_level(part: Stock, day: Int, terms: Part, today: Day) -> Int {
  part.on_hand
    + part.lines.sum(line => if line.order.starts_with("RO-") or line.due <= day {
      line.quantity - line.received
    } else {
      0
    })
    - part.demands.values().sum(demand => if demand.day <= day { demand.quantity } else { 0 })
    - use_by(day, terms, today)
}

// The lowest of those, from the first source's lead time through `last`.
pub spec fn lowest_through(part: Stock, terms: Part, today: Day, last: Int) -> Int {
  claim every day in terms.first_arrival(today)..=last {
    result <= buying_level(part, day, terms, today)
  }

  claim any day in min(terms.first_arrival(today), last)..=last {
    result == buying_level(part, day, terms, today)
  }

  decreases last - terms.first_arrival(today)

  level = buying_level(part, last, terms, today)
  if last <= terms.first_arrival(today) { return level }
  min(level, lowest_through(part, terms, today, last - 1))
}

pub data Change { day: Day, amount: Int }

spec fn total_by(changes: [Change], day: Int) -> Int {
  changes.sum(change => if change.day <= day { change.amount } else { 0 })
}

// Returns the arrivals and the demands that are expected, earliest first.
pub fn expected_changes(part: Stock) -> List<Change> {
  claim every day: Int { part.on_hand + total_by(result, day) == level_on(part, day) }
  claim every i in 0..result.size, j in i..result.size { result[i].day <= result[j].day }

  arrivals = part.lines.map(line => Change { day: line.due, amount: line.outstanding() })
  with_demands(arrivals, part)
}

fn with_demands(arrivals: [Change], part: Stock) -> List<Change> {
  uses = part.demands.values().map(demand => Change { day: demand.day, amount: -demand.quantity })
  var changes = arrivals + uses
  changes.sort_by_int(change => change.day)
  changes
}

// Returns the first day, from `start` on, that ends with fewer than `floor` pieces.
pub fn first_day_below(part: Stock, floor: Int, start: Day, terms: Part, today: Day) -> Day? {
  claim if result is some(found) {
    found >= start and projected_level(part, found, terms, today) < floor
  }

  claim every day: Int {
    if day >= start and projected_level(part, day, terms, today) < floor {
      result is some(found) and found <= day
    }
  }

  changes = expected_changes(part)
  var level = part.on_hand, current = start
  for at, change in changes {
    invariant every i in 0..at { changes[i].day <= current }

    // The days before `current` have been judged, and none of them is short.
    invariant every day in start..current { projected_level(part, day, terms, today) >= floor }

    // A day is only judged once all of its changes are in.
    if change.day > current {
      prove every day in current..change.day { level_on(part, day) == level } by {
        total_of_earlier(changes, at, day)
      }

      short_on = forecast.first_day_over(level - floor, current, terms, today)
      if short_on is some(day) and day < change.day { return day }
      current = change.day
    }

    level += change.amount
  }

  forecast.first_day_over(level - floor, current, terms, today)
}

// Returns the first of the unbroken run of short days that leads up to `last`, but none before
// today.
pub fn short_since(part: Stock, last: Day, terms: Part, today: Day) -> Day {
  require today <= last
  claim is_short_since(result, last, part, terms, today)

  changes = expected_changes(part)
  var level = part.on_hand, current = today, since = today, at = 0
  while current < last {
    invariant current <= last and is_short_since(since, current, part, terms, today)
    invariant 0 <= at <= changes.size and every i in 0..at { changes[i].day <= current }
    invariant level == part.on_hand + changes[..at].sum(each => each.amount)

    next = min(changes.get(at)?.day else last, last)
    if next <= current {
      level += changes[at].amount
      at += 1
      continue
    }

    prove every day in current..next { level_on(part, day) == level } by {
      total_of_earlier(changes, at, day)
    }

    // Until the next change the stock only falls, so any short days come last.
    short_on = forecast.first_day_over(level - terms.safety_stock, current, terms, today) else next
    if short_on > current { since = min(short_on, next) }
    current = next
  }

  since
}

// The days from `first` until `last` are short, and the one before them isn't, or has passed.
pub spec fn is_short_since(first: Int, last: Int, part: Stock, terms: Part, today: Day) -> Bool {
  today <= first <= last
    and (first == today or projected_level(part, first - 1, terms, today) >= terms.safety_stock)
    and every day in first..last {
      projected_level(part, day, terms, today) < terms.safety_stock
    }
}

// Takes time for each line and job, and none for the days between them.
pub fn lowest_buying_level(part: Stock, terms: Part, today: Day, horizon: Day) -> Int {
  require terms.first_arrival(today) <= horizon
  claim result == lowest_through(part, terms, today, horizon)

  arrivals = part.lines.map(line => Change {
    day: if books.is_own(line) { today } else { line.due },
    amount: line.outstanding(),
  })

  changes = with_demands(arrivals, part)
  prove every day: Int {
    if day >= today {
      buying_level(part, day, terms, today)
        == part.on_hand + total_by(changes, day) - use_by(day, terms, today)
    }
  }

  start = terms.first_arrival(today)
  var level = part.on_hand, current = start, lowest = Int.max_value()
  for at, change in changes {
    invariant start <= current <= horizon
    invariant every i in 0..at { changes[i].day <= current }
    invariant level == part.on_hand + changes[..at].sum(each => each.amount)

    // The days before `current` have been judged, and `lowest` is the lowest of them.
    invariant every day in start..current { lowest <= buying_level(part, day, terms, today) }
    invariant lowest == Int.max_value()
      or any day in start..current { lowest == buying_level(part, day, terms, today) }

    prove every day in current..change.day {
      buying_level(part, day, terms, today) == level - use_by(day, terms, today)
    } by {
      total_of_earlier(changes, at, day)
    }

    if change.day > horizon { break }
    if change.day > current {
      // Between two changes the stock only falls, so the last of those days is the lowest.
      lowest = min(lowest, level - use_by(change.day - 1, terms, today))
      current = change.day
    }

    level += change.amount
  }

  min(lowest, level - use_by(horizon, terms, today))
}

proof fn total_of_earlier(changes: [Change], count: Int, day: Int) {
  require 0 <= count <= changes.size
  require every i in 0..changes.size { (changes[i].day <= day) == (i < count) }
  claim total_by(changes, day) == changes[..count].sum(each => each.amount)
}
