// Projects a part's stock by day.
import ./books
import ./catalog { Part }
import ./forecast { use_by }
import ./stock { Stock }
import ./units { Day }

// What a projection means: the pieces left at the end of a day, if every open line comes when it's
// due and every job takes what it planned to. Whatever is overdue counts as if it had happened.
pub spec fn level_on(stock: Stock, day: Int) -> Int {
  stock.on_hand
    + stock.lines.sum(line => if line.due <= day { line.quantity - line.received } else { 0 })
    - stock.demands.values().sum(demand => if demand.day <= day { demand.quantity } else { 0 })
}

// That level, less the steady use. A day is short if this is below the safety stock.
pub spec fn projected_level(stock: Stock, day: Int, part: Part, today: Day) -> Int {
  level_on(stock, day) - use_by(day, part, today)
}

// The level that says how much to buy. The worker's own lines count as already here, so that one
// that's delayed isn't bought again.
pub spec fn buying_level(stock: Stock, day: Int, part: Part, today: Day) -> Int {
  stock.on_hand
    + stock.lines.sum(line => if line.order.starts_with("RO-") or line.due <= day {
      line.quantity - line.received
    } else {
      0
    })
    - stock.demands.values().sum(demand => if demand.day <= day { demand.quantity } else { 0 })
    - use_by(day, part, today)
}

// The lowest of those, from the first source's lead time through `last`.
pub spec fn lowest_through(stock: Stock, part: Part, today: Day, last: Int) -> Int {
  claim every day in part.first_arrival(today)..=last {
    result <= buying_level(stock, day, part, today)
  }

  claim any day in min(part.first_arrival(today), last)..=last {
    result == buying_level(stock, day, part, today)
  }

  decreases last - part.first_arrival(today)

  level = buying_level(stock, last, part, today)
  if last <= part.first_arrival(today) { return level }
  min(level, lowest_through(stock, part, today, last - 1))
}

pub data Change { day: Day, amount: Int }

spec fn total_by(changes: [Change], day: Int) -> Int {
  changes.sum(change => if change.day <= day { change.amount } else { 0 })
}

// Returns the arrivals and the demands that are expected, earliest first.
pub fn expected_changes(stock: Stock) -> List<Change> {
  claim every day: Int {
    stock.on_hand + total_by(result, day) == level_on(stock, day)
  }

  claim every i in 0..result.size, j in i..result.size { result[i].day <= result[j].day }

  arrivals = stock.lines.map(line => Change { day: line.due, amount: line.outstanding() })
  with_demands(arrivals, stock)
}

fn with_demands(arrivals: [Change], stock: Stock) -> List<Change> {
  uses = stock.demands.values().map(demand => Change { day: demand.day, amount: -demand.quantity })
  var changes = arrivals + uses
  changes.sort_by_int(change => change.day)
  changes
}

// Returns the first day, from `start` on, that ends with fewer than `floor` pieces.
pub fn first_day_below(stock: Stock, floor: Int, start: Day, part: Part, today: Day) -> Day? {
  claim if result is some(found) {
    found >= start and projected_level(stock, found, part, today) < floor
  }

  claim every day: Int {
    if day >= start and projected_level(stock, day, part, today) < floor {
      result is some(found) and found <= day
    }
  }

  changes = expected_changes(stock)
  var level = stock.on_hand, current = start
  for at, change in changes {
    invariant every i in 0..at { changes[i].day <= current }

    // The days before `current` have been judged, and none of them is short.
    invariant every day in start..current { projected_level(stock, day, part, today) >= floor }

    // A day is only judged once all of its changes are in.
    if change.day > current {
      prove every day in current..change.day { level_on(stock, day) == level } by {
        total_of_earlier(changes, at, day)
      }

      short_on = forecast.first_day_over(level - floor, current, part, today)
      if short_on is some(day) and day < change.day { return day }
      current = change.day
    }

    level += change.amount
  }

  forecast.first_day_over(level - floor, current, part, today)
}

// Returns the first of the unbroken run of short days that leads up to `last`, but none before
// today.
pub fn short_since(stock: Stock, last: Day, part: Part, today: Day) -> Day {
  require today <= last
  claim is_short_since(result, last, stock, part, today)

  changes = expected_changes(stock)
  var level = stock.on_hand, current = today, since = today, at = 0
  while current < last {
    invariant current <= last and is_short_since(since, current, stock, part, today)
    invariant 0 <= at <= changes.size and every i in 0..at { changes[i].day <= current }
    invariant level == stock.on_hand + changes[..at].sum(each => each.amount)

    next = min(changes.get(at)?.day else last, last)
    if next <= current {
      level += changes[at].amount
      at += 1
      continue
    }

    prove every day in current..next { level_on(stock, day) == level } by {
      total_of_earlier(changes, at, day)
    }

    // Until the next change the stock only falls, so any short days come last.
    short_on = forecast.first_day_over(level - part.safety_stock, current, part, today) else next
    if short_on > current { since = min(short_on, next) }
    current = next
  }

  since
}

// The days from `first` until `last` are short, and the one before them isn't, or has passed.
pub spec fn is_short_since(first: Int, last: Int, stock: Stock, part: Part, today: Day) -> Bool {
  today <= first <= last
    and (first == today or projected_level(stock, first - 1, part, today) >= part.safety_stock)
    and every day in first..last { projected_level(stock, day, part, today) < part.safety_stock }
}

// Takes time for each line and job, and none for the days between them.
pub fn lowest_buying_level(stock: Stock, part: Part, today: Day, horizon: Day) -> Int {
  require part.first_arrival(today) <= horizon
  claim result == lowest_through(stock, part, today, horizon)

  arrivals = stock.lines.map(line => Change {
    day: if books.is_own(line) { today } else { line.due },
    amount: line.outstanding(),
  })

  changes = with_demands(arrivals, stock)
  prove every day: Int {
    if day >= today {
      buying_level(stock, day, part, today)
        == stock.on_hand + total_by(changes, day) - use_by(day, part, today)
    }
  }

  start = part.first_arrival(today)
  var level = stock.on_hand, current = start, lowest = Int.max_value()
  for at, change in changes {
    invariant start <= current <= horizon
    invariant every i in 0..at { changes[i].day <= current }
    invariant level == stock.on_hand + changes[..at].sum(each => each.amount)

    // The days before `current` have been judged, and `lowest` is the lowest of them.
    invariant every day in start..current { lowest <= buying_level(stock, day, part, today) }
    invariant lowest == Int.max_value()
      or any day in start..current { lowest == buying_level(stock, day, part, today) }

    prove every day in current..change.day {
      buying_level(stock, day, part, today) == level - use_by(day, part, today)
    } by {
      total_of_earlier(changes, at, day)
    }

    if change.day > horizon { break }
    if change.day > current {
      // Between two changes the stock only falls, so the last of those days is the lowest.
      lowest = min(lowest, level - use_by(change.day - 1, part, today))
      current = change.day
    }

    level += change.amount
  }

  min(lowest, level - use_by(horizon, part, today))
}

proof fn total_of_earlier(changes: [Change], count: Int, day: Int) {
  require 0 <= count <= changes.size
  require every i in 0..changes.size { (changes[i].day <= day) == (i < count) }
  claim total_by(changes, day) == changes[..count].sum(each => each.amount)
}
