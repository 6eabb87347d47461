// Decides how much of one part to buy, and how long that can wait.
import ./catalog { Part, Source }
import ./forecast
import ./projection { buying_level, projected_level }
import ./stock { Line, Stock }
import ./units { Day }

// `short_on` is the first short day that an order could still reach, and `send_by` is the last day
// to order for it. `needed_on` is the day that shortage begins, or today if it already has.
pub data Need { quantity: Int, needed_on: Day, short_on: Day, send_by: Day }

// The pieces that would be left once every open line has come and every job has taken its share.
pub spec fn final_level(stock: Stock) -> Int {
  stock.on_hand + stock.on_order() - stock.demands.values().sum(demand => demand.quantity)
}

// How many pieces are missing, which is negative if there are some to spare. Every open line counts
// in full, however late it's due, and a horizon can only make that fewer.
pub spec fn missing(stock: Stock, part: Part, today: Day) -> Int {
  in_all = part.safety_stock + forecast.total_use(part, today) - final_level(stock)
  horizon = part.horizon(today) else return in_all
  min(in_all, part.safety_stock - projection.lowest_through(stock, part, today, horizon))
}

// Every piece that the worker orders comes off what's missing, whenever it's due.
pub proof fn own_line_counts(before: Stock, after: Stock, line: Line, part: Part, today: Day) {
  require after.on_hand == before.on_hand and identical(after.demands, before.demands)
  require identical(after.lines, before.lines + [line]) and line.order.starts_with("RO-")
  claim missing(after, part, today) == missing(before, part, today) - line.outstanding()

  prove every day: Int {
    buying_level(after, day, part, today)
      == buying_level(before, day, part, today) + line.outstanding()
  }
}

pub proof fn delay_adds_nothing(
  before: Stock,
  after: Stock,
  at: Size,
  due: Day,
  part: Part,
  today: Day,
) {
  require at < before.lines.size and before.lines[at].order.starts_with("RO-")
  require after.on_hand == before.on_hand and identical(after.demands, before.demands)
  require identical(after.lines, before.lines.with_item_at(at, Line {
    ..before.lines[at],
    due,
    is_confirmed: true,
  }))

  claim missing(after, part, today) == missing(before, part, today)

  prove every day: Int {
    buying_level(after, day, part, today) == buying_level(before, day, part, today)
  }
}

// Nothing is missing for the days after the horizon.
pub proof fn is_needed_by_horizon(stock: Stock, part: Part, today: Day) {
  claim if part.horizon(today) is some(horizon) {
    any day in today..=horizon {
      missing(stock, part, today) <= part.safety_stock - projected_level(stock, day, part, today)
    }
  }

  // Counting the worker's own lines as here can only raise a day's level.
  prove every day: Int {
    projected_level(stock, day, part, today) <= buying_level(stock, day, part, today)
  }
}

// A horizon never hides a day whose last chance is today, unless a line is due after that day.
pub proof fn horizon_only_puts_off(stock: Stock, part: Part, today: Day) {
  spec day = part.first_arrival(today)
  claim if day <= units.end_of_calendar and every line in stock.lines { line.due <= day } {
    missing(stock, part, today) >= part.safety_stock - projected_level(stock, day, part, today)
  }
}

// Returns how many pieces are wanted and haven't been ordered.
pub fn unordered(stock: Stock, part: Part, today: Day) -> Int {
  claim result == max(missing(stock, part, today), 0)

  wanted = part.safety_stock
    + forecast.total_use(part, today)
    + stock.demands.values().sum(demand => demand.quantity)
  in_all = wanted - stock.on_hand - stock.lines.sum(line => line.outstanding())
  if in_all <= 0 { return 0 }
  horizon = part.horizon(today) else return in_all
  by_horizon = part.safety_stock - projection.lowest_buying_level(stock, part, today, horizon)
  max(min(in_all, by_horizon), 0)
}

// The fewest packs that cover what's missing and meet the minimum.
pub spec fn packs_for(stock: Stock, part: Part, source: Source, today: Day) -> Int {
  max(missing(stock, part, today), source.minimum).ceil_div(source.pack)
}

// An order sent tomorrow would miss a short day that one sent today reaches.
pub spec fn is_last_day(stock: Stock, part: Part, source: Source, today: Int) -> Bool {
  projected_level(stock, today + source.lead_days, part, today) < part.safety_stock
}

pub fn find(stock: Stock, part: Part, source: Source, today: Day) -> Need? {
  // Nothing is bought if what's been ordered is enough, and otherwise something always is.
  claim (result is none) == (missing(stock, part, today) <= 0)

  // It's whole packs and meets the minimum. It's enough, and one pack fewer wouldn't do.
  claim if result is some(need) {
    need.quantity % source.pack == 0
      and need.quantity >= source.minimum
      and need.quantity >= missing(stock, part, today)
      and need.quantity - source.pack < max(missing(stock, part, today), source.minimum)
  }

  // Waiting does no harm: no day is short that an order sent today would reach, and one sent on
  // `send_by` would miss.
  claim if result is some(need) {
    every day in today + source.lead_days..need.send_by + source.lead_days {
      projected_level(stock, day, part, today) >= part.safety_stock
    }
  }

  // Waiting any longer would.
  claim if result is some(need) {
    need.send_by >= today
      and projected_level(stock, need.send_by + source.lead_days, part, today) < part.safety_stock
  }

  claim if result is some(need) {
    projection.is_short_since(need.needed_on, need.short_on, stock, part, today)
  }

  // Sent on its last day, it comes on the short day.
  claim if result is some(need) { need.short_on == need.send_by + source.lead_days }

  // These say the same in the form that the claims about shares need.
  claim if result is some(need) {
    need.quantity == packs_for(stock, part, source, today) * source.pack
      and (need.send_by <= today) == is_last_day(stock, part, source, today)
  }

  pieces = unordered(stock, part, today)
  if pieces == 0 { return none }

  // Days before the earliest arrival are left out. Hurrying can't help them, so they mustn't cost
  // a later need its chance of free shipping.
  short_on = projection.first_day_below(
    stock,
    part.safety_stock,
    today + source.lead_days,
    part,
    today,
  ) else panic("a stock that ends up short has a short day")
  send_by = short_on - source.lead_days

  // If an order can wait, the day before it would come isn't short.
  needed_on = if send_by > today {
    short_on
  } else {
    projection.short_since(stock, short_on, part, today)
  }

  Need { quantity: source.order_quantity(pieces), needed_on, short_on, send_by }
}
