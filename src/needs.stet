// Decides how much of one part to buy, and how long that can wait.
import ./catalog { Source }
import ./projection { level_on }
import ./stock { Stock }
import ./units { Day, Quantity }

// `short_on` is the first short day that an order could still reach, and `send_by` is the last day
// to order for it.
pub data Need { quantity: Int, short_on: Day, send_by: Day }

// The pieces that would be left once every open line has come and every job has taken its share.
pub spec fn final_level(part: Stock) -> Int {
  part.on_hand + part.on_order() - part.demands.values().sum(demand => demand.quantity)
}

// Returns how many pieces are wanted and haven't been ordered. An open line counts in full, however
// late it's due.
pub fn unordered(part: Stock, safety_stock: Quantity) -> Int {
  claim result == max(safety_stock - final_level(part), 0)

  wanted = safety_stock + part.demands.values().sum(demand => demand.quantity)
  max(wanted - part.on_hand - part.lines.sum(line => line.outstanding()), 0)
}

// The fewest packs that cover what's missing and meet the minimum.
pub spec fn packs_for(part: Stock, safety_stock: Int, source: Source) -> Int {
  max(safety_stock - final_level(part), source.minimum).ceil_div(source.pack)
}

// An order sent tomorrow would miss a short day that one sent today reaches.
pub spec fn is_last_day(part: Stock, safety_stock: Int, source: Source, today: Int) -> Bool {
  level_on(part, today + source.lead_days) < safety_stock
}

pub fn find(part: Stock, safety_stock: Quantity, source: Source, today: Day) -> Need? {
  // Nothing is bought if what's been ordered is enough, and otherwise something always is.
  claim (result is none) == (final_level(part) >= safety_stock)

  // It's whole packs and meets the minimum. It's enough, and one pack fewer wouldn't do.
  claim if result is some(need) {
    need.quantity % source.pack == 0
      and need.quantity >= source.minimum
      and final_level(part) + need.quantity >= safety_stock
      and need.quantity - source.pack < max(safety_stock - final_level(part), source.minimum)
  }

  // Waiting does no harm: no day is short that an order sent today would reach, and one sent on
  // `send_by` would miss.
  claim if result is some(need) {
    every day in today + source.lead_days..need.send_by + source.lead_days {
      level_on(part, day) >= safety_stock
    }
  }

  // Waiting any longer would.
  claim if result is some(need) {
    need.send_by >= today and level_on(part, need.send_by + source.lead_days) < safety_stock
  }

  // Sent on its last day, it comes on the day that it's needed.
  claim if result is some(need) { need.short_on == need.send_by + source.lead_days }

  // These say the same in the form that the claims about shares need.
  claim if result is some(need) {
    need.quantity == packs_for(part, safety_stock, source) * source.pack
      and (need.send_by <= today) == is_last_day(part, safety_stock, source, today)
  }

  missing = unordered(part, safety_stock)
  if missing == 0 { return none }

  // Days before the earliest arrival are left out. Hurrying can't help them, so they mustn't cost
  // a later need its chance of free shipping.
  short_on = projection.first_day_below(part, safety_stock, today + source.lead_days)
    else panic("a part that ends up short has a short day")
  Need { quantity: source.order_quantity(missing), short_on, send_by: short_on - source.lead_days }
}
