// What can be bought, from whom and on what terms. Purchasing keeps this in catalog.json.
import json { Json }
import time
import ./units { Day, Days, Money, Name, PositiveQuantity, Quantity }

pub type Weekday = mon | tue | wed | thu | fri | sat | sun

pub type OrderDays = List<Weekday>
  where not it.is_empty() and Weekday.all.all(day => it.count(each => each == day) <= 1),
    "must have at least one day, and none twice"

pub data Supplier {
  free_shipping: Money,
  order_days: OrderDays = [:mon, :tue, :wed, :thu, :fri, :sat, :sun],
}

// One supplier's terms for one part.
pub data Source {
  supplier: Name,
  pack: PositiveQuantity = 1,
  minimum: Quantity = 0,
  pack_price: Money,
  lead_days: Days,
}

// The sources are in order of preference.
pub data Part {
  safety_stock: Quantity = 0,
  monthly_use: Quantity = 0,  // the pieces that are taken in 30 days, besides those for jobs
  cover_days: Days? = none,
  sources: List<Source> = [],
}

// `parse` gives `cover_days` to each part that has none of its own.
pub data Catalog {
  cover_days: Days? = none,
  suppliers: Map<Name, Supplier>,
  parts: Map<Name, Part>,
}

pub Catalog is Json

pub data InvalidCatalog { why: Text }

pub fn parse(contents: [u8]) -> Catalog {
  // No need can be left without a basket to go in.
  claim if succeeds {
    every _, part in result.parts {
      every source in part.sources { result.suppliers.has(source.supplier) }
    }
  }

  // Steady use is never ignored for want of a horizon.
  claim if succeeds {
    every _, part in result.parts { part.monthly_use == 0 or part.cover_days is not none }
  }

  var catalog = json.decode_strict<Catalog>(contents) catch e {
    fail InvalidCatalog { why: explain(e) }
  }

  for name, edit part in catalog.parts {
    part.cover_days = part.cover_days else catalog.cover_days
    if part.monthly_use > 0 and part.cover_days is none {
      fail InvalidCatalog { why: "{name} has a monthly_use, so it needs cover_days" }
    }

    var listed = Set<Text>()
    for source in part.sources {
      if not catalog.suppliers.has(source.supplier) {
        fail InvalidCatalog { why: "{name} comes from {source.supplier}, which isn't a supplier" }
      }

      if not listed.add(source.supplier) {
        fail InvalidCatalog { why: "{name} lists {source.supplier} twice" }
      }
    }
  }

  catalog
}

// An error's own message has * in place of a part's or a supplier's name, which its path gives.
fn explain(error: json.Error) -> Text {
  if error.logged_path().has('*') { "{error.path}: {error.reason}" } else { "{error}" }
}

pub fn Supplier.is_order_day(self, day: Day) -> Bool {
  // Day 0 is a Thursday.
  claim result == any listed in @order_days { Int(listed) == (day + 3).floor_mod(7) }

  @order_days.has(Weekday.all[time.Date.from_day_number(day).weekday() - 1])
}

// So the rules for a supplier with no `order_days` don't depend on the day of the week.
pub proof fn every_day_by_default(free_shipping: Money, day: Day) {
  claim Supplier { free_shipping }.is_order_day(day)
}

// Returns the first order day from `today` on.
pub fn Supplier.next_order_day(self, today: Day) -> Day {
  claim result >= today and @is_order_day(result)
  claim every day in today..result { not @is_order_day(day) }

  var day = today
  while not @is_order_day(day) { day += 1 }
  day
}

// Returns the day that an order sent to the first source today would come.
pub fn Part.first_arrival(self, today: Day) -> Int { today + (@sources.first()?.lead_days else 0) }

// Returns the first day that any source could deliver, or today if there's none.
pub fn Part.earliest_arrival(self, today: Day) -> Int {
  claim every source in @sources { result <= today + source.lead_days }
  claim if @sources.is_empty() {
    result == today
  } else {
    any source in @sources { result == today + source.lead_days }
  }

  today + (@sources.min_by(source => source.lead_days)?.lead_days else 0)
}

// Returns the last day that the part is bought for, or none if it's bought for every day.
pub fn Part.horizon(self, today: Day) -> Day? {
  claim (result is none) == (@cover_days is none)
  claim if @cover_days is some(cover_days) {
    lead_days = if @sources.is_empty() { 0 } else { @sources[0].lead_days }
    result is some(day) and day == min(today + lead_days + cover_days, units.end_of_calendar)
  }

  min(@first_arrival(today) + try @cover_days, units.end_of_calendar)
}

// Returns how many pieces to order, to get at least `missing` of them.
pub fn Source.order_quantity(self, missing: Int) -> Int {
  require missing > 0
  claim result % @pack == 0
  claim result >= missing and result >= @minimum

  // One pack fewer wouldn't do.
  claim result - @pack < max(missing, @minimum)

  max(missing, @minimum).ceil_div(@pack) * @pack
}

pub fn Source.cost_in_cents(self, quantity: Int) -> i128 {
  // Each pack costs the pack price, with no rounding.
  claim every packs: Int {
    if quantity == packs * @pack { result == packs * @pack_price.units }
  }

  claim never panics

  i128(quantity / @pack) * i128(@pack_price.units)
}
