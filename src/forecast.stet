// Forecasts the pieces that are taken without a job. It starts afresh each day, and never changes
// the books.
import ./catalog { Part }
import ./units { Day }

const days_in_month = 30

// Returns how many pieces are expected to have gone by the end of `day`.
pub fn use_by(day: Int, terms: Part, today: Day) -> Int {
  claim if terms.horizon(today) is some(last) and day >= today {
    0 <= (min(day, last) - today) * terms.monthly_use - result * 30 < 30
  } else {
    result == 0
  }

  horizon = terms.horizon(today) else return 0
  (day.clamp(today, horizon) - today) * terms.monthly_use / days_in_month
}

// Returns the use up to the horizon.
pub fn total_use(terms: Part, today: Day) -> Int { use_by(units.last_day, terms, today) }

// Returns the first day, from `start` on, by which more than `spare` pieces have gone.
pub fn first_day_over(spare: Int, start: Day, terms: Part, today: Day) -> Day? {
  claim if result is some(found) { found >= start and use_by(found, terms, today) > spare }
  claim every day: Int {
    if day >= start and use_by(day, terms, today) > spare { result is some(found) and found <= day }
  }

  if total_use(terms, today) <= spare { return none }
  if use_by(start, terms, today) > spare { return start }
  today + ((spare + 1) * days_in_month).ceil_div(terms.monthly_use)
}
