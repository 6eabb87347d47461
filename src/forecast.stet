// Forecasts the pieces that are taken without a job. It starts afresh each day, and never changes
// the books.
import ./catalog { Part }
import ./units { Day }

const days_in_month = 30

// Returns how many pieces are expected to have gone by the end of `day`. It's rounded down, but
// is at least one once a source could have delivered, or an empty shelf could always wait a day
// more.
pub fn use_by(day: Int, part: Part, today: Day) -> Int {
  claim if part.horizon(today) is some(last) and day >= today {
    thirtieths = (min(day, last) - today) * part.monthly_use
    if part.monthly_use > 0 and min(day, last) >= part.earliest_arrival(today) and thirtieths < 30 {
      result == 1
    } else {
      0 <= thirtieths - result * 30 < 30
    }
  } else {
    result == 0
  }

  horizon = part.horizon(today) else return 0
  if day < today or part.monthly_use == 0 { return 0 }
  until = min(day, horizon)
  pieces = (until - today) * part.monthly_use / days_in_month
  if pieces == 0 and until >= part.earliest_arrival(today) { 1 } else { pieces }
}

// Returns the use up to the horizon.
pub fn total_use(part: Part, today: Day) -> Int { use_by(units.end_of_calendar, part, today) }

// Returns the first day, from `start` on, by which more than `spare` pieces have gone.
pub fn first_day_over(spare: Int, start: Day, part: Part, today: Day) -> Day? {
  claim if result is some(found) { found >= start and use_by(found, part, today) > spare }
  claim every day: Int {
    if day >= start and use_by(day, part, today) > spare { result is some(found) and found <= day }
  }

  if total_use(part, today) <= spare { return none }
  if use_by(start, part, today) > spare { return start }
  at_its_rate = today + ((spare + 1) * days_in_month).ceil_div(part.monthly_use)
  if spare == 0 { min(at_its_rate, part.earliest_arrival(today)) } else { at_its_rate }
}
