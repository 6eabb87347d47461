import ./units { Days }

fn sources_in(lead_times: [Days]) -> List<catalog.Source> {
  lead_times.map(lead_days => catalog.Source { supplier: "s{lead_days}", pack_price: 1, lead_days })
}

test "use is rounded down, and stops growing after the horizon" {
  part = Part { monthly_use: 45, cover_days: 2, sources: sources_in([1]) }
  expect [99, 100, 101, 102, 103, 104].map(day => use_by(day, part, 100)) == [0, 0, 1, 3, 4, 4]
  expect total_use(part, 100) == 4
}

test "a slow part's spare pieces last until a whole one more has gone" {
  part = Part { monthly_use: 1, cover_days: 30, sources: sources_in([30]) }
  expect first_day_over(-1, 100, part, 100) == 100
  expect first_day_over(0, 100, part, 100) == 130
  expect first_day_over(0, 140, part, 100) == 140
  expect first_day_over(1, 100, part, 100) == 160
  expect first_day_over(2, 100, part, 100) is none
}

test "one piece has gone once the fastest source could deliver, and the second is no sooner" {
  part = Part { monthly_use: 1, cover_days: 60, sources: sources_in([10, 3, 5]) }
  expect [102, 103, 159, 160].map(day => use_by(day, part, 100)) == [0, 1, 1, 2]
  expect first_day_over(0, 100, part, 100) == 103
  expect first_day_over(1, 100, part, 100) == 160
}

test "with no source or no lead time that's today, but only if the part has steady use" {
  sources = if each(true, false) { sources_in([]) } else { sources_in([0]) }
  part = Part { monthly_use: 1, cover_days: 0, sources }
  expect [99, 100, 200].map(day => use_by(day, part, 100)) == [0, 1, 1]
  expect total_use(Part { ..part, monthly_use: 0 }, 100) == 0
}
