test "use is rounded down, and stops growing after the horizon" {
  terms = Part { monthly_use: 45, cover_days: 3 }
  expect [99, 100, 101, 102, 103, 104].map(day => use_by(day, terms, 100)) == [0, 0, 1, 3, 4, 4]
  expect total_use(terms, 100) == 4
}

test "a slow part's spare pieces last until a whole one more has gone" {
  terms = Part { monthly_use: 1, cover_days: 60 }
  expect first_day_over(-1, 100, terms, 100) == 100
  expect first_day_over(0, 100, terms, 100) == 130
  expect first_day_over(0, 140, terms, 100) == 140
  expect first_day_over(1, 100, terms, 100) == 160
  expect first_day_over(2, 100, terms, 100) is none
}
