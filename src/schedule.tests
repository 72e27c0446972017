import ./examples { day, grant_from, half_time_from, spell, usual_grant }

test "the usual schedule is a year at once and 36 months" {
  steps = of(usual_grant())
  expect steps.size == 37
  expect steps[0] == Step { day: day("2026-01-01"), options: 1200, total: 1200 }
  expect steps[36] == Step { day: day("2029-01-01"), options: 100, total: 4800 }
}

test "leave moves every later installment" {
  steps = of(usual_grant([spell("2026-01-10", "2026-01-19", 0)]))
  expect steps[0].day == day("2026-01-01") and steps[1].day == day("2026-02-11")
  expect steps[36].day == day("2029-01-11")
}

test "at half time, an installment falls on every second anniversary" {
  steps = of(grant_from("2025-03-01", [half_time_from("2025-03-01")]))
  expect steps.size == 43
  expect steps[0] == Step { day: day("2026-03-01"), options: 600, total: 600 }
  expect steps[1] == Step { day: day("2026-05-01"), options: 100, total: 700 }
  expect steps[2] == Step { day: day("2026-07-01"), options: 100, total: 800 }
  expect steps[42] == Step { day: day("2033-03-01"), options: 100, total: 4800 }
}

test "the schedule stops at a departure, or at leave that has no end" {
  expect of(Grant { ..usual_grant(), left_on: day("2026-02-15") }).size == 2
  expect of(usual_grant([spell("2026-02-15", "9999-12-31", 0)])).size == 2
  expect of(usual_grant([spell("2025-02-15", "9999-12-31", 0)])).is_empty()
}
