import ./examples { day, spell, usual_grant }

test "the usual schedule is a year at once and 36 months" {
  steps = of(usual_grant())
  expect steps.size == 37
  expect steps[0] == Step { day: day("2026-01-01"), options: 1200, total: 1200 }
  expect steps[36] == Step { day: day("2029-01-01"), options: 100, total: 4800 }
}

test "leave moves every later installment" {
  steps = of(usual_grant([spell("2026-01-10", "2026-01-19", 0)]))
  expect steps[0].day == day("2026-01-01") and steps[1].day == day("2026-02-11")
  expect steps[36].day == day("2029-01-11")
}

test "the schedule stops at a departure, or at leave that has no end" {
  expect of(Grant { ..usual_grant(), left_on: day("2026-02-15") }).size == 2
  expect of(usual_grant([spell("2026-02-15", "9999-12-31", 0)])).size == 2
  expect of(usual_grant([spell("2025-02-15", "9999-12-31", 0)])).is_empty()
}
