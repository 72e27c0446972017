import ./examples { day, usual_grant }

fn Position.parts(self) -> (Int, Int, Int) { (@earned, @unearned, @forfeited) }

fn leaver() -> Grant { Grant { ..usual_grant(), left_on: day("2026-03-15") } }

test "the rest is forfeited on the day of leaving" {
  expect on(leaver(), day("2026-03-14")).parts() == (1400, 3400, 0)
  expect on(leaver(), day("2026-03-15")).parts() == (1400, 0, 3400)
}

test "leaving a day before the wait is over forfeits everything" {
  expect if_left_on(usual_grant(), day("2025-12-31")).parts() == (0, 0, 4800)
  expect if_left_on(usual_grant(), day("2026-01-01")).parts() == (1200, 0, 3600)
}

test "someone could have left earlier than they did, but not later" {
  expect if_left_on(leaver(), day("2026-01-01")).parts() == (1200, 0, 3600)
  expect if_left_on(leaver(), day("2030-01-01")).parts() == (1400, 0, 3400)
}

test "a total adds up each part" {
  today = day("2026-04-01")
  expect total([on(leaver(), today), on(usual_grant(), today)]).parts() == (2900, 3300, 3400)
  expect total([]).parts() == (0, 0, 0)
}
