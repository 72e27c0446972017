import ./examples { date, day, grant_from, half_time_from, spell, usual_grant, usual_terms }
import ./timeline { Percent }

fn Grant.on(self, date: Str) -> Int { @earned(day(date)) }

test "a year's options arrive when the wait is over, and the rest monthly" {
  grant = usual_grant()
  expect grant.on("2024-06-01") == 0 and grant.on("2025-12-31") == 0
  expect grant.on("2026-01-01") == 1200 and grant.on("2026-02-01") == 1300
  expect grant.on("2028-12-31") == 4700 and grant.on("2029-01-01") == 4800
  expect grant.on("9999-12-31") == 4800
}

test "30 days of unpaid leave extend the wait by 30 days" {
  grant = usual_grant([spell("2025-06-01", "2025-06-30", 0)])
  expect grant.on("2026-01-30") == 0 and grant.on("2026-01-31") == 1200
}

test "leave from before the grant's start only counts from then" {
  grant = usual_grant([spell("2024-06-01", "2025-01-02", 0)])
  expect grant.on("2026-01-02") == 0 and grant.on("2026-01-03") == 1200
}

test "half time serves the wait as usual, and earns half as fast" {
  grant = usual_grant([spell("2025-01-01", "9999-12-31", 50)])
  expect grant.on("2025-12-31") == 0 and grant.on("2026-01-01") == 600
  expect grant.on("2027-01-01") == 1200 and grant.on("2033-01-01") == 4800
}

test "a year at half time earns six months, even if the first six are the longer ones" {
  grant = grant_from("2025-03-01", [half_time_from("2025-03-01")])
  expect grant.on("2026-02-28") == 0 and grant.on("2026-03-01") == 600
}

test "leave at half time pushes the later anniversaries back" {
  leave = spell("2025-06-01", "2025-06-30", 0)
  grant = grant_from("2025-03-01", [half_time_from("2025-03-01"), leave])
  expect grant.on("2026-03-30") == 0 and grant.on("2026-03-31") == 600
  expect grant.on("2026-05-30") == 600 and grant.on("2026-05-31") == 700
}

test "half time earns nothing early, even if the first months are the shorter ones" {
  grant = grant_from("2025-01-01", [half_time_from("2025-01-01")], waiting_months: 0)
  expect grant.on("2025-02-28") == 0 and grant.on("2025-03-01") == 100
  expect grant.on("2025-04-30") == 100 and grant.on("2025-05-01") == 200
  expect grant.on("2025-12-31") == 500 and grant.on("2026-01-01") == 600
}

test "two years at half time earn a yearly installment, even if the first has a leap day" {
  monthly = grant_from("2023-03-01", [half_time_from("2023-03-01")])
  grant = Grant { ..monthly, terms: Terms { ..monthly.terms, installment_months: 12 } }
  expect grant.on("2025-02-28") == 0 and grant.on("2025-03-01") == 1200
}

test "a quarter of February that's missed takes a quarter of March to make up" {
  grant = grant_from("2025-01-01", [spell("2025-02-01", "2025-02-14", 50)], waiting_months: 0)
  expect grant.on("2025-03-08") == 100 and grant.on("2025-03-09") == 200
}

test "leave pushes back an anniversary that falls on a short month's last day" {
  grant = grant_from("2025-01-31", [spell("2025-06-01", "2025-06-10", 0)])
  expect grant.on("2026-02-09") == 0 and grant.on("2026-02-10") == 1200
  expect grant.on("2026-03-09") == 1200 and grant.on("2026-03-10") == 1300
  expect grant.on("2029-02-09") == 4700 and grant.on("2029-02-10") == 4800
}

test "leave moves a short month onto later days, so it can earn sooner than a very low percent" {
  (leave, part_time) = (spell("2025-02-01", "2025-02-28", 0), spell("2025-02-01", "2025-02-28", 1))
  away = grant_from("2025-02-01", [leave], waiting_months: 0)
  expect away.on("2025-03-28") == 0 and away.on("2025-03-29") == 100

  working = grant_from("2025-02-01", [part_time], waiting_months: 0)
  expect working.on("2025-03-31") == 0 and working.on("2025-04-01") == 100
}

// Four years have every kind of start, including a leap day.
test "whole months earn their percent, on the day, whatever day the grant starts" {
  for start in date("2023-01-01").through(date("2026-12-31")) {
    for (percent, whole_months, options) in [(1, 100, 100), (50, 12, 600), (80, 5, 400)] {
      part_time = spell(start.text(), "9999-12-31", Percent(percent))
      grant = grant_from(start.text(), [part_time], waiting_months: 0)
      end = (start.plus_months(whole_months) else panic("a bad date")).day_number()
      expect grant.earned(end - 1) == options - 100 and grant.earned(end) == options
    }
  }
}

test "installments round down, and a short last one brings the rest" {
  terms = Terms {
    ..usual_terms(),
    options: 10,
    waiting_months: 0,
    vesting_months: 7,
    installment_months: 3,
  }

  grant = Grant { ..usual_grant(), terms }
  expect grant.on("2025-03-31") == 0 and grant.on("2025-04-01") == 4
  expect grant.on("2025-07-31") == 8 and grant.on("2025-08-01") == 10
}

test "a milestone waits for the waiting period, and shortens the schedule" {
  grant = Grant {
    ..usual_grant(),
    accelerations: [CertifiedAcceleration { day: day("2025-06-01"), options: 1000 }],
  }

  expect grant.on("2025-12-31") == 0 and grant.on("2026-01-01") == 2200
  expect grant.on("2028-03-01") == 4800 and grant.on("2028-04-01") == 4800
}

test "nothing is earned after leaving, even by a milestone" {
  accelerations = [CertifiedAcceleration { day: day("2026-03-02"), options: 1000 }]
  grant = Grant { ..usual_grant(), accelerations, left_on: day("2026-03-01") }
  expect grant.on("2026-03-01") == 1400 and grant.on("2030-01-01") == 1400
}

test "nothing is earned after expiry, even by a milestone, or after leaving if that's sooner" {
  grant = Grant {
    ..usual_grant(),
    terms: Terms { ..usual_terms(), expires_on: date("2026-03-01") },
    accelerations: [CertifiedAcceleration { day: day("2026-03-02"), options: 1000 }],
  }

  expect grant.on("2026-03-01") == 1400 and grant.on("2030-01-01") == 1400
  expect Grant { ..grant, left_on: day("2026-06-01") }.on("2030-01-01") == 1400
  expect Grant { ..grant, left_on: day("2026-02-28") }.on("2030-01-01") == 1300
}
