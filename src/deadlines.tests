import ./examples { date, day, spell, usual_grant, usual_terms }
import ./vesting { WindowDays }

fn grant(
  expires_on: Str? = none,
  window_days: WindowDays? = none,
  left_on: Str? = none,
  exercise_until: Str? = none,
) -> Grant {
  Grant {
    ..usual_grant([spell("2025-06-01", "2027-06-30", 0)]),  // Leave never moves a deadline.
    terms: Terms { ..usual_terms(), expires_on: expires_on.map(text => date(text)), window_days },
    left_on: left_on.map(text => day(text)),
    exercise_until: exercise_until.map(text => day(text)),
  }
}

test "there's no deadline without an expiry, or a departure that has a window" {
  expect of(grant()) is none and of(grant(window_days: 90)) is none
  expect of(grant(left_on: "2027-01-01")) is none
  expect not has_passed(grant(), last_day)
}

test "the deadline is the earlier of the expiry and the window's end" {
  expect of(grant("2030-01-01", 90)) == day("2030-01-01")
  expect of(grant("2030-01-01", none, "2027-01-01")) == day("2030-01-01")
  expect of(grant("2030-01-01", 90, "2027-01-01")) == day("2027-04-01")
  expect of(grant("2030-01-01", 90, "2029-12-01")) == day("2030-01-01")
  expect of(grant(none, 0, "2027-01-01")) == day("2027-01-01")
  expect of(grant(none, 3653, "9999-01-01")) == last_day
}

test "an agreed date replaces the window, sooner or later, but not the expiry" {
  for until in ["2027-01-01", "2029-01-01"] {
    expect of(grant("2030-01-01", 90, "2027-01-01", until)) == day(until)
    expect of(grant(none, none, "2027-01-01", until)) == day(until)
  }

  expect of(grant("2030-01-01", 90, "2027-01-01", "2040-01-01")) == day("2030-01-01")
}
