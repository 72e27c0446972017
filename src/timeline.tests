import time { Date }

fn service_with(spells: List<Spell>, from: DayNumber, to: DayNumber) -> (Int, Int) {
  service = Timeline(spells).service(from, to)
  (service.days, service.full_time_days)
}

const half_time = Spell { first: 0, last: last_day, percent: 50 }
const leave = Spell { first: 10, last: 19, percent: 0 }

expect Date.from_day_number(first_day).text() == "0000-01-01"
expect Date.from_day_number(last_day).text() == "9999-12-31"

expect service_with([], 0, 100) == (100, 100)
expect service_with([half_time], -10, 101) == (111, 60)

test "leave includes its first and its last day" {
  expect service_with([leave], 0, 10) == (10, 10)
  expect service_with([leave], 0, 20) == (10, 10)
  expect service_with([leave], 0, 21) == (11, 11)
}

test "leave interrupts a part-time spell, whichever was entered first" {
  expect service_with([half_time, leave], 0, 100) == (90, 45)
  expect service_with([leave, half_time], 0, 100) == (90, 45)
}

test "a day that's in two leaves is lost once" {
  expect service_with([leave, Spell { first: 15, last: 24, percent: 0 }], 0, 100) == (85, 85)
}
