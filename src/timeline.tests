fn service_with(spells: List<Spell>, from: DayNumber, to: DayNumber) -> (Int, Int) {
  service = Tenure(Frozen.of(Timeline(spells)), Date.from_day_number(from)).service(to)
  (service.days, service.work)
}

// Day 0 is January 1, so a count from there has three whole months in its first 90 days.
const month = month_of_work
const day_of_31 = month / 31
const day_of_30 = month / 30

const half_time = Spell { first: 0, last: last_day, percent: 50 }
const leave = Spell { first: 10, last: 19, percent: 0 }

expect Date.from_day_number(first_day).text() == "0000-01-01"
expect Date.from_day_number(last_day).text() == "9999-12-31"

expect service_with([], 0, 100) == (100, 3 * month + 10 * day_of_30)
expect service_with([half_time], -10, 101) == (111, 2 * month)

test "leave includes its first and its last day" {
  expect service_with([leave], 0, 10) == (10, 10 * day_of_31)
  expect service_with([leave], 0, 20) == (10, 10 * day_of_31)
  expect service_with([leave], 0, 21) == (11, 11 * day_of_31)
}

test "leave interrupts a part-time spell, whichever was entered first" {
  expect service_with([half_time, leave], 0, 100) == (90, 3 * month / 2)
  expect service_with([leave, half_time], 0, 100) == (90, 3 * month / 2)
}

test "a day that's in two leaves is lost once" {
  expect service_with([leave, Spell { first: 15, last: 24, percent: 0 }], 0, 100)
    == (85, 2 * month + 26 * day_of_31)
}

test "the calendar's last days are shares of a month that ends after it" {
  expect service_with([], last_day - 16, last_day) == (16, 16 * day_of_31)
  expect service_with([], first_day, last_day).1 == 119_999 * month + 30 * day_of_31
}
