// Turns days of service into calendar months.
import time { Date, DayNumber }

// Returns how many monthly anniversaries of `start` there have been by `day`. In a month that's too
// short to have one, it falls on the last day. `Date.months_until` would put it in the next month.
pub fn completed(start: Date, day: DayNumber) -> Size {
  require start.day_number() <= day
  claim result == anniversaries(start, day)

  date = Date.from_day_number(day)
  months = (date.year - start.year) * 12 + date.month - start.month
  anniversary = min(start.day, time.days_in_month(date.year, date.month))
  if date.day < anniversary { months - 1 } else { months }
}

pub spec fn anniversaries(start: Date, day: Int) -> Int {
  date = time.date_of_epoch_day(day)
  months = (date.year - start.year) * 12 + date.month - start.month
  if date.day < min(start.day, time.month_length(date.year, date.month)) {
    months - 1
  } else {
    months
  }
}

// The count reaches a number on the day that is that many calendar months after the start.
pub proof fn agrees_with_calendar(start: Date, day: DayNumber, months: Int) {
  claim if start.plus_months(months) is some(date) {
    (date.day_number() <= day) == (months <= anniversaries(start, day))
  }
}

// ## Parts of a month

// 28, 29, 30 and 31 all divide this, so a day of any month is a whole number of parts.
pub const parts_per_month = 377_580

// Returns the time from `start` to `day`, in parts of a month.
pub fn parts_passed(start: Date, day: DayNumber) -> Size {
  require start.day_number() <= day
  claim result == parts_by(start, day)

  months = completed(start, day)
  (previous, next) = (anniversary_after(start, months), anniversary_after(start, months + 1))
  months * parts_per_month + (day - previous) * (parts_per_month / (next - previous))
}

// The calendar's last month ends in January 10000, which a Date can't hold.
fn anniversary_after(start: Date, months: Size) -> Int {
  require start.year * 12 + start.month + months <= 10_000 * 12 + 1
  claim result == anniversary_day(start, months)

  if start.plus_months(months) is some(date) { return date.day_number() }
  Date { year: 9999, month: 12, day: 31 }.day_number() + start.day
}

pub spec fn parts_by(start: Date, day: Int) -> Int {
  months = anniversaries(start, day)
  months * parts_per_month + (day - anniversary_day(start, months)) * parts_in_day(start, day)
}

// A day is an equal share of its month, which runs from one anniversary to the next.
pub spec fn parts_in_day(start: Date, day: Int) -> Int {
  claim 0 < result <= parts_per_month

  months = anniversaries(start, day)
  parts_per_month / (anniversary_day(start, months + 1) - anniversary_day(start, months))
}

// `time.day_number` goes on past 9999. It counts from March of the year 0, and not from 1970.
spec fn anniversary_day(start: Date, months: Int) -> Int {
  count = start.year * 12 + start.month - 1 + months
  (year, month) = (count / 12, count % 12 + 1)
  time.day_number(year, month, min(start.day, time.month_length(year, month))) - 719_468
}

proof fn months_have_28_to_31_days(start: Date, months: Int) {
  require months >= 0
  claim 28 <= anniversary_day(start, months + 1) - anniversary_day(start, months) <= 31
}

proof fn day_is_in_its_month(start: Date, day: DayNumber) {
  spec months = anniversaries(start, day)

  require time.epoch_day(start) <= day

  claim months >= 0
  claim anniversary_day(start, months) <= day < anniversary_day(start, months + 1)

  time.date_round_trip_from_day(day)
  time.day_number_matches_epoch_day(time.date_of_epoch_day(day))
}

proof fn anniversaries_rise(start: Date, fewer: Int, more: Int) {
  require 0 <= fewer <= more
  decreases more - fewer
  claim anniversary_day(start, fewer) + (more - fewer) <= anniversary_day(start, more)

  if fewer < more { anniversaries_rise(start, fewer, more - 1) }
}

// Each day adds exactly its share, even the last of a month, so nothing is lost to rounding.
pub proof fn days_add_up(start: Date, to: DayNumber) {
  require time.epoch_day(start) < to
  claim parts_by(start, to) == parts_by(start, to - 1) + parts_in_day(start, to - 1)

  (before, after) = (anniversaries(start, to - 1), anniversaries(start, to))
  day_is_in_its_month(start, to - 1)
  day_is_in_its_month(start, to)
  months_have_28_to_31_days(start, before)
  if before < after { anniversaries_rise(start, before + 1, after) }

  // One day passes at most one anniversary.
  prove after == before or after == before + 1
  length = anniversary_day(start, before + 1) - anniversary_day(start, before)
  prove length * (parts_per_month / length) == parts_per_month
}

pub proof fn anniversaries_end_whole_months(start: Date, months: Int) {
  require months >= 0
  claim if start.plus_months(months) is some(date) {
    parts_by(start, date.day_number()) == months * parts_per_month
  }
}

pub proof fn parts_round_down(start: Date, day: DayNumber) {
  require time.epoch_day(start) <= day
  claim parts_by(start, time.epoch_day(start)) == 0
  claim parts_by(start, day) >= 0
    and parts_by(start, day) / parts_per_month == anniversaries(start, day)

  day_is_in_its_month(start, day)
  anniversaries_end_whole_months(start, 0)
}
