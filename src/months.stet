// Turns days of service into calendar months.
import time { Date, DayNumber }

// Returns how many monthly anniversaries of `start` there have been by `day`. In a month that's too
// short to have one, it falls on the last day. `Date.months_until` would put it in the next month.
pub fn completed(start: Date, day: DayNumber) -> Size {
  require start.day_number() <= day
  claim result == anniversaries(start, day)

  date = Date.from_day_number(day)
  months = (date.year - start.year) * 12 + date.month - start.month
  anniversary = min(start.day, time.days_in_month(date.year, date.month))
  if date.day < anniversary { months - 1 } else { months }
}

pub spec fn anniversaries(start: Date, day: Int) -> Int {
  date = time.date_of_epoch_day(day)
  months = (date.year - start.year) * 12 + date.month - start.month
  if date.day < min(start.day, time.month_length(date.year, date.month)) {
    months - 1
  } else {
    months
  }
}

// The count reaches a number on the day that is that many calendar months after the start.
pub proof fn agrees_with_calendar(start: Date, day: DayNumber, months: Int) {
  claim if start.plus_months(months) is some(date) {
    (date.day_number() <= day) == (months <= anniversaries(start, day))
  }
}
