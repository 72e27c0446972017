// The last day on which a grant can be exercised.
import time { DayNumber }
import ./timeline { last_day }
import ./vesting { Grant, Terms }

// This goes by the departure on record, even if that's still to come.
pub fn of(grant: Grant) -> DayNumber? {
  claim is_deadline(result, grant.terms, grant.left_on, grant.exercise_until)

  deadline(grant.terms, grant.left_on, grant.exercise_until)
}

// This only goes by a departure that has come by this day. Otherwise the holder leaves on it, with
// no agreed date.
pub fn if_left_on(grant: Grant, day: DayNumber) -> DayNumber? {
  claim is_deadline_if_left(result, grant, day)

  if grant.left_on is some(left_on) and left_on <= day { return of(grant) }
  deadline(grant.terms, day, none)
}

pub fn has_passed(grant: Grant, day: DayNumber) -> Bool {
  claim result == is_late(grant, day)

  of(grant) is some(last) and last < day
}

fn deadline(terms: Terms, left_on: DayNumber?, agreed: DayNumber?) -> DayNumber? {
  expiry = terms.expires_on?.day_number()
  end = agreed else window_end(terms, left_on) else return expiry
  min(end, expiry else end)
}

fn window_end(terms: Terms, left_on: DayNumber?) -> DayNumber? {
  min((try left_on) + (try terms.window_days), last_day)
}

// ## The rule

pub spec fn is_late(grant: Grant, day: Int) -> Bool {
  is_past(grant.terms, grant.left_on, grant.exercise_until, day)
}

// A day is late if it's after the expiry, or after the leaver's window.
spec fn is_past(terms: Terms, left_on: DayNumber?, agreed: DayNumber?, day: Int) -> Bool {
  if vesting.has_expired_before(terms, day) { return true }
  if agreed is some(until) { return until < day }
  left_on is some(left) and terms.window_days is some(days) and left + days < day
}

// The deadline is the last day that isn't late. There is one if there's an expiry or a window.
pub spec fn is_deadline(
  shown: DayNumber?,
  terms: Terms,
  left_on: DayNumber?,
  agreed: DayNumber?,
) -> Bool {
  has_window = agreed is not none or (left_on is not none and terms.window_days is not none)
  last = shown else return terms.expires_on is none and not has_window
  (terms.expires_on is not none or has_window)
    and not is_past(terms, left_on, agreed, last)
    and (last == last_day or is_past(terms, left_on, agreed, last + 1))
}

pub spec fn is_deadline_if_left(shown: DayNumber?, grant: Grant, day: DayNumber) -> Bool {
  if grant.left_on is some(left_on) and left_on <= day {
    is_deadline(shown, grant.terms, left_on, grant.exercise_until)
  } else {
    is_deadline(shown, grant.terms, day, none)
  }
}

// ## What follows from it

// A deadline never comes while its grant can still earn, so each option can be exercised on the day
// that it's earned.
pub proof fn no_deadline_passes_while_earning(grant: Grant, day: DayNumber) {
  claim if is_late(grant, day) { vesting.has_ended_by(grant, day - 1) }
}
