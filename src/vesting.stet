// How many of a grant's options are earned on a given day.
import json { Json }
import sql { Row }
import time { Date, DayNumber }
import ./months
import ./timeline { Percent, Spell, Tenure }

// A trillion, so that a person's total is exact in any reader of JSON.
pub type Options = Int where 1 <= it <= 1_000_000_000_000
pub type Months = Int where 0 <= it <= 600
pub type PositiveMonths = Int where 1 <= it <= 600
pub type WindowDays = Int where 0 <= it <= 3_653

pub data Terms {
  options: Options,
  starts_on: Date,
  waiting_months: Months,
  vesting_months: PositiveMonths,  // These include the waiting period.
  installment_months: PositiveMonths,
  expires_on: Date? = none,
  window_days: WindowDays? = none,  // How long a leaver has to exercise.
}
  where waiting_months <= vesting_months, "can't have more waiting_months than vesting_months",
    starts_on <= (expires_on else starts_on), "can't expire before it starts"

pub Terms is Json
pub Terms is Row

// A certified milestone, and the options that it brings forward.
pub data CertifiedAcceleration { day: DayNumber, options: Options }

// All that decides what a grant has earned, and its deadline.
pub data Grant {
  terms: Terms,
  tenure: Tenure,
  accelerations: List<CertifiedAcceleration> = [],
  left_on: DayNumber? = none,
  exercise_until: DayNumber? = none,  // The departure's agreed end to the window.
}
  where tenure.start == terms.starts_on,
    exercise_until is not some(until) or (left_on is some(left) and left <= until)

// Whether the holder has left, or the grant has reached its expiry, by this day.
pub fn Grant.has_ended(self, day: DayNumber) -> Bool {
  claim result == has_ended_by(self, day)

  @end() is some(end) and end <= day
}

// The last day on which anything can be earned.
fn Grant.end(self) -> DayNumber? {
  expiry = @terms.expires_on?.day_number() else return @left_on
  min(expiry, @left_on else expiry)
}

pub fn Grant.earned(self, day: DayNumber) -> Size {
  claim result == earned_by(self, day)

  start = @terms.starts_on.day_number()
  cutoff = min(day, @end() else day)
  if cutoff < start { return 0 }

  service = @tenure.service(cutoff)
  if months.completed(@terms.starts_on, start + service.days) < @terms.waiting_months { return 0 }

  worked = service.work / timeline.month_of_work
  accelerated = @accelerations.sum(each => if each.day <= cutoff { each.options } else { 0 })
  min(@terms.installments_after(worked) + accelerated, @terms.options)
}

// The running total is rounded down, and not each installment, so the fractions aren't lost.
fn Terms.installments_after(self, worked: Size) -> Size {
  claim result == share_after(self, worked)

  if worked >= @vesting_months { return @options }
  @options * (worked - worked % @installment_months) / @vesting_months
}

// ## The rule

spec fn Grant.spells(self) -> [Spell] { @tenure.timeline.spells }

pub spec fn earned_by(grant: Grant, day: Int) -> Int {
  claim 0 <= result <= grant.terms.options

  earned_without_cut_off(grant, cut_off(grant, day))
}

pub spec fn has_ended_by(grant: Grant, day: Int) -> Bool {
  (grant.left_on is some(left_on) and left_on <= day)
    or (grant.terms.expires_on is some(date) and time.epoch_day(date) <= day)
}

pub spec fn has_expired_before(terms: Terms, day: Int) -> Bool {
  terms.expires_on is some(date) and time.epoch_day(date) < day
}

// Earning stops at a departure, and at expiry.
spec fn cut_off(grant: Grant, day: Int) -> Int {
  employed = min(day, grant.left_on else day)
  if grant.terms.expires_on is some(date) { min(employed, time.epoch_day(date)) } else { employed }
}

spec fn earned_without_cut_off(grant: Grant, day: Int) -> Int {
  if not has_waited(grant, day) { return 0 }
  min(
    share_after(grant.terms, months_worked(grant, day)) + accelerated_by(grant, day),
    grant.terms.options,
  )
}

spec fn has_waited(grant: Grant, day: Int) -> Bool {
  start = time.epoch_day(grant.terms.starts_on)
  leave = timeline.leave_days(grant.spells(), start, day)
  start <= day
    and months.anniversaries(grant.terms.starts_on, day - leave) >= grant.terms.waiting_months
}

spec fn months_worked(grant: Grant, day: Int) -> Int {
  timeline.work_done(grant.spells(), grant.terms.starts_on, day) / timeline.month_of_work
}

spec fn share_after(terms: Terms, worked: Int) -> Int {
  claim 0 <= result <= terms.options

  if worked >= terms.vesting_months { return terms.options }
  installments = max(worked, 0) / terms.installment_months
  terms.options * (installments * terms.installment_months) / terms.vesting_months
}

spec fn accelerated_by(grant: Grant, day: Int) -> Int {
  claim result >= 0

  grant.accelerations.sum(each => if each.day <= day { each.options } else { 0 })
}

// ## What follows from it

// The waiting period ends on its calendar date, plus one day for each day of unpaid leave.
pub proof fn nothing_is_earned_while_waiting(grant: Grant, day: DayNumber) {
  spec terms = grant.terms
  spec leave = timeline.leave_days(grant.spells(), terms.starts_on.day_number(), day)
  claim if terms.starts_on.plus_months(terms.waiting_months) is some(end) {
    if day < end.day_number() + leave { grant.earned(day) == 0 }
  }

  start = terms.starts_on.day_number()
  cutoff = cut_off(grant, day)
  if start <= cutoff {
    timeline.service_never_falls(grant.spells(), terms.starts_on, cutoff, day)
  }
}

pub proof fn earnings_never_fall(grant: Grant, earlier: DayNumber, later: DayNumber) {
  require earlier <= later
  claim earned_by(grant, earlier) <= earned_by(grant, later)

  (starts_on, spells) = (grant.terms.starts_on, grant.spells())
  start = time.epoch_day(starts_on)
  (a, b) = (cut_off(grant, earlier), cut_off(grant, later))
  if start <= a {
    timeline.service_never_falls(spells, starts_on, a, b)
    shares_never_fall(grant.terms, months_worked(grant, a), months_worked(grant, b))
  }
}

proof fn shares_never_fall(terms: Terms, fewer: Int, more: Int) {
  require fewer <= more
  claim share_after(terms, fewer) <= share_after(terms, more)
}

// Nothing is earned after a departure or an expiry, even by a milestone.
pub proof fn nothing_is_earned_after_the_end(grant: Grant, end: DayNumber, later: DayNumber) {
  require has_ended_by(grant, end), end <= later
  claim earned_by(grant, later) == earned_by(grant, end)
}

// Up to and including its day, an expiry takes nothing away.
pub proof fn expiry_costs_nothing_until_it_passes(grant: Grant, day: DayNumber) {
  spec endless = Grant { ..grant, terms: Terms { ..grant.terms, expires_on: none } }

  require not has_expired_before(grant.terms, day)

  claim earned_by(grant, day) == earned_by(endless, day)
}

// Someone who stays, and works full time, has earned the whole grant by the end of its term, unless
// it expires before that.
pub proof fn full_time_earns_everything(grant: Grant, day: DayNumber) {
  spec terms = grant.terms

  require grant.spells().is_empty(), grant.left_on is none

  claim if terms.starts_on.plus_months(terms.vesting_months) is some(end) {
    if end.day_number() <= day and not has_expired_before(terms, end.day_number()) {
      grant.earned(day) == terms.options
    }
  }

  (start, cutoff) = (terms.starts_on.day_number(), cut_off(grant, day))
  timeline.full_time_by_default(grant.spells(), start, cutoff)
  if start <= cutoff {
    timeline.work_is_percent_of_time(grant.spells(), terms.starts_on, start, cutoff, 100)
    months.parts_round_down(terms.starts_on, cutoff)
  }
}

// On an anniversary, someone who has worked at one percent throughout, apart from any leave, has
// earned that percent of the months. The day that the grant starts makes no difference.
pub proof fn whole_months_earn_their_percent(
  grant: Grant,
  day: DayNumber,
  whole_months: Int,
  percent: Percent,
) {
  spec (terms, spells) = (grant.terms, grant.spells())
  spec start = terms.starts_on.day_number()

  require grant.accelerations.is_empty(), grant.left_on is none, not has_expired_before(terms, day)
  require terms.waiting_months <= whole_months
  require timeline.is_worked_at(spells, start, day, percent)

  claim if terms.starts_on.plus_months(whole_months) is some(end) {
    if day == end.day_number() + timeline.leave_days(spells, start, day) {
      grant.earned(day) == share_after(terms, whole_months * percent / 100)
    }
  }

  if start <= day {
    timeline.work_is_percent_of_time(spells, terms.starts_on, start, day, percent)
    months.anniversaries_end_whole_months(terms.starts_on, whole_months)
    months.anniversaries_end_whole_months(terms.starts_on, 0)
  }
}

// The same goes for a run of whole months that comes later, whatever was worked before it.
pub proof fn later_months_earn_their_percent(
  grant: Grant,
  from: DayNumber,
  to: DayNumber,
  first_month: Size,
  whole_months: Size,
  percent: Percent,
) {
  spec (starts_on, spells) = (grant.terms.starts_on, grant.spells())

  require is_anniversary(grant, from, first_month)
  require is_anniversary(grant, to, first_month + whole_months)
  require starts_on.day_number() <= from <= to
  require timeline.is_worked_at(spells, from, to, percent)

  claim 100
      * (timeline.work_done(spells, starts_on, to) - timeline.work_done(spells, starts_on, from))
    == percent * whole_months * timeline.month_of_work

  timeline.work_is_percent_of_time(spells, starts_on, from, to, percent)
  months.anniversaries_end_whole_months(starts_on, first_month)
  months.anniversaries_end_whole_months(starts_on, first_month + whole_months)
}

// Each day of unpaid leave so far pushes an anniversary back a day.
spec fn is_anniversary(grant: Grant, day: Int, count: Int) -> Bool {
  start = time.epoch_day(grant.terms.starts_on)
  0 <= count < 120_000
    and grant.terms.starts_on.plus_months(count) is some(date)
    and day == time.epoch_day(date) + timeline.leave_days(grant.spells(), start, day)
}

// Someone with no part-time spell has worked a month for each anniversary.
pub proof fn full_time_counts_anniversaries(grant: Grant, day: DayNumber) {
  spec (starts_on, spells) = (grant.terms.starts_on, grant.spells())
  spec start = starts_on.day_number()
  spec leave = timeline.leave_days(spells, start, day)

  require start <= day, every spell in spells { spell.percent == 0 }

  claim months_worked(grant, day) == months.anniversaries(starts_on, day - leave)

  timeline.work_is_percent_of_time(spells, starts_on, start, day, 100)
  months.parts_round_down(starts_on, day - leave)
}

// The two grants differ only in that one's holder works a lower percent on some days. Unpaid leave
// isn't a percent that's worked: it extends the wait, and moves the months.
pub proof fn a_lower_percent_earns_no_sooner(lower: Grant, higher: Grant, day: DayNumber) {
  require lower.terms == higher.terms and lower.left_on == higher.left_on
  require lower.accelerations == higher.accelerations
  require timeline.works_no_more(lower.spells(), higher.spells())

  claim earned_by(lower, day) <= earned_by(higher, day)
  claim has_waited(lower, day) == has_waited(higher, day)

  cutoff = cut_off(lower, day)
  timeline.less_work_is_done(lower.spells(), higher.spells(), lower.terms.starts_on, day)
  timeline.less_work_is_done(lower.spells(), higher.spells(), lower.terms.starts_on, cutoff)
  shares_never_fall(lower.terms, months_worked(lower, cutoff), months_worked(higher, cutoff))
}
