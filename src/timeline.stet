// How much a person worked between two days, given their unpaid leave and part-time spells.
import time { Date, DayNumber }
import ./months

pub const first_day: DayNumber = -719_528  // 0000-01-01
pub const last_day: DayNumber = 2_932_896  // 9999-12-31

// A share of full time. Unpaid leave is 0.
pub type Percent = Int where 0 <= it <= 100

// Both days are included. A spell with no end runs to `last_day`.
pub data Spell { first: DayNumber, last: DayNumber, percent: Percent }

fn Spell.covers(self, day: Int) -> Bool { @first <= day <= @last }

// A day is full time unless a spell covers it. If several do, the lowest applies, so leave may be
// taken in the middle of a part-time spell.
pub spec fn percent_on(spells: [Spell], day: Int) -> Int {
  claim 0 <= result <= 100
  claim every spell in spells {
    if spell.first <= day <= spell.last { result <= spell.percent }
  }

  claim result == 100
    or any spell in spells { spell.first <= day <= spell.last and result == spell.percent }

  spell = spells.last() else return 100
  others = percent_on(spells[..spells.size - 1], day)
  if spell.first <= day <= spell.last { min(others, spell.percent) } else { others }
}

// The number of days in `from..to` that are unpaid leave.
pub spec fn leave_days(spells: [Spell], from: Int, to: Int) -> Int {
  decreases to - from
  claim 0 <= result <= max(to - from, 0)

  if to <= from { return 0 }
  leave_days(spells, from, to - 1) + if percent_on(spells, to - 1) == 0 { 1 } else { 0 }
}

// Work is counted in hundredths of a month's parts, so nothing is rounded.
pub const month_of_work = 100 * months.parts_per_month

// The work in `start..to`. Each day is its share of its month, times its percent. Unpaid leave
// belongs to no month, so a day's month is found as if the leave before it had never been.
pub spec fn work_done(spells: [Spell], start: Date, to: Int) -> Int {
  decreases to - time.epoch_day(start)
  claim 0 <= result <= month_of_work * max(to - time.epoch_day(start), 0)

  (from, day) = (time.epoch_day(start), to - 1)
  if day < from { return 0 }
  share = months.parts_in_day(start, day - leave_days(spells, from, day))
  work_done(spells, start, day) + share * percent_on(spells, day)
}

// The days in `from..to`, which all have one percent.
data Stretch { from: Int, to: Int, percent: Percent }

// The spells, flattened into stretches that cover the whole calendar in order.
pub type Timeline { pub readonly spells: List<Spell>, stretches: List<Stretch> }
  claim covers_up_to(@stretches, last_day + 1)
  claim every stretch in @stretches { stretch.to <= last_day + 1 and is_steady(@spells, stretch) }

spec fn covers_up_to(stretches: [Stretch], end: Int) -> Bool {
  end == end_of(stretches, stretches.size)
    and every at in 0..stretches.size { stretches[at].from == end_of(stretches, at) }
}

spec fn end_of(stretches: [Stretch], count: Int) -> Int {
  if 0 < count <= stretches.size { stretches[count - 1].to } else { first_day }
}

spec fn is_steady(spells: [Spell], stretch: Stretch) -> Bool {
  every day in stretch.from..stretch.to { percent_on(spells, day) == stretch.percent }
}

pub fn Timeline.new(take spells: List<Spell>) -> Timeline {
  claim result.spells == old spells

  var stretches = List<Stretch>(), from: Int = first_day
  while from <= last_day {
    stretch = stretch_from(spells, from)
    stretches.push(stretch)
    from = stretch.to
  }

  Timeline { spells, stretches }
}

// Returns the stretch that runs until a spell next begins or ends.
fn stretch_from(spells: [Spell], from: DayNumber) -> Stretch {
  claim result.from == from < result.to <= last_day + 1
  claim is_steady(spells, result)

  var to = last_day + 1, percent: Percent = 100
  for at, spell in spells {
    // No spell so far begins or ends inside the stretch.
    invariant every day in from..to { percent_on(spells[..at], day) == percent }

    if spell.covers(from) {
      percent = min(percent, spell.percent)
      to = min(to, spell.last + 1)
    } else if spell.first > from {
      to = min(to, spell.first)
    }
  }

  Stretch { from, to, percent }
}

// `days` counts every day that isn't unpaid leave, and `work` is what was done on them.
pub data Service { days: Size, work: Size }

spec fn is_service_by(spells: [Spell], start: Date, to: Int, service: Service) -> Bool {
  from = time.epoch_day(start)
  service.days == to - from - leave_days(spells, from, to)
    and service.work == work_done(spells, start, to)
}

// A stretch, with the service from a grant's start up to it.
data Leg { stretch: Stretch, before: Service }

spec fn is_counted(spells: [Spell], start: Date, leg: Leg) -> Bool {
  time.epoch_day(start) <= leg.stretch.from
    and is_steady(spells, leg.stretch)
    and is_service_by(spells, start, leg.stretch.from, leg.before)
}

// Whether the legs cover `from..to`, each beginning where the last one ended.
spec fn runs_through(legs: [Leg], from: Int, to: Int) -> Bool {
  to == reached_by(legs, from, legs.size)
    and every at in 0..legs.size { legs[at].stretch.from == reached_by(legs, from, at) }
}

spec fn reached_by(legs: [Leg], from: Int, count: Int) -> Int {
  if 0 < count <= legs.size { legs[count - 1].stretch.to } else { from }
}

// A timeline as one grant counts it. It keeps running totals, since each stretch needs the
// calendar, and a schedule or a change asks about many days.
pub type Tenure {
  pub readonly timeline: Frozen<Timeline>,
  pub readonly start: Date,
  legs: List<Leg>,
}
  claim every leg in @legs { is_counted(@timeline.spells, @start, leg) }
  claim runs_through(@legs, time.epoch_day(@start), last_day + 1)

pub fn Tenure.new(take timeline: Frozen<Timeline>, start: Date) -> Tenure {
  claim result.timeline.spells == (old timeline).spells and result.start == start

  var legs = List<Leg>(), from: Int = start.day_number(), before = Service { days: 0, work: 0 }
  for at, stretch in timeline.stretches {
    invariant from >= max(time.epoch_day(start), end_of(timeline.stretches, at))
    invariant if from <= last_day { is_service_by(timeline.spells, start, from, before) }
    invariant from <= last_day + 1 and runs_through(legs, time.epoch_day(start), from)

    // Each leg so far has the right totals.
    invariant every leg in legs { is_counted(timeline.spells, start, leg) }

    if stretch.to <= from { continue }

    leg = Leg { stretch: Stretch { ..stretch, from }, before }
    legs.push(leg)
    from = stretch.to
    if from <= last_day { before = timeline.service_in(leg, start, from) }
  }

  Tenure { timeline, start, legs }
}

// Returns the service in `start..to`, so a day counts once it's over.
pub fn Tenure.service(self, to: DayNumber) -> Service {
  spec from = @start.day_number()

  require @start.day_number() <= to
  claim result.days == to - from - leave_days(@timeline.spells, from, to)
  claim result.work == work_done(@timeline.spells, @start, to)

  leg = @legs[@legs.partition_point(each => each.stretch.to <= to)]
  @timeline.service_in(leg, @start, to)
}

fn Timeline.service_in(self, leg: Leg, start: Date, to: DayNumber) -> Service {
  proved require is_counted(@spells, start, leg), leg.stretch.from <= to <= leg.stretch.to
  claim is_service_by(@spells, start, to, result)

  Leg { stretch, before } = leg
  proof steady_days_add_up(@spells, start.day_number(), stretch.from, to, stretch.percent)
  proof work_is_percent_of_time(@spells, start, stretch.from, to, stretch.percent)
  if stretch.percent == 0 { return before }

  // Leave belongs to no month, so the months are counted in days of service.
  (first, days) = (start.day_number() + before.days, to - stretch.from)
  parts = months.parts_passed(start, first + days) - months.parts_passed(start, first)
  Service { days: before.days + days, work: before.work + parts * stretch.percent }
}

proof fn steady_days_add_up(spells: [Spell], from: Int, middle: Int, to: Int, percent: Int) {
  require from <= middle <= to
  require every day in middle..to { percent_on(spells, day) == percent }
  decreases to - middle
  claim leave_days(spells, from, to)
    == leave_days(spells, from, middle) + if percent == 0 { to - middle } else { 0 }

  if middle < to { steady_days_add_up(spells, from, middle, to - 1, percent) }
}

pub proof fn service_never_falls(spells: [Spell], start: Date, earlier: Int, later: Int) {
  spec from = time.epoch_day(start)

  require from <= earlier <= later
  decreases later - earlier

  claim earlier - leave_days(spells, from, earlier) <= later - leave_days(spells, from, later)
  claim work_done(spells, start, earlier) <= work_done(spells, start, later)

  if earlier < later { service_never_falls(spells, start, earlier, later - 1) }
}

pub proof fn full_time_by_default(spells: [Spell], from: Int, to: Int) {
  require spells.is_empty()
  claim leave_days(spells, from, to) == 0
}

// Whether each day in `from..to` is at this percent, or else is leave.
pub spec fn is_worked_at(spells: [Spell], from: Int, to: Int, percent: Int) -> Bool {
  every day in from..to {
    percent_on(spells, day) == percent or percent_on(spells, day) == 0
  }
}

pub proof fn work_is_percent_of_time(
  spells: [Spell],
  start: Date,
  from: Int,
  to: Int,
  percent: Int,
) {
  spec first = time.epoch_day(start)
  spec (before, after) = (leave_days(spells, first, from), leave_days(spells, first, to))

  require first <= from <= to <= last_day
  require is_worked_at(spells, from, to, percent)

  decreases to - from

  claim work_done(spells, start, to) - work_done(spells, start, from)
    == (months.parts_by(start, to - after) - months.parts_by(start, from - before)) * percent

  if from < to {
    work_is_percent_of_time(spells, start, from, to - 1, percent)
    if percent_on(spells, to - 1) > 0 { months.days_add_up(start, to - after) }
  }
}

// Whether the two have the same leave, and `lower` never has a higher percent.
pub spec fn works_no_more(lower: [Spell], higher: [Spell]) -> Bool {
  every day in first_day..=last_day {
    percent_on(lower, day) <= percent_on(higher, day)
      and (percent_on(lower, day) == 0) == (percent_on(higher, day) == 0)
  }
}

pub proof fn less_work_is_done(lower: [Spell], higher: [Spell], start: Date, to: DayNumber) {
  spec from = time.epoch_day(start)

  require works_no_more(lower, higher)
  decreases to - from

  claim leave_days(lower, from, to) == leave_days(higher, from, to)
  claim work_done(lower, start, to) <= work_done(higher, start, to)

  if from < to { less_work_is_done(lower, higher, start, to - 1) }
}
