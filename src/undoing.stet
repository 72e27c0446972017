// Which exercised options a change would undo, by comparing grants before and after it.
import json { Json }
import time { DayNumber }
import ./deadlines
import ./exercising { Exercise, Holding, exercised_by, in_time_by, used_by }
import ./timeline { first_day, last_day }
import ./vesting { earned_by }

// `for_good` is how many of the options stay undone however much time passes. The log's older
// entries don't have it.
pub data Undone { grant_id: Int, options: Size, for_good: Size? }

pub Undone is Json {
  is_saved = true
  writes_null = true
}

// Returns the grants that lose exercised options, with the most that each loses as of any date.
pub fn compare(before: [Holding], after: [Holding]) -> List<Undone> {
  // Nothing is reported if, and only if, no exercise is lost, made late or left unearned.
  claim if every was in before { is_covered(was) } {
    result.is_empty() == every was in before { is_kept_in(was, after) }
  }

  // That goes for each sound grant, even if another is overexercised.
  claim every was in before {
    if result.is_empty() and is_covered(was) { is_kept_in(was, after) }
  }

  // Whether or not it's overexercised, a grant is listed just if it loses any, with that number.
  claim lists_losses(result, before, after)

  claim every each in result { each.for_good is some(for_good) and for_good <= each.options }

  before
    .map(was => Undone {
      grant_id: was.id,
      options: undone_in(was, after),
      for_good: undone_for_good(was, after),
    })
    .filter(each => each.options > 0)
}

pub fn is_within(undone: [Undone], allowed: [Undone]) -> Bool {
  claim if allowed.is_empty() { result == undone.is_empty() }

  // One grant's allowance never covers another's loss.
  claim result == every each in undone {
    any most in allowed {
      most.grant_id == each.grant_id
        and each.options <= most.options
        and (each.for_good else each.options) <= (most.for_good else most.options)
    }
  }

  undone.all(
    each => allowed.any(
      most => most.grant_id == each.grant_id
        and each.options <= most.options
        and each.most_for_good() <= most.most_for_good()
    )
  )
}

// An entry that doesn't say may lose them all for good.
fn Undone.most_for_good(self) -> Size { @for_good else @options }

fn undone_in(was: Holding, after: [Holding]) -> Size {
  claim if is_covered(was) { (result == 0) == is_kept_in(was, after) }
  claim every most: Size { (result <= most) == loses_at_most(was, after, most) }

  now = after.first_where(each => each.id == was.id) else return was.exercised(last_day)
  most_undone(was, now, first_day, last_day, known: 0)
}

fn undone_for_good(was: Holding, after: [Holding]) -> Size {
  claim result == lasting_loss(was, after)

  now = after.first_where(each => each.id == was.id) else return was.exercised(last_day)
  loss_ceiling(was, now, last_day, last_day)
}

// Returns the greatest loss on any day in `from..=to`, or `known` if that's more. The exercises'
// own dates aren't enough: on an overexercised grant, what makes up the shortfall is earned later.
fn most_undone(was: Holding, now: Holding, from: DayNumber, to: DayNumber, known: Size) -> Size {
  require from <= to
  decreases to - from
  claim every most: Int {
    (result <= most) == (known <= most and every day in from..=to { loss(was, now, day) <= most })
  }

  ceiling = loss_ceiling(was, now, from, to)
  if ceiling <= known { return known }
  if from == to { return ceiling }

  middle = from + (to - from) / 2
  most_undone(was, now, from, middle, known: most_undone(was, now, middle + 1, to, known))
}

// What's earned or exercised never falls, so no day loses more than the gap between what there was
// on the last day and what there now is on the first.
fn loss_ceiling(was: Holding, now: Holding, from: DayNumber, to: DayNumber) -> Size {
  claim every day in from..=to { loss(was, now, day) <= result }
  claim if from == to { result == loss(was, now, from) }

  (most, least) = (was.tally(to), now.tally(from))
  ceiling = max(max(most.exercised - least.exercised, most.used - least.used), 0)

  prove every day in from..=to { loss(was, now, day) <= ceiling } by {
    exercising.use_never_falls(was, day, to)
    exercising.use_never_falls(now, from, day)
  }

  ceiling
}

// ## The rule

// The options that had been exercised by this day, and that are now off the record, or were earned
// and in time, and now aren't both.
spec fn loss(was: Holding, now: Holding, day: Int) -> Int {
  erased = exercised_by(was.exercises, day) - exercised_by(now.exercises, day)
  uncovered = used_by(was, day) - used_by(now, day)
  max(max(erased, uncovered), 0)
}

// A loss is judged on every date, past and future. A grant that's gone has lost them all.
pub spec fn loses_at_most(was: Holding, after: [Holding], most: Int) -> Bool {
  now = after.first_where(each => each.id == was.id)
    else return exercised_by(was.exercises, last_day) <= most
  every day: DayNumber { loss(was, now, day) <= most }
}

// What's still lost when the calendar ends.
spec fn lasting_loss(was: Holding, after: [Holding]) -> Int {
  now = after.first_where(each => each.id == was.id)
    else return exercised_by(was.exercises, last_day)
  loss(was, now, last_day)
}

pub spec fn lists_losses(undone: [Undone], before: [Holding], after: [Holding]) -> Bool {
  every was in before {
    loses_at_most(was, after, 0) or any each in undone { reports(each, was, after) }
  }
    and every each in undone {
      any was in before { reports(each, was, after) }
    }
}

spec fn reports(undone: Undone, was: Holding, after: [Holding]) -> Bool {
  undone.grant_id == was.id
    and undone.options > 0
    and loses_at_most(was, after, undone.options)
    and not loses_at_most(was, after, undone.options - 1)
    and undone.for_good is some(for_good)
    and for_good == lasting_loss(was, after)
}

// Whether no grant loses anything, or else no more than is allowed for that grant, whether for a
// time or for good.
pub spec fn is_allowed(before: [Holding], after: [Holding], allowed: [Undone]) -> Bool {
  every was in before {
    loses_at_most(was, after, 0) or any most in allowed {
      most.grant_id == was.id
        and loses_at_most(was, after, most.options)
        and lasting_loss(was, after) <= (most.for_good else most.options)
    }
  }
}

// Whether every exercised option was earned by the day that it was exercised, and that was in time.
spec fn is_covered(holding: Holding) -> Bool {
  every day: DayNumber {
    exercised_by(holding.exercises, day) <= used_by(holding, day)
  }
}

spec fn is_kept_in(was: Holding, after: [Holding]) -> Bool {
  now = after.first_where(each => each.id == was.id) else return was.exercises.is_empty()
  keeps_exercises(was, now)
}

spec fn keeps_exercises(was: Holding, now: Holding) -> Bool {
  every day: DayNumber { is_kept(was, now, day) }
}

spec fn is_kept(was: Holding, now: Holding, day: Int) -> Bool {
  exercised_by(was.exercises, day) <= used_by(now, day)
}

// ## What follows from it

// The two checks together pass exactly the changes that are allowed.
pub proof fn checks_pass_what_is_allowed(before: [Holding], after: [Holding], allowed: [Undone]) {
  claim if compare(before, after) returns undone {
    is_within(undone, allowed) == is_allowed(before, after, allowed)
  }
}

// The number that a director is shown is the worst that can come of it, on every date. With a
// `most` of 0, this says what a change that isn't held can't do.
pub proof fn the_reported_loss_is_the_worst(
  was: Holding,
  now: Holding,
  most: Size,
  day: DayNumber,
) {
  spec exercised = exercised_by(was.exercises, day)

  require was.id == now.id and loses_at_most(was, [now], most)

  // No more than that goes off the record.
  claim exercised_by(now.exercises, day) >= exercised - most

  // On no date, past or future, does the holder end up more overexercised by more than that.
  claim exercised - used_by(now, day) <= exercised - used_by(was, day) + most

  // A sound grant is never left short by more than that, or with more than that exercised late.
  claim if is_covered(was) { earned_by(now.grant, day) >= exercised - most }
  claim if is_covered(was) { in_time_by(now, day) >= exercised - most }
}

// Rule 6. If a change makes an exercise late on a sound grant, all of it is shown as lost for good.
pub proof fn a_late_exercise_is_lost_for_good(was: Holding, now: Holding, late: Exercise) {
  require was.id == now.id and was.exercises == now.exercises and is_covered(was)
  require was.exercises.has(late), deadlines.is_late(now.grant, late.day)

  claim lasting_loss(was, [now]) >= late.options
  claim not loses_at_most(was, [now], late.options - 1)
}

// On any grant, it's a loss if the exercises before it ever left an earned option for it to use.
pub proof fn making_an_exercise_late_is_a_loss(was: Holding, now: Holding, late: Exercise) {
  require was.id == now.id and was.exercises == now.exercises and was.exercises.has(late)
  require not deadlines.is_late(was.grant, late.day), deadlines.is_late(now.grant, late.day)
  require exercised_by(was.exercises, late.day - 1) < earned_by(was.grant, last_day)

  claim lasting_loss(was, [now]) > 0 and not loses_at_most(was, [now], 0)

  prove in_time_by(now, last_day) <= exercised_by(was.exercises, late.day - 1)
  prove exercised_by(was.exercises, late.day - 1) < in_time_by(was, last_day)
}

// So a director can tell a delay from a loss. On a sound grant that keeps its exercises, all but
// `for_good` of the exercised options end up earned and in time, and those never do.
pub proof fn only_the_lasting_loss_is_never_made_up(was: Holding, now: Holding, day: DayNumber) {
  spec (exercised, for_good) = (exercised_by(was.exercises, last_day), lasting_loss(was, [now]))

  require was.id == now.id and was.exercises == now.exercises and is_covered(was)

  claim used_by(now, last_day) >= exercised - for_good
  claim if for_good > 0 { used_by(now, day) <= exercised - for_good }

  vesting.earnings_never_fall(now.grant, day, last_day)
}
