// Which exercised options a change would undo, by comparing grants before and after it.
import json { Json }
import time { DayNumber }
import ./exercising { Holding, exercised_by, latest_exercise }
import ./timeline { last_day }
import ./vesting { earned_by }

pub data Undone { grant_id: Int, options: Size }
pub Undone is Json { is_saved = true }

// Returns the grants that lose exercised options, with the most that each loses as of today or of
// one of its exercises.
pub fn compare(before: [Holding], after: [Holding], today: DayNumber) -> List<Undone> {
  // Nothing is reported if, and only if, no exercise is lost or left unearned.
  claim if every was in before { is_covered(was) } {
    result.is_empty() == every was in before { is_kept_in(was, after) }
  }

  // That goes for each sound grant, even if another is overexercised.
  claim every was in before {
    if result.is_empty() and is_covered(was) { is_kept_in(was, after) }
  }

  // Whether or not it's overexercised, a grant is listed just if it loses any, with that number.
  claim lists_losses(result, before, after, today)

  before
    .map(was => Undone { grant_id: was.id, options: undone_in(was, after, today) })
    .filter(each => each.options > 0)
}

pub fn is_within(undone: [Undone], allowed: [Undone]) -> Bool {
  claim if allowed.is_empty() { result == undone.is_empty() }

  // One grant's allowance never covers another's loss.
  claim result == every each in undone {
    any most in allowed {
      most.grant_id == each.grant_id and each.options <= most.options
    }
  }

  undone.all(
    each => allowed.any(most => most.grant_id == each.grant_id and each.options <= most.options)
  )
}

fn undone_in(was: Holding, after: [Holding], today: DayNumber) -> Size {
  claim if is_covered(was) { (result == 0) == is_kept_in(was, after) }
  claim every most: Size { (result <= most) == loses_at_most(was, after, today, most) }

  now = after.first_where(each => each.id == was.id) else return was.exercised(last_day)
  most_undone(was, now, today)
}

// Today is looked at for the sake of a grant that an earlier correction left overexercised. Options
// that have been earned since then mustn't be undone a second time without a director.
fn most_undone(was: Holding, now: Holding, today: DayNumber) -> Size {
  claim if is_covered(was) { (result == 0) == keeps_exercises(was, now) }
  claim result >= loss(was, now, today)
  claim every each in was.exercises { result >= loss(was, now, each.day) }
  claim result == loss(was, now, today)
    or any each in was.exercises { result == loss(was, now, each.day) }

  var most = undone_on(was, now, today)
  for at, each in was.exercises {
    invariant every done in was.exercises[..at] { most >= loss(was, now, done.day) }

    most = max(most, undone_on(was, now, each.day))
  }

  prove every day: DayNumber {
    if most == 0 and is_covered(was) { is_kept(was, now, day) }
  } by {
    spec latest = latest_exercise(was.exercises, timeline.first_day - 1, day)
    prove exercised_by(was.exercises, latest) == exercised_by(was.exercises, day)
    prove exercised_by(now.exercises, latest) <= exercised_by(now.exercises, day)
    if latest >= timeline.first_day { vesting.earnings_never_fall(now.grant, latest, day) }
  }

  most
}

fn undone_on(was: Holding, now: Holding, day: DayNumber) -> Size {
  claim result == loss(was, now, day)

  exercised = was.exercised(day)
  erased = exercised - now.exercised(day)
  unearned = min(exercised, was.grant.earned(day)) - now.grant.earned(day)
  max(max(erased, unearned), 0)
}

// ## The rule

// The options that had been exercised by this day, and that are now off the record, or were earned
// and now aren't.
spec fn loss(was: Holding, now: Holding, day: Int) -> Int {
  exercised = exercised_by(was.exercises, day)
  erased = exercised - exercised_by(now.exercises, day)
  unearned = min(exercised, earned_by(was.grant, day)) - earned_by(now.grant, day)
  max(max(erased, unearned), 0)
}

// A loss is judged on the date of each exercise, and today. A grant that's gone has lost them all.
pub spec fn loses_at_most(was: Holding, after: [Holding], today: Int, most: Int) -> Bool {
  now = after.first_where(each => each.id == was.id)
    else return exercised_by(was.exercises, last_day) <= most
  loss(was, now, today) <= most and every each in was.exercises { loss(was, now, each.day) <= most }
}

pub spec fn lists_losses(
  undone: [Undone],
  before: [Holding],
  after: [Holding],
  today: Int,
) -> Bool {
  every was in before {
    loses_at_most(was, after, today, 0) or any each in undone { reports(each, was, after, today) }
  }
    and every each in undone {
      any was in before { reports(each, was, after, today) }
    }
}

spec fn reports(undone: Undone, was: Holding, after: [Holding], today: Int) -> Bool {
  undone.grant_id == was.id
    and undone.options > 0
    and loses_at_most(was, after, today, undone.options)
    and not loses_at_most(was, after, today, undone.options - 1)
}

// Whether no grant loses anything, or else no more than is allowed for that grant.
pub spec fn is_allowed(before: [Holding], after: [Holding], today: Int, allowed: [Undone]) -> Bool {
  every was in before {
    loses_at_most(was, after, today, 0) or any most in allowed {
      most.grant_id == was.id and loses_at_most(was, after, today, most.options)
    }
  }
}

// Whether every exercised option was earned by the day that it was exercised.
spec fn is_covered(holding: Holding) -> Bool {
  every day: DayNumber {
    exercised_by(holding.exercises, day) <= earned_by(holding.grant, day)
  }
}

spec fn is_kept_in(was: Holding, after: [Holding]) -> Bool {
  now = after.first_where(each => each.id == was.id) else return was.exercises.is_empty()
  keeps_exercises(was, now)
}

spec fn keeps_exercises(was: Holding, now: Holding) -> Bool {
  every day: DayNumber { is_kept(was, now, day) }
}

spec fn is_kept(was: Holding, now: Holding, day: Int) -> Bool {
  exercised_by(was.exercises, day)
    <= min(exercised_by(now.exercises, day), earned_by(now.grant, day))
}

// ## What follows from it

// The two checks together pass exactly the changes that are allowed.
pub proof fn checks_pass_what_is_allowed(
  before: [Holding],
  after: [Holding],
  today: DayNumber,
  allowed: [Undone],
) {
  claim if compare(before, after, today) returns undone {
    is_within(undone, allowed) == is_allowed(before, after, today, allowed)
  }
}

// The number that a director is shown is the worst that can come of it, on every date. With a
// `most` of 0, this says what a change that isn't held can't do.
pub proof fn the_reported_loss_is_the_worst(
  was: Holding,
  now: Holding,
  today: DayNumber,
  most: Size,
  day: DayNumber,
) {
  spec exercised = exercised_by(was.exercises, day)
  spec owned = min(exercised_by(was.exercises, today), earned_by(was.grant, today))

  require was.id == now.id and loses_at_most(was, [now], today, most)

  // No more than that goes off the record.
  claim exercised_by(now.exercises, day) >= exercised - most

  // What's exercised and earned today stays earned for good, even on an overexercised grant.
  claim if today <= day { earned_by(now.grant, day) >= owned - most }

  // On no date, past or future, does the holder end up more overexercised by more than that.
  claim max(exercised - earned_by(now.grant, day), 0)
    <= max(exercised - earned_by(was.grant, day), 0) + most

  // A sound grant is never left short by more than that.
  claim if is_covered(was) { earned_by(now.grant, day) >= exercised - most }

  latest = latest_exercise(was.exercises, timeline.first_day - 1, day)
  prove exercised_by(was.exercises, latest) == exercised
  prove exercised_by(now.exercises, latest) <= exercised_by(now.exercises, day)
  if latest >= timeline.first_day { vesting.earnings_never_fall(now.grant, latest, day) }
  if today <= day { vesting.earnings_never_fall(now.grant, today, day) }
}
