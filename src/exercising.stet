// Whether exercised options are covered by earned ones. An exercise that's dated after the
// deadline, as a correction can leave it, isn't covered, but no other can take its options.
import time { DayNumber }
import ./deadlines { is_late }
import ./timeline { last_day }
import ./vesting { Grant, Options, earned_by }

pub data Exercise { day: DayNumber, options: Options }

pub data Holding { id: Int, grant: Grant, exercises: List<Exercise> = [] }

pub spec fn exercised_by(exercises: [Exercise], day: Int) -> Int {
  claim result >= 0

  exercises.sum(each => if each.day <= day { each.options } else { 0 })
}

pub fn Holding.exercised(self, day: DayNumber) -> Size {
  claim result == exercised_by(@exercises, day)

  @exercises.sum(each => if each.day <= day { each.options } else { 0 })
}

pub spec fn in_time_by(holding: Holding, day: Int) -> Int {
  claim 0 <= result <= exercised_by(holding.exercises, day)

  holding.exercises.sum(each => if each.day <= day and not is_late(holding.grant, each.day) {
    each.options
  } else {
    0
  })
}

// The earned options that exercises have used. The rest of what's exercised is `overexercised`.
pub spec fn used_by(holding: Holding, day: Int) -> Int {
  min(in_time_by(holding, day), earned_by(holding.grant, day))
}

pub proof fn use_never_falls(holding: Holding, earlier: DayNumber, later: DayNumber) {
  require earlier <= later
  claim exercised_by(holding.exercises, earlier) <= exercised_by(holding.exercises, later)
  claim used_by(holding, earlier) <= used_by(holding, later)

  vesting.earnings_never_fall(holding.grant, earlier, later)
}

// `used` and `unused` add up to what's earned.
pub data Tally { exercised: Size, used: Size, unused: Size }

pub fn Holding.tally(self, day: DayNumber) -> Tally {
  claim result.exercised == exercised_by(@exercises, day) and result.used == used_by(self, day)
  claim result.used + result.unused == earned_by(@grant, day)

  (earned, exercised) = (@grant.earned(day), @exercised(day))
  in_time = if deadlines.of(@grant) is some(last) and last < day {
    @exercised(last)
  } else {
    exercised
  }

  used = min(in_time, earned)
  Tally { exercised, used, unused: earned - used }
}

// Whether `from` is in time, and with this many more exercised on it, all that's exercised, late or
// not, is earned from then on.
pub spec fn has_room_for(holding: Holding, options: Int, from: Int) -> Bool {
  not is_late(holding.grant, from) and every day: DayNumber {
    if from <= day {
      exercised_by(holding.exercises, day) + options <= earned_by(holding.grant, day)
    }
  }
}

// A backdated exercise mustn't use options that a later one already has.
pub fn Holding.can_exercise(self, new: Exercise) -> Bool {
  claim result == has_room_for(self, new.options, new.day)

  is_allowed = not deadlines.has_passed(@grant, new.day)
    and @has_spare(new.options, new.day)
    and @exercises.all(each => each.day <= new.day or @has_spare(new.options, each.day))

  prove every day: DayNumber {
    if is_allowed and new.day <= day {
      exercised_by(@exercises, day) + new.options <= earned_by(@grant, day)
    }
  } by {
    if new.day <= day {
      spec latest = latest_exercise(@exercises, new.day, day)
      vesting.earnings_never_fall(@grant, latest, day)
    }
  }

  is_allowed
}

fn Holding.has_spare(self, options: Options, day: DayNumber) -> Bool {
  claim result == (exercised_by(@exercises, day) + options <= earned_by(@grant, day))

  @exercised(day) + options <= @grant.earned(day)
}

// The last day in `from..=to` that has an exercise, or else `from`. Earnings never fall, so what
// holds on that day still holds on `to`.
spec fn latest_exercise(exercises: [Exercise], from: Int, to: Int) -> Int {
  claim if from <= to { from <= result <= to }
  claim result == from or any each in exercises { each.day == result }
  claim every each in exercises {
    if each.day <= to { each.day <= result }
  }

  last = exercises.last() else return from
  others = latest_exercise(exercises[..exercises.size - 1], from, to)
  if last.day <= to { max(others, last.day) } else { others }
}

// Rule 5. With an exercise that passes the check, all those on record, late or not, come to no more
// than the grant, and no more than it has earned by its deadline.
pub proof fn no_option_is_exercised_twice(holding: Holding, new: Exercise, deadline: DayNumber) {
  spec (grant, total) = (holding.grant, holding.exercises.sum(each => each.options) + new.options)

  require has_room_for(holding, new.options, new.day)

  claim total <= grant.terms.options
  claim if deadlines.is_deadline(deadline, grant.terms, grant.left_on, grant.exercise_until) {
    total <= earned_by(grant, deadline)
  }

  prove total == exercised_by(holding.exercises, last_day) + new.options
}
