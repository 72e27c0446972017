// Whether exercised options are covered by earned ones.
import time { DayNumber }
import ./vesting { Grant, Options, earned_by }

pub data Exercise { day: DayNumber, options: Options }

pub data Holding { id: Int, grant: Grant, exercises: List<Exercise> = [] }

pub spec fn exercised_by(exercises: [Exercise], day: Int) -> Int {
  claim result >= 0

  exercises.sum(each => if each.day <= day { each.options } else { 0 })
}

pub fn Holding.exercised(self, day: DayNumber) -> Size {
  claim result == exercised_by(@exercises, day)

  @exercises.sum(each => if each.day <= day { each.options } else { 0 })
}

// Whether, with this many more exercised on `from`, all that's exercised is earned from then on.
pub spec fn has_room_for(holding: Holding, options: Int, from: Int) -> Bool {
  every day: DayNumber {
    if from <= day {
      exercised_by(holding.exercises, day) + options <= earned_by(holding.grant, day)
    }
  }
}

// An exercise that's entered late mustn't use options that a later one already has.
pub fn Holding.can_exercise(self, new: Exercise) -> Bool {
  claim result == every day: DayNumber {
    if new.day <= day {
      exercised_by(@exercises, day) + new.options <= earned_by(@grant, day)
    }
  }

  is_allowed = @has_spare(new.options, new.day)
    and @exercises.all(each => each.day <= new.day or @has_spare(new.options, each.day))

  prove every day: DayNumber {
    if is_allowed and new.day <= day {
      exercised_by(@exercises, day) + new.options <= earned_by(@grant, day)
    }
  } by {
    if new.day <= day {
      vesting.earnings_never_fall(@grant, latest_exercise(@exercises, new.day, day), day)
    }
  }

  is_allowed
}

fn Holding.has_spare(self, options: Options, day: DayNumber) -> Bool {
  @exercised(day) + options <= @grant.earned(day)
}

// The last day in `from..=to` that has an exercise, or else `from`. Earnings never fall, so what
// holds on that day still holds on `to`.
spec fn latest_exercise(exercises: [Exercise], from: Int, to: Int) -> Int {
  claim if from <= to { from <= result <= to }
  claim result == from or any each in exercises { each.day == result }
  claim every each in exercises {
    if each.day <= to { each.day <= result }
  }

  last = exercises.last() else return from
  others = latest_exercise(exercises[..exercises.size - 1], from, to)
  if last.day <= to { max(others, last.day) } else { others }
}
