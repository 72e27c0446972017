// The days on which a grant earns options, past and projected.
import time { DayNumber }
import ./timeline { last_day }
import ./vesting { Grant, earned_by }

// `total` is all that's earned by the end of this step.
pub data Step { day: DayNumber, options: Size, total: Size }

// This searches `Grant.earned` for the days when it rises, so it has no rules of its own.
pub fn of(grant: Grant) -> List<Step> {
  claim every day: DayNumber { listed_by(result, day) == earned_by(grant, day) }
  claim every step in result {
    step.options > 0 and step.total == earned_by(grant, step.day)
  }

  claim every at in 1..result.size { result[at - 1].day < result[at].day }

  eventual = grant.earned(last_day)
  var steps = List<Step>(), total: Size = 0
  while total < eventual {
    invariant every day: DayNumber { listed_by(steps, day) == min(earned_by(grant, day), total) }
    invariant every step in steps {
      step.options > 0 and step.total == earned_by(grant, step.day) and step.total <= total
    }

    rise = first_day_above(grant, total)
    earned = grant.earned(rise)
    prove every day: DayNumber {
      if rise <= day { earned <= earned_by(grant, day) }
    } by {
      vesting.earnings_never_fall(grant, rise, day)
    }

    steps.push(Step { day: rise, options: earned - total, total: earned })
    total = earned
  }

  prove every day: DayNumber { earned_by(grant, day) <= eventual } by {
    vesting.earnings_never_fall(grant, day, last_day)
  }

  steps
}

pub spec fn listed_by(steps: [Step], day: Int) -> Int {
  steps.sum(step => if step.day <= day { step.options } else { 0 })
}

fn first_day_above(grant: Grant, total: Size) -> DayNumber {
  proved require total < earned_by(grant, last_day)
  claim every day: DayNumber { (result <= day) == (total < earned_by(grant, day)) }

  var low: Int = grant.terms.starts_on.day_number() - 1, high = last_day
  while high - low > 1 {
    invariant earned_by(grant, low) <= total < earned_by(grant, high)

    middle = low + (high - low) / 2
    if grant.earned(middle) > total { high = middle } else { low = middle }
  }

  prove every day: DayNumber { (high <= day) == (total < earned_by(grant, day)) } by {
    if high <= day {
      vesting.earnings_never_fall(grant, high, day)
    } else {
      vesting.earnings_never_fall(grant, day, low)
    }
  }

  high
}
