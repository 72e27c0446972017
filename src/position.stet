// How a grant divides into earned, unearned and forfeited options.
import json { Json }
import time { DayNumber }
import ./vesting { Grant }

pub type Position {
  pub readonly granted: Size,
  pub readonly earned: Size,
  pub readonly unearned: Size,
  pub readonly forfeited: Size,
}
  claim @earned + @unearned + @forfeited == @granted

pub Position is Json

// What's unearned on the day of a departure, or of the grant's expiry, is forfeited that day.
pub fn on(grant: Grant, day: DayNumber) -> Position {
  claim result.granted == grant.terms.options
  claim result.earned == vesting.earned_by(grant, day)
  claim if vesting.has_ended_by(grant, day) { result.unearned == 0 } else { result.forfeited == 0 }
  claim if grant.left_on is some(left_on) and left_on <= day {
    result.earned == vesting.earned_by(grant, left_on)
  }

  (granted, earned) = (grant.terms.options, grant.earned(day))
  forfeited = if grant.has_ended(day) { granted - earned } else { 0 }
  Position { granted, earned, unearned: granted - earned - forfeited, forfeited }
}

// Returns where the grant would stand for good if its holder left on this day. If an earlier
// departure is on record, that one still applies.
pub fn if_left_on(grant: Grant, day: DayNumber) -> Position {
  claim result.granted == grant.terms.options
  claim result.earned == vesting.earned_by(grant, day) and result.unearned == 0

  on(Grant { ..grant, left_on: min(day, grant.left_on else day) }, day)
}

pub fn total(positions: [Position]) -> Position {
  claim result.granted == positions.sum(each => each.granted)
  claim result.earned == positions.sum(each => each.earned)
  claim result.forfeited == positions.sum(each => each.forfeited)

  var sum = Position { granted: 0, earned: 0, unearned: 0, forfeited: 0 }
  for each in positions {
    sum = Position {
      granted: sum.granted + each.granted,
      earned: sum.earned + each.earned,
      unearned: sum.unearned + each.unearned,
      forfeited: sum.forfeited + each.forfeited,
    }
  }

  sum
}
