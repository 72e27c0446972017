import ./examples { day, spell, usual_grant }
import ./vesting { Grant }

// All 1,200 options of the first year were exercised on the day that they were earned.
fn exercised(grant: Grant = usual_grant()) -> Holding {
  Holding { id: 7, grant, exercises: [Exercise { day: day("2026-01-01"), options: 1200 }] }
}

fn undone(was: Holding, after: [Holding]) -> Int { compare([was], after).sum(each => each.options) }

test "a change that leaves exercised options earned undoes nothing" {
  expect undone(exercised(), [exercised(usual_grant([spell("2026-01-01", "9999-12-31", 0)]))]) == 0
  expect undone(exercised(), [exercised(Grant { ..usual_grant(), left_on: day("2026-01-01") })])
    == 0
}

test "a day of leave undoes an exercise that it makes too early, though it's all earned by now" {
  expect undone(exercised(), [exercised(usual_grant([spell("2025-12-31", "2025-12-31", 0)]))])
    == 1200
}

test "removing a grant or an exercise undoes what was exercised" {
  unexercised = Holding { id: 7, grant: usual_grant() }
  expect undone(exercised(), []) == 1200 and undone(exercised(), [unexercised]) == 1200
  expect undone(unexercised, []) == 0
}

test "an old shortfall isn't reported again, unless what has since made it up is lost" {
  half_time = usual_grant([spell("2025-01-01", "2025-12-31", 50)])
  was = exercised(half_time)
  expect undone(exercised(), [was]) == 600 and undone(was, [was]) == 0
  expect undone(was, [exercised(Grant { ..half_time, left_on: day("2026-01-01") })]) == 600
}

test "leave that only delays making up an old shortfall is a loss" {
  half_time = spell("2025-01-01", "2025-12-31", 50)
  was = exercised(usual_grant([half_time]))

  // The worst day is May 1, when 1,000 had been earned, and now 800 are.
  expect undone(was, [exercised(usual_grant([half_time, spell("2026-03-01", "2026-03-31", 0)]))])
    == 200

  // It's made up on July 1, so leave from then on undoes nothing.
  expect undone(was, [exercised(usual_grant([half_time, spell("2026-07-01", "9999-12-31", 0)]))])
    == 0
}

// Returns `options` and `for_good`, for a change that loses some.
fn at_stake(was: Grant, now: Grant) -> (Int, Int?) {
  [only] = compare([exercised(was)], [exercised(now)]) else panic("nothing was lost")
  (only.options, only.for_good)
}

test "leave is a delay however long it lasts, unless it has no end" {
  expect at_stake(usual_grant(), usual_grant([spell("2025-06-01", "9000-01-01", 0)])) == (1200, 0)
  expect at_stake(usual_grant(), usual_grant([spell("2025-06-01", "9999-12-31", 0)]))
    == (1200, 1200)
  expect at_stake(usual_grant(), usual_grant([spell("2025-01-01", "9999-12-31", 1)])) == (1200, 0)
}

test "what was already lost for good isn't counted again" {
  was = Grant { ..usual_grant([spell("2025-01-01", "2025-12-31", 50)]), left_on: day("2026-02-01") }
  expect at_stake(usual_grant(), was) == (600, 500)
  expect at_stake(was, Grant { ..was, left_on: day("2026-01-01") }) == (100, 100)
}

test "making an exercise late loses for good just what wasn't lost already" {
  stays = usual_grant([spell("2025-12-31", "2025-12-31", 0)])
  left = Grant { ..stays, left_on: day("2025-12-31"), exercise_until: day("2025-12-31") }
  expect at_stake(usual_grant(), left) == (1200, 1200)
  expect at_stake(stays, left) == (1200, 1200)

  // Leave with no end has already undone all of it for good, so nothing more is lost.
  expect undone(exercised(usual_grant([spell("2025-06-01", "9999-12-31", 0)])), [exercised(left)])
    == 0
}

test "an allowance covers its own grant, up to its number" {
  allowed = [
    Undone { grant_id: 7, options: 400, for_good: 0 },
    Undone { grant_id: 8, options: 900, for_good: 900 },
  ]
  expect is_within(allowed, allowed) and is_within([], allowed)
  expect is_within([Undone { grant_id: 7, options: 399, for_good: 0 }], allowed)
  expect not is_within([Undone { grant_id: 7, options: 401, for_good: 0 }], allowed)
  expect not is_within([Undone { grant_id: 9, options: 1, for_good: 0 }], allowed)
}

test "an allowance for a delay doesn't cover a loss, unless it's from before they were told apart" {
  loss = Undone { grant_id: 7, options: 400, for_good: 400 }
  expect not is_within([loss], [Undone { ..loss, for_good: 399 }])
  expect is_within([loss], [Undone { ..loss, for_good: none }])
}
