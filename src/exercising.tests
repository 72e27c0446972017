import ./examples { day, usual_grant }

fn exercise(on: Str, options: Options) -> Exercise { Exercise { day: day(on), options } }

fn holding(exercises: List<Exercise>) -> Holding {
  Holding { id: 1, grant: usual_grant(), exercises }
}

test "only what's earned by its date can be exercised" {
  expect not holding([]).can_exercise(exercise("2025-12-31", 1))
  expect holding([]).can_exercise(exercise("2026-01-01", 1200))
  expect not holding([]).can_exercise(exercise("2026-01-01", 1201))
}

test "options aren't exercised twice, whichever exercise is entered first" {
  held = holding([exercise("2026-02-01", 1000)])
  for on in ["2026-01-01", "2026-02-01", "2026-02-28"] {
    expect held.can_exercise(exercise(on, 300)) and not held.can_exercise(exercise(on, 301))
  }
}
