fn months_between(start: Str, day: Str) -> Int {
  completed(
    Date.parse(start) else panic("a bad date"),
    (Date.parse(day) else panic("a bad date")).day_number(),
  )
}

expect months_between("2025-01-15", "2025-01-15") == 0
expect months_between("2025-01-15", "2026-01-14") == 11
expect months_between("2025-01-15", "2026-01-15") == 12

test "a short month's anniversary is its last day" {
  expect months_between("2025-01-31", "2025-02-27") == 0
  expect months_between("2025-01-31", "2025-02-28") == 1
  expect months_between("2025-01-31", "2025-03-30") == 1
  expect months_between("2024-02-29", "2025-02-28") == 12
}
