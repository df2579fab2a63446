test "the roundest number within the tolerance wins" {
  expect shortest(30_480, 1, 500, :nearest) == 30_000
  expect shortest(30_480, 1, 479, :nearest) == 30_500
  expect shortest(30_480, 1, 0, :nearest) == 30_480
}

test "a limit takes another digit sooner than cross to the unsafe side" {
  expect shortest(22_679, 1, 400, :nearest) == 23_000
  expect shortest(22_679, 1, 400, :down) == 22_600
  expect shortest(10_160, 1, 200, :nearest) == 10_000
  expect shortest(10_160, 1, 200, :up) == 10_200
}

test "a size that's already round doesn't move" (direction: Direction) {
  expect shortest(127_000, 1, 900, direction) == 127_000
}

test "below zero, down still means colder" {
  expect shortest(-28_889, 1, 999, :down) == -29_000
  expect shortest(-28_889, 1, 999, :up) == -28_000
}
