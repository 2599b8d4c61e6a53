test "weights run in straight lines from the start through each measured one" {
  expect estimate(40, [none, none, 70, none, 170, 200]) == [50, 60, 70, 120, 170, 200]
}

test "the days after the last measured weight have none" {
  expect estimate(40, [none, 60, none, none]) == [50, 60]
  expect estimate(40, [none, none]) == []
  expect estimate(40, []) == []
}

test "a flock can lose weight" { expect estimate(100, [none, 90]) == [95, 90] }

test "rounding doesn't build up along a line" {
  expect estimate(40, [none, none, 41]) == [40.333, 40.667, 41]
}

test "half a milligram is rounded up, whether the flock gains or loses" {
  expect estimate(40, [none, 40.001, none, 40]) == [40.001, 40.001, 40.001, 40]
}

test "a new measured weight changes no earlier estimate" (
  start: Weight,
  measured: List<Weight?>,
  next: Weight,
) {
  before = estimate(start, measured)
  after = estimate(start, measured + [next])
  expect after[..before.size] == before
  expect after.size == measured.size + 1 and after.last() == next
}
