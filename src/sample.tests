import ./fixtures { exactly, rounded_to }

fn uniformity(weights: [Weight], tolerance: Tolerance) -> Percent? {
  assess(weights, 2, tolerance)?.uniformity
}

test "a bird on the edge of the band is inside it" {
  expect uniformity([90, 100, 110], 10) == 100
  expect uniformity([89.999, 100, 110.001], 10) == 33.33
  expect uniformity([90, 100, 110], 9.99) == 33.33
}

test "the band is around the exact average, and not the rounded one" {
  expect assess([100, 100, 100.001], 2, 0) == Sample { average: rounded_to(100), uniformity: 0 }
}

test "a half is rounded up" {
  expect assess([40, 40.001], 2, 10)?.average == rounded_to(40.001)

  // One bird in 32 is 3.125%.
  var weights: List<Weight> = [100, 40, 130, 130]
  for _ in 0..14 { weights.extend([50, 150]) }
  expect uniformity(weights, 10) == 3.13
}

test "a flock of two sizes can have no bird near its average" {
  expect assess([1000, 3000, 1000, 3000], 2, 10) == Sample { average: exactly(2000), uniformity: 0 }
}

test "a sample needs the minimum number of birds" {
  expect assess([], 3, 10) is none
  expect assess([40, 41], 3, 10) is none
  expect assess([40, 41, 41], 3, 10) == Sample { average: rounded_to(40.667), uniformity: 100 }
}

test "birds of one weight are wholly uniform" (weight: Weight, tolerance: Tolerance) {
  expect assess([weight, weight, weight], 2, tolerance)
    == Sample { average: exactly(weight), uniformity: 100 }
}

test "a wider band never lowers uniformity" (weights: List<Weight>, a: Tolerance, b: Tolerance) {
  narrow = uniformity(weights, min(a, b)) else return
  expect uniformity(weights, max(a, b)) is some(wide) and wide >= narrow
}
