test "the averages are over the shipped birds, and days with no load still pass" {
  daily = [Load {}, Load { birds: 1, weight: 3 }, Load {}, Load { birds: 2, weight: 2 }, Load {}]
  expect total(daily)
    == Shipped { birds: 3, grams: 5000, average_milligrams: 1_666_667, average_day_tenths: 33 }
}

test "half a tenth of a day is rounded up, but just under half isn't" {
  expect total([Load { birds: 19, weight: 38 }, Load { birds: 1, weight: 2 }])?.average_day_tenths
    == 11
  expect total([
    Load { birds: 19_001, weight: 38_000 },
    Load { birds: 1000, weight: 2000 },
  ])?.average_day_tenths == 10
}

expect total([Load {}, Load {}]) is none
