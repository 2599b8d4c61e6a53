import ./fixtures { date, day }
import ./units { Grams }

fn rejection(placed: Birds, records: [Record]) -> Rejected? {
  _ = count(placed, records) catch rejected { return rejected }
  none
}

test "a lost bird counts on its last day and not after" {
  expect count(10, [day(1), day(2, deaths: 2, culls: 1), day(3)]) == [
    Count { began: 10, alive: 10, bird_days: 10 },
    Count { began: 10, alive: 7, bird_days: 20 },
    Count { began: 7, alive: 7, bird_days: 27 },
  ]
}

test "the whole flock can be lost, and then adds no bird-days" {
  expect count(5, [day(1, deaths: 3, culls: 2), day(2)])
    == [Count { began: 5, alive: 0, bird_days: 5 }, Count { began: 0, alive: 0, bird_days: 5 }]
}

test "deaths and culls together can't exceed the birds that are left" {
  expect rejection(10, [day(1, deaths: 4), day(2, deaths: 4, culls: 3)])
    == Rejected { date: date(2), reason: :too_many_gone(4, 3, 0, 6) }
}

test "huge losses are rejected and don't overflow" {
  most = Int.max_value()
  expect count(most, [day(1, deaths: most, culls: most)]) fails Rejected { .. }
}

test "a repeated, missing or earlier day is rejected" {
  n = each(2, 4, 1, 100_000)
  expect rejection(10, [day(1), day(2), day(n)])
    == Rejected { date: date(n), reason: :not_next_day(date(2)) }
}

test "a record with a wrong date and too many losses is rejected for its date" {
  expect rejection(10, [day(1), day(3, deaths: 11)])
    == Rejected { date: date(3), reason: :not_next_day(date(1)) }
}

test "the widest and the heaviest weights are compared exactly, and don't overflow" {
  most = Weight(Grams.units(Int.max_value()))
  eighth = Weight(Grams.units(Int.max_value() / 8 + 1))
  expect rejection(10, [day(1, weights: [most, most, eighth])]) is none

  lightest = each(0.001, Weight(Grams.units(eighth.units - 1)))
  expect rejection(10, [day(1, weights: [eighth, most, lightest])])
    == Rejected { date: date(1), reason: :too_far_apart(most, lightest) }
}

test "a day's weights are never compared with another day's" {
  records = [day(1, weights: [40, 41]), day(2, weights: [4000]), day(3, weights: [4, 5])]
  expect rejection(10, records) is none
}

test "a wrong date and too many losses both come before weights that are too far apart" {
  expect rejection(10, [day(1), day(3, weights: [5, 50])])?.reason == :not_next_day(date(1))
  expect rejection(10, [day(1, culls: 11, weights: [5, 50])])?.reason
    == :too_many_gone(0, 11, 0, 10)
}

test "no birds to weigh comes after the date and the losses, and before weights too far apart" {
  emptied = day(1, culls: 10)
  expect rejection(10, [emptied, day(3, weights: [5, 50])])?.reason == :not_next_day(date(1))
  expect rejection(10, [emptied, day(2, deaths: 1, weights: [5, 50])])?.reason
    == :too_many_gone(1, 0, 0, 0)
  expect rejection(10, [emptied, day(2, weights: [5, 50])])?.reason == :none_to_weigh
}

test "a shipped bird counts on its last day and not after, and shipping can empty the house" {
  records = [day(1, deaths: 1, shipped: 3, kg: 6), day(2, culls: 1, shipped: 5, kg: 11), day(3)]
  expect count(10, records) == [
    Count { began: 10, alive: 6, bird_days: 10 },
    Count { began: 6, alive: 0, bird_days: 16 },
    Count { began: 0, alive: 0, bird_days: 16 },
  ]
}

test "too many shipped ranks as too many lost does" {
  emptied = day(1, shipped: 10, kg: 20)
  expect rejection(10, [emptied, day(3, shipped: 1, kg: 2)])?.reason == :not_next_day(date(1))
  expect rejection(10, [emptied, day(2, weights: [5, 50], shipped: 1, kg: 2)])?.reason
    == :too_many_gone(0, 0, 1, 0)
}

test "a huge load on top of huge losses is rejected and doesn't overflow" {
  most = Int.max_value()
  huge = day(1, deaths: most, culls: most, shipped: 100_000_000_000_000, kg: 1_000_000_000_000)
  expect count(most, [huge]) fails Rejected { .. }
}

expect count(10, []) == []
