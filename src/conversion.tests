import ./census
import ./fixtures { day }
import ./units { Grams }

// The last day's totals for a flock of 10 birds of 100 g.
fn final_totals(records: [Record], daily_weights: [Weight]) -> Totals {
  running_totals(10, 100, records, census.count(10, records), daily_weights)[records.size - 1]
}

test "a lost bird is credited with what it gained until it was lost" {
  // Three birds gain 100 g each and seven gain 300 g, which is 2.4 kg.
  records = [day(1, deaths: 2, culls: 1, feed: 1), day(2, feed: 3)]
  expect final_totals(records, [200, 400])
    == Totals { feed_grams: 4000, gain_milligrams: 2_400_000, ratio_thousandths: 1667 }
}

test "a flock that's wholly lost keeps its gain" {
  records = [day(1, deaths: 5, culls: 5, feed: 2), day(2)]
  expect final_totals(records, [200, 900]).ratio_thousandths == 2000
}

test "half a thousandth of a ratio is rounded up" {
  expect final_totals([day(1, feed: 2.001)], [300]).ratio_thousandths == 1001
}

test "there's no ratio without a gain" {
  expect final_totals([day(1, feed: 1)], [100])
    == Totals { feed_grams: 1000, gain_milligrams: 0, ratio_thousandths: none }
  expect final_totals([day(1, feed: 1)], [90])
    == Totals { feed_grams: 1000, gain_milligrams: -100_000, ratio_thousandths: none }
}

test "a ratio needs a gain of more than a milligram for each bird that was placed" {
  records = [day(1, deaths: 1, feed: 1), day(2)]
  expect final_totals(records, [100.001, 100.001])
    == Totals { feed_grams: 1000, gain_milligrams: 10, ratio_thousandths: none }
  expect final_totals(records, [100.002, 100.001])
    == Totals { feed_grams: 1000, gain_milligrams: 11, ratio_thousandths: 90_909_091 }
}

test "a day with no weight has its feed, but no gain or ratio" {
  expect final_totals([day(1, feed: 1), day(2, feed: 2)], [200])
    == Totals { feed_grams: 3000, gain_milligrams: none, ratio_thousandths: none }
}

test "a load counts at its kilograms from its day on, whatever the flock weighs" (later: u16) {
  // One bird gains 650 g on the scale, and the other nine 100 g by the first day.
  first = day(1, shipped: 1, kg: 0.75)
  expect final_totals([first], [200]).gain_milligrams == 1_550_000

  grown = Weight(Grams.units(100_000 + Int(later)))
  expect final_totals([first, day(2)], [200, grown]).gain_milligrams == 650_000 + 9 * i128(later)
}
