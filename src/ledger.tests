import time
import ./exact { FlatDay, flat_records, flat_setup, milligram }
import ./fixtures { day, exactly, rounded_to }
import ./units { Grams }

const setup = Setup { placed: 10, start_weight: 40, min_sample: 3, tolerance: 10 }

// The entries without the records that they repeat.
fn figures(records: [Record]) -> List<(Count, Sample?, Weight?, Totals)> {
  build(setup, records).map(entry => (entry.count, entry.sample, entry.weight, entry.totals))
}

test "no figure would change if the thin samples had never been taken" (
  samples: List<List<Weight>>,
) {
  var all = List<Record>(), usable = List<Record>()
  for at, drawn in samples {
    // Weights that are too far apart would be rejected, so the lightest are raised.
    runt = (drawn.max()?.units else 0).ceil_div(8)
    weights: List<Weight> = drawn.map(weight => Weight(Grams.units(max(weight.units, runt))))
    record = day(at + 1, deaths: if at < 5 { 1 } else { 0 }, feed: 1, weights: weights)
    all.push(record)
    usable.push(if weights.size < 3 { Record { ..record, weights: [] } } else { record })
  }

  expect figures(all) == figures(usable)
}

test "an FCR needs a gain before any rounding, and 2 mg a bird is enough" (days: [FlatDay; 5]) {
  records = flat_records(days)
  entries = build(flat_setup, records)
  var gain = 0
  for at, today in exact.daily_gains(flat_setup, records) {
    gain += today.gain
    has_ratio = entries[at].totals.ratio_thousandths is not none
    if gain <= 0 { expect not has_ratio }
    if gain >= 2 * milligram * flat_setup.placed { expect has_ratio }
  }
}

test "days follow each other across a leap day, a year's end and the last date there is" {
  (year, month, first) = each((2028, 2, 28), (2027, 2, 28), (2027, 12, 30), (9999, 12, 29))
  start = time.Date.of(year, month, first) else panic("that's a date")
  records = List.filled_by(3, at => {
    Record { ..day(1), date: start.plus_days(at) else panic("that's a date") }
  })

  expect build(setup, records).map(entry => entry.count.bird_days) == [10, 20, 30]
}

test "a sample may be larger than the flock, and feed counts when no birds are left" {
  entries = build(setup, [
    day(1, deaths: 9, feed: 1),
    day(2, culls: 1, feed: 2, weights: [240, 240, 240]),
    day(3, feed: 4),
  ])

  // Nine were lost at 140 g, halfway to the sample, and the last at 240 g.
  expect entries[1].totals
    == Totals { feed_grams: 3000, gain_milligrams: 1_100_000, ratio_thousandths: 2727 }
  expect entries[2].totals
    == Totals { feed_grams: 7000, gain_milligrams: none, ratio_thousandths: none }
}

test "a load gives the day's weight only if it's large enough and there's no usable sample" {
  entries = build(setup, [
    day(1, shipped: 2, kg: 9),
    day(2, weights: [900, 900], shipped: 3, kg: 0.302),
    day(3, weights: [200, 200, 200], shipped: 3, kg: 9),
    day(4, weights: [300], shipped: 2, kg: 0.6),
  ])

  expect entries.map(entry => entry.measured) == [none, rounded_to(100.667), exactly(200), none]
  expect entries.map(entry => entry.weight) == [70.334, 100.667, 200, none]
}

test "a load isn't one of a sample's weights, for uniformity or the rule of 8 times" {
  entries = build(setup, [day(1, weights: [50, 50, 50], shipped: 5, kg: each(0.05, 1000))])
  expect entries[0].sample == Sample { average: exactly(50), uniformity: 100 }
}
