import time
import ./fixtures { day }

const setup = Setup { placed: 10, start_weight: 40, min_sample: 3, tolerance: 10 }

// The entries without the records that they repeat.
fn figures(records: [Record]) -> List<(Count, Summary?, Weight?, Totals)> {
  build(setup, records).map(entry => (entry.count, entry.sample, entry.weight, entry.totals))
}

test "no figure would change if the thin samples had never been taken" (
  samples: List<List<Weight>>,
) {
  var all = List<Record>(), usable = List<Record>()
  for at, weights in samples {
    record = day(at + 1, deaths: if at < 5 { 1 } else { 0 }, feed: 1, weights: weights)
    all.push(record)
    usable.push(if weights.size < 3 { Record { ..record, weights: [] } } else { record })
  }

  expect figures(all) == figures(usable)
}

test "days follow each other across a leap day, a year's end and the last date there is" {
  (year, month, first) = each((2028, 2, 28), (2027, 2, 28), (2027, 12, 30), (9999, 12, 29))
  start = time.Date.of(year, month, first) else panic("that's a date")
  records = List.filled_by(3, at => {
    Record { ..day(1), date: start.plus_days(at) else panic("that's a date") }
  })

  expect build(setup, records).map(entry => entry.count.bird_days) == [10, 20, 30]
}

test "a sample may be larger than the flock, and feed counts when no birds are left" {
  entries = build(setup, [day(1, deaths: 10, feed: 1), day(2, feed: 2, weights: [240, 240, 240])])

  // All ten were lost at 140 g, halfway to the sample.
  expect entries[1].totals
    == Totals { feed_grams: 3000, gain_milligrams: 1_000_000, ratio_thousandths: 3000 }
}
