import ./fixtures { date, day }

// For 10 birds of 100 g, of which two make a sample.
fn summary_of(records: [Record]) -> Summary? {
  setup = Setup { placed: 10, start_weight: 100, min_sample: 2, tolerance: 10 }
  summarize(setup.placed, ledger.build(setup, records))
}

test "the counts go through the last day, and the other figures through the last usable sample" {
  records = [
    day(1, deaths: 1, feed: 1, weights: [200, 200]),
    day(2, culls: 1, feed: 2, weights: [200, 300, 400]),
    day(3, deaths: 2, culls: 3, feed: 4, weights: [900]),
  ]

  // One bird gained 100 g and nine gained 200 g, on 3 kg of feed.
  measured = MeasuredDay { date: date(2), ratio_thousandths: 1579 }
  sampled = SampledDay { date: date(2), uniformity: 33.33 }
  expect summary_of(records) == Summary {
    date: date(3),
    alive: 3,
    deaths: 3,
    culls: 4,
    shipped: none,
    bird_days: 27,
    measured,
    sampled,
    settlement: none,
  }
}

test "an earlier ratio doesn't stand in for a day with no gain" {
  records = [day(1, feed: 1, weights: [200, 200]), day(2, weights: [100, 100])]
  expect summary_of(records)?.measured == MeasuredDay { date: date(2), ratio_thousandths: none }
  expect summary_of(records)?.sampled == SampledDay { date: date(2), uniformity: 100 }
}

test "a later load moves the feed conversion on, but not the uniformity" {
  records = [
    day(1, feed: 1, weights: [200, 200]),
    day(2, feed: 2, shipped: 2, kg: 0.6),
    day(3, feed: 4, shipped: 1, kg: 0.4),
  ]

  expect summary_of(records)?.measured == MeasuredDay { date: date(2), ratio_thousandths: 1500 }
  expect summary_of(records)?.sampled == SampledDay { date: date(1), uniformity: 100 }
}

test "thin samples on several days don't add up to a usable one" {
  expect summary_of([day(1, weights: [200]), day(2, weights: [300])]) is some(summary)
    and summary.measured is none
    and summary.sampled is none
}

test "a flock is settled on all its feed, once no bird is alive, whatever it gained" {
  // The birds shipped weigh less than the chicks did, and the last one dies after the catch.
  records = [day(1, feed: 1, shipped: 9, kg: 0.8), day(2, deaths: 1, feed: 2), day(3, feed: 0.002)]
  expect summary_of(records[..1])?.settlement is none
  expect summary_of(records)?.settlement
    == Settlement { ratio_thousandths: 3753, livability_hundredths: 9000 }
}

test "a flock that was wholly lost isn't settled" {
  expect summary_of([day(1, deaths: 10, feed: 1)])?.settlement is none
}

expect summary_of([]) is none
