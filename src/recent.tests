import random
import ./exact { FlatDay, flat_loads, flat_records, flat_setup, milligram }
import ./fixtures { date, day }
import ./ledger { Setup }
import ./records { Record }
import ./units { Weight }

// For 10 birds of 100 g, of which two make a sample.
const setup = Setup { placed: 10, start_weight: 100, min_sample: 2, tolerance: 10 }

fn last_days(records: [Record], days: Days) -> Period? {
  period(ledger.build(setup, records), days)
}

fn days_from(first: Int, last: Int, ratio_thousandths: i128?, unsampled: Int? = none) -> Period {
  Period {
    from: date(first),
    through: date(last),
    ratio_thousandths,
    unsampled: unsampled.map(n => date(n)),
  }
}

test "the period ends on the latest measured weight, and goes back no further than the records" {
  // The flock gains 1 kg a day.
  records = [
    day(1, feed: 1),
    day(2, feed: 2),
    day(3, feed: 4, weights: [400, 400]),
    day(4, feed: 8, weights: [900]),
  ]

  expect last_days(records, 1) == days_from(3, 3, 4000, unsampled: 2)
  expect last_days(records, 2) == days_from(2, 3, 3000, unsampled: 1)
  expect last_days(records, each(3, 4, Int.max_value())) == days_from(1, 3, 2333)
}

expect last_days([day(1, feed: 1, weights: [200], shipped: 1, kg: 0.2)], 1) is none
expect last_days([], 1) is none

test "lost and shipped birds count for what they gained in the period" {
  records = [
    day(1, deaths: 1, feed: 9, weights: [200, 200], shipped: 1, kg: 0.5),
    day(2, culls: 2, feed: 1, shipped: 1, kg: 0.35),
    day(3, feed: 1.7, shipped: 5, kg: 2),
  ]

  // Two birds gain 100 g each, one gains 150 g, and five gain 200 g.
  expect last_days(records, 2) == days_from(2, 3, 2000)
}

test "a period with no gain has no ratio, though the flock has one" {
  weight: Weight = each(150, 200, 200.001)
  records = [day(1, feed: 1, weights: [200, 200]), day(2, feed: 1, weights: [weight, weight])]
  expect last_days(records, 1) == days_from(2, 2, none)
  expect last_days(records, 2)?.ratio_thousandths is not none
}

test "a period may have a ratio, though the flock has none" {
  records = [day(1, feed: 1, weights: [50, 50]), day(2, feed: 1, weights: [90, 90])]
  expect last_days(records, 1) == days_from(2, 2, 2500)
  expect last_days(records, 2) == days_from(1, 2, none)
}

// The allowance for rounding.

test "a period's ratio needs a gain of more than a milligram for each bird that began it" {
  records = [
    day(1, weights: [200, 200]),
    day(2, deaths: 1, feed: 1, weights: [200.002, 200.002]),
    day(3, weights: [200.001, 200.001]),
  ]

  expect last_days(records, 2) == days_from(2, 3, 90_909_091)
}

test "birds that were lost or shipped before the period add nothing to that allowance" {
  // The 4 birds that began the period gain 4 mg or 5 mg in all.
  lost_at: Weight = each(200.001, 200.002)
  records = [
    day(1, deaths: 2, culls: 1, weights: [200, 200], shipped: 3, kg: 0.6),
    day(2, deaths: 1, feed: 1, weights: [lost_at, lost_at]),
    day(3, weights: [200.001, 200.001]),
  ]

  expect last_days(records, 2)
    == days_from(2, 3, if lost_at == 200.002 { 200_000_000 } else { none })
}

test "there's no ratio when only the rounding at both ends of the period makes a gain" {
  // The day before is a third of a milligram over 100 g, which is rounded down. Then 8 birds are
  // lost at 100 g and 2 reach 100.0015 g, and both are rounded up. So a loss looks like 12 mg
  // gained.
  records = [
    day(1, weights: [100, 100, 100.001]),
    day(2, feed: 1, weights: [99.998, 99.999]),
    day(3, deaths: 8, feed: 1),
    day(4, feed: 1, weights: [100.001, 100.002]),
  ]

  expect last_days(records, 3) == days_from(2, 4, none)
}

test "after an estimate, 2 mg for each bird that began the period is enough, and no less" {
  lost_at: Weight = each(300.001, 300.002)
  records = [
    day(1, weights: [200, 200]),
    day(2),
    day(3, weights: [400, 400]),
    day(4, deaths: 1, feed: 1, weights: [lost_at, lost_at]),
    day(5, weights: [300.002, 300.002]),
  ]

  expect last_days(records, 3)
    == days_from(3, 5, if lost_at == 300.002 { 50_000_000 } else { none }, unsampled: 2)
}

test "a load's average needs that margin only if it was rounded" {
  // In both, the 7 birds that are left after the load gain 12 mg.
  exact = [
    day(1, shipped: 3, kg: 0.6),
    day(2, deaths: 2, feed: 1, weights: [200.001, 200.001]),
    day(3, weights: [200.002, 200.002]),
  ]

  rounded = [
    day(1, shipped: 3, kg: 0.601),
    day(2, deaths: 2, feed: 1, weights: [200.334, 200.334]),
    day(3, weights: [200.335, 200.335]),
  ]

  expect last_days(exact, 2) == days_from(2, 3, 83_333_333, unsampled: 1)
  expect last_days(rounded, 2) == days_from(2, 3, none, unsampled: 1)
}

// Compares every period that ends on the last measured weight with its gain in exact fractions.
fn expect_ratios_only_for_exact_gains(flock: Setup, records: [Record]) {
  entries = ledger.build(flock, records)
  gains = exact.daily_gains(flock, records)
  for first in 0..gains.size {
    gain = gains[first..].sum(today => today.gain)
    has_ratio = period(entries, gains.size - first)?.ratio_thousandths is not none
    if gain <= 0 { expect not has_ratio }
    if gain >= 4 * milligram * gains[first].began { expect has_ratio }
  }
}

test "a recent FCR needs a gain before any rounding, and 4 mg for each bird that began it is enough" (
  days: [FlatDay; 5],
  many: u32,
) {
  // The 10 birds may be all that a far larger flock has left after its first day.
  gone_early: Int = each(0, Int(many))
  flock = Setup { ..flat_setup, placed: flat_setup.placed + gone_early }
  var records = flat_records(days)
  records[0].deaths += gone_early
  expect_ratios_only_for_exact_gains(flock, records)
}

test "rounding the loads' averages never gives a period an FCR either" (seed: u64) {
  flock = Setup { ..flat_setup, placed: 10_000 }  // So each load is at least a tenth.
  var rng = random.new(seed)
  for _ in 0..200 {  // Few periods have a gain that rounding could turn.
    expect_ratios_only_for_exact_gains(flock, flat_loads(flock.placed, edit rng))
  }
}
