import random
import time
import ./fixtures { day, exactly, rounded_to }
import ./recent
import ./units { Grams, Kilograms }

const setup = Setup { placed: 10, start_weight: 40, min_sample: 3, tolerance: 10 }

// The entries without the records that they repeat.
fn figures(records: [Record]) -> List<(Count, Sample?, Weight?, Totals)> {
  build(setup, records).map(entry => (entry.count, entry.sample, entry.weight, entry.totals))
}

test "no figure would change if the thin samples had never been taken" (
  samples: List<List<Weight>>,
) {
  var all = List<Record>(), usable = List<Record>()
  for at, drawn in samples {
    // Weights that are too far apart would be rejected, so the lightest are raised.
    runt = (drawn.max()?.units else 0).ceil_div(8)
    weights: List<Weight> = drawn.map(weight => Weight(Grams.units(max(weight.units, runt))))
    record = day(at + 1, deaths: if at < 5 { 1 } else { 0 }, feed: 1, weights: weights)
    all.push(record)
    usable.push(if weights.size < 3 { Record { ..record, weights: [] } } else { record })
  }

  expect figures(all) == figures(usable)
}

// Weights this near the start leave a gain that's small enough for rounding to matter.
type MilligramsOver = Int where -4 <= it <= 4
type Losses = Int where 0 <= it <= 2
data FlatDay { deaths: Losses, weighed: [MilligramsOver?; 5] }

// Parts of a milligram in which any average of up to 5 birds, and any step of a line of up to 5
// days between two of them, is a whole number.
const parts = 60 * 60

// What a bird has gained by that day's sample, or else its load, in parts, with no rounding.
fn exact_average(record: Record) -> Int? {
  (milligrams, birds) = if record.weights.size >= setup.min_sample {
    (record.weights.sum(weight => weight.units), record.weights.size)
  } else {
    (1000 * record.load.weight.units, Int(record.load.birds))
  }

  if birds == 0 {
    none
  } else {
    milligrams * parts / birds - setup.start_weight.units * parts
  }
}

// The same for each day, as far as the last that has either.
fn exact_growth(records: [Record]) -> List<Int> {
  var grown = List<Int>()
  for at, record in records {
    to = exact_average(record) else continue
    from = grown.last() else 0
    steps = at + 1 - grown.size
    for step in 1..=steps { grown.push(from + (to - from) * step / steps) }
  }

  grown
}

fn flat_records(days: [FlatDay]) -> List<Record> {
  List.filled_by(days.size, at => {
    offsets = days[at].weighed.filter_map(offset => offset)
    weights: List<Weight> =
      offsets.map(offset => Weight(Grams.units(setup.start_weight.units + offset)))
    day(at + 1, deaths: days[at].deaths, feed: 1, weights: weights)
  })
}

test "an FCR needs a gain before any rounding, and 2 mg a bird is enough" (days: [FlatDay; 5]) {
  records = flat_records(days)
  entries = build(setup, records)
  var alive: Int = setup.placed, gained_by_lost = 0
  for at, grown in exact_growth(records) {
    alive -= records[at].deaths
    gained_by_lost += records[at].deaths * grown
    gain = alive * grown + gained_by_lost
    has_ratio = entries[at].totals.ratio_thousandths is not none
    if gain <= 0 { expect not has_ratio }
    if gain >= 2 * parts * setup.placed { expect has_ratio }
  }
}

test "a recent FCR needs such a gain in its period, and 4 mg for each bird that began it is enough" (
  days: [FlatDay; 5],
  many: u32,
) {
  // The 10 birds may be all that a far larger flock has left after its first day.
  gone_early: Int = each(0, Int(many))
  flock = Setup { ..setup, placed: setup.placed + gone_early }
  var records = flat_records(days)
  records[0].deaths += gone_early

  entries = build(flock, records)
  grown = [0] + exact_growth(records)
  var gain = 0
  for at in reverse 0..grown.size - 1 {
    began = flock.placed - records[..at].sum(record => record.deaths)
    gain += began * (grown[at + 1] - grown[at])
    period = recent.period(entries, grown.size - 1 - at)
    if gain <= 0 { expect period?.ratio_thousandths is none }
    if gain >= 4 * parts * began { expect period?.ratio_thousandths is not none }
  }
}

// Up to five days on which each sample and load is within 2 mg a bird of the start. The scale reads
// in grams, so that takes loads of thousands.
fn flat_loads(placed: Int, edit rng: random.Rng) -> List<Record> {
  start = setup.start_weight.units
  var records = List<Record>(), left = placed
  while left > 0 and records.size < 5 {
    deaths = min(1000 * rng.below(3), left)
    shipped = min(1000 * rng.below(4), left - deaths)
    left -= deaths + shipped
    kg = Kilograms.units(if shipped == 0 { 0 } else { shipped * start / 1000 - 2 + rng.below(5) })
    weights: List<Weight> =
      List.filled_by(rng.below(6), _ => Weight(Grams.units(start - 2 + rng.below(5))))
    records.push(day(records.size + 1, deaths, feed: 1, weights: weights, shipped: shipped, kg: kg))
  }

  records
}

test "rounding the loads' averages never gives a period an FCR either" (seed: u64) {
  flock = Setup { ..setup, placed: 10_000 }  // So each load is at least a tenth.
  var rng = random.new(seed)
  for _ in 0..200 {  // Few periods have a gain that rounding could turn.
    records = flat_loads(flock.placed, edit rng)
    entries = build(flock, records)
    grown = [0] + exact_growth(records)
    var gain = 0
    for at in reverse 0..grown.size - 1 {
      (began, load) = (entries[at].count.began, records[at].load)
      gained_by_load = (1000 * load.weight.units - load.birds * flock.start_weight.units) * parts
      gain += (began - load.birds) * grown[at + 1] + gained_by_load - began * grown[at]
      period = recent.period(entries, grown.size - 1 - at)
      if gain <= 0 { expect period?.ratio_thousandths is none }
      if gain >= 4 * parts * began { expect period?.ratio_thousandths is not none }
    }
  }
}

test "days follow each other across a leap day, a year's end and the last date there is" {
  (year, month, first) = each((2028, 2, 28), (2027, 2, 28), (2027, 12, 30), (9999, 12, 29))
  start = time.Date.of(year, month, first) else panic("that's a date")
  records = List.filled_by(3, at => {
    Record { ..day(1), date: start.plus_days(at) else panic("that's a date") }
  })

  expect build(setup, records).map(entry => entry.count.bird_days) == [10, 20, 30]
}

test "a sample may be larger than the flock, and feed counts when no birds are left" {
  entries = build(setup, [
    day(1, deaths: 9, feed: 1),
    day(2, culls: 1, feed: 2, weights: [240, 240, 240]),
    day(3, feed: 4),
  ])

  // Nine were lost at 140 g, halfway to the sample, and the last at 240 g.
  expect entries[1].totals
    == Totals { feed_grams: 3000, gain_milligrams: 1_100_000, ratio_thousandths: 2727 }
  expect entries[2].totals
    == Totals { feed_grams: 7000, gain_milligrams: none, ratio_thousandths: none }
}

test "a load gives the day's weight only if it's large enough and there's no usable sample" {
  entries = build(setup, [
    day(1, shipped: 2, kg: 9),
    day(2, weights: [900, 900], shipped: 3, kg: 0.302),
    day(3, weights: [200, 200, 200], shipped: 3, kg: 9),
    day(4, weights: [300], shipped: 2, kg: 0.6),
  ])

  expect entries.map(entry => entry.measured) == [none, rounded_to(100.667), exactly(200), none]
  expect entries.map(entry => entry.weight) == [70.334, 100.667, 200, none]
}

test "a load isn't one of a sample's weights, for uniformity or the rule of 8 times" {
  entries = build(setup, [day(1, weights: [50, 50, 50], shipped: 5, kg: each(0.05, 1000))])
  expect entries[0].sample == Sample { average: exactly(50), uniformity: 100 }
}
