// A model of a flock's gain in exact fractions, and flocks whose gain is near enough to none for
// rounding to matter. ledger.tests and recent.tests compare the program with it. It calls none of
// the program's code, so that one slip can't change both.
import random
import ./fixtures { day }
import ./ledger { Setup }
import ./records { Record }
import ./units { Grams, Kilograms, Weight }

// The model counts in parts of a milligram. With this many, an average of up to 5 birds is a whole
// number, and so is each step of a line of up to 5 days between two of them.
pub const milligram = 60 * 60

// What the birds that began a day gained on that day alone, in parts.
pub data DailyGain { began: Int, gain: Int }

// Goes as far as the last day with a measured weight.
pub fn daily_gains(setup: Setup, records: [Record]) -> List<DailyGain> {
  var gains = List<DailyGain>(), yesterday = 0
  for at, today in daily_growth(setup, records) {
    (began, load) = (birds_after(setup, records[..at]), records[at].load)
    shipped_growth = (1000 * load.weight.units - load.birds * setup.start_weight.units) * milligram
    gain = (began - load.birds) * today + shipped_growth - began * yesterday
    gains.push(DailyGain { began, gain })
    yesterday = today
  }

  gains
}

// How far a bird is above the starting weight at the end of each day.
fn daily_growth(setup: Setup, records: [Record]) -> List<Int> {
  var growth = List<Int>()
  for at, record in records {
    weight = measured_weight(setup, record, birds_after(setup, records[..at])) else continue
    to = weight - setup.start_weight.units * milligram
    from = growth.last() else 0
    steps = at + 1 - growth.size
    for step in 1..=steps { growth.push(from + divide((to - from) * step, steps)) }
  }

  growth
}

// The average of a usable sample, or else of a load that's a sample's worth and a tenth of the
// birds that began the day.
fn measured_weight(setup: Setup, record: Record, began: Int) -> Int? {
  (weights, load) = (record.weights, record.load)
  if weights.size >= setup.min_sample {
    divide(weights.sum(weight => weight.units) * milligram, weights.size)
  } else if load.birds >= setup.min_sample and 10 * load.birds >= began {
    divide(1000 * load.weight.units * milligram, load.birds)
  } else {
    none
  }
}

fn birds_after(setup: Setup, records: [Record]) -> Int {
  setup.placed - records.sum(record => record.deaths + record.culls + record.load.birds)
}

// The model stops, rather than round.
fn divide(parts: Int, divisor: Int) -> Int {
  if parts % divisor != 0 { panic("these records need finer parts of a milligram") }
  parts / divisor
}

test "the model keeps fractions of a milligram, and follows a line between samples" {
  records = [day(1, deaths: 4), day(2, weights: [40, 40, 40.001]), day(3)]
  expect daily_gains(flat_setup, records)
    == [DailyGain { began: 10, gain: 10 * milligram / 6 }, DailyGain { began: 6, gain: milligram }]
}

test "the model takes a weight only from a sample's worth of birds, and a tenth of the flock" {
  (placed, shipped, is_measured) = each((30, 3, true), (31, 3, false), (10, 2, false))
  gains = daily_gains(Setup { ..flat_setup, placed }, [day(1, shipped: shipped, kg: 0.12)])
  expect gains.size == if is_measured { 1 } else { 0 }
}

// Flocks that stay within a few milligrams of their starting weight.

pub const flat_setup = Setup { placed: 10, start_weight: 40, min_sample: 3, tolerance: 10 }

type MilligramsOver = Int where -4 <= it <= 4
type Losses = Int where 0 <= it <= 2
pub data FlatDay { deaths: Losses, weighed: [MilligramsOver?; 5] }

pub fn flat_records(days: [FlatDay]) -> List<Record> {
  List.filled_by(days.size, at => {
    offsets = days[at].weighed.filter_map(offset => offset)
    weights: List<Weight> =
      offsets.map(offset => Weight(Grams.units(flat_setup.start_weight.units + offset)))
    day(at + 1, deaths: days[at].deaths, feed: 1, weights: weights)
  })
}

// Up to five days on which each sample and load is within 2 mg a bird of the start. The scale reads
// in grams, so that takes loads of thousands.
pub fn flat_loads(placed: Int, edit rng: random.Rng) -> List<Record> {
  start = flat_setup.start_weight.units
  var records = List<Record>(), left = placed
  while left > 0 and records.size < 5 {
    deaths = min(1000 * rng.below(3), left)
    shipped = min(1000 * rng.below(4), left - deaths)
    left -= deaths + shipped
    kg = Kilograms.units(if shipped == 0 { 0 } else { shipped * start / 1000 - 2 + rng.below(5) })
    weights: List<Weight> =
      List.filled_by(rng.below(6), _ => Weight(Grams.units(start - 2 + rng.below(5))))
    records.push(day(records.size + 1, deaths, feed: 1, weights: weights, shipped: shipped, kg: kg))
  }

  records
}
