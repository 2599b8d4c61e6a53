// Puts each day's figures together.
import ./averages { Average }
import ./census {
  Count, Rejected, alive_after, bird_days_in, is_first_impossible, is_possible, max_days,
}
import ./conversion { Totals, are_totals }
import ./growth { are_estimates }
import ./loads { is_load_average }
import ./records { Record }
import ./sample { Sample, assess, average_is_among_weights, bound_average, is_sample_of }
import ./units { Placed, SampleSize, Tolerance, Weight }

// What the grower says about the flock, apart from the daily records.
pub data Setup {
  placed: Placed,
  start_weight: Weight,
  min_sample: SampleSize,
  tolerance: Tolerance,
}

pub data Entry {
  record: Record,
  count: Count,
  sample: Sample?,     // None if too few birds were weighed.
  measured: Average?,  // The sample's, or else the load's. None if that's too small as well.
  weight: Weight?,     // Measured or estimated. None after the last measured one.
  totals: Totals,
}

pub spec fn has_counts(entries: [Entry], setup: Setup, records: [Record]) -> Bool {
  entries.size == records.size and every at, entry in entries {
    entry.record == records[at]
      and entry.count.began == alive_after(setup.placed, records[..at])
      and entry.count.alive == alive_after(setup.placed, records[..at + 1])
      and entry.count.bird_days == bird_days_in(setup.placed, records[..at + 1])
  }
}

pub spec fn has_sample(entry: Entry, setup: Setup) -> Bool {
  weighed = entry.record.weights
  match entry.sample {
    some(sample) =>
      weighed.size >= setup.min_sample and is_sample_of(sample, weighed, setup.tolerance)
    none => weighed.size < setup.min_sample
  }
}

// A usable sample comes before a load, since thinning may pick the heavy birds.
pub spec fn has_measured(entry: Entry, setup: Setup) -> Bool {
  match entry.sample {
    some(sample) => entry.measured == sample.average
    none => is_load_average(entry.measured, entry.record.load, setup.min_sample, entry.count.began)
  }
}

spec fn has_totals(
  entries: [Entry],
  setup: Setup,
  records: [Record],
  daily_weights: [Weight],
) -> Bool {
  are_estimates(daily_weights, setup.start_weight, entries.map(entry => entry.measured?.weight))
    and every at, entry in entries {
      entry.weight == daily_weights.get(at)
        and are_totals(entry.totals, setup.placed, setup.start_weight, records, daily_weights, at)
    }
}

// What it takes to subtract one day's totals from another's, as far as the last measured weight.
pub spec fn has_running_totals(entries: [Entry]) -> Bool {
  every at, entry in entries {
    entry.totals.feed_grams == entries[..at + 1].sum(day => day.record.feed.units)
      and (entry.totals.gain_milligrams is not none
        or every later in at..entries.size { entries[later].measured is none })
  }
}

spec fn never_grew(setup: Setup, records: [Record]) -> Bool {
  every record in records {
    record.load.is_no_heavier(setup.start_weight)
      and (record.weights.size < setup.min_sample
        or record.weights.all(weight => weight <= setup.start_weight))
  }
}

spec fn is_near_every_bird(entry: Entry) -> Bool {
  average = entry.sample?.average else return true
  every weight in entry.record.weights {
    average.weight.units <= 8 * weight.units and weight.units <= 8 * average.weight.units
  }
}

spec fn is_unweighed(entry: Entry) -> Bool {
  entry.sample is none
    and entry.measured is none
    and entry.weight is none
    and entry.totals.gain_milligrams is none
    and entry.totals.ratio_thousandths is none
}

// Returns an entry for each record.
pub fn build(setup: Setup, records: [Record]) -> List<Entry> {
  claim never panics
  claim succeeds == every at in 0..records.size { is_possible(setup.placed, records, at) }
  claim if fails Rejected(rejected) { is_first_impossible(setup.placed, records, rejected) }
  claim if succeeds {
    has_counts(result, setup, records) and result.size <= max_days
  }

  claim if succeeds {
    every entry in result { has_sample(entry, setup) and has_measured(entry, setup) }
  }

  claim if succeeds {
    any daily_weights: List<Weight> { has_totals(result, setup, records, daily_weights) }
  }

  claim if succeeds { has_running_totals(result) }

  // If no bird in a usable sample and no load's average outweighed the start, no day has a ratio,
  // whatever was lost.
  claim if succeeds and never_grew(setup, records) {
    every entry in result { entry.totals.ratio_thousandths is none }
  }

  // No slip can drag a day's average to more than 8 times any bird that was weighed, or to less
  // than an eighth of one.
  claim if succeeds {
    every entry in result { is_near_every_bird(entry) }
  }

  // A few birds that are sold never set the weight of the rest. With no usable sample, it takes a
  // tenth of those that began the day.
  claim if succeeds {
    every at, entry in result {
      if entry.measured is not none and records[at].weights.size < setup.min_sample {
        10 * records[at].load.birds >= alive_after(setup.placed, records[..at])
      }
    }
  }

  // Once the house is empty, no day is given a weight, a gain or a ratio.
  claim if succeeds {
    every at in 1..result.size {
      if result[at - 1].count.alive == 0 { is_unweighed(result[at]) }
    }
  }

  counts = census.count(setup.placed, records)
  samples = records.map(record => assess(record.weights, setup.min_sample, setup.tolerance))
  measured = List.filled_by(records.size, at => {
    samples[at]?.average else records[at].load.average(setup.min_sample, counts[at].began)
  })

  daily_weights = growth.estimate(setup.start_weight, measured.map(average => average?.weight))
  totals =
    conversion.running_totals(setup.placed, setup.start_weight, records, counts, daily_weights)
  entries = List.filled_by(records.size, at => Entry {
    record: records[at],
    count: counts[at],
    sample: samples[at],
    measured: measured[at],
    weight: daily_weights.get(at),
    totals: totals[at],
  })

  prove every at in 0..records.size { is_near_every_bird(entries[at]) } by {
    if samples[at] is some(sample) {
      average_is_among_weights(sample, records[at].weights, setup.tolerance)
    }
  }

  // The daily weights end on a day with a sample or a load, so it and all before it began with
  // birds.
  prove every at in 0..daily_weights.size { alive_after(setup.placed, records[..at]) > 0 } by {
    census.alive_never_rises(setup.placed, records, at, daily_weights.size - 1)
  }

  // These are the daily weights that the claim about the totals says exist.
  prove has_totals(entries, setup, records, daily_weights)
  prove if never_grew(setup, records) { totals.all(day => day.ratio_thousandths is none) } by {
    spec start = setup.start_weight
    prove every at in 0..records.size { (measured[at]?.weight else start) <= start } by {
      if samples[at] is some(sample) {
        bound_average(sample, records[at].weights, setup.tolerance, start)
      }
    }

    prove every at in 0..records.size { totals[at].ratio_thousandths is none } by {
      conversion.no_ratio_without_growth(
        totals[at],
        setup.placed,
        start,
        records,
        daily_weights,
        at,
      )
    }
  }

  entries
}
