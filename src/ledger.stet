// Puts each day's figures together.
import ./census { Count }
import ./conversion { Totals }
import ./growth
import ./records { Record }
import ./sample { Summary }
import ./units { Birds, SampleSize, Tolerance, Weight }

// What the grower says about the flock, apart from the daily records.
pub data Setup { placed: Birds, start_weight: Weight, min_sample: SampleSize, tolerance: Tolerance }

pub data Entry {
  record: Record,
  count: Count,
  sample: Summary?,  // None if too few birds were weighed.
  weight: Weight?,   // None after the last usable sample.
  totals: Totals,
}

pub fn build(setup: Setup, records: [Record]) -> List<Entry> {
  counts = census.count(setup.placed, records)
  samples =
    records.map(record => sample.summarize(record.weights, setup.min_sample, setup.tolerance))
  weights = growth.estimate(setup.start_weight, samples.map(summary => summary?.average))
  totals = conversion.running_totals(setup.placed, setup.start_weight, records, counts, weights)
  List.filled_by(records.size, at => Entry {
    record: records[at],
    count: counts[at],
    sample: samples[at],
    weight: weights.get(at),
    totals: totals[at],
  })
}
