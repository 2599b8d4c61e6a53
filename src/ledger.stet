// Puts each day's figures together.
import ./census { Count }
import ./records { Record }
import ./sample { Summary }
import ./units { Birds, SampleSize, Tolerance }

// What the grower says about the flock, apart from the daily records.
pub data Setup { placed: Birds, min_sample: SampleSize, tolerance: Tolerance }

pub data Entry {
  record: Record,
  count: Count,
  sample: Summary?,  // None if too few birds were weighed.
}

pub fn build(setup: Setup, records: [Record]) -> List<Entry> {
  counts = census.count(setup.placed, records)
  samples =
    records.map(record => sample.summarize(record.weights, setup.min_sample, setup.tolerance))
  List.filled_by(records.size, at => Entry {
    record: records[at],
    count: counts[at],
    sample: samples[at],
  })
}
