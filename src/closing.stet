// Chooses the figures for the summary that closes the ledger.
import time { Date }
import ./census { bird_days_in, max_days }
import ./ledger { Entry, Setup, has_counts, has_measured, has_sample }
import ./records { Record }
import ./sample { is_uniformity }
import ./shipping { Shipped, is_total }
import ./units { Birds, Percent }

// The flock at the end of its last recorded day.
pub data Closing {
  date: Date,
  alive: Birds,
  deaths: i128,
  culls: i128,
  shipped: Shipped?,  // None if no bird was shipped.
  bird_days: i128,
  measured: MeasuredDay?,  // None if every sample and every load is too small.
  sampled: SampledDay?,    // None if every sample is too thin.
}

// The latest day with a measured weight.
pub data MeasuredDay {
  date: Date,
  ratio_thousandths: i128?,  // None if there's no gain through that day.
}

// The latest day with a usable sample.
pub data SampledDay { date: Date, uniformity: Percent }

spec fn is_closing_count(closing: Closing, placed: Int, records: [Record]) -> Bool {
  records.size > 0
    and closing.date == records[records.size - 1].date
    and closing.deaths == records.sum(record => record.deaths)
    and closing.culls == records.sum(record => record.culls)
    and is_total(closing.shipped, records.map(record => record.load))
    and closing.alive + closing.deaths + closing.culls + (closing.shipped?.birds else 0) == placed
    and closing.bird_days == bird_days_in(placed, records)
}

spec fn gives_weight(record: Record, setup: Setup) -> Bool {
  record.weights.size >= setup.min_sample or record.load.birds >= setup.min_sample
}

spec fn is_latest_measured(measured: MeasuredDay?, setup: Setup, entries: [Entry]) -> Bool {
  day = measured else return every entry in entries { not gives_weight(entry.record, setup) }
  any at in 0..entries.size {
    gives_weight(entries[at].record, setup)
      and day.date == entries[at].record.date
      and day.ratio_thousandths == entries[at].totals.ratio_thousandths
      and every later in at + 1..entries.size { not gives_weight(entries[later].record, setup) }
  }
}

spec fn is_latest_sampled(sampled: SampledDay?, setup: Setup, entries: [Entry]) -> Bool {
  day = sampled else return every entry in entries { entry.record.weights.size < setup.min_sample }
  any at in 0..entries.size {
    entries[at].record.weights.size >= setup.min_sample
      and day.date == entries[at].record.date
      and is_uniformity(day.uniformity, entries[at].record.weights, setup.tolerance)
      and every later in at + 1..entries.size {
        entries[later].record.weights.size < setup.min_sample
      }
  }
}

// Returns none if there are no entries.
pub fn summarize(entries: [Entry]) -> Closing? {
  proved require entries.size <= max_days

  last = try entries.last()
  Closing {
    date: last.record.date,
    alive: last.count.alive,
    deaths: entries.sum(entry => i128(entry.record.deaths)),
    culls: entries.sum(entry => i128(entry.record.culls)),
    shipped: shipping.total(entries.map(entry => entry.record.load)),
    bird_days: last.count.bird_days,
    measured: latest_measured(entries),
    sampled: latest_sampled(entries),
  }
}

fn latest_measured(entries: [Entry]) -> MeasuredDay? {
  entry = try entries.last_where(candidate => candidate.measured is not none)
  MeasuredDay { date: entry.record.date, ratio_thousandths: entry.totals.ratio_thousandths }
}

fn latest_sampled(entries: [Entry]) -> SampledDay? {
  entry = try entries.last_where(candidate => candidate.sample is not none)
  SampledDay { date: entry.record.date, uniformity: (try entry.sample).uniformity }
}

// The summary of any ledger agrees with its records. `ledger.build` claims what this requires.
pub proof fn agrees_with_records(setup: Setup, records: [Record], entries: [Entry]) {
  require has_counts(entries, setup, records) and entries.size <= max_days
  require every entry in entries { has_sample(entry, setup) and has_measured(entry, setup) }
  claim (summarize(entries) is none) == (records.size == 0)
  claim if summarize(entries) is some(closing) { is_closing_count(closing, setup.placed, records) }
  claim if summarize(entries) is some(closing) {
    is_latest_measured(closing.measured, setup, entries)
      and is_latest_sampled(closing.sampled, setup, entries)
  }
}
