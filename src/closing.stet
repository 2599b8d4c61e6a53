// Chooses the figures for the summary that closes the ledger.
import time { Date }
import ./census { bird_days_in }
import ./ledger { Entry, Setup, has_counts, has_sample }
import ./records { Record }
import ./sample { is_uniformity }
import ./units { Birds, Percent }

// The flock at the end of its last recorded day.
pub data Closing {
  date: Date,
  alive: Birds,
  deaths: i128,
  culls: i128,
  shipped: i128,
  bird_days: i128,
  sampled: SampledDay?,  // None if every sample is too thin.
}

// The figures that need a weight, which are those of the latest usable sample.
pub data SampledDay {
  date: Date,
  uniformity: Percent,
  ratio_thousandths: i128?,  // None if there's no gain through that day.
}

spec fn is_closing_count(closing: Closing, placed: Int, records: [Record]) -> Bool {
  records.size > 0
    and closing.date == records[records.size - 1].date
    and closing.deaths == records.sum(record => record.deaths)
    and closing.culls == records.sum(record => record.culls)
    and closing.shipped == records.sum(record => record.load.birds)
    and closing.alive + closing.deaths + closing.culls + closing.shipped == placed
    and closing.bird_days == bird_days_in(placed, records)
}

spec fn is_latest_sampled(sampled: SampledDay?, setup: Setup, entries: [Entry]) -> Bool {
  day = sampled else return every entry in entries { entry.record.weights.size < setup.min_sample }
  any at in 0..entries.size {
    entries[at].record.weights.size >= setup.min_sample
      and day.date == entries[at].record.date
      and is_uniformity(day.uniformity, entries[at].record.weights, setup.tolerance)
      and day.ratio_thousandths == entries[at].totals.ratio_thousandths
      and every later in at + 1..entries.size {
        entries[later].record.weights.size < setup.min_sample
      }
  }
}

// Returns none if there are no entries.
pub fn summarize(entries: [Entry]) -> Closing? {
  last = try entries.last()
  Closing {
    date: last.record.date,
    alive: last.count.alive,
    deaths: entries.sum(entry => i128(entry.record.deaths)),
    culls: entries.sum(entry => i128(entry.record.culls)),
    shipped: entries.sum(entry => i128(entry.record.load.birds)),
    bird_days: last.count.bird_days,
    sampled: latest_sampled(entries),
  }
}

fn latest_sampled(entries: [Entry]) -> SampledDay? {
  entry = try entries.last_where(candidate => candidate.sample is not none)
  SampledDay {
    date: entry.record.date,
    uniformity: (try entry.sample).uniformity,
    ratio_thousandths: entry.totals.ratio_thousandths,
  }
}

// The summary of any ledger agrees with its records. `ledger.build` claims what this requires.
pub proof fn agrees_with_records(setup: Setup, records: [Record], entries: [Entry]) {
  require has_counts(entries, setup, records)
  require every entry in entries { has_sample(entry, setup) }
  claim (summarize(entries) is none) == (records.size == 0)
  claim if summarize(entries) is some(closing) { is_closing_count(closing, setup.placed, records) }
  claim if summarize(entries) is some(closing) {
    is_latest_sampled(closing.sampled, setup, entries)
  }
}
