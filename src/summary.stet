// Chooses the figures for the summary that closes the ledger.
import time { Date }
import ./census { alive_after, bird_days_in, max_days }
import ./ledger { Entry, Setup, has_counts, has_measured, has_sample }
import ./records { Record }
import ./sample { is_uniformity }
import ./shipping { Settlement, Shipped, is_total }
import ./units { Birds, Percent, Placed, is_rounded }

// The flock at the end of its last recorded day.
pub data Summary {
  date: Date,
  alive: Birds,
  deaths: i128,
  culls: i128,
  shipped: Shipped?,  // None if no bird was shipped.
  bird_days: i128,
  measured: MeasuredDay?,   // None if every sample and every load is too small.
  sampled: SampledDay?,     // None if every sample is too thin.
  settlement: Settlement?,  // None if no bird was shipped, or any is alive.
}

// The latest day with a measured weight.
pub data MeasuredDay {
  date: Date,
  ratio_thousandths: i128?,  // None if there's no gain through that day.
}

// The latest day with a usable sample.
pub data SampledDay { date: Date, uniformity: Percent }

spec fn has_final_counts(summary: Summary, placed: Int, records: [Record]) -> Bool {
  records.size > 0
    and summary.date == records[records.size - 1].date
    and summary.deaths == records.sum(record => record.deaths)
    and summary.culls == records.sum(record => record.culls)
    and is_total(summary.shipped, records.map(record => record.load))
    and summary.alive + summary.deaths + summary.culls + (summary.shipped?.birds else 0) == placed
    and summary.bird_days == bird_days_in(placed, records)
}

spec fn gives_weight(entry: Entry, setup: Setup) -> Bool {
  entry.record.weights.size >= setup.min_sample
    or entry.record.load.is_large_enough(setup.min_sample, entry.count.began)
}

spec fn is_latest_measured(measured: MeasuredDay?, setup: Setup, entries: [Entry]) -> Bool {
  day = measured else return every entry in entries { not gives_weight(entry, setup) }
  any at in 0..entries.size {
    gives_weight(entries[at], setup)
      and day.date == entries[at].record.date
      and day.ratio_thousandths == entries[at].totals.ratio_thousandths
      and every later in at + 1..entries.size { not gives_weight(entries[later], setup) }
  }
}

spec fn is_latest_sampled(sampled: SampledDay?, setup: Setup, entries: [Entry]) -> Bool {
  day = sampled else return every entry in entries { entry.record.weights.size < setup.min_sample }
  any at in 0..entries.size {
    entries[at].record.weights.size >= setup.min_sample
      and day.date == entries[at].record.date
      and is_uniformity(day.uniformity, entries[at].record.weights, setup.tolerance)
      and every later in at + 1..entries.size {
        entries[later].record.weights.size < setup.min_sample
      }
  }
}

spec fn is_settlement(settlement: Settlement?, placed: Int, records: [Record]) -> Bool {
  shipped = records.sum(record => record.load.birds)
  is_sold_out = shipped > 0 and alive_after(placed, records) == 0
  figures = settlement else return not is_sold_out
  feed_grams = records.sum(record => record.feed.units)
  shipped_grams = records.sum(record => record.load.weight.units)
  is_sold_out
    and is_rounded(figures.ratio_thousandths, 1000 * feed_grams, shipped_grams)
    and is_rounded(figures.livability_hundredths, 10_000 * shipped, placed)
}

// Returns none if there are no entries.
pub fn summarize(placed: Placed, entries: [Entry]) -> Summary? {
  proved require entries.size <= max_days
  claim never panics

  last = try entries.last()
  shipped = shipping.total(entries.map(entry => entry.record.load))
  feed_grams = entries.sum(entry => i128(entry.record.feed.units))
  Summary {
    date: last.record.date,
    alive: last.count.alive,
    deaths: entries.sum(entry => i128(entry.record.deaths)),
    culls: entries.sum(entry => i128(entry.record.culls)),
    shipped,
    bird_days: last.count.bird_days,
    measured: latest_measured(entries),
    sampled: latest_sampled(entries),
    settlement: if shipped is some(sold) {
      shipping.settle(sold, placed, last.count.alive, feed_grams)
    } else {
      none
    },
  }
}

fn latest_measured(entries: [Entry]) -> MeasuredDay? {
  entry = try entries.last_where(candidate => candidate.measured is not none)
  MeasuredDay { date: entry.record.date, ratio_thousandths: entry.totals.ratio_thousandths }
}

fn latest_sampled(entries: [Entry]) -> SampledDay? {
  entry = try entries.last_where(candidate => candidate.sample is not none)
  SampledDay { date: entry.record.date, uniformity: (try entry.sample).uniformity }
}

// The summary of any ledger agrees with its records. `ledger.build` claims what this requires.
pub proof fn agrees_with_records(setup: Setup, records: [Record], entries: [Entry]) {
  require has_counts(entries, setup, records) and entries.size <= max_days
  require every entry in entries { has_sample(entry, setup) and has_measured(entry, setup) }
  claim (summarize(setup.placed, entries) is none) == (records.size == 0)
  claim if summarize(setup.placed, entries) is some(summary) {
    has_final_counts(summary, setup.placed, records)
  }

  claim if summarize(setup.placed, entries) is some(summary) {
    is_latest_measured(summary.measured, setup, entries)
  }

  claim if summarize(setup.placed, entries) is some(summary) {
    is_latest_sampled(summary.sampled, setup, entries)
  }
}

// So does its settlement, in which no sample has a part.
pub proof fn settlement_agrees_with_records(setup: Setup, records: [Record], entries: [Entry]) {
  require has_counts(entries, setup, records) and entries.size <= max_days
  claim if summarize(setup.placed, entries) is some(summary) {
    is_settlement(summary.settlement, setup.placed, records)
  }

  spec daily = entries.map(entry => entry.record.load)
  prove daily.sum(load => load.birds) == records.sum(record => record.load.birds)
  prove daily.sum(load => load.weight.units) == records.sum(record => record.load.weight.units)
  prove entries.sum(entry => i128(entry.record.feed.units))
    == records.sum(record => record.feed.units)
  if summarize(setup.placed, entries) is some(summary) and summary.shipped is some(shipped) {
    prove shipped.birds == records.sum(record => record.load.birds)
    prove shipped.grams == records.sum(record => record.load.weight.units)
    prove summary.alive == alive_after(setup.placed, records)
    if summary.settlement is some(figures) {
      prove is_rounded(
        figures.ratio_thousandths,
        1000 * entries.sum(entry => i128(entry.record.feed.units)),
        shipped.grams,
      )
      prove is_rounded(figures.livability_hundredths, 10_000 * shipped.birds, setup.placed)
    }
  }
}

// A grower is never settled while a bird is alive, or for more birds than were placed.
pub proof fn settles_only_an_empty_house(setup: Setup, records: [Record], entries: [Entry]) {
  require has_counts(entries, setup, records) and entries.size <= max_days
  claim if summarize(setup.placed, entries)?.settlement is some(figures) {
    records.sum(record => record.deaths + record.culls + record.load.birds) == setup.placed
      and 0 <= figures.livability_hundredths <= 10_000
  }

  settlement_agrees_with_records(setup, records, entries)
  if summarize(setup.placed, entries)?.settlement is some(figures) {
    bound_livability(figures, setup.placed, records)
  }
}

proof fn bound_livability(figures: Settlement, placed: Placed, records: [Record]) {
  require is_settlement(figures, placed, records)
  claim 0 <= figures.livability_hundredths <= 10_000
}

// Two ledgers with the same birds, feed and loads are settled alike, whatever their samples and
// their starting weights.
pub proof fn no_sample_changes_settlement(placed: Placed, one: [Entry], other: [Entry]) {
  require one.size == other.size <= max_days
  require every at in 0..one.size {
    one[at].count.alive == other[at].count.alive
      and one[at].record.feed == other[at].record.feed
      and one[at].record.load == other[at].record.load
  }

  claim summarize(placed, one)?.settlement == summarize(placed, other)?.settlement
}
