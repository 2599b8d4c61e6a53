// Feed conversion for the last few days alone, as the difference of two days' running totals.
import time { Date }
import ./census { is_possible, max_days }
import ./conversion { is_ratio }
import ./ledger { Entry, Setup, has_counts, has_running_totals }
import ./records { Record }
import ./units { Days, max_units }

pub data Period {
  from: Date,
  through: Date,
  ratio_thousandths: i128?,  // None if there's no gain in these days.
  unsampled: Date?,  // A day whose weight the gain rests on, though it has no usable sample.
}

spec fn is_last_measured(entries: [Entry], last: Int) -> Bool {
  0 <= last < entries.size
    and entries[last].measured is not none
    and every later in last + 1..entries.size { entries[later].measured is none }
}

spec fn gain_after(entries: [Entry]) -> i128? {
  if entries.size == 0 { 0 } else { entries[entries.size - 1].totals.gain_milligrams }
}

// Whether `period` names a day just when one of its ends needs a sample and has none. The starting
// weight needs none, and nor does an empty house. If both ends do, it names the earlier.
spec fn names_unsampled(period: Period, entries: [Entry], first: Int, last: Int) -> Bool {
  if not (0 <= first <= last < entries.size) { return false }
  starts_well = first == 0 or entries[first - 1].sample is not none
  ends_well = entries[last].count.alive == 0 or entries[last].sample is not none
  date = period.unsampled else return starts_well and ends_well
  if starts_well {
    not ends_well and date == entries[last].record.date
  } else {
    date == entries[first - 1].record.date
  }
}

// Whether `period` is for the entries from `first` through `last`. Its feed is that of their own
// records, each once.
spec fn covers(period: Period, entries: [Entry], first: Int, last: Int) -> Bool {
  if not (0 <= first <= last < entries.size) { return false }
  feed_grams = entries[first..last + 1].sum(day => day.record.feed.units)
  before = gain_after(entries[..first]) else return false
  after = gain_after(entries[..last + 1]) else return false
  began = entries[first].count.began
  is_start_exact = first == 0 or entries[first - 1].measured?.is_exact == true
  period.from == entries[first].record.date
    and period.through == entries[last].record.date
    and names_unsampled(period, entries, first, last)
    and is_ratio(period.ratio_thousandths, feed_grams, after - before, began, is_start_exact)
}

// Returns the `days` days that end on the latest measured weight, or as many as there are. Returns
// none if no day has one.
pub fn period(entries: [Entry], days: Days) -> Period? {
  proved require entries.size <= max_days and has_running_totals(entries)
  claim never panics
  claim (result is none) == every entry in entries { entry.measured is none }
  claim if result is some(found) {
    any last in 0..entries.size {
      is_last_measured(entries, last)
        and covers(found, entries, if days <= last { last - days + 1 } else { 0 }, last)
    }
  }

  last = try entries.find_last_where(entry => entry.measured is not none)
  first = max(last + 1 - days, 0)
  (feed_before, gain_before) = totals_after(entries[..first])
  (feed_through, gain_through) = totals_after(entries[..last + 1])
  (feed, gain) = (feed_through - feed_before, gain_through - gain_before)
  proof bound_feed(entries[first..last + 1])
  began = entries[first].count.began
  Period {
    from: entries[first].record.date,
    through: entries[last].record.date,
    ratio_thousandths: conversion.ratio(feed, gain, began, is_exact_after(entries[..first])),
    unsampled: unsampled_end(entries[..first], entries[last]),
  }
}

// A period's gain rests on what the living birds weighed at each end of it. Only a sample shows
// that, since a load may be a pick of the heavy ones.
fn unsampled_end(earlier: [Entry], last_day: Entry) -> Date? {
  if earlier.last() is some(day_before) and day_before.sample is none {
    return day_before.record.date
  }

  if last_day.sample is none and last_day.count.alive > 0 { last_day.record.date } else { none }
}

// Whether the weight after these days was neither rounded nor estimated. Before the first record,
// it's the starting weight, which is exact.
fn is_exact_after(entries: [Entry]) -> Bool {
  day = entries.last() else return true
  day.measured is some(average) and average.is_exact
}

// The running feed in grams and gain in milligrams. Before the first record, both are 0.
fn totals_after(entries: [Entry]) -> (i128, i128) {
  totals = entries.last()?.totals else return (0, 0)
  (totals.feed_grams, totals.gain_milligrams else panic("days up to a measured one have a weight"))
}

spec fn Period.has_date(self, date: Date) -> Bool {
  @from.day_number() <= date.day_number() <= @through.day_number()
}

// The dates that the grower is shown span the days that were asked for, unless the records begin
// later. A record's feed is in the figure just when it's dated within them. `ledger.build` claims
// what this requires.
pub proof fn agrees_with_dates(setup: Setup, records: [Record], entries: [Entry], days: Days) {
  require has_counts(entries, setup, records) and entries.size <= max_days
  require has_running_totals(entries)
  require every at in 0..records.size { is_possible(setup.placed, records, at) }
  claim if period(entries, days) is some(found) {
    found.from.day_number()
      == max(found.through.day_number() - days + 1, records[0].date.day_number())
  }

  claim if period(entries, days) is some(found) {
    any first in 0..records.size {
      any last in 0..records.size {
        covers(found, entries, first, last)
          and every at, record in records { found.has_date(record.date) == (first <= at <= last) }
      }
    }
  }

  prove every at in 0..records.size {
    records[at].date.day_number() == records[0].date.day_number() + at
  }
}

proof fn bound_feed(entries: [Entry]) {
  claim 0 <= entries.sum(day => day.record.feed.units) <= entries.size * max_units
}
