// Feed conversion for the last few days alone, as the difference of two days' running totals.
import time { Date }
import ./conversion
import ./ledger { Entry }
import ./units { Days, Placed }

pub data Period {
  from: Date,
  through: Date,
  ratio_thousandths: i128?,  // None if there's no gain in these days.
}

// Returns the `days` days that end on the latest measured weight, or as many as there are. Returns
// none if no day has one.
pub fn period(placed: Placed, entries: [Entry], days: Days) -> Period? {
  last = try entries.find_last_where(entry => entry.measured is not none)
  first = max(last + 1 - days, 0)
  (feed_before, gain_before) = totals_after(entries[..first])
  (feed, gain) = totals_after(entries[..last + 1])
  Period {
    from: entries[first].record.date,
    through: entries[last].record.date,
    ratio_thousandths: conversion.ratio(feed - feed_before, gain - gain_before, placed),
  }
}

// The running feed in grams and gain in milligrams. Before the first record, both are 0.
fn totals_after(entries: [Entry]) -> (i128, i128) {
  totals = entries.last()?.totals else return (0, 0)
  (totals.feed_grams, totals.gain_milligrams else panic("days up to a measured one have a weight"))
}
