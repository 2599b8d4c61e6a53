// Feed conversion for the last few days alone, as the difference of two days' running totals.
import time { Date }
import ./conversion
import ./ledger { Entry }
import ./units { Days, Placed }

pub data Period {
  from: Date,
  through: Date,
  ratio_thousandths: i128?,  // None if there's no gain in these days.
}

// Returns the `days` days that end on the latest measured weight, or as many as there are. Returns
// none if no day has one.
pub fn period(placed: Placed, entries: [Entry], days: Days) -> Period? {
  last = try entries.find_last_where(entry => entry.measured is not none)
  first = max(last + 1 - days, 0)
  (feed_before, gain_before) = totals_after(entries[..first])
  (feed_through, gain_through) = totals_after(entries[..last + 1])
  (feed, gain) = (feed_through - feed_before, gain_through - gain_before)
  is_doubtful = first > 0 and may_be_rounding(gain, entries[first - 1])
  Period {
    from: entries[first].record.date,
    through: entries[last].record.date,
    ratio_thousandths: if is_doubtful { none } else { conversion.ratio(feed, gain, placed) },
  }
}

// `conversion.ratio` allows a milligram a bird for rounding the weights that a gain ends at. If the
// weight that it starts from was rounded too, that can add almost another.
fn may_be_rounding(gain_milligrams: i128, day_before: Entry) -> Bool {
  gain_milligrams < 2 * i128(day_before.count.alive) and not has_exact_weight(day_before)
}

// Whether the day's weight was measured, and came to a whole number of milligrams.
fn has_exact_weight(entry: Entry) -> Bool {
  (weights, load) = (entry.record.weights, entry.record.load)
  average = i128((entry.measured else return false).units)
  if entry.sample is none {
    return average * load.birds == i128(load.weight.units) * 1000
  }

  average * weights.size == weights.sum(weight => i128(weight.units))
}

// The running feed in grams and gain in milligrams. Before the first record, both are 0.
fn totals_after(entries: [Entry]) -> (i128, i128) {
  totals = entries.last()?.totals else return (0, 0)
  (totals.feed_grams, totals.gain_milligrams else panic("days up to a measured one have a weight"))
}
