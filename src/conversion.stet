// Feed conversion, with credit for what the lost and the shipped birds gained.
import ./census { Count, alive_after, max_days }
import ./records { Record }
import ./units { Birds, Weight, is_rounded, max_units }

// No flock gains or loses more, so the difference of two gains fits in an i128.
const max_gain = i128(max_units) * max_units
type Gain = i128 where -max_gain <= it <= max_gain

// Running totals at the end of a day. They're wide enough for any counts and weights.
pub data Totals {
  feed_grams: i128,
  gain_milligrams: Gain?,    // None if the day has no weight.
  ratio_thousandths: i128?,  // None if it has no weight, or there's no gain.
}

// What the birds that were lost in the first `days` days weighed, each on the day it was lost.
spec fn lost_weight(records: [Record], daily_weights: [Weight], days: Int) -> Int {
  if not (0 < days <= min(records.size, daily_weights.size)) { return 0 }
  lost = records[days - 1].deaths + records[days - 1].culls
  lost_weight(records, daily_weights, days - 1) + lost * daily_weights[days - 1].units
}

// What the scale said of the birds that were shipped on these days, in milligrams.
spec fn shipped_weight(days: [Record]) -> Int { 1000 * days.sum(day => day.load.weight.units) }

pub spec fn is_ratio(
  ratio: i128?,
  feed_grams: Int,
  gain_milligrams: Int,
  birds: Int,
  is_start_exact: Bool,
) -> Bool {
  has_gain = gain_milligrams > birds and (is_start_exact or gain_milligrams >= 2 * birds)
  thousandths = ratio else return not has_gain
  has_gain and is_rounded(thousandths, feed_grams * 1_000_000, gain_milligrams)
}

// The gain is what the living birds weigh and the lost and shipped ones weighed, less what was
// placed.
pub spec fn are_totals(
  totals: Totals,
  placed: Int,
  start: Weight,
  records: [Record],
  daily_weights: [Weight],
  at: Int,
) -> Bool {
  if not (0 <= at < records.size) { return false }
  if totals.feed_grams != records[..at + 1].sum(record => record.feed.units) { return false }
  if at >= daily_weights.size {
    return totals.gain_milligrams is none and totals.ratio_thousandths is none
  }

  living_weight = alive_after(placed, records[..at + 1]) * daily_weights[at].units
  gone_weight = lost_weight(records, daily_weights, at + 1) + shipped_weight(records[..at + 1])
  totals.gain_milligrams is some(gain)
    and gain == living_weight + gone_weight - placed * start.units
    and is_ratio(totals.ratio_thousandths, totals.feed_grams, gain, placed, is_start_exact: true)
}

// Returns the totals for each record. `daily_weights` may end before the records do.
pub fn running_totals(
  placed: Birds,
  start: Weight,
  records: [Record],
  counts: [Count],
  daily_weights: [Weight],
) -> List<Totals> {
  proved require counts.size == records.size <= max_days
  proved require every at, count in counts { count.alive == alive_after(placed, records[..at + 1]) }
  claim never panics
  claim result.size == records.size
  claim every at, totals in result {
    are_totals(totals, placed, start, records, daily_weights, at)
  }

  var days = List<Totals>(), feed_grams: i128 = 0, gone_milligrams: i128 = 0
  for at, record in records {
    invariant days.size == at and feed_grams == records[..at].sum(day => day.feed.units)
    invariant at > daily_weights.size
      or gone_milligrams == lost_weight(records, daily_weights, at) + shipped_weight(records[..at])
    invariant 0 <= feed_grams <= at * max_units
    invariant 0 <= gone_milligrams <= (placed - alive_after(placed, records[..at])) * max_units

    spec lost = record.deaths + record.culls
    prove counts[at].alive == alive_after(placed, records[..at]) - lost - record.load.birds
    feed_grams += record.feed.units
    weight = daily_weights.get(at) else {
      days.push(Totals { feed_grams, gain_milligrams: none, ratio_thousandths: none })
      continue
    }

    prove 0 <= lost * weight.units <= lost * max_units
    gone_milligrams += (i128(record.deaths) + record.culls) * weight.units
    gone_milligrams += i128(record.load.weight.units) * 1000
    gain = i128(counts[at].alive) * weight.units + gone_milligrams - i128(placed) * start.units
    days.push(Totals {
      feed_grams,
      gain_milligrams: gain,
      ratio_thousandths: ratio(feed_grams, gain, placed, is_start_exact: true),
    })
  }

  days
}

// `birds` is how many began the days that the feed and the gain are for, and `is_start_exact` is
// whether their weight then was neither rounded nor estimated.
pub fn ratio(feed_grams: i128, gain_milligrams: i128, birds: Birds, is_start_exact: Bool) -> i128? {
  proved require 0 <= feed_grams <= max_days * max_units
  claim is_ratio(result, feed_grams, gain_milligrams, birds, is_start_exact)

  if not is_enough_gain(gain_milligrams, birds, is_start_exact) { return none }
  (feed_grams * 1_000_000).div_round(gain_milligrams, :half_up)
}

// A gain is enough to divide by only if rounding can't be all of it. Rounding an average, and then
// an estimate, can add half a milligram each to a weight that the gain ends at. So up to 1 mg a
// bird may be no gain at all. If the weight that it starts from isn't exact either, that can add
// almost 1 mg more.
fn is_enough_gain(gain_milligrams: i128, birds: Birds, is_start_exact: Bool) -> Bool {
  gain_milligrams > birds and (is_start_exact or gain_milligrams >= 2 * i128(birds))
}

// A flock that never outweighed its start, on the scale or off it, is never shown a ratio, however
// many birds it lost.
pub proof fn no_ratio_without_growth(
  totals: Totals,
  placed: Birds,
  start: Weight,
  records: [Record],
  daily_weights: [Weight],
  at: Int,
) {
  require are_totals(totals, placed, start, records, daily_weights, at)
  require alive_after(placed, records[..at + 1]) >= 0
  require every weight in daily_weights { weight <= start }
  require every record in records { record.load.is_no_heavier(start) }
  claim totals.ratio_thousandths is none

  if at < daily_weights.size {
    bound_gone_weight(placed, start, records, daily_weights, at + 1)
  }
}

// Losing or shipping birds that had grown never takes away from what the survivors gained.
pub proof fn losses_cost_no_gain(
  totals: Totals,
  placed: Birds,
  start: Weight,
  records: [Record],
  daily_weights: [Weight],
  at: Int,
) {
  require are_totals(totals, placed, start, records, daily_weights, at) and at < daily_weights.size
  require every weight in daily_weights { weight >= start }
  require every record in records { record.load.is_no_lighter(start) }
  claim totals.gain_milligrams is some(gain)
    and gain >= alive_after(placed, records[..at + 1]) * (daily_weights[at].units - start.units)

  bound_gone_weight(placed, start, records, daily_weights, at + 1)
}

// If every bird was shipped, no sample or estimate has any part in the gain.
pub proof fn shipped_birds_count_at_the_scale(
  totals: Totals,
  placed: Birds,
  start: Weight,
  records: [Record],
  daily_weights: [Weight],
  at: Int,
) {
  require are_totals(totals, placed, start, records, daily_weights, at) and at < daily_weights.size
  require every record in records { record.deaths == 0 and record.culls == 0 }
  require alive_after(placed, records[..at + 1]) == 0
  claim totals.gain_milligrams is some(gain)
    and gain
      == 1000 * records[..at + 1].sum(record => record.load.weight.units) - placed * start.units

  no_lost_weight(records, daily_weights, at + 1)
}

proof fn no_lost_weight(records: [Record], daily_weights: [Weight], days: Int) {
  require every record in records { record.deaths == 0 and record.culls == 0 }
  claim lost_weight(records, daily_weights, days) == 0

  if days > 0 { no_lost_weight(records, daily_weights, days - 1) }
}

proof fn bound_gone_weight(
  placed: Int,
  start: Weight,
  records: [Record],
  daily_weights: [Weight],
  days: Int,
) {
  require 0 <= days <= min(records.size, daily_weights.size)

  spec when_placed = (placed - alive_after(placed, records[..days])) * start.units
  spec when_gone = lost_weight(records, daily_weights, days) + shipped_weight(records[..days])
  claim if daily_weights.all(weight => weight <= start)
      and records.all(record => record.load.is_no_heavier(start)) {
    when_gone <= when_placed
  }

  claim if daily_weights.all(weight => weight >= start)
      and records.all(record => record.load.is_no_lighter(start)) {
    when_gone >= when_placed
  }

  if days > 0 {
    bound_gone_weight(placed, start, records, daily_weights, days - 1)
  }
}
