// Adds up a flock's loads, and settles it. No sample or estimate is passed in, so none can change
// these figures.
import ./census { max_days }
import ./loads { Load }
import ./units { Birds, Placed, is_rounded, max_units }

pub data Shipped {
  birds: i128,
  grams: i128,
  average_milligrams: i128,
  average_day_tenths: i128,  // The day on which the average bird left, where the first is 1.
}

// What the grower is paid on.
pub data Settlement { ratio_thousandths: i128, livability_hundredths: i128 }

// The sum, over the shipped birds, of the day on which each one left.
spec fn days_kept(daily: [Load]) -> Int {
  last = daily.last() else return 0
  days_kept(daily[..daily.size - 1]) + last.birds * daily.size
}

pub spec fn is_total(total: Shipped?, daily: [Load]) -> Bool {
  birds = daily.sum(load => load.birds)
  shipped = total else return birds == 0
  shipped.birds == birds > 0
    and shipped.grams == daily.sum(load => load.weight.units)
    and is_rounded(shipped.average_milligrams, 1000 * shipped.grams, birds)
    and is_rounded(shipped.average_day_tenths, 10 * days_kept(daily), birds)
}

// `daily` has a load for every day. Returns none if no bird was shipped.
pub fn total(daily: [Load]) -> Shipped? {
  proved require daily.size <= max_days
  claim is_total(result, daily)

  var birds: i128 = 0, grams: i128 = 0, days: i128 = 0
  for at, load in daily {
    invariant 0 <= 10 * birds <= grams <= at * max_units and birds <= days <= birds * max_days

    birds += load.birds
    grams += load.weight.units
    days += i128(load.birds) * (at + 1)
  }

  if birds == 0 { return none }
  Shipped {
    birds,
    grams,
    average_milligrams: (grams * 1000).div_round(birds, :half_up) else never,
    average_day_tenths: (days * 10).div_round(birds, :half_up) else never,
  }
}

// Returns none while birds are alive. The ratio has no credit for lost birds or the starting
// weight.
pub fn settle(shipped: Shipped, placed: Placed, alive: Birds, feed_grams: i128) -> Settlement? {
  proved require 0 < shipped.birds <= shipped.grams <= max_days * max_units
  proved require 0 <= feed_grams <= max_days * max_units
  claim (result is none) == (alive > 0)
  claim if result is some(figures) {
    is_rounded(figures.ratio_thousandths, 1000 * feed_grams, shipped.grams)
      and is_rounded(figures.livability_hundredths, 10_000 * shipped.birds, placed)
  }

  if alive > 0 { return none }
  Settlement {
    ratio_thousandths: (feed_grams * 1000).div_round(shipped.grams, :half_up) else never,
    livability_hundredths: (shipped.birds * 10_000).div_round(placed, :half_up) else never,
  }
}
