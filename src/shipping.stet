// Adds up a flock's loads. No sample or estimate is passed in, so none can change these figures.
import ./census { max_days }
import ./loads { Load }
import ./units { is_rounded }

const max_units = Int.max_value()  // The most birds or grams that a load can hold.

pub data Shipped {
  birds: i128,
  grams: i128,
  average_milligrams: i128,
  average_day_tenths: i128,  // The day on which the average bird left, where the first is 1.
}

// The sum, over the shipped birds, of the day on which each one left.
spec fn days_kept(daily: [Load]) -> Int {
  last = daily.last() else return 0
  days_kept(daily[..daily.size - 1]) + last.birds * daily.size
}

pub spec fn is_total(total: Shipped?, daily: [Load]) -> Bool {
  birds = daily.sum(load => load.birds)
  shipped = total else return birds == 0
  shipped.birds == birds > 0
    and shipped.grams == daily.sum(load => load.weight.units)
    and is_rounded(shipped.average_milligrams, 1000 * shipped.grams, birds)
    and is_rounded(shipped.average_day_tenths, 10 * days_kept(daily), birds)
}

// `daily` has a load for every day. Returns none if no bird was shipped.
pub fn total(daily: [Load]) -> Shipped? {
  proved require daily.size <= max_days
  claim is_total(result, daily)

  var birds: i128 = 0, grams: i128 = 0, days: i128 = 0
  for at, load in daily {
    invariant birds == daily[..at].sum(earlier => earlier.birds)
    invariant grams == daily[..at].sum(earlier => earlier.weight.units)
    invariant days == days_kept(daily[..at])
    invariant 0 <= 10 * birds <= grams <= at * max_units and birds <= days <= birds * max_days

    birds += load.birds
    grams += load.weight.units
    days += i128(load.birds) * (at + 1)
  }

  if birds == 0 { return none }
  Shipped {
    birds,
    grams,
    average_milligrams: (grams * 1000).div_round(birds, :half_up) else never,
    average_day_tenths: (days * 10).div_round(birds, :half_up) else never,
  }
}
