// Builds records for the tests.
import time { Date }
import ./loads { Load }
import ./records { Record }
import ./units { Amount, Birds, Weight }

// The date of a flock's nth day, where the first is 2027-03-01.
pub fn date(n: Int) -> Date {
  Date.of(2027, 2, 28)?.plus_days(n) else panic("that's a date")
}

pub fn day(
  n: Int,
  deaths: Birds = 0,
  culls: Birds = 0,
  feed: Amount = 0,
  take weights: List<Weight> = [],
  shipped: Birds = 0,
  kg: Amount = 0,
) -> Record {
  Record { date: date(n), deaths, culls, feed, weights, load: Load { birds: shipped, weight: kg } }
}
