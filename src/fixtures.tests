// Builds records for the tests.
import time { Date }
import ./records { Record }
import ./units { Birds, Feed, Weight }

// The date of a flock's nth day, where the first is 2027-03-01.
pub fn date(n: Int) -> Date {
  Date.of(2027, 2, 28)?.plus_days(n) else panic("that's a date")
}

pub fn day(
  n: Int,
  deaths: Birds = 0,
  culls: Birds = 0,
  feed: Feed = 0,
  take weights: List<Weight> = [],
) -> Record {
  Record { date: date(n), deaths, culls, feed, weights }
}
