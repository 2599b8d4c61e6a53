// Counts the living birds day by day, and rejects records that can't be true.
import time { Date }
import ./records { Record }
import ./units { Birds, Weight }

// More days than there are from year 0 to 9999. No two records can have the same date.
pub const max_days = 10_000 * 366

// A day's heaviest bird may weigh this many times its lightest, which leaves room for a real runt.
const max_spread = 8

// The birds that began a day, and the flock at its end.
pub data Count { began: Birds, alive: Birds, bird_days: i128 }

pub data Rejected { date: Date, reason: Reason }

pub type Reason =
  | too_many_gone(deaths: Birds, culls: Birds, shipped: Birds, alive: Birds)
  | not_next_day(previous: Date)
  | none_to_weigh
  | too_far_apart(heaviest: Weight, lightest: Weight)

Rejected is Shown {
  fn text(self) -> Text {
    match @reason {
      :too_many_gone(deaths, culls, shipped, alive) =>
        "{@date}: {departures(deaths, culls, shipped)} is more than the {alive} alive that day"
      :not_next_day(previous) =>
        "{@date}: this record follows {previous}, but there must be one for each day, in order"
      :none_to_weigh => "{@date}: this record has weights, but no birds were left to weigh"
      :too_far_apart(heaviest, lightest) => "{@date}: the heaviest weight, {in_grams(heaviest)}, "
        + "is more than {max_spread} times the lightest, {in_grams(lightest)}"
    }
  }
}

// Says how a day's birds left the flock, with no word of shipping unless some were shipped.
fn departures(deaths: Birds, culls: Birds, shipped: Birds) -> Text {
  if shipped == 0 { return "{deaths} dead and {culls} culled" }
  "{deaths} dead, {culls} culled and {shipped} shipped"
}

fn in_grams(weight: Weight) -> Text { "{weight.text().without_trailing_zeros()} g" }

spec fn gone(day: Record) -> Int { day.deaths + day.culls + day.load.birds }

// The birds that are left after these days, which is also how many begin the next.
pub spec fn alive_after(placed: Int, days: [Record]) -> Int { placed - days.sum(day => gone(day)) }

// A flock never grows in number.
pub proof fn alive_never_rises(placed: Int, records: [Record], earlier: Int, later: Int) {
  require 0 <= earlier <= later <= records.size
  claim alive_after(placed, records[..later]) <= alive_after(placed, records[..earlier])

  if earlier < later { alive_never_rises(placed, records, earlier, later - 1) }
}

pub spec fn bird_days_in(placed: Int, days: [Record]) -> Int {
  if days.size == 0 { return 0 }
  earlier = days[..days.size - 1]
  bird_days_in(placed, earlier) + alive_after(placed, earlier)
}

// The first record may have any date.
spec fn is_next_day(records: [Record], at: Int) -> Bool {
  if not (0 < at < records.size) { return true }
  records[at].date.day_number() == records[at - 1].date.day_number() + 1
}

// Whether no bird weighs more than 8 times as much as another.
spec fn are_alike(weights: [Weight]) -> Bool {
  every one in weights {
    every other in weights { one.units <= 8 * other.units }
  }
}

// Whether the record at `at` can follow those before it.
pub spec fn is_possible(placed: Int, records: [Record], at: Int) -> Bool {
  0 <= at < records.size
    and gone(records[at]) <= alive_after(placed, records[..at])
    and is_next_day(records, at)
    and (records[at].weights.size == 0 or alive_after(placed, records[..at]) > 0)
    and are_alike(records[at].weights)
}

// Whether `reason` is true of the record at `at`, and has its numbers. A wrong date comes first,
// since the birds alive on such a day aren't known. Then come too many birds lost and shipped, no
// birds to weigh and weights that are too far apart.
spec fn is_reason(reason: Reason, placed: Int, records: [Record], at: Int) -> Bool {
  if not (0 <= at < records.size) { return false }
  match reason {
    :too_many_gone(deaths, culls, shipped, alive) => is_next_day(records, at)
      and deaths == records[at].deaths
      and culls == records[at].culls
      and shipped == records[at].load.birds
      and alive == alive_after(placed, records[..at])
      and deaths + culls + shipped > alive
    :not_next_day(previous) =>
      at > 0 and previous == records[at - 1].date and not is_next_day(records, at)
    :none_to_weigh => is_next_day(records, at)
      and gone(records[at]) == 0
      and alive_after(placed, records[..at]) == 0
      and records[at].weights.size > 0
    :too_far_apart(heaviest, lightest) => is_next_day(records, at)
      and gone(records[at]) <= alive_after(placed, records[..at])
      and alive_after(placed, records[..at]) > 0
      and records[at].weights.has(heaviest)
      and records[at].weights.has(lightest)
      and records[at].weights.all(weight => lightest <= weight <= heaviest)
      and heaviest.units > 8 * lightest.units
  }
}

// Whether `rejected` has the date of the first impossible record, and says what's wrong with it.
pub spec fn is_first_impossible(placed: Int, records: [Record], rejected: Rejected) -> Bool {
  any at in 0..records.size {
    records[at].date == rejected.date
      and is_reason(rejected.reason, placed, records, at)
      and not is_possible(placed, records, at)
      and every earlier in 0..at { is_possible(placed, records, earlier) }
  }
}

// Returns a count for each record. A bird counts for the whole of the day on which it's lost or
// shipped.
pub fn count(placed: Birds, records: [Record]) -> List<Count> {
  claim succeeds == every at in 0..records.size { is_possible(placed, records, at) }
  claim if fails Rejected(rejected) { is_first_impossible(placed, records, rejected) }
  claim if succeeds { result.size == records.size <= max_days }
  claim if succeeds {
    every at, day in result {
      day.began == alive_after(placed, records[..at])
        and day.alive == alive_after(placed, records[..at + 1])
        and day.bird_days == bird_days_in(placed, records[..at + 1])
    }
  }

  // No bird comes back to life, and an empty house earns no bird-days.
  claim if succeeds {
    every at in 1..result.size {
      result[at].alive <= result[at - 1].alive <= placed
        and (result[at - 1].alive > 0 or result[at].bird_days == result[at - 1].bird_days)
    }
  }

  var counts = List<Count>(), alive: Birds = placed, bird_days: i128 = 0
  for at, record in records {
    invariant at == 0 or records[at - 1].date.day_number() == records[0].date.day_number() + at - 1

    if at > 0 and time.days_between(records[at - 1].date, record.date) != 1 {
      fail Rejected { date: record.date, reason: :not_next_day(records[at - 1].date) }
    }

    if i128(record.deaths) + record.culls + record.load.birds > alive {
      fail Rejected {
        date: record.date,
        reason: :too_many_gone(record.deaths, record.culls, record.load.birds, alive),
      }
    }

    if alive == 0 and not record.weights.is_empty() {
      fail Rejected { date: record.date, reason: :none_to_weigh }
    }

    if record.weights.max() is some(heaviest)
        and record.weights.min() is some(lightest)
        and heaviest.units > i128(lightest.units) * max_spread {
      fail Rejected { date: record.date, reason: :too_far_apart(heaviest, lightest) }
    }

    began = alive
    bird_days += began
    alive = began - record.deaths - record.culls - record.load.birds
    counts.push(Count { began, alive, bird_days })
  }

  counts
}
