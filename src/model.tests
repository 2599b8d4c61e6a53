// A slow model of the ledger that follows each bird, and calls none of the program's code.

type Few = Int where 0 <= it <= 3
type WholeGrams = Int where 30 <= it <= 70  // Near the start, so that gains can be of either sign.
pub data Day { deaths: Few, culls: Few, feed_grams: u8, weights: List<WholeGrams> }

pub type Outcome = ledger(rows: List<List<Text>>) | rejected(day: Int)

const start_milligrams = 40_000
const min_sample = 3
pub const options = "--weight 40 --min-sample 3"

// Returns the cells of each day's line, apart from the date. Days count from 1.
pub fn outcome(placed: Int, percent: Int, days: [Day]) -> Outcome {
  var lost_on = List<Int?>(), rows = List<List<Text>>()
  for _ in 0..placed { lost_on.push(none) }
  for at, day in days {
    today = at + 1
    for _ in 0..day.deaths + day.culls {
      bird = lost_on.find_where(lost => lost is none) else return :rejected(today)
      lost_on[bird] = today
    }

    feed = days[..today].sum(each_day => Int(each_day.feed_grams))
    var weight = "n/a", gain = "n/a", ratio = "n/a"
    if milligrams(days, today) is some(estimate) {
      weight = (if day.weights.size < min_sample { "~" } else { "" }) + decimal(estimate, 1000, 1)
      gained = lost_on.sum(lost => {
        (milligrams(days, lost else today) else panic("it's no later than today"))
          - start_milligrams
      })

      gain = decimal(gained, 1_000_000, 3)
      if gained > 0 { ratio = decimal(feed * 1000, gained, 3) }
    }

    rows.push([
      "{day.deaths}",
      "{day.culls}",
      "{lost_on.count(lost => lost is none)}",
      "{lost_on.sum(lost => lost else today)}",
      "{day.weights.size}",
      uniformity(day.weights, percent),
      weight,
      decimal(feed, 1000, 3),
      gain,
      ratio,
    ])
  }

  :ledger(rows)
}

fn measured(days: [Day], day: Int) -> Int? {
  if day == 0 { return start_milligrams }
  weights = days[day - 1].weights
  if weights.size < min_sample { none } else { nearest(weights.sum() * 1000, weights.size) }
}

fn milligrams(days: [Day], day: Int) -> Int? {
  if measured(days, day) is some(average) { return average }
  var before = day, after = day
  while measured(days, before) is none { before -= 1 }
  while measured(days, after) is none {
    if after == days.size { return none }
    after += 1
  }

  from = try measured(days, before)
  to = try measured(days, after)
  nearest(from * (after - before) + (to - from) * (day - before), after - before)
}

fn uniformity(weights: [WholeGrams], percent: Int) -> Text {
  if weights.size < min_sample { return "n/a" }
  total = weights.sum()
  outside = weights.count(weight => {
    scaled = 100 * weight * weights.size
    scaled < (100 - percent) * total or scaled > (100 + percent) * total
  })

  decimal(100 * (weights.size - outside), weights.size, 2) + "%"
}

fn nearest(numerator: Int, denominator: Int) -> Int {
  (2 * numerator + denominator) / (2 * denominator)
}

fn decimal(numerator: Int, denominator: Int, places: Int) -> Text {
  scale = 10.pow(places)
  units = nearest(numerator.abs() * scale, denominator)
  sign = if numerator < 0 and units > 0 { "-" } else { "" }
  "{sign}{units / scale}.{(units % scale).zero_pad(places)}"
}
