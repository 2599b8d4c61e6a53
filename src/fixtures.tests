// Builds records for the tests, as values and as CSV.
import time { Date }
import ./averages { Average }
import ./loads { Load }
import ./records { Record }
import ./units { Amount, Birds, Weight }

pub const header = "date,deaths,culls,feed_kg,weights_g\n"
pub const load_header = "date,deaths,culls,feed_kg,weights_g,shipped,shipped_kg\n"

pub const ten_weights = "53 55 60 60 60 60 60 60 65 67"

// The README's flock of 25,000 birds of 42 g, from placement to settlement.
pub const settled: Str = embed "../examples/settled.csv"

// For 219 birds. The last load is over a tenth of those that are left after that day's deaths.
pub const loads_near_a_tenth = csv_with_loads([
  "2027-04-01,0,0,32,,19,22.8", "2027-04-02,0,0,30,,20,42", "2027-04-03,20,0,28,,17,20.4",
])

// A file that has these rows below its header.
pub fn csv(rows: [Text]) -> Text { header + rows.map(row => "{row}\n").join("") }

// The same, for rows that end with a load's two cells.
pub fn csv_with_loads(rows: [Text]) -> Text { load_header + rows.map(row => "{row}\n").join("") }

// The date of a flock's nth day, where the first is 2027-03-01.
pub fn date(n: Int) -> Date {
  Date.of(2027, 2, 28)?.plus_days(n) else panic("that's a date")
}

pub fn day(
  n: Int,
  deaths: Birds = 0,
  culls: Birds = 0,
  feed: Amount = 0,
  take weights: List<Weight> = [],
  shipped: Birds = 0,
  kg: Amount = 0,
) -> Record {
  Record { date: date(n), deaths, culls, feed, weights, load: Load { birds: shipped, weight: kg } }
}

pub fn exactly(weight: Weight) -> Average { Average { weight, is_exact: true } }
pub fn rounded_to(weight: Weight) -> Average { Average { weight, is_exact: false } }
