// A slow model of the command that follows each bird, and calls none of the program's code.
import ./fixtures { date }

type SmallFlock = Int where 1 <= it <= 60
type Few = Int where 0 <= it <= 3
type Positive = Int where it >= 1
type Whole = Int where 0 <= it <= 100
type Thousandths = Int where 0 <= it <= 999
type Offset = Int where -10 <= it <= 30
type Smallest = Int where 2 <= it <= 12
pub type DayNumber = Int where 1 <= it <= 40

// Weights near the start give gains of either sign, halves to round, and birds on the band's edge.
type Reading = grams_over(Offset) | milligrams_over(Offset) | band_edge(Bool) | milligrams(Positive)
type Meal = grams(u8) | kilograms(u16, Thousandths) | any_grams(Positive)
type Band = percent(Whole) | hundredths(Whole, Whole) | unstated

type Crate = Int where 0 <= it <= 60

// The spare grams leave an average that has to be rounded.
data Truck { birds: Crate, average: Reading, spare_grams: Few }
data Day { deaths: Few, culls: Few, feed: Meal, weights: List<Reading>, truck: Truck? }

type Fate = housed | lost(day: Int) | shipped(day: Int)

pub data Flock {
  placed: SmallFlock,
  start: (u16, Thousandths),  // Grams and milligrams.
  band: Band,
  smallest: Smallest?,
  first_day: u16,
  misdated: (DayNumber, Offset)?,  // That day's date is out by so many days.
  days: List<Day>,                 // These count from 1.
}

// `ledger` has the lines below the heading, apart from the key. The table's have single spaces.
pub type Outcome = ledger(rows: List<Text>, summary: List<Text>) | rejected(message: Text) | empty

pub fn Flock.options(self) -> Text {
  var options = "--birds {@placed} --weight {short(decimal(@start_milligrams(), 1000, 3))}"
  if @band is not :unstated { options.add(" --within {@percent_text()}") }
  if @smallest is some(birds) { options.add(" --min-sample {birds}") }
  options
}

pub fn Flock.csv(self) -> Text {
  has_trucks = @days.any(day => day.truck is not none)
  var rows =
    "date,deaths,culls,feed_kg,weights_g{if has_trucks { ",shipped,shipped_kg" } else { "" }}\n"
  for at, day in @days {
    feed = short(decimal(grams(day.feed), 1000, 3))
    weights = @weighed(at + 1).map(weight => short(decimal(weight, 1000, 3))).join(" ")
    rows.add("{date(@day_number(at + 1))},{day.deaths},{day.culls},{feed},{weights}")
    if day.truck is not none {
      rows.add(",{day.shipped()},{short(decimal(@shipped_grams(at + 1), 1000, 3))}")
    } else if has_trucks {
      rows.add(",,")
    }

    rows.add("\n")
  }

  rows
}

// The same flock, with no weights that would be rejected. Few long records are drawn that way.
pub fn Flock.weighed_with_care(self) -> Flock {
  var days = List<Day>()
  for at, day in @days {
    gone = @days[..at].sum(earlier => earlier.deaths + earlier.culls + earlier.shipped())
    weights: List<i128> = if gone < @placed { @weighed(at + 1) } else { [] }
    runt = ((weights.max() else 0) + 7) / 8
    days.push(Day { ..day, weights: weights.map(weight => :milligrams(Int(max(weight, runt)))) })
  }

  Flock { ..self, days }
}

pub fn Flock.unshipped(self) -> Flock {
  Flock { ..self, days: @days.map(day => Day { ..day, truck: none }) }
}

// The same flock, in which no day loses and ships too many. In a final catch, the last day ships
// all that are left.
pub fn Flock.counted_with_care(self, has_final_catch: Bool) -> Flock {
  var days = List<Day>(), left: Int = @placed
  for at, day in @days {
    deaths = min(day.deaths, left)
    culls = min(day.culls, left - deaths)
    left -= deaths + culls
    is_final = has_final_catch and at == @days.size - 1
    birds = if is_final { left } else { day.shipped() % (left + 1) }
    left -= birds
    truck = day.truck else Truck { birds: 0, average: :grams_over(30), spare_grams: 1 }
    days.push(Day { ..day, deaths, culls, truck: Truck { ..truck, birds } })
  }

  Flock { ..self, days }
}

pub fn Flock.outcome(self) -> Outcome {
  if @days.is_empty() { return :empty }
  var fates = List.filled(@placed, Fate.housed), rows = List<Text>()
  var dead = 0, culled = 0, alive = 0, bird_days = 0
  var conversion = "unavailable: no sample has {@min_sample()} birds or more (see --min-sample)"
  var evenness = conversion
  for at, day in @days {
    today = at + 1
    dated = date(@day_number(today))
    if today > 1 and @day_number(today) != @day_number(today - 1) + 1 {
      return :rejected(
        "{dated}: this record follows {date(@day_number(today - 1))}, "
          + "but there must be one for each day, in order"
      )
    }

    at_dawn = fates.count(fate => fate is :housed)
    for turn in 0..day.deaths + day.culls + day.shipped() {
      bird = fates.find(:housed) else return :rejected(
        "{dated}: {tally(day.deaths, day.culls, day.shipped())} is more than the {at_dawn} alive that day"
      )
      is_lost = turn < day.deaths + day.culls
      fates[bird] = if is_lost { :lost(today) } else { :shipped(today) }
      if turn < day.deaths { dead += 1 } else if is_lost { culled += 1 }
    }

    if at_dawn == 0 and not day.weights.is_empty() {
      return :rejected("{dated}: this record has weights, but no birds were left to weigh")
    }

    if @weighed(today).sorted() is [lightest, .., heaviest] and heaviest > 8 * lightest {
      return :rejected(
        "{dated}: the heaviest weight, {short(decimal(heaviest, 1000, 3))} g, "
          + "is more than 8 times the lightest, {short(decimal(lightest, 1000, 3))} g"
      )
    }

    alive = fates.count(fate => fate is :housed)
    bird_days = fates.sum(fate => fate.last_day(today))
    feed = @days[..today].sum(each_day => grams(each_day.feed))
    is_measured = @measured(today) is not none
    var weight = "n/a", gain = "n/a", ratio = "n/a", share = "n/a"
    if @milligrams(today) is some(estimate) {
      weight = (if is_measured { "" } else { "~" }) + decimal(estimate, 1000, 1)
      unshipped = fates.filter(fate => fate is not :shipped(_)).sum(fate => {
        @milligrams(fate.last_day(today)) else panic("it's no later than today")
      })

      gained = unshipped + 1000 * @shipped_grams_through(today) - @placed * @start_milligrams()
      gain = decimal(gained, 1_000_000, 3)
      if gained > @placed { ratio = decimal(feed * 1000, gained, 3) }
    }

    // Each usable sample or measured weight replaces what the summary had from the one before.
    if day.weights.size >= @min_sample() {
      share = @uniformity(today)
      evenness = "{share} within {@percent_text()}% of the average on {dated}"
    }

    if is_measured {
      conversion = if ratio == "n/a" {
        "unavailable: no weight was gained through {dated}"
      } else {
        "{ratio} through {dated}, adjusted for losses"
      }
    }

    load = if @has_shipped() { " {day.shipped()}" } else { "" }
    counts = "{day.deaths} {day.culls}{load} {alive} {bird_days} {day.weights.size}"
    rows.push("{dated} {counts} {share} {weight} {decimal(feed, 1000, 3)} {gain} {ratio}")
  }

  shipped = fates.count(fate => fate is :shipped(_))
  var summary: List<Text> = [
    "Birds            {alive} alive of {@placed}, with {tally(dead, culled, shipped)}",
    "Bird-days        {bird_days} through {date(@day_number(@days.size))}",
    "Feed conversion  {conversion}",
    "Uniformity       {evenness}",
  ]

  if shipped > 0 {
    sold = @shipped_grams_through(@days.size)
    average = decimal(nearest(1000 * sold, shipped), 1000, 1)
    age = decimal(fates.sum(fate => if fate is :shipped(day) { day } else { 0 }), shipped, 1)
    summary.push(
      "Shipped          {decimal(sold, 1000, 3)} kg, averaging {average} g after {age} days"
    )

    eaten = @days.sum(day => grams(day.feed))
    paid_on = "FCR {decimal(eaten, sold, 3)}, livability {decimal(100 * shipped, @placed, 2)}%"
    settlement = if alive > 0 { "unavailable: {alive} still alive" } else { paid_on }
    summary.push("Settlement       {settlement}")
  }

  :ledger(rows, summary)
}

// What Recent FCR says, if there's a ledger. It follows just the birds that began the period, and
// uses no running figure.
pub fn Flock.recent(self, days: Int) -> Text {
  var last = @days.size
  while @measured(last) is none { last -= 1 }
  if last == 0 {
    return "unavailable: no sample has {@min_sample()} birds or more (see --min-sample)"
  }

  first = if days < last { last - days + 1 } else { 1 }
  began = @began(first)
  var left = began, feed: i128 = 0, gained = -began * @known_milligrams(first - 1)
  for today in first..=last {
    day = @days[today - 1]
    feed += grams(day.feed)
    gained += (day.deaths + day.culls) * @known_milligrams(today) + 1000 * @shipped_grams(today)
    left -= day.deaths + day.culls + day.shipped()
  }

  gained += left * @known_milligrams(last)
  dates = "from {date(@day_number(first))} through {date(@day_number(last))}"
  if gained <= began or (gained < 2 * began and not @is_exact(first - 1)) {
    return "unavailable: no weight was gained {dates}"
  }

  // Each end of the period is checked, unless it's the start or has no birds to weigh.
  ends = [(first - 1, first > 1), (last, left > 0)]
  doubt = ends.first_where(((day, is_checked)) => is_checked and @weighed(day).size < @min_sample())
  ending = doubt.map(((day, _)) => ", rough: no sample on {date(@day_number(day))}") else ""
  "{decimal(feed * 1000, gained, 3)} {dates}{ending}"
}

fn tally(dead: Int, culled: Int, shipped: Int) -> Text {
  if shipped > 0 {
    "{dead} dead, {culled} culled and {shipped} shipped"
  } else {
    "{dead} dead and {culled} culled"
  }
}

fn Fate.last_day(self, today: Int) -> Int {
  match self {
    :housed => today
    :lost(day) | :shipped(day) => day
  }
}

fn Day.shipped(self) -> Int { @truck?.birds else 0 }
pub fn Flock.has_shipped(self) -> Bool { @days.any(day => day.shipped() > 0) }
pub fn Flock.min_sample(self) -> Int { @smallest else 10 }
fn Flock.start_milligrams(self) -> i128 { max(i128(@start.0) * 1000 + @start.1, 1) }
fn Flock.percent_text(self) -> Text { short(decimal(@hundredths(), 100, 2)) }

fn Flock.hundredths(self) -> i128 {
  match @band {
    :percent(whole) => whole * 100
    :hundredths(whole, part) => min(whole * 100 + part, 10_000)
    :unstated => 1000
  }
}

fn Flock.day_number(self, day: Int) -> Int {
  slip = if @misdated is some((wrong, days)) and wrong == day { days } else { 0 }
  Int(@first_day) + day + slip
}

fn grams(meal: Meal) -> i128 {
  match meal {
    :grams(few) => few
    :kilograms(whole, part) => i128(whole) * 1000 + part
    :any_grams(amount) => amount
  }
}

// The milligrams of each bird that was weighed that day.
fn Flock.weighed(self, day: Int) -> List<i128> {
  @days[day - 1].weights.map(reading => @read(reading))
}

fn Flock.read(self, reading: Reading) -> i128 {
  start = @start_milligrams()
  reach = start * @hundredths() / 10_000
  max(1, match reading {
    :grams_over(offset) => start + offset * 1000
    :milligrams_over(offset) => start + offset
    :band_edge(is_upper) => if is_upper { start + reach } else { start - reach }
    :milligrams(weight) => i128(weight)
  })
}

// A load that would be refused is moved to the nearest end of the range.
fn Flock.shipped_grams(self, day: Int) -> i128 {
  truck = @days[day - 1].truck else return 0
  drawn = truck.birds * @read(truck.average) / 1000 + truck.spare_grams
  min(max(drawn, i128(truck.birds) * 10), i128(truck.birds) * 200_000)
}

fn Flock.shipped_grams_through(self, day: Int) -> i128 {
  List.filled_by(day, at => @shipped_grams(at + 1)).sum()
}

fn Flock.began(self, day: Int) -> Int {
  @placed - @days[..day - 1].sum(earlier => earlier.deaths + earlier.culls + earlier.shipped())
}

fn Flock.measured(self, day: Int) -> i128? {
  if day == 0 { return @start_milligrams() }
  weights = @weighed(day)
  if weights.size >= @min_sample() { return nearest(weights.sum(), weights.size) }
  shipped = @days[day - 1].shipped()
  if shipped < @min_sample() or shipped < @began(day).ceil_div(10) { return none }
  nearest(1000 * @shipped_grams(day), shipped)
}

// Whether the day has a measured weight that needed no rounding.
fn Flock.is_exact(self, day: Int) -> Bool {
  if day == 0 { return true }
  weights = @weighed(day)
  if weights.size >= @min_sample() { return weights.sum() % weights.size == 0 }
  @measured(day) is not none and 1000 * @shipped_grams(day) % @days[day - 1].shipped() == 0
}

fn Flock.milligrams(self, day: Int) -> i128? {
  if @measured(day) is some(average) { return average }
  var before = day, after = day
  while @measured(before) is none { before -= 1 }
  while @measured(after) is none {
    if after == @days.size { return none }
    after += 1
  }

  from = try @measured(before)
  to = try @measured(after)
  nearest(from * (after - before) + (to - from) * (day - before), after - before)
}

fn Flock.known_milligrams(self, day: Int) -> i128 {
  @milligrams(day) else panic("it's no later than a measured day")
}

fn Flock.uniformity(self, day: Int) -> Text {
  weights = @weighed(day)
  total = weights.sum()
  outside = weights.count(weight => {
    scaled = 10_000 * weight * weights.size
    scaled < (10_000 - @hundredths()) * total or scaled > (10_000 + @hundredths()) * total
  })

  decimal(100 * (weights.size - outside), weights.size, 2) + "%"
}

fn nearest(numerator: i128, denominator: i128) -> i128 {
  (2 * numerator + denominator) / (2 * denominator)
}

fn decimal(numerator: i128, denominator: i128, places: Int) -> Text {
  scale = 10.pow(places)
  units = nearest(numerator.abs() * scale, denominator)
  sign = if numerator < 0 and units > 0 { "-" } else { "" }
  "{sign}{units / scale}.{Int(units % scale).zero_pad(places)}"
}

// As a person would write it.
fn short(number: Str) -> Text { number.without_trailing_zeros() }
