// Lays the ledger out for a terminal.
import unicode
import ./census { max_days }
import ./ledger { Entry, Setup, has_running_totals }
import ./recent { Period }
import ./shipping { Shipped }
import ./summary { MeasuredDay, SampledDay, Summary, summarize }
import ./units { Days, is_rounded }

const unavailable = "n/a"

table Column | heading: Str | alignment: unicode.Align {
  date       | "Date"       | :left
  deaths     | "Deaths"     | :right
  culls      | "Culls"      | :right
  shipped    | "Shipped"    | :right
  alive      | "Alive"      | :right
  bird_days  | "Bird-days"  | :right
  weighed    | "Weighed"    | :right
  uniformity | "Uniformity" | :right
  weight     | "Weight g"   | :right
  feed       | "Feed kg"    | :right
  gain       | "Gain kg"    | :right
  conversion | "FCR"        | :right
}

// The summary has a Recent FCR line only if the grower asks for one.
type LastDays = not_asked | asked(Period?)

pub fn render(setup: Setup, entries: [Entry], days_asked: Days?) -> Text {
  proved require entries.size <= max_days and has_running_totals(entries)

  summary = summarize(setup.placed, entries) else return "There are no daily records yet.\n"
  last_days: LastDays = if days_asked is some(days) {
    :asked(recent.period(entries, days))
  } else {
    :not_asked
  }

  has_shipped = summary.shipped is not none
  [
    daily_table(entries, has_shipped),
    key(setup, has_shipped),
    summary_lines(setup, summary, last_days).join(""),
  ].join("\n")
}

// Asking for the last days only puts a Recent FCR line into the ledger, after the summary's first
// three lines.
pub proof fn last_days_change_nothing_else(setup: Setup, entries: [Entry], days: Days) {
  require entries.size <= max_days and has_running_totals(entries)

  spec plain = render(setup, entries, none).bytes
  spec asked = render(setup, entries, days).bytes
  claim if summarize(setup.placed, entries) is some(summary) {
    at = plain.size - summary_lines(setup, summary, :not_asked)[3..].join("").size
    line = "Recent FCR       {recent_figure(setup, recent.period(entries, days))}\n"
    at >= 0 and asked == plain[..at] + line.bytes + plain[at..]
  } else {
    asked == plain
  }

  if summarize(setup.placed, entries) is some(summary) {
    spec period = recent.period(entries, days)
    spec line = "Recent FCR       {recent_figure(setup, period)}\n"
    spec lines = summary_lines(setup, summary, :not_asked)
    spec more = summary_lines(setup, summary, :asked(period))
    prove more == lines[..3] + [line] + lines[3..]
    join_around(lines, more, 3, line)
  }
}

// A line that's put into a list is put into its joined text at the same place.
proof fn join_around(lines: [Text], more: [Text], at: Int, line: Text) {
  require 0 <= at <= lines.size and more == lines[..at] + [line] + lines[at..]
  claim lines.join("").bytes == lines[..at].join("").bytes + lines[at..].join("").bytes
  claim more.join("").bytes == lines[..at].join("").bytes + line.bytes + lines[at..].join("").bytes
}

fn daily_table(entries: [Entry], has_shipped: Bool) -> Text {
  columns = Column.all.filter(column => has_shipped or column != :shipped)
  var rows: List<List<Text>> = [columns.map(column => Text(column.heading))]
  for entry in entries { rows.push(columns.map(column => cell(entry, column))) }
  unicode.format_table(rows, columns.map(column => column.alignment))
}

fn cell(entry: Entry, column: Column) -> Text {
  claim (result == unavailable) == match column {
    :uniformity => entry.sample is none
    :weight => entry.weight is none
    :gain => entry.totals.gain_milligrams is none
    :conversion => entry.totals.ratio_thousandths is none
    :date | :deaths | :culls | :shipped | :alive | :bird_days | :weighed | :feed => false
  }

  claim if column == :weight and entry.weight is not none {
    result.starts_with("~") == (entry.measured is none)
  }

  match column {
    :date => "{entry.record.date}"
    :deaths => "{entry.record.deaths}"
    :culls => "{entry.record.culls}"
    :shipped => "{entry.record.load.birds}"
    :alive => "{entry.count.alive}"
    :bird_days => "{entry.count.bird_days}"
    :weighed => "{entry.record.weights.size}"
    :uniformity => if entry.sample is some(sample) { "{sample.uniformity}%" } else { unavailable }
    :weight => {
      weight = entry.weight else return unavailable
      "{if entry.measured is none { "~" } else { "" }}{fixed_point(weight.units, 3, shown: 1)}"
    }
    :feed => fixed_point(entry.totals.feed_grams, 3, shown: 3)
    :gain => fixed_point(entry.totals.gain_milligrams else return unavailable, 6, shown: 3)
    :conversion => fixed_point(entry.totals.ratio_thousandths else return unavailable, 3, shown: 3)
  }
}

fn key(setup: Setup, has_shipped: Bool) -> Text {
  var lines = """
    Feed, gain and FCR (feed conversion) are running figures, and gain includes the lost birds'.
    ~ is estimated between samples. {unavailable} is unavailable: uniformity needs {setup.min_sample} birds weighed that day,
    weight and gain need such a sample that day or later, and FCR also needs a gain above 1 mg a bird.

    """
  if has_shipped {
    lines.add("Shipped birds count at their own weight. ")
    lines.add("A load of {setup.min_sample} birds also gives a weight, but no uniformity,\n")
    lines.add("if it's at least a tenth of the birds that began its day.\n")
  }

  lines
}

// Each line ends with its line break.
fn summary_lines(setup: Setup, summary: Summary, last_days: LastDays) -> List<Text> {
  var lines = List<Text>()
  lines.push("Birds            {birds_figure(setup, summary)}\n")
  lines.push("Bird-days        {summary.bird_days} through {summary.date}\n")
  lines.push("Feed conversion  {conversion_figure(setup, summary.measured)}\n")
  if last_days is :asked(period) {
    lines.push("Recent FCR       {recent_figure(setup, period)}\n")
  }

  lines.push("Uniformity       {uniformity_figure(setup, summary.sampled)}\n")
  if summary.shipped is some(shipped) {
    lines.push("Shipped          {shipped_figure(shipped)}\n")
    lines.push("Settlement       {settlement_figure(summary)}\n")
  }

  lines
}

fn birds_figure(setup: Setup, summary: Summary) -> Text {
  start = "{summary.alive} alive of {setup.placed}, with {summary.deaths} dead"
  shipped = summary.shipped else return "{start} and {summary.culls} culled"
  "{start}, {summary.culls} culled and {shipped.birds} shipped"
}

fn conversion_figure(setup: Setup, measured: MeasuredDay?) -> Text {
  claim result.starts_with("unavailable") == (measured?.ratio_thousandths is none)

  day = measured else return too_thin(setup)
  ratio = day.ratio_thousandths else return "unavailable: no weight was gained through {day.date}"
  "{fixed_point(ratio, 3, shown: 3)} through {day.date}, adjusted for losses"
}

fn recent_figure(setup: Setup, period: Period?) -> Text {
  claim result.starts_with("unavailable") == (period?.ratio_thousandths is none)

  found = period else return too_thin(setup)
  dates = "from {found.from} through {found.through}"
  ratio = found.ratio_thousandths else return "unavailable: no weight was gained {dates}"
  warning = if found.unsampled is some(date) { ", rough: no sample on {date}" } else { "" }
  "{fixed_point(ratio, 3, shown: 3)} {dates}{warning}"
}

fn uniformity_figure(setup: Setup, sampled: SampledDay?) -> Text {
  claim result.starts_with("unavailable") == (sampled is none)

  day = sampled else return too_thin(setup)
  band = "{setup.tolerance}".without_trailing_zeros()
  "{day.uniformity}% within {band}% of the average on {day.date}"
}

fn shipped_figure(shipped: Shipped) -> Text {
  average = fixed_point(shipped.average_milligrams, 3, shown: 1)
  days = fixed_point(shipped.average_day_tenths, 1, shown: 1)
  "{fixed_point(shipped.grams, 3, shown: 3)} kg, averaging {average} g after {days} days"
}

fn settlement_figure(summary: Summary) -> Text {
  claim result.starts_with("unavailable") == (summary.settlement is none)

  figures = summary.settlement else return "unavailable: {summary.alive} still alive"
  ratio = fixed_point(figures.ratio_thousandths, 3, shown: 3)
  "FCR {ratio}, livability {fixed_point(figures.livability_hundredths, 2, shown: 2)}%"
}

fn too_thin(setup: Setup) -> Text {
  "unavailable: no sample has {setup.min_sample} birds or more (see --min-sample)"
}

// Writes a number that's counted in units of `places` decimals, rounded to `shown` decimals.
fn fixed_point(units: i128, places: Int, shown: Int) -> Text {
  require 1 <= shown <= places <= 6
  claim any value: i128 {
    is_rounded(value, units, pow10(places - shown))
      and result.bytes == fixed_point_text(value, shown)
  }

  divisor = 10.pow(places - shown)
  prove divisor == pow10(places - shown)
  rounded = units.div_round(divisor, :half_up) else never
  with_point(rounded, shown)
}

fn with_point(units: i128, places: Int) -> Text {
  require 1 <= places <= 6
  claim result.bytes == fixed_point_text(units, places)

  scale = 10.pow(places)
  prove scale == pow10(places)
  fraction = Int(units % scale).abs().zero_pad(places)
  "{if units < 0 { "-" } else { "" }}{(units / scale).abs()}.{fraction}"
}

expect fixed_point(40_050, 3, shown: 1) == "40.1"
expect fixed_point(-7_000, 6, shown: 3) == "-0.007"
expect fixed_point(-499, 6, shown: 3) == "0.000"
expect fixed_point(-500, 6, shown: 3) == "-0.001"
