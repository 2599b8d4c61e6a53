// Lays the ledger out for a terminal.
import unicode
import ./ledger { Entry }

const unavailable = "n/a"

table Column | heading: Str | alignment: unicode.Align {
  date       | "Date"       | :left
  deaths     | "Deaths"     | :right
  culls      | "Culls"      | :right
  alive      | "Alive"      | :right
  bird_days  | "Bird-days"  | :right
  weighed    | "Weighed"    | :right
  uniformity | "Uniformity" | :right
}

pub fn render(entries: [Entry]) -> Text {
  var rows: List<List<Text>> = [Column.all.map(column => Text(column.heading))]
  for entry in entries { rows.push(Column.all.map(column => cell(entry, column))) }
  unicode.format_table(rows, Column.all.map(column => column.alignment))
}

fn cell(entry: Entry, column: Column) -> Text {
  match column {
    :date => "{entry.record.date}"
    :deaths => "{entry.record.deaths}"
    :culls => "{entry.record.culls}"
    :alive => "{entry.count.alive}"
    :bird_days => "{entry.count.bird_days}"
    :weighed => "{entry.record.weights.size}"
    :uniformity => if entry.sample is some(sample) { "{sample.uniformity}%" } else { unavailable }
  }
}
