// Reads the grower's daily records from CSV. Whether they make sense together is the ledger's
// concern.
import csv
import time { Date }
import ./units { Birds, Feed, Grams, Kilograms, Weight }

pub data Record {
  date: Date,
  deaths: Birds,
  culls: Birds,
  feed: Feed,
  weights: List<Weight>,  // One for each bird that was weighed that day.
}

// A case's name is the column's heading.
pub table Column | expected: Str {
  date           | "a date such as 2027-03-01"
  deaths         | "a whole number of birds, 0 or more"
  culls          | "a whole number of birds, 0 or more"
  feed_kg        | "a number of kilograms, 0 or more, with up to 3 decimals"
  weights_g      | "numbers of grams above 0, with up to 3 decimals and spaces between them"
}

pub type Unreadable =
  | missing_column(Column)
  | bad_cell(line: Int, date: Date?, column: Column, found: Text)

Unreadable is Shown {
  fn text(self) -> Text {
    match self {
      :missing_column(column) => "the header has no {column.name} column, and needs "
        + Column.all.map(needed => needed.name).join(",")
      :bad_cell(line, date, column, found) => {
        place = if date is some(known) { "{known} (line {line})" } else { "line {line}" }
        "{place}: {column.name} should be {column.expected}, but has \"{found}\""
      }
    }
  }
}

pub fn parse(text: Str) -> List<Record> {
  var reader = csv.named_reader(text, ',')
  reader.rename_columns(name => name.trim().lower_ascii())
  for column in Column.all {
    if not reader.names.any(name => name == column.name) { fail Unreadable.missing_column(column) }
  }

  var records = List<Record>()
  while reader.next() {
    // Spreadsheets often end a file with rows of empty cells.
    if reader.row.all(text_in_cell => text_in_cell.is_blank()) { continue }
    records.push(parse_row(reader))
  }

  records
}

fn parse_row(row: csv.Reader) -> Record {
  date = Date.parse(cell(row, :date)) else fail bad_cell(row, :date)
  deaths = parse_birds(cell(row, :deaths)) else fail bad_cell(row, :deaths)
  culls = parse_birds(cell(row, :culls)) else fail bad_cell(row, :culls)
  feed = parse_feed(cell(row, :feed_kg)) else fail bad_cell(row, :feed_kg)
  var weights = List<Weight>()
  for word in cell(row, :weights_g).words() {
    weight = parse_weight(word) else fail Unreadable.bad_cell(row.line, date, :weights_g, word)
    weights.push(weight)
  }

  Record { date, deaths, culls, feed, weights }
}

fn parse_birds(text: Str) -> Birds? { Birds.of(try text.to_int()) }
fn parse_feed(text: Str) -> Feed? { Feed.of(try Kilograms.read(text)) }
fn parse_weight(text: Str) -> Weight? { Weight.of(try Grams.read(text)) }

fn cell(row: csv.Reader, column: Column) -> Str {
  (row.get(column.name) else panic("the header has every column, and so does each row")).trim()
}

fn bad_cell(row: csv.Reader, column: Column) -> Unreadable {
  :bad_cell(row.line, Date.parse(cell(row, :date)), column, cell(row, column))
}
