// Reads the grower's daily records from CSV. Whether they make sense together is the ledger's
// concern.
import csv
import time { Date }
import unicode
import ./loads { Load, max_bird_grams, min_bird_grams }
import ./units { Amount, Birds, Grams, Kilograms, Weight }

// A record's line has at least four commas, or three if it's a cell short.
const min_record_commas = 3

pub data Record {
  date: Date,
  deaths: Birds,
  culls: Birds,
  feed: Amount,
  weights: List<Weight>,  // One for each bird that was weighed that day.
  load: Load = Load {},
}

// A case's name is the column's heading.
pub table Column | is_needed: Bool | expected: Str {
  date           | true            | "a date such as 2027-03-01"
  deaths         | true            | "a whole number of birds, 0 or more"
  culls          | true            | "a whole number of birds, 0 or more"
  feed_kg        | true            | "a number of kilograms, 0 or more, with up to 3 decimals"
  weights_g      | true            | "numbers of grams above 0, with up to 3 decimals and spaces between them"
  shipped        | false           | "a whole number of birds, 0 or more"
  shipped_kg     | false           | "a number of kilograms, 0 or more, with up to 3 decimals"
}

pub type Unreadable =
  | missing_column(Column)
  | repeated_column(Column)
  | unpaired_column(found: Column, missing: Column)
  | split_row(line: Int)
  | bad_cell(line: Int, date: Date?, column: Column, found: Text)
  | bad_load(line: Int, date: Date, birds: Birds, weight: Kilograms)

Unreadable is Shown {
  fn text(self) -> Text {
    match self {
      :missing_column(column) => "the header has no {column.name} column, and needs "
        + Column.all.filter(other => other.is_needed).map(needed => needed.name).join(",")
      :repeated_column(column) => "the header has more than one {column.name} column"
      :unpaired_column(found, missing) =>
        "the header has a {found.name} column, and needs a {missing.name} column with it"
      :split_row(line) => "line {line}: a quote runs on into the next line, "
        + "so remove any ditto mark, or put the whole row on one line"
      :bad_cell(line, date, column, found) => {
        place = if date is some(known) { "{known} (line {line})" } else { "line {line}" }
        "{place}: {column.name} should be {column.expected}, but has \"{found}\""
      }
      :bad_load(line, date, birds, weight) => {
        rule = if birds == 0 {
          "0 when no birds are shipped"
        } else {
          "from {min_bird_grams} g to {max_bird_grams / 1000} kg a bird"
        }

        "{date} (line {line}): shipped_kg should be {rule}, but has "
          + "{weight.text().without_trailing_zeros()} kg for {birds} shipped"
      }
    }
  }
}

// `positions` says where each column is in a row, if it's there, in the order of `Column.all`.
type Header { width: Int, positions: List<Int?> }
  claim @positions.size == Column.all.size
  claim every position in @positions {
    if position is some(at) { 0 <= at < @width }
  }

pub fn parse(text: Str) -> List<Record> {
  strict = csv.repair(text, ',', csv.Leniency { trim_around_quotes: true })

  // csv's named reader would refuse a blank row of another width, and any repeated heading.
  var reader = csv.reader(strict, ',')
  if not next_filled_row(edit reader) { fail Unreadable.missing_column(:date) }
  if may_hide_record(reader.row, is_header: true) { fail Unreadable.split_row(reader.line) }
  header = parse_header(reader.row)

  var records = List<Record>()
  while next_filled_row(edit reader) {
    if may_hide_record(reader.row, is_header: false) { fail Unreadable.split_row(reader.line) }
    if reader.row.size != header.width {
      fail csv.ParseError { line: reader.line, kind: :wrong_cell_count }
    }

    records.push(parse_row(header, reader))
  }

  records
}

// Moves to the next row that isn't blank, and returns false if there's none. Spreadsheets write a
// blank row as empty cells.
fn next_filled_row(edit reader: csv.Reader) -> Bool {
  while reader.next() {
    if not reader.row.all(text => text.is_blank()) { return true }
  }

  false
}

// Stray quotes on two lines, such as ditto marks, are valid CSV for one cell that holds all that's
// between them. That would silently drop a day, so a row that spans lines is refused if it could
// have taken in a record.
fn may_hide_record(cells: [Text], is_header: Bool) -> Bool {
  if not cells.any(text => text.has('\n') or text.has('\r')) { return false }

  // A header may have any width, so a record that's joined to it would pass for headings. Any other
  // row has the header's width, so it has to hold the record's commas in its cells.
  is_header or cells.join("").count(",") >= min_record_commas
}

fn parse_header(cells: [Text]) -> Header {
  names = cells.map(heading => unicode.trim(heading).lower_ascii())
  var positions = List<Int?>()
  for column in Column.all {
    position = names.find_where(name => name == column.name)
    if position is none and column.is_needed { fail Unreadable.missing_column(column) }
    if names.count(name => name == column.name) > 1 { fail Unreadable.repeated_column(column) }
    positions.push(position)
  }

  match (positions[Int(Column.shipped)], positions[Int(Column.shipped_kg)]) {
    (some(_), none) => fail Unreadable.unpaired_column(:shipped, :shipped_kg)
    (none, some(_)) => fail Unreadable.unpaired_column(:shipped_kg, :shipped)
    else => {}
  }

  Header { width: cells.size, positions }
}

fn parse_row(header: Header, reader: csv.Reader) -> Record {
  date = Date.parse(cell(header, reader, :date)) else fail bad_cell(header, reader, :date)
  deaths = parse_birds(cell(header, reader, :deaths)) else fail bad_cell(header, reader, :deaths)
  culls = parse_birds(cell(header, reader, :culls)) else fail bad_cell(header, reader, :culls)
  feed =
    parse_kilograms(cell(header, reader, :feed_kg)) else fail bad_cell(header, reader, :feed_kg)
  var weights = List<Weight>()
  for word in cell(header, reader, :weights_g).words() {
    weight = parse_weight(word) else fail Unreadable.bad_cell(reader.line, date, :weights_g, word)
    weights.push(weight)
  }

  Record { date, deaths, culls, feed, weights, load: parse_load(header, reader, date) }
}

fn parse_load(header: Header, reader: csv.Reader, date: Date) -> Load {
  birds = parse_birds(zero_if_empty(cell(header, reader, :shipped)))
    else fail bad_cell(header, reader, :shipped)
  weight = parse_kilograms(zero_if_empty(cell(header, reader, :shipped_kg)))
    else fail bad_cell(header, reader, :shipped_kg)
  if not loads.is_in_range(birds, weight) {
    fail Unreadable.bad_load(reader.line, date, birds, weight)
  }

  Load { birds, weight }
}

fn zero_if_empty(text: Str) -> Str {
  if text.is_empty() { "0" } else { text }
}

fn parse_birds(text: Str) -> Birds? { Birds.of(try text.to_int()) }
fn parse_kilograms(text: Str) -> Amount? { Amount.of(try Kilograms.read(text)) }
fn parse_weight(text: Str) -> Weight? { Weight.of(try Grams.read(text)) }

// An optional column that's left out reads as empty.
fn cell(header: Header, reader: csv.Reader, column: Column) -> Str {
  position = header.positions[Int(column)] else return ""
  unicode.trim(reader.row[position])
}

fn bad_cell(header: Header, reader: csv.Reader, column: Column) -> Unreadable {
  :bad_cell(
    reader.line,
    Date.parse(cell(header, reader, :date)),
    column,
    cell(header, reader, column),
  )
}
