import random
import ./fixtures { day, header, load_header }

// Returns the message with which the text is refused.
pub fn refusal(text: Str) -> Text? {
  _ = parse(text) catch e { return "{e}" }
  none
}

test "a record reads back as it was written" (record: Record) {
  weights = record.weights.map(weight => "{weight}").join(" ")
  line = "{record.date},{record.deaths},{record.culls},{record.feed},{weights}"
  expect parse(header + line) == [Record { ..record, load: Load {} }]
  expect parse("{load_header}{line},{record.load.birds},{record.load.weight}") == [record]
}

// Writes the cells in the given order, with quotes, spaces and blank rows scattered among them.
fn untidy_row(cells: [Text], order: [Int], edit rng: random.Rng) -> Text {
  spaces = ["", " ", " \t "]
  var written = List<Text>()
  for at in order {
    quote = if cells[at].contains(",") or rng.below(2) == 0 { `"` } else { "" }
    written.push("{spaces[rng.below(3)]}{quote}{cells[at]}{quote}{spaces[rng.below(3)]}")
  }

  ending = ["\n", "\r\n"][rng.below(2)]
  blank = if rng.below(3) == 0 {
    spaces[rng.below(3)] + ",".repeat(rng.below(9)) + ending
  } else {
    ""
  }

  blank + written.join(",") + ending
}

test "records read back the same from any layout" (records: List<Record>, seed: u64) {
  has_loads = each(false, true)
  var rng = random.new(seed), order = List.filled_by(if has_loads { 9 } else { 7 }, at => at)
  rng.shuffle(edit order)
  headings = "Date deaths CULLS feed_kg Weights_g notes notes Shipped shipped_KG".words()
    .map(word => Text(word))
  var text = untidy_row(headings, order, edit rng)
  for record in records {
    cells: List<Text> = [
      "{record.date}",
      "{record.deaths}",
      "{record.culls}",
      "{record.feed}",
      record.weights.map(weight => "{weight}").join(" "),
      "hot,\nhumid",
      "7",
      "{record.load.birds}",
      "{record.load.weight}",
    ]

    text.add(untidy_row(cells, order, edit rng))
  }

  expect parse(text)
    == records.map(record => if has_loads { record } else { Record { ..record, load: Load {} } })
}

test "spaces around a cell are ignored, even outside its quotes or if they're no-break spaces" {
  weights = each(` "40 41"`, `"40 41" `, `" 40 41 "`, "\u{a0}40 41\u{a0}")
  expect parse("\u{a0}{header}2027-03-01,0,0,0,{weights}\n") == [day(1, weights: [40, 41])]
}

test "a no-break space inside a weight doesn't make two birds of it" {
  expect parse(header + "2027-03-01,0,0,0,1\u{a0}250") fails Unreadable.bad_cell(
    2,
    _,
    :weights_g,
    _,
  )
}

test "a spreadsheet's export is read, whatever the order of its columns" {
  text = "\u{feff}Culls, Date ,notes,weights_g,feed_kg,deaths\r\n"
    + "2,2027-03-01,\"hot, humid\",41.5  43, 12.25 ,1\r\n\r\n,,,,,\r\n"
  date = Date.of(2027, 3, 1) else panic("that's a date")
  expect parse(text) == [Record { date, deaths: 1, culls: 2, feed: 12.25, weights: [41.5, 43] }]
}

test "a blank row is ignored wherever it is, and however many cells it has" {
  blank = each("", "   ", "\t", ",", ",,,,", " , ,,,,,,", `"",""`) + each("\n", "\r\n")
  rows = [Text(header), "2027-03-01,1,0,1,\n", "2027-03-02,0,2,3,40\n"]
  at = each(0..=rows.size)
  expect parse(rows[..at].join("") + blank + rows[at..].join(""))
    == [day(1, deaths: 1, feed: 1), day(2, culls: 2, feed: 3, weights: [40])]
}

test "a fault's line counts the blank rows above it" {
  expect parse(",,\n{header} \n\nx,0,0,1,\n") fails Unreadable.bad_cell(5, none, :date, "x")
  expect parse(",,\n{header} \n\nx\n") fails csv.ParseError { line: 5, kind: :wrong_cell_count }
}

test "a row with only a note isn't blank" {
  expect parse("notes,{header}hot,,,,,\n") fails Unreadable.bad_cell(2, none, :date, "")
}

test "other columns are ignored, even if they share a heading" {
  other = each("notes", "Notes ", "")
  expect parse("notes,{other},{header}a,b,2027-03-01,1,0,1,\n") == [day(1, deaths: 1, feed: 1)]
}

test "a column that's read can't be given twice" {
  column = each(Column.all)
  expect refusal(
    " {column.name.upper_ascii()},{if column.is_needed { header } else { load_header }}"
  ) == "the header has more than one {column.name} column"
}

test "a missing column is named" {
  expect refusal("date,deaths,feed_kg,weights_g\n")
    == "the header has no culls column, and needs date,deaths,culls,feed_kg,weights_g"
  expect parse(each("", " \n,,\n")) fails Unreadable.missing_column(:date)
}

test "a bad cell is refused with its date and line" {
  expect refusal(header + "2027-03-01,0,0,1,\n2027-03-02,-1,0,1,\n")
    == `2027-03-02 (line 3): deaths should be a whole number of birds, 0 or more, but has "-1"`
  expect refusal(header + "2027-02-29,0,0,1,\n")
    == `line 2: date should be a date such as 2027-03-01, but has "2027-02-29"`
}

test "nothing is assumed for a blank or impossible number" {
  count = each("", "-1", "1.5", "x", "9223372036854775808")
  expect parse(header + "2027-03-01,{count},0,1,") fails Unreadable.bad_cell(2, _, :deaths, _)
  expect parse(header + "2027-03-01,0,{count},1,") fails Unreadable.bad_cell(2, _, :culls, _)

  feed = each("", "-0.001", "1.0005", "1 kg", "1e30")
  expect parse(header + "2027-03-01,0,0,{feed},") fails Unreadable.bad_cell(2, _, :feed_kg, _)

  weight = each("0", "-40", "40;41", "nan", "40.0004")
  expect parse(header + "2027-03-01,0,0,1,40 {weight}") fails Unreadable.bad_cell(
    2,
    _,
    :weights_g,
    _,
  )
}

test "a row with a cell too many or too few is refused" {
  row = each("2027-03-01,0,0,1,40,41", "2027-03-01,0,1,40")
  expect parse(header + row) fails csv.ParseError { line: 2, kind: :wrong_cell_count }
}

test "a load needs both of its columns" {
  (found, missing) = each(("shipped", "shipped_kg"), ("shipped_kg", "shipped"))
  expect refusal("{found},{header}")
    == "the header has a {found} column, and needs a {missing} column with it"
}

// A file of one day, whose last two cells are these.
fn with_load(cells: Str) -> Text { "{load_header}2027-03-01,0,0,0,,{cells}\n" }

test "an empty cell of a load means 0" {
  expect parse(with_load("{each("", " ", "0")},{each("", " ", "0.0")}")) == [day(1)]
}

test "a load's cells can't be negative, or too fine" {
  birds = each("-1", "1.5", "x", "9223372036854775808")
  expect parse(with_load("{birds},2")) fails Unreadable.bad_cell(2, some(_), :shipped, _)

  weight = each("-0.001", "2.0005", "2 kg", "1e30")
  expect parse(with_load("1,{weight}")) fails Unreadable.bad_cell(2, some(_), :shipped_kg, _)
}

test "a load may average from exactly 10 g to exactly 200 kg" {
  expect parse(with_load("7000,70")) == [day(1, shipped: 7000, kg: 70)]
  expect parse(with_load("7000,1400000")) == [day(1, shipped: 7000, kg: 1_400_000)]

  // The first two would be in range if their averages were rounded to the milligram.
  cells =
    each("7000,69.999", "7000,1400000.001", "7000,", "9223372036854775807,9223372036854775.807")
  expect parse(with_load(cells)) fails Unreadable.bad_load(2, _, _, _)
}

test "a load that's out of range is refused with its date and line" {
  expect refusal(with_load("7000,14.7"))
    == "2027-03-01 (line 2): "
      + "shipped_kg should be from 10 g to 200 kg a bird, but has 14.7 kg for 7000 shipped"
  expect refusal(with_load(each("0,0.001", ",0.001")))
    == "2027-03-01 (line 2): "
      + "shipped_kg should be 0 when no birds are shipped, but has 0.001 kg for 0 shipped"
}
