import random
import ./fixtures { day, header, load_header }

// Returns the message with which the text is refused.
fn refusal(text: Str) -> Text? {
  _ = parse(text) catch e { return "{e}" }
  none
}

test "a record reads back as it was written" (record: Record) {
  weights = record.weights.map(weight => "{weight}").join(" ")
  line = "{record.date},{record.deaths},{record.culls},{record.feed},{weights}"
  expect parse(header + line) == [Record { ..record, load: Load {} }]
  expect parse("{load_header}{line},{record.load.birds},{record.load.weight}") == [record]
}

// Writes the cells in the given order, with quotes, spaces and blank rows scattered among them.
fn untidy_row(cells: [Text], order: [Int], edit rng: random.Rng) -> Text {
  spaces = ["", " ", " \t "]
  var written = List<Text>()
  for at in order {
    quote = if cells[at].contains(",") or rng.below(2) == 0 { `"` } else { "" }
    written.push("{spaces[rng.below(3)]}{quote}{cells[at]}{quote}{spaces[rng.below(3)]}")
  }

  ending = ["\n", "\r\n"][rng.below(2)]
  blank = if rng.below(3) == 0 {
    spaces[rng.below(3)] + ",".repeat(rng.below(9)) + ending
  } else {
    ""
  }

  blank + written.join(",") + ending
}

test "records read back the same from any layout" (records: List<Record>, seed: u64) {
  has_loads = each(false, true)
  var rng = random.new(seed), order = List.filled_by(if has_loads { 9 } else { 7 }, at => at)
  rng.shuffle(edit order)
  headings = "Date deaths CULLS feed_kg Weights_g notes notes Shipped shipped_KG".words()
    .map(word => Text(word))
  var text = untidy_row(headings, order, edit rng)
  for record in records {
    cells: List<Text> = [
      "{record.date}",
      "{record.deaths}",
      "{record.culls}",
      "{record.feed}",
      record.weights.map(weight => "{weight}").join(" "),
      "hot,\nhumid",
      "7",
      "{record.load.birds}",
      "{record.load.weight}",
    ]

    text.add(untidy_row(cells, order, edit rng))
  }

  expect parse(text)
    == records.map(record => if has_loads { record } else { Record { ..record, load: Load {} } })
}

test "spaces around a cell are ignored, even outside its quotes or if they're no-break spaces" {
  weights = each(` "40 41"`, `"40 41" `, `" 40 41 "`, "\u{a0}40 41\u{a0}")
  expect parse("\u{a0}{header}2027-03-01,0,0,0,{weights}\n") == [day(1, weights: [40, 41])]
}

test "a no-break space inside a weight doesn't make two birds of it" {
  expect parse(header + "2027-03-01,0,0,0,1\u{a0}250") fails Unreadable.bad_cell(
    2,
    _,
    :weights_g,
    _,
  )
}

test "a quote that isn't closed can't hide the records after it" {
  note = each(`"hot`, ` "hot`, `raised 2"`)
  expect parse(
    "notes,{header}{note},2027-03-01,0,0,1,\n,2027-03-02,0,0,1,\n"
  ) fails csv.ParseError { line: 2, .. }
}

test "ditto marks on two rows can't hide a record, wherever the notes are" {
  at = each(0..=5)
  ditto = each(`"`, ` "`)
  with_note = [(header.trim(), "notes"), ("2027-03-01,0,0,1,", ditto), ("2027-03-02,5,0,1,", ditto)]
  rows = with_note.map(((row, note)) => {
    var cells = row.split(',').map(part => Text(part))
    cells.insert(at, note)
    cells.join(",")
  })

  expect refusal(rows.join(each("\n", "\r\n")))
    == "line 2: a quote runs on into the next line, "
      + "so remove any ditto mark, or put the whole row on one line"
}

test "a quote in the header can't hide the first day" {
  text = """
    date,deaths,culls,feed_kg,weights_g,"notes
    2027-03-01,50,0,1,,feeders raised 2"
    2027-03-02,0,0,1,,
    """
  expect parse(text) fails Unreadable.split_row(1)
}

test "quotes in the header can't turn the days into headings" {
  text = each(
    """
      culls,,weights_g,deaths,date,feed_kg,"hot
      0,",,5,2027-03-01,1.5, "
      0, ",,5,2027-03-02,1.5,hot
      """,
    """
      "hot, ",weights_g,date,deaths,culls,feed_kg, "
      ", ",,2027-03-01,5,0,1.5, "
      """,
    """
      feed_kg,deaths,weights_g,,date,culls, "
      1.5,5, ",, ",0,"
      """,
  )
  expect parse(text) fails Unreadable.split_row(1)
}

test "ditto marks can't hide a last day that has a slip of its own" {
  // It's a cell short, or its date is mistyped or missing.
  last = each("2027-03-02,50,0,1", "2027-3-2,50,0,1,", ",50,0,1,")
  text = """
    date,deaths,culls,feed_kg,weights_g,notes
    2027-03-01,0,0,1,,"
    {last},"
    """
  expect parse(text) fails Unreadable.split_row(2)
}

// Writes a line as a careless person might: one cell may be left out, blank or mistyped, and a note
// may begin or end with a quote.
fn careless_line(needed: [Text], order: [Int], edit rng: random.Rng) -> Text {
  notes = ["", "hot", `"`, ` "`, `"hot`, `raised 2"`]
  var cells = order.map(at => Text(needed.get(at) else notes[rng.below(notes.size)]))
  at = rng.below(cells.size)
  match rng.below(6) {
    0 => _ = cells.remove(at)
    1 => cells[at] = ""
    2 => cells[at].add("x")
    else => {}
  }

  cells.join(",") + ["\n", "\r\n"][rng.below(2)]
}

test "careless records are refused, or else every day is read" (seed: u64) {
  columns = Column.all.first_items(each(5, 7))
  var rng = random.new(seed)
  for _ in 0..200 {  // Few of these files are valid CSV.
    var order = List.filled_by(columns.size + 1 + rng.below(3), at => at)
    rng.shuffle(edit order)
    dates = List.filled_by(1 + rng.below(3), at => day(at + 1).date)
    var text = careless_line(columns.map(column => Text(column.name)), order, edit rng)
    for date in dates {
      cells: List<Text> = ["{date}", "5", "0", "1.5", "", "2", "4.5"]
      text.add(careless_line(cells[..columns.size], order, edit rng))
    }

    records = parse(text) catch _ { continue }
    expect records.map(record => record.date) == dates
  }
}

// A header and a line for each of these records, with `extra` other columns. Returns each line's
// cells, and where the other columns are.
fn whole_lines(
  records: [Record],
  columns: [Column],
  extra: Int,
  edit rng: random.Rng,
) -> (List<List<Text>>, List<Int>) {
  var order = List.filled_by(columns.size + extra, at => at)
  rng.shuffle(edit order)
  var lines: List<List<Text>> = [order.map(at => Text(columns.get(at)?.name else "notes"))]
  for record in records {
    cells: List<Text> = [
      "{record.date}",
      "{record.deaths}",
      "{record.culls}",
      "{record.feed}",
      "",
      "",
      "",
    ]
    lines.push(
      order.map(at => Text(cells[..columns.size].get(at) else ["", "hot", "7"][rng.below(3)]))
    )
  }

  (lines, List.filled_by(order.size, at => at).filter(at => order[at] >= columns.size))
}

// Writes the lines as one row that's as wide as each of them. Quotes join the spare cells into the
// columns at `others`, so this is valid CSV, as quotes that fall at random seldom are.
fn as_one_row(lines: [List<Text>], others: [Int], line_break: Str, edit rng: random.Rng) -> Text {
  width = lines[0].size
  var sizes = List.filled(width, 1)
  for _ in width..width * lines.size { sizes[others[rng.below(others.size)]] += 1 }

  cells = lines.flat_map(line => line)
  var text = "", at = 0
  for size in sizes {
    for step in 0..size {
      if at > 0 {
        text.add(if at % width == 0 { line_break } else { "," })
      }

      if size > 1 and step == 0 { text.push('"') }
      text.add(cells[at])
      at += 1
    }

    if size > 1 { text.push('"') }
  }

  text
}

// Writes the lines as one wider row, with quotes around just the two cells at each line break.
fn as_wide_row(lines: [List<Text>], line_break: Str) -> Text {
  var cells = copy lines[0]
  for line in lines[1..] {
    last = cells.size - 1
    cells[last] = "\"{cells[last]}{line_break}{line[0]}\""
    cells.extend(line[1..])
  }

  cells.join(",")
}

test "if each line is a whole record, all are read or the file is refused, wherever quotes fall" (
  seed: u64,
) {
  line_break = each("\n", "\r\n", "\r")
  columns = Column.all.first_items(each(5, 7))
  records = List.filled_by(3, at => day(at + 1, deaths: 5, culls: 2, feed: 1))
  var rng = random.new(seed)
  for _ in 0..100 {
    (lines, others) = whole_lines(records, columns, 1 + rng.below(9), edit rng)

    // Some lines in a row, which may be the whole file, are joined.
    first = rng.below(lines.size)
    end = first + 1 + rng.below(lines.size - first)
    joined = if rng.below(4) == 0 {
      as_wide_row(lines[first..end], line_break)
    } else {
      as_one_row(lines[first..end], others, line_break, edit rng)
    }

    rows = lines[..first].map(line => line.join(","))
      + [joined]
      + lines[end..].map(line => line.join(","))
    var text = rows.join("\n")
    if rng.below(4) == 0 {
      for _ in 0..=rng.below(4) { text.insert(rng.below(text.size + 1), `"`) }
    }

    found = parse(text) catch _ { continue }
    expect found.map(record => record.date) == records.map(record => record.date)
  }
}

test "a note may span lines, and have two commas or a date" {
  note = each("vet due\n2027-03-09", "a,b\nc,d", "1,2\r3,4", "a,\r\n\r\n,2027-03-09")
  expect parse("notes,{header}\"{note}\",2027-03-01,0,0,0,\n") == [day(1)]
}

test "a heading may have commas or be a number" {
  heading = each("Water, litres, by meter, at dawn", "1")
  expect parse("\"{heading}\",{header}90,2027-03-01,0,0,0,\n") == [day(1)]
}

test "a header that spans lines is refused, even with no comma in a heading" {
  heading = each("Water", "Water,") + each("\n", "\r\n", "\r") + "litres"
  expect parse("\n\"{heading}\",{header}90,2027-03-01,0,0,0,\n") fails Unreadable.split_row(2)
}

test "a sample's weights may span lines" {
  expect parse("{header}2027-03-01,0,0,0,\"40\n41\"\n") == [day(1, weights: [40, 41])]
}

test "a note with three commas is refused, unless it's on one line" {
  note = each("pens 1, 2, 3, 4\nwet", "a,b,c\nd,e,f", ",,\n,")
  split = note.replace("\n", each("\n", "\r\n", "\r"))
  expect parse("notes,{header}\"{split}\",2027-03-01,0,0,0,\n") fails Unreadable.split_row(2)

  whole = each(note.replace("\n", " "), "a,b,c,d,e,2027-03-09")
  expect parse("notes,{header}\"{whole}\",2027-03-01,0,0,0,\n") == [day(1)]
}

test "the commas of a row that spans lines are counted over all its cells" {
  start = "notes,notes,{header}\"hot, humid\","
  end = ",2027-03-01,0,0,0,\"40\n41\"\n"
  expect parse(start + `"pens 1, 2"` + end) == [day(1, weights: [40, 41])]
  expect parse(start + `"pens 1, 2, 3"` + end) fails Unreadable.split_row(2)
}

test "a spreadsheet's export is read, whatever the order of its columns" {
  text = "\u{feff}Culls, Date ,notes,weights_g,feed_kg,deaths\r\n"
    + "2,2027-03-01,\"hot, humid\",41.5  43, 12.25 ,1\r\n\r\n,,,,,\r\n"
  date = Date.of(2027, 3, 1) else panic("that's a date")
  expect parse(text) == [Record { date, deaths: 1, culls: 2, feed: 12.25, weights: [41.5, 43] }]
}

test "a blank row is ignored wherever it is, and however many cells it has" {
  blank = each("", "   ", "\t", ",", ",,,,", " , ,,,,,,", `"",""`) + each("\n", "\r\n")
  rows = [Text(header), "2027-03-01,1,0,1,\n", "2027-03-02,0,2,3,40\n"]
  at = each(0..=rows.size)
  expect parse(rows[..at].join("") + blank + rows[at..].join(""))
    == [day(1, deaths: 1, feed: 1), day(2, culls: 2, feed: 3, weights: [40])]
}

test "a fault's line counts the blank rows above it" {
  expect parse(",,\n{header} \n\nx,0,0,1,\n") fails Unreadable.bad_cell(5, none, :date, "x")
  expect parse(",,\n{header} \n\nx\n") fails csv.ParseError { line: 5, kind: :wrong_cell_count }
}

test "a row with only a note isn't blank" {
  expect parse("notes,{header}hot,,,,,\n") fails Unreadable.bad_cell(2, none, :date, "")
}

test "other columns are ignored, even if they share a heading" {
  other = each("notes", "Notes ", "")
  expect parse("notes,{other},{header}a,b,2027-03-01,1,0,1,\n") == [day(1, deaths: 1, feed: 1)]
}

test "a column that's read can't be given twice" {
  column = each(Column.all)
  expect refusal(
    " {column.name.upper_ascii()},{if column.is_needed { header } else { load_header }}"
  ) == "the header has more than one {column.name} column"
}

test "a missing column is named" {
  expect refusal("date,deaths,feed_kg,weights_g\n")
    == "the header has no culls column, and needs date,deaths,culls,feed_kg,weights_g"
  expect parse(each("", " \n,,\n")) fails Unreadable.missing_column(:date)
}

test "a bad cell is refused with its date and line" {
  expect refusal(header + "2027-03-01,0,0,1,\n2027-03-02,-1,0,1,\n")
    == `2027-03-02 (line 3): deaths should be a whole number of birds, 0 or more, but has "-1"`
  expect refusal(header + "2027-02-29,0,0,1,\n")
    == `line 2: date should be a date such as 2027-03-01, but has "2027-02-29"`
}

test "nothing is assumed for a blank or impossible number" {
  count = each("", "-1", "1.5", "x", "9223372036854775808")
  expect parse(header + "2027-03-01,{count},0,1,") fails Unreadable.bad_cell(2, _, :deaths, _)
  expect parse(header + "2027-03-01,0,{count},1,") fails Unreadable.bad_cell(2, _, :culls, _)

  feed = each("", "-0.001", "1.0005", "1 kg", "1e30")
  expect parse(header + "2027-03-01,0,0,{feed},") fails Unreadable.bad_cell(2, _, :feed_kg, _)

  weight = each("0", "-40", "40;41", "nan", "40.0004")
  expect parse(header + "2027-03-01,0,0,1,40 {weight}") fails Unreadable.bad_cell(
    2,
    _,
    :weights_g,
    _,
  )
}

test "a row with a cell too many or too few is refused" {
  row = each("2027-03-01,0,0,1,40,41", "2027-03-01,0,1,40")
  expect parse(header + row) fails csv.ParseError { line: 2, kind: :wrong_cell_count }
}

test "a load needs both of its columns" {
  (found, missing) = each(("shipped", "shipped_kg"), ("shipped_kg", "shipped"))
  expect refusal("{found},{header}")
    == "the header has a {found} column, and needs a {missing} column with it"
}

// A file of one day, whose last two cells are these.
fn with_load(cells: Str) -> Text { "{load_header}2027-03-01,0,0,0,,{cells}\n" }

test "an empty cell of a load means 0" {
  expect parse(with_load("{each("", " ", "0")},{each("", " ", "0.0")}")) == [day(1)]
}

test "a load's cells can't be negative, or too fine" {
  birds = each("-1", "1.5", "x", "9223372036854775808")
  expect parse(with_load("{birds},2")) fails Unreadable.bad_cell(2, some(_), :shipped, _)

  weight = each("-0.001", "2.0005", "2 kg", "1e30")
  expect parse(with_load("1,{weight}")) fails Unreadable.bad_cell(2, some(_), :shipped_kg, _)
}

test "a load may average from exactly 10 g to exactly 200 kg" {
  expect parse(with_load("7000,70")) == [day(1, shipped: 7000, kg: 70)]
  expect parse(with_load("7000,1400000")) == [day(1, shipped: 7000, kg: 1_400_000)]

  // The first two would be in range if their averages were rounded to the milligram.
  cells =
    each("7000,69.999", "7000,1400000.001", "7000,", "9223372036854775807,9223372036854775.807")
  expect parse(with_load(cells)) fails Unreadable.bad_load(2, _, _, _)
}

test "a load that's out of range is refused with its date and line" {
  expect refusal(with_load("7000,14.7"))
    == "2027-03-01 (line 2): "
      + "shipped_kg should be from 10 g to 200 kg a bird, but has 14.7 kg for 7000 shipped"
  expect refusal(with_load(each("0,0.001", ",0.001")))
    == "2027-03-01 (line 2): "
      + "shipped_kg should be 0 when no birds are shipped, but has 0.001 kg for 0 shipped"
}
