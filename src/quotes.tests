// Tests that records.parse never lets quotes hide a record, and reads the rows that can't hide one.
import csv
import random
import ./fixtures { day, header }
import ./records { Column, Record, Unreadable, parse, refusal }

// Rows that span lines.

test "a sample's weights may span lines" {
  expect parse("{header}2027-03-01,0,0,0,\"40\n41\"\n") == [day(1, weights: [40, 41])]
}

test "a note may span lines, if it has no more than two commas" {
  note = each("vet due\n2027-03-09", "a,b\nc,d", "1,2\r3,4", "a,\r\n\r\n,2027-03-09")
  expect parse("notes,{header}\"{note}\",2027-03-01,0,0,0,\n") == [day(1)]
}

test "a note with three commas is refused, unless it's on one line" {
  note = each("pens 1, 2, 3, 4\nwet", "a,b,c\nd,e,f", ",,\n,")
  split = note.replace("\n", each("\n", "\r\n", "\r"))
  expect parse("notes,{header}\"{split}\",2027-03-01,0,0,0,\n") fails Unreadable.split_row(2)

  whole = each(note.replace("\n", " "), "a,b,c,d,e,2027-03-09")
  expect parse("notes,{header}\"{whole}\",2027-03-01,0,0,0,\n") == [day(1)]
}

test "the commas of a row that spans lines are counted over all its cells" {
  start = "notes,notes,{header}\"hot, humid\","
  end = ",2027-03-01,0,0,0,\"40\n41\"\n"
  expect parse(start + `"pens 1, 2"` + end) == [day(1, weights: [40, 41])]
  expect parse(start + `"pens 1, 2, 3"` + end) fails Unreadable.split_row(2)
}

test "ditto marks on two rows can't hide a record, wherever the notes are" {
  at = each(0..=5)
  ditto = each(`"`, ` "`)
  with_note = [(header.trim(), "notes"), ("2027-03-01,0,0,1,", ditto), ("2027-03-02,5,0,1,", ditto)]
  rows = with_note.map(((row, note)) => {
    var cells = row.split(',').map(part => Text(part))
    cells.insert(at, note)
    cells.join(",")
  })

  expect refusal(rows.join(each("\n", "\r\n")))
    == "line 2: a quote runs on into the next line, "
      + "so remove any ditto mark, or put the whole row on one line"
}

test "ditto marks can't hide a last day that has a slip of its own" {
  // It's a cell short, or its date is mistyped or missing.
  last = each("2027-03-02,50,0,1", "2027-3-2,50,0,1,", ",50,0,1,")
  text = """
    date,deaths,culls,feed_kg,weights_g,notes
    2027-03-01,0,0,1,,"
    {last},"
    """
  expect parse(text) fails Unreadable.split_row(2)
}

test "a quote that isn't closed can't hide the records after it" {
  note = each(`"hot`, ` "hot`, `raised 2"`)
  expect parse(
    "notes,{header}{note},2027-03-01,0,0,1,\n,2027-03-02,0,0,1,\n"
  ) fails csv.ParseError { line: 2, .. }
}

// Headers that span lines.

test "a quoted heading on one line is read, however many commas it has" {
  heading = each("Water, litres, by meter, at dawn", "1")
  expect parse("\"{heading}\",{header}90,2027-03-01,0,0,0,\n") == [day(1)]
}

test "a header that spans lines is refused, even with no comma in a heading" {
  heading = each("Water", "Water,") + each("\n", "\r\n", "\r") + "litres"
  expect parse("\n\"{heading}\",{header}90,2027-03-01,0,0,0,\n") fails Unreadable.split_row(2)
}

test "a quote in the header can't hide the first day" {
  text = """
    date,deaths,culls,feed_kg,weights_g,"notes
    2027-03-01,50,0,1,,feeders raised 2"
    2027-03-02,0,0,1,,
    """
  expect parse(text) fails Unreadable.split_row(1)
}

test "quotes in the header can't turn the days into headings" {
  text = each(
    """
      culls,,weights_g,deaths,date,feed_kg,"hot
      0,",,5,2027-03-01,1.5, "
      0, ",,5,2027-03-02,1.5,hot
      """,
    """
      "hot, ",weights_g,date,deaths,culls,feed_kg, "
      ", ",,2027-03-01,5,0,1.5, "
      """,
    """
      feed_kg,deaths,weights_g,,date,culls, "
      1.5,5, ",, ",0,"
      """,
  )
  expect parse(text) fails Unreadable.split_row(1)
}

// Generated files.

// What a file has in each of its places: one of the columns that are read, or none for notes.
type Layout = List<Column?>

fn shuffled_layout(columns: [Column], notes: Int, edit rng: random.Rng) -> Layout {
  var layout: Layout = List.filled_by(columns.size + notes, at => columns.get(at))
  rng.shuffle(edit layout)
  layout
}

// A line's cells, from its `values` in the order of `Column.all`, and a `note` for each other
// place.
fn lay_out(layout: Layout, values: [Text], note: fn() -> Text) -> List<Text> {
  layout.map(place => if place is some(column) { values[Int(column)] } else { note() })
}

fn headings() -> List<Text> { Column.all.map(column => Text(column.name)) }

// Writes a line as a careless person might: one cell may be left out, blank or mistyped, and a note
// may begin or end with a quote.
fn careless_line(layout: Layout, values: [Text], edit rng: random.Rng) -> Text {
  notes = ["", "hot", `"`, ` "`, `"hot`, `raised 2"`]
  var cells = lay_out(layout, values, () => notes[rng.below(notes.size)])
  at = rng.below(cells.size)
  match rng.below(6) {
    0 => _ = cells.remove(at)
    1 => cells[at] = ""
    2 => cells[at].add("x")
    else => {}
  }

  cells.join(",") + ["\n", "\r\n"][rng.below(2)]
}

test "careless records are refused, or else every day is read" (seed: u64) {
  columns = Column.all.first_items(each(5, 7))
  var rng = random.new(seed)
  for _ in 0..200 {  // Few of these files are valid CSV.
    layout = shuffled_layout(columns, notes: 1 + rng.below(3), edit rng)
    dates = List.filled_by(1 + rng.below(3), at => day(at + 1).date)
    var text = careless_line(layout, headings(), edit rng)
    for date in dates {
      text.add(careless_line(layout, ["{date}", "5", "0", "1.5", "", "2", "4.5"], edit rng))
    }

    records = parse(text) catch _ { continue }
    expect records.map(record => record.date) == dates
  }
}

// The cells of a header, and of a line for each of these records.
fn whole_lines(layout: Layout, records: [Record], edit rng: random.Rng) -> List<List<Text>> {
  var lines: List<List<Text>> = [lay_out(layout, headings(), () => "notes")]
  for record in records {
    values: List<Text> = [
      "{record.date}",
      "{record.deaths}",
      "{record.culls}",
      "{record.feed}",
      "",
      "",
      "",
    ]
    lines.push(lay_out(layout, values, () => ["", "hot", "7"][rng.below(3)]))
  }

  lines
}

// Writes the lines as one row that's as wide as each of them. Quotes join the spare cells into the
// notes, so this is valid CSV, as quotes that fall at random seldom are.
fn as_one_row(lines: [List<Text>], layout: Layout, line_break: Str, edit rng: random.Rng) -> Text {
  width = layout.size
  notes = List.filled_by(width, at => at).filter(at => layout[at] is none)
  var sizes = List.filled(width, 1)
  for _ in width..width * lines.size { sizes[notes[rng.below(notes.size)]] += 1 }

  cells = lines.flat_map(line => line)
  var text = "", at = 0
  for size in sizes {
    for step in 0..size {
      if at > 0 {
        text.add(if at % width == 0 { line_break } else { "," })
      }

      if size > 1 and step == 0 { text.push('"') }
      text.add(cells[at])
      at += 1
    }

    if size > 1 { text.push('"') }
  }

  text
}

// Writes the lines as one wider row, with quotes around just the two cells at each line break.
fn as_wide_row(lines: [List<Text>], line_break: Str) -> Text {
  var cells = copy lines[0]
  for line in lines[1..] {
    last = cells.size - 1
    cells[last] = "\"{cells[last]}{line_break}{line[0]}\""
    cells.extend(line[1..])
  }

  cells.join(",")
}

test "if each line is a whole record, all are read or the file is refused, wherever quotes fall" (
  seed: u64,
) {
  line_break = each("\n", "\r\n", "\r")
  columns = Column.all.first_items(each(5, 7))
  records = List.filled_by(3, at => day(at + 1, deaths: 5, culls: 2, feed: 1))
  var rng = random.new(seed)
  for _ in 0..100 {
    layout = shuffled_layout(columns, notes: 1 + rng.below(9), edit rng)
    lines = whole_lines(layout, records, edit rng)

    // Some lines in a row, which may be the whole file, are joined.
    first = rng.below(lines.size)
    end = first + 1 + rng.below(lines.size - first)
    joined = if rng.below(4) == 0 {
      as_wide_row(lines[first..end], line_break)
    } else {
      as_one_row(lines[first..end], layout, line_break, edit rng)
    }

    rows = lines[..first].map(line => line.join(","))
      + [joined]
      + lines[end..].map(line => line.join(","))
    var text = rows.join("\n")
    if rng.below(4) == 0 {
      for _ in 0..=rng.below(4) { text.insert(rng.below(text.size + 1), `"`) }
    }

    found = parse(text) catch _ { continue }
    expect found.map(record => record.date) == records.map(record => record.date)
  }
}
