// Lays the ledger out for a terminal.
import unicode
import ./records { Record }

pub fn render(records: [Record]) -> Text {
  var rows: List<List<Text>> = [["Date", "Deaths", "Culls", "Feed kg"]]
  for record in records {
    rows.push(["{record.date}", "{record.deaths}", "{record.culls}", "{record.feed}"])
  }

  unicode.format_table(rows, [:left, :right, :right, :right])
}
