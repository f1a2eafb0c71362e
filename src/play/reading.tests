// Picks apart what the game prints. The layout's numbers are the tests' own, so that they check it.
import ../samples { at }

const row_label_width = 3
const cell_width = 7

// What a report's map shows at a place.
pub fn cell_at(report: Str, name: Str) -> Text {
  place = at(name)
  row = report.lines().first_where(line => line.starts_with("{place.row + 1}  "))
    else panic("there's no map")
  start = row_label_width + cell_width * place.column
  row[start..start + cell_width].trim_end()
}

pub fn cells_at(report: Str, names: [Str]) -> List<Text> {
  names.map(name => cell_at(report, name))
}

// The lines between a report's line of cover and its forecast.
pub fn warnings(report: Str) -> List<Text> {
  lines = report.lines()
  cover = lines.find_where(line => line.starts_with("Coral covers")) else panic("there's no cover")
  forecast =
    lines.find_where(line => line.starts_with("Heat forecast")) else panic("there's no forecast")
  lines[cover + 1..forecast].map(line => "{line}")
}

// A row of a history, without its algae.
pub data Row { summer: Int, size: Int?, heat: Text, notes: Text }

// A history's columns. Each number ends where its heading does, and the notes follow the algae.
const headings = "Summer  Size  Heat  G%  T%  R%  Algae       "

fn under(row: Str, heading: Str) -> Text {
  start = headings.find_bytes(heading) else panic("there's no such column")
  row[start..start + heading.size].trim_start()
}

pub fn history_rows(history: Str) -> List<Row> {
  // The first two lines are the title and the headings.
  history.lines()[2..].map(row => Row {
    summer: under(row, "Summer").to_int() else panic("the row has no summer"),
    size: under(row, "Size").to_int(),
    heat: under(row, "Heat"),
    notes: row[headings.size..],
  })
}

pub fn last_row(history: Str) -> Row { history_rows(history).last() else panic("there's no row") }
