// Picks apart what the game prints. The layout's numbers are the tests' own, so that they check it.
import ../samples { at }

const row_label_width = 3
const cell_width = 7

// What a report's map shows at a place.
pub fn cell_at(report: Str, name: Str) -> Text {
  place = at(name)
  row = report.lines().first_where(line => line.starts_with("{place.row + 1}  "))
    else panic("there's no map")
  start = row_label_width + cell_width * place.column
  row[start..start + cell_width].trim_end()
}

pub fn cells_at(report: Str, names: [Str]) -> List<Text> {
  names.map(name => cell_at(report, name))
}
