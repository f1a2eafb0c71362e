// The lettered map of the reef.
import ./algae { Condition, Kind }
import ./colonies { Colony }
import ./places { Place, columns, rows }
import ./reefs { Patch, Reef }

// This fits the widest cell, G100++, and then a space or the mark for shade.
const cell_width = 7

const legend = """
  G gold  T tan  R rust   g t r pale   W bleached white   . rock  ~~~ seaweed
  Size 1-100, then growth: ++ fast  + some  = none  - loss  -- heavy loss  * new
  ^ under a shade cloth   A blank patch is sand.
  """

table letter(condition: Condition, dominant: Kind) -> Char {
  :healthy  | :gold => 'G'
  :healthy  | :tan  => 'T'
  :healthy  | :rust => 'R'
  :pale     | :gold => 'g'
  :pale     | :tan  => 't'
  :pale     | :rust => 'r'
  :bleached | _     => 'W'
}

fn growth_mark(colony: Colony) -> Str {
  survey = colony.last_survey() else return "*"
  match survey.growth {
    0 => "="
    1..=9 => "+"
    -9..=-1 => "-"
    else => if survey.growth > 0 { "++" } else { "--" }
  }
}

fn cell(patch: Patch) -> Text {
  match patch {
    :sand => ""
    :rock => " ."
    :seaweed => "~~~"
    :coral(colony) => {
      mix = colony.tissue.mix
      "{letter(mix.condition(), mix.dominant())}{colony.size}{growth_mark(colony)}"
    }
  }
}

pub fn draw(reef: Reef, cloths: [Place]) -> Text {
  var header = "   "
  for column in 0..columns {
    header.add(" {places.column_letter(column)}".pad_end(cell_width))
  }

  var map = "{header.trim_end()}\n"
  for row in 0..rows {
    map.add("{row + 1}  ")
    for column in 0..columns {
      place = Place { column, row }
      var text = cell(reef.at(place))
      if place.is_shaded_by(cloths) { text.add("^") }
      map.add(text.pad_end(cell_width))
    }

    map.add("{places.zone_of(row).name}\n")
  }

  "{map}\n{legend}"
}
