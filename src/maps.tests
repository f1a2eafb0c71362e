import random
import ./samples { at, mild, scorching, small_reef }
import ./weather { Summer }

fn first_cells(reef: Reef) -> Text { draw(reef).lines()[1][3..31].trim_end() }

test "the map has lettered columns, and numbered rows with their zones" {
  map = draw(small_reef())
  expect map.lines()[..4] == [
    "    A      B      C      D      E      F      G      H      I      J",
    "1  G40*    .     ~~~    R20*    .                                        flat",
    "2                                                                        flat",
    "3                                                                        crest",
  ]
}

test "a cell shows color, growth and bleaching" {
  var reef = small_reef(), rng = random.new(1)
  reef.pass_year(mild, edit rng)
  reef.cut(at("A1"), 10, 2)
  reef.plant(at("B1"), 2)
  expect first_cells(reef) == "G51++  G10*   ~~~    R21+"
  reef.pass_year(Summer { ..mild, peak: 6 }, edit rng)
  expect first_cells(reef) == "g75++  g18+   ~~~    R23+"
  reef.pass_year(scorching, edit rng)
  expect first_cells(reef) == "W58--  W13-   ~~~    r25+"
}
