import random
import ./samples { at, golden, mild, scorching, small_reef }
import ./seabed
import ./weather { Summer }

fn first_cells(reef: Reef) -> Text { draw(reef, cloths: []).lines()[1][3..31].trim_end() }

test "the map has lettered columns, and numbered rows with their zones" {
  map = draw(small_reef(), cloths: [])
  expect map.lines()[..4] == [
    "    A      B      C      D      E      F      G      H      I      J",
    "1  G40*    .     ~~~    R20*    .                                        flat",
    "2                                                                        flat",
    "3                                                                        crest",
  ]
}

test "a cell shows color, growth and bleaching" {
  var reef = small_reef(), rng = random.new(1)
  reef.pass_year(mild, edit rng, cloths: [])
  reef.cut(at("A1"), 10, 2)
  reef.plant(at("B1"), 2)
  expect first_cells(reef) == "G51++  G10*   ~~~    R21+"
  reef.pass_year(Summer { ..mild, peak: 2 }, edit rng, cloths: [])
  expect first_cells(reef) == "g75++  g18+   ~~~    R23+"
  reef.pass_year(Summer { ..scorching, peak: 25 }, edit rng, cloths: [])
  expect first_cells(reef) == "W40--  W8--   ~~~    r25+"
}

test "a healthy coral has a capital letter, a pale one a small one, and a white one W" {
  letters =
    Condition.all.map(condition => Kind.all.map(kind => "{letter(condition, kind)}").join(""))
  expect letters == ["GTR", "gtr", "WWW"]
}

fn mark_after(growth: Int) -> Text {
  var colony = Colony.wild(1, 50, golden)
  colony.record(1, :surveyed(colonies.Survey {
    size: 50,
    growth,
    mix: golden,
    peak_heat: 0,
    weeks_bleached: 0,
    seaweed_sides: 0,
  }))

  growth_mark(colony)
}

test mark_after {
  10  => "++"
  9   => "+"
  1   => "+"
  0   => "="
  -1  => "-"
  -9  => "-"
  -10 => "--"
}

test "each patch is drawn under its own letter, in its own row" (seed: u64) {
  var rng = random.new(seed)
  reef = seabed.draw_reef(edit rng)
  map = draw(reef, cloths: [])
  for place in places.all() {
    start = 3 + 7 * place.column
    expect map.lines()[1 + place.row][start..start + 7].trim_end() == cell(reef.at(place))
  }
}

test "a mark follows each shaded patch, and moves no column" {
  expect draw(small_reef(), [at("B1"), at("J3")]).lines()[1..4] == [
    "1  G40*^   .^    ~~~^   R20*    .                                        flat",
    "2  ^      ^      ^                                         ^      ^      flat",
    "3                                                          ^      ^      crest",
  ]
}

test "the widest cell has room for its mark" {
  var reef = Reef.new(List.filled(60, reefs.Start.coral(90, golden))), rng = random.new(1)
  reef.pass_year(mild, edit rng, cloths: [])
  expect draw(reef, [at("A3")]).lines()[3].starts_with("3  G100++^G100++^G100++ G100++ ")
}

expect draw(small_reef(), cloths: []).ends_with("^ under a shade cloth   A blank patch is sand.")
