// Shade cloths, and the heatwaves and hot seas that they're for.
import ../places
import ../samples { at }
import ./players { Player, answers_to, planted_flat }
import ./reading { Row, cell_at, cells_at, history_rows }

test "the boat's one cloth is rigged, taken in and rigged again" {
  var player = Player()
  expect player.enter("shade J6; shade J6")
    == ["Shaded J6. 4 dives left. Cloths up: J6.", "A cloth is already centered on J6."]
  expect player.ask("shade A1") == "The boat has no cloth left. Take one in with unshade."
  expect player.ask("unshade I6") == "No cloth is centered on I6."
  expect player.ask("unshade J6") == "Took in the cloth at J6. 4 dives left."
  player.carry_out("shade A1")
  expect player.ask("cut C4 20")
    == "Cut 20 from C4, leaving 25. 2 dives left. Cloths up: A1. In the tub: #7 (gold 20)."
}

test "hot seas give three cloths, which are named in the order that they were rigged" {
  var player = Player(sea: :hot)
  expect player.enter("shade G3 G2 C4 A1") == [
    "Shaded G3. 4 dives left. Cloths up: G3.",
    "Shaded G2. 3 dives left. Cloths up: G3, G2.",
    "Shaded C4. 2 dives left. Cloths up: G3, G2, C4.",
    "The boat has no cloth left. Take one in with unshade.",
  ]
  expect player.enter("unshade G3; shade G3; unshade G3 G2") == [
    "Took in the cloth at G3. 2 dives left. Cloths up: G2, C4.",
    "Shaded G3. 1 dive left. Cloths up: G2, C4, G3.",
    "Took in the cloth at G3. 1 dive left. Cloths up: G2, C4.",
    "Took in the cloth at G2. 1 dive left. Cloths up: C4.",
  ]
}

test "a cloth can be centered on sand, and a place with no cloth stops the rest of an unshade" {
  var player = Player(sea: :hot)
  expect player.enter("shade E1 B2 H5; unshade E1 C3 B2; next") == [
    "Shaded E1. 4 dives left. Cloths up: E1.",
    "Shaded B2. 3 dives left. Cloths up: E1, B2.",
    "Shaded H5. 2 dives left. Cloths up: E1, B2, H5.",
    "Took in the cloth at E1. 2 dives left. Cloths up: B2, H5.",
    "No cloth is centered on C3.",
  ]
  expect player.game.cloths == [at("B2"), at("H5")] and player.game.summers_passed == 0
}

test "a finished game or no dives is refused before a cloth is, but taking one in needs no dive" {
  var player = Player()
  player.carry_out("shade A1; clear B4 D4 C5 D1")
  expect player.ask("shade {each("A1", "B1")}")
    == "The boat has no dives left. Type next to let the summer pass."
  expect player.ask("unshade A1") == "Took in the cloth at A1. 0 dives left."
  player.pass_summers(20)
  expect player.ask("{each("shade", "unshade")} A1").starts_with("The last summer is over")
}

test "a cloth saves a colony from a heatwave, and is back on the boat after it" {
  var player = planted_flat(before_summer: 4)
  expect player.ask("shade C4") == "Shaded C4. 4 dives left. Cloths up: C4."
  heatwave = player.ask("next")
  expect cells_at(heatwave, ["C4", "B1", "H2", "G4"]) == ["G28-", "W22-", "W12--", "t69++"]
  expect heatwave.ends_with("\n5 dives left.")
  expect cell_at(player.ask("next"), "C4") == "G31+"
  expect history_rows(player.ask("history C4")).last_items(2) == [
    Row { summer: 4, size: 28, heat: "3.7", notes: "healthy, seaweed -12, shaded" },
    Row { summer: 5, size: 31, heat: "3.3", notes: "healthy, seaweed -12" },
  ]
}

test "coral that's planted under a cloth is shaded too" {
  planting = "cut C4 20; plant B1; cut F2 7; plant A1"
  var shaded = Player(), open = Player()
  shaded.carry_out("shade J6; unshade J6; shade A1; {planting}")
  open.carry_out(planting)
  expect cells_at(shaded.ask("next"), ["B1", "A1"]) == ["G27+", "R8+"]
  expect cells_at(open.ask("next"), ["B1", "A1"]) == ["W26+", "R10+"]
}

fn after_hot_heatwave(orders: Str) -> Text {
  var player = Player(sea: :hot)
  player.pass_summers(3)
  player.carry_out(orders)
  cells_at(player.ask("next"), ["F2", "H2", "C4", "G4"]).join(" ")
}

// The cloth at G2 adds nothing to the colonies that the one at G3 covers.
test after_hot_heatwave {
  "shade G3 G2 C4"             => "R29+ t17- g76+ g60+"
  "shade G3 G2 C4; unshade G2" => "R29+ t17- g76+ g60+"
  ""                           => "R32+ W9-- W48-- W39--"
}

// Each cell of a report's map that has the mark for shade, after its place.
fn marked_cells(report: Str) -> Text {
  cells = places.all().map(place => "{place}={cell_at(report, "{place}")}")
  cells.filter(cell => cell.contains("^")).join(" ")
}

// The lines that follow "The heat reached:" at the top of a report, as far as they're indented.
fn heat_reached(report: Str) -> List<Text> {
  rest = report.cut_text(" ===\nThe heat reached:\n").1 else panic("there's no heat")
  lines = rest.lines()
  end = lines.find_where(line => not line.starts_with("  ")) else panic("there's no map")
  lines[..end].map(line => "{line}")
}

test "the forecast and the map show what a cloth will do, and the report what it did" {
  var player = planted_flat(before_summer: 3)
  year_before = player.ask("next")
  expect year_before.ends_with("\n  under shade: flat 9.2, crest 4.7, slope 0.0\n5 dives left.")

  player.carry_out("shade C4")
  map = player.ask("map")
  expect marked_cells(map)
    == "B3=~~~^ C3=~~~^ D3=~~~^ B4=~~~^ C4=G32+^ D4=~~~^ B5=~~~^ C5=~~~^ D5=G91++^"
  expect map.ends_with("\n4 dives left. Cloths up: C4.")

  heatwave = player.ask("next")
  expect heat_reached(heatwave) == [
    "  flat  12.0  too hot for gold, tan",
    "  crest  7.4  too hot for gold",
    "  slope  1.9",
    "  under shade: flat 8.3, crest 3.7, slope 0.0",
  ]
  expect marked_cells(heatwave) == ""

  // A year later, only the forecast has a line for shade.
  expect player.ask("next").count("under shade:") == 1
}

test "a cloth in a corner marks four patches, and one that was taken in marks none" {
  var player = Player()
  player.carry_out("shade J6; unshade J6; shade A1; cut C4 20; plant B1; cut F2 7; plant A1")
  map = player.ask("map")
  expect places.all().filter(place => cell_at(map, "{place}").ends_with("^"))
    == [at("A1"), at("B1"), at("A2"), at("B2")]
}

test "a cloth that was taken in before the summer isn't in its report" {
  var player = Player()
  player.carry_out("shade C4; unshade C4")
  expect player.enter("next") == answers_to("next")
}

test "the last summer's report has its shade, though no forecast follows" {
  var player = Player()
  player.pass_summers(19)
  player.carry_out("shade A1")
  report = player.ask("next")
  expect heat_reached(report) is [_, _, _, shade] and shade.starts_with("  under shade: flat ")
  expect marked_cells(report) == ""
}

test "hot seas are the same until a heatwave, which is forecast and reported hotter" {
  var hot = Player(sea: :hot), ordinary = Player()
  for _ in 0..2 { expect hot.ask("next") == ordinary.ask("next") }

  year_before = hot.ask("next")
  expect year_before.cut_text("Heat forecast").0 == ordinary.ask("next").cut_text("Heat forecast").0
  expect year_before.lines().last_items(6) == [
    "Heat forecast for summer 4 of 20 (a heatwave):",
    "  flat  14.8  too hot for gold, tan",
    "  crest 10.3  too hot for gold, tan",
    "  slope  4.7  too hot for gold",
    "  under shade: flat 11.4, crest 6.5, slope 0.9",
    "5 dives left.",
  ]

  hot.carry_out("shade G3 G2 C4")
  expect heat_reached(hot.ask("next")) == [
    "  flat  13.9  too hot for gold, tan",
    "  crest  9.2  too hot for gold, tan",
    "  slope  3.7",
    "  under shade: flat 10.3, crest 5.6, slope 0.1",
  ]
}

test "a late ordinary summer is hotter than an early heatwave, and help says that it can be" {
  var player = Player(seed: 70)
  player.pass_summers(1)
  early = player.ask("next")
  expect early.starts_with("\n=== Summer 2: a heatwave ===\nThe heat reached:\n  flat  10.7 ")
  player.pass_summers(17)
  late = player.ask("next")
  expect late.starts_with("\n=== Summer 20 ===\nThe heat reached:\n  flat  11.4 ")
  expect player.ask("help").contains("a late ordinary summer can be hotter than an early heatwave")
}
