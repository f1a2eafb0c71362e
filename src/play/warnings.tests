// The map's two warnings of starving, about white coral and about pale coral.
import random
import ../games { Game }
import ../places { Place, patch_count }
import ../samples { at }
import ../weather { Sea }
import ./players { Player, planted_flat }
import ./reading { Row, cell_at, cells_at, last_row, warnings }

test "a heatwave's report warns of the coral that it left white, and so does the map" {
  var player = planted_flat(before_summer: 4)
  report = player.ask("next")
  map = player.ask("map")
  expect report.trim_start().lines()[..5] == [
    "=== Summer 4: a heatwave ===",
    "The heat reached:",
    "  flat  12.0  too hot for gold, tan",
    "  crest  7.4  too hot for gold",
    "  slope  1.9",
  ]
  expect cells_at(report, ["A1", "B1", "H2", "C4", "D5"])
    == ["R21+", "W22-", "W12--", "W20--", "G91="]
  expect warnings(each(report, map)).first()
    == "White coral may starve further next year: B1, H2, C4."
}

test "a white fragment is warned of once it's planted" {
  var player = planted_flat(before_summer: 5)
  player.carry_out("cut B1 5")
  expect warnings(player.ask("map")).first()
    == "White coral may starve further next year: B1, H2, C4."
  player.carry_out("plant C1")
  expect warnings(player.ask("map")).first()
    == "White coral may starve further next year: B1, C1, H2, C4."
}

test "a year later the white coral has died or has its color, and there's no warning" {
  var player = planted_flat(before_summer: 5)
  report = player.ask("next")
  expect report.starts_with("\n=== Summer 5 ===\n")
  expect report.lines().has("Died: #2 at H2, #3 at C4.") and not report.contains("White coral")
}

test "after the last summer, white coral is counted but has no next year to be warned of" {
  var player = Player()
  player.pass_summers(19)
  player.carry_out("clear E2; cut F6 40; plant E2")
  report = player.ask("next")
  map = player.ask("map")
  shown = each(report, map)
  expect cell_at(shown, "E2") == "W28--" and shown.contains(" 1 bleached.\n")
  expect not shown.contains("next year")
}

test "the warning names just the colonies that the list calls bleached" (seed: u64) {
  var player = Player(seed)
  while not player.game.is_over() {
    list = player.ask("list")
    white = list.lines().filter(row => row.ends_with("bleached")).map(row => "{row.cut(' ').0}")
    map = player.ask("map")
    if white.is_empty() {
      expect not map.contains("White coral")
    } else {
      expect warnings(map).first()
        == "White coral may starve further next year: {white.join(", ")}."
    }

    player.pass_summers(1)
  }
}

test "pale coral that last summer's heat will turn white is warned of, after the white coral" {
  var player = Player(seed: 175)
  player.pass_summers(1)
  report = player.ask("next")
  map = player.ask("map")
  shown = each(report, map)
  expect warnings(shown) == [
    "White coral may starve further next year: D2.",
    "Pale coral will turn white and starve next year: J4.",
  ]
  expect cell_at(shown, "D3")[0] is 'g' | 't' | 'r'

  year_later = player.ask("next")
  expect cell_at(year_later, "J4") == "G80-" and warnings(year_later).is_empty()
}

test "a pale fragment is warned of once it's planted, and starves even under shade on the slope" {
  var player = Player(seed: 175)
  player.pass_summers(2)
  player.carry_out("cut J4 40")
  expect warnings(player.ask("map")).last()
    == "Pale coral will turn white and starve next year: J4."
  player.carry_out("plant A6; shade A6")
  expect warnings(player.ask("map")).last()
    == "Pale coral will turn white and starve next year: J4, A6."
  player.pass_summers(1)
  expect last_row(player.ask("history A6"))
    == Row { summer: 3, size: 36, heat: "0.0", notes: "recovered, starved 2 wk, shaded" }
}

test "pale coral is warned of when none is white" {
  var player = Player(sea: :hot)
  player.pass_summers(13)
  report = player.ask("next")
  expect cell_at(report, "F2")[0] is 'g' | 't' | 'r'
  expect warnings(report) == ["Pale coral will turn white and starve next year: D5, F6."]
  expect cells_at(player.ask("next"), ["D5", "F6"]) == ["G71--", "G74--"]
}

test "coral that's nearly white isn't warned of if it will recover" {
  var player = Player(seed: 5)
  player.pass_summers(3)
  report = player.ask("next")
  expect cell_at(report, "B4") == "t91++"
  expect warnings(report) == ["White coral may starve further next year: I1, D3."]
  player.pass_summers(1)
  expect last_row(player.ask("history B4"))
    == Row { summer: 5, size: 97, heat: "3.3", notes: "healthy, seaweed -3" }
}

test "of two pale colonies that look alike, only the one that will starve is warned of" {
  var player = Player(seed: 275, sea: :hot)
  player.pass_summers(18)
  report = player.ask("next")
  expect cells_at(report, ["B6", "J6"]) == ["g94=", "g94="]
  expect warnings(report).last() == "Pale coral will turn white and starve next year: B6."
  player.pass_summers(1)
  expect last_row(player.ask("history B6"))
    == Row { summer: 20, size: 74, heat: "0.1", notes: "recovered, starved 2 wk, seaweed -6" }
  expect last_row(player.ask("history J6"))
    == Row { summer: 20, size: 94, heat: "0.1", notes: "healthy, seaweed -6" }
}

test "after the last summer, pale coral has no next year to be warned of" {
  var player = Player(seed: 3)
  player.pass_summers(19)
  player.carry_out("clear A3; cut C5 40; plant A3")
  report = player.ask("next")
  map = player.ask("map")
  shown = each(report, map)
  expect cell_at(shown, "A3") == "g51++" and not shown.contains("Pale coral")
}

// The places in the warning that begins with these words.
fn warned_of(report: Str, opening: Str) -> List<Place> {
  lines = warnings(report)
  line = lines.first_where(warning => warning.starts_with(opening)) else return []
  names = line.cut_text(": ").1 else panic("the warning names no place")
  names.trim_suffix(".").split(',').map(name => at(name.trim()))
}

// Rigs some cloths, and plants fragments wherever chance puts them. Some may be left in the tub.
fn dive_at_random(edit player: Player, edit rng: random.Rng) {
  for _ in 0..rng.below(3) {
    player.attempt("shade {Place.from_index(rng.below(patch_count))}")
  }

  for _ in 0..60 {
    place = Place.from_index(rng.below(patch_count))
    if player.game.reef.tub.is_empty() {
      player.attempt("split {place}")
    } else {
      player.attempt("clear {place}")
      player.attempt("plant {place}")
    }
  }
}

// The colonies that would starve in the coming year even if its summer brought no warmth at all.
fn starving_without_a_summer(game: Game) -> List<Place> {
  places.all().filter(place => {
    game.reef.at(place) is :coral(colony) and colony.tissue.after_year([0; 52]).weeks_bleached > 0
  })
}

test "no coral starves unwarned before summer, and pale coral that's warned of does starve" (
  seed: u64,
  sea: Sea,
) {
  var player = Player(seed, sea), rng = random.new(seed)
  while not player.game.is_over() {
    dive_at_random(edit player, edit rng)
    map = player.ask("map")
    (white, pale) = (warned_of(map, "White coral"), warned_of(map, "Pale coral"))
    expect pale == starving_without_a_summer(player.game).filter(place => not white.has(place))

    before = copy player.game.reef
    player.empty_tub_and_pass_summer()
    for place in pale {
      :coral(colony) = before.at(place) else panic("the warning names no coral")
      year = last_row(player.ask("history #{colony.tag}"))
      expect year.summer == player.game.summers_passed and year.notes.contains("starved")
    }
  }
}
