import random
import ./places
import ./samples { at, mild, scorching, small_reef }

expect verdict(70).starts_with("The reef is back") and not verdict(69).contains("is back")

test "each zone's heat names the algae that it drives out" {
  expect heat_by_zone(Summer { ..mild, peak: 24 }).lines() == [
    "  flat  15.5  too hot for gold, tan, rust",
    "  crest 10.7  too hot for gold, tan",
    "  slope  5.1  too hot for gold",
  ]

  // Even the coolest summer is too hot for gold on the flat.
  expect heat_by_zone(Summer { ..mild, peak: 0 }).lines()
    == ["  flat   4.3  too hot for gold", "  crest  0.0", "  slope  0.0"]
}

test "bleaching is counted, and a death is news only in its own summer" {
  var reef = small_reef(), rng = random.new(1)
  reef.pass_year(scorching, edit rng, cloths: [])
  expect census(reef).ends_with("Colonies: 1 healthy, 0 pale, 1 bleached.")

  reef.cut(at("D1"), 1, 2)
  reef.drop_fragment(2)
  reef.pass_year(Summer { ..mild, number: 2 }, edit rng, cloths: [])
  expect deaths(reef, Summer { ..mild, number: 2 }) == ["#1 at A1"]
  expect deaths(reef, Summer { ..mild, number: 3 }).is_empty()
}

test "every season has a map, and then a forecast or the verdict" {
  var game = Game.new(1)
  for number in 1..=20 {
    game.obey(:next)
    report = season(game)
    label = if number is 4 | 6 | 14 | 18 { ": a heatwave" } else { "" }
    expect report.starts_with("=== Summer {number}{label} ===")
    expect report.contains(maps.draw(game.reef, cloths: []))
    expect report.contains("forecast for summer {number + 1} of 20") == (number < 20)
    expect report.ends_with(if number < 20 { "5 dives left." } else { "where the reef was." })
  }
}

test "seed 1 forecasts four heatwaves, and a summer isn't one for having a high forecast" {
  var game = Game.new(1)
  for number in 1..=20 {
    expect status(game).contains("heatwave") == (number is 4 | 6 | 14 | 18)
    if number == 5 {
      expect status(game).contains("of 20:\n  flat   9.2  too hot for gold, tan\n")
    }

    game.obey(:next)
  }
}

test "the forecast and the report call a summer a heatwave just when it is one" (seed: u64) {
  var game = Game.new(seed)
  for number in 1..=20 {
    before = status(game)
    game.obey(:next)
    headings = [before.lines().last_items(6)[0], season(game).lines()[0]].map(line => "{line}")

    // A heatwave's real peak is at least 0.8 degrees above the warming trend.
    if game.past_summers()[number - 1].peak >= 6 + number * 2 / 5 + 8 {
      expect headings[0] == "Heat forecast for summer {number} of 20 (a heatwave):"
      expect headings[1] == "=== Summer {number}: a heatwave ==="
    } else {
      expect headings == ["Heat forecast for summer {number} of 20:", "=== Summer {number} ==="]
    }
  }
}

test "the heat that's reported is the heat that each colony felt" (seed: u64) {
  var game = Game.new(seed)
  while not game.is_over() {
    game.obey(:next)
    zone_lines = season(game).lines()[2..5].map(line => "{line}")
    for place in places.all() {
      :coral(colony) = game.reef.at(place) else continue
      felt = colony.last_survey() else panic("it wasn't surveyed")
      words = zone_lines[Int(place.zone())].words().list()
      expect words[0] == place.zone().name and words[1] == tenths.text(felt.peak_heat)
    }
  }
}

test "the heat that's reported under shade is the heat that each shaded colony felt" (seed: u64) {
  var game = Game.new(seed, :hot)
  while not game.is_over() {
    living = places.all().filter(place => game.reef.at(place) is :coral(_))
    center = living.get(game.summers_passed % 3) else at("A1")
    game.obey(:shade(center))
    game.obey(:next)
    line = "{season(game).lines()[5]},"
    expect line.starts_with("  under shade:")
    for place in living {
      :coral(colony) = game.reef.at(place) else continue
      felt = colony.last_survey() else panic("it wasn't surveyed")
      expect felt.was_shaded == place.is_shaded_by([center])
      if felt.was_shaded {
        expect line.contains(" {place.zone().name} {tenths.text(felt.peak_heat)},")
      }
    }
  }
}

test "the verdict changes at 20, 45, 70 and 85% cover" {
  covers = List.filled_by(100, index => index + 1)
  expect covers.filter(cover => verdict(cover) != verdict(cover - 1)) == [20, 45, 70, 85]
  expect verdict(85).ends_with("loud with fish.")
}

test "the forecast that's shown is for the coming summer, and isn't its real heat" {
  var game = Game.new(1)
  expect status(game).lines().last_items(7) == [
    "Coral covers 3% of the rock (goal 70%). Colonies: 6 healthy, 0 pale, 0 bleached.",
    "Heat forecast for summer 1 of 20:",
    "  flat   7.4  too hot for gold",
    "  crest  2.7",
    "  slope  0.0",
    "  under shade: flat 3.7, crest 0.0, slope 0.0",
    "5 dives left.",
  ]
  game.obey(:next)
  expect season(game).lines()[2] == "  flat   6.9  too hot for gold"
}

test "each season names just the colonies that it killed" (seed: u64) {
  var game = Game.new(seed)
  while not game.is_over() {
    before = copy game.reef
    game.obey(:next)
    gone = places.all().filter_map(place => {
      :coral(colony) = before.at(place) else return none
      if game.reef.at(place) is :coral(_) { return none }
      "#{colony.tag} at {place}"
    })

    expect season(game).lines()[5] == if gone.is_empty() { "" } else { "Died: {gone.join(", ")}." }
  }
}

test "heat that a kind just bears isn't called too hot for it" {
  expect heat_line(:crest, 150) == "  crest 15.0  too hot for gold, tan"
  expect heat_line(:crest, 151) == "  crest 15.1  too hot for gold, tan, rust"
}
