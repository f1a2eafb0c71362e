const golden = Tissue { mix: Mix { gold: 8500, tan: 500, rust: 300 } }
const rusty = Tissue { mix: Mix { gold: 300, tan: 500, rust: 8000 } }

// A cool year that ends with ten weeks at this warmth.
fn year_ending_in(warmth: Warmth) -> Water {
  var water: Water = [0; weeks_in_year]
  for week in 42..weeks_in_year { water[week] = warmth }
  water
}

expect Mix { gold: 3499, tan: 0, rust: 0 }.condition() == :bleached
expect Mix { gold: 1500, tan: 1000, rust: 1000 }.condition() == :pale
expect Mix { gold: 0, tan: 6999, rust: 0 }.condition() == :pale
expect Mix { gold: 0, tan: 0, rust: 7000 }.condition() == :healthy
expect Mix { gold: 10, tan: 40, rust: 40 }.dominant() == :tan
expect Mix { gold: 40, tan: 40, rust: 40 }.dominant() == :gold

test "gold feeds a coral best in cool water" {
  cool = year_ending_in(0)
  expect golden.after_year(cool).food > rusty.after_year(cool).food + 30
}

test "the same water bleaches a gold coral and spares a rust one" {
  hot = year_ending_in(18)
  expect golden.after_year(hot).tissue.mix.condition() == :bleached
  expect rusty.after_year(hot).tissue.mix.condition() == :healthy
}

test "heat has to build up before it drives algae out" {
  expect golden.after_week(18).mix == golden.after_week(0).mix
  expect Tissue { ..golden, heat: 80 }.after_week(18).mix.condition() == :pale
}

test "heat fades in a cool year, and isn't counted again" {
  outcome = Tissue { ..rusty, heat: 400 }.after_year(year_ending_in(0))
  expect outcome.tissue.heat == 0 and outcome.peak_heat == 0
}

test "hardier algae fill a bleached coral, until cool years bring gold back" {
  cool = year_ending_in(0)
  var tissue = golden.after_year(year_ending_in(18)).tissue.after_year(cool).tissue
  expect tissue.mix.condition() == :healthy and tissue.mix.dominant() != :gold
  expect tissue.mix.food() < golden.mix.food()
  expect tissue.after_year(year_ending_in(18)).weeks_bleached == 0

  for _ in 0..8 { tissue = tissue.after_year(cool).tissue }
  expect tissue.mix.dominant() == :gold
}

test "even an empty coral takes up algae again" {
  empty = Tissue { mix: Mix { gold: 0, tan: 0, rust: 0 } }
  expect empty.after_year(year_ending_in(0)).tissue.mix.condition() == :healthy
}

test "a fresh coral feels the water's most heat" (warmth: Warmth) {
  expect most_heat(year_ending_in(warmth)) == golden.after_year(year_ending_in(warmth)).peak_heat
}

test "a week, worked by hand" {
  mix = Mix { gold: 5000, tan: 2000, rust: 1000 }
  expect mix.food() == 67

  // The heat comes to 70 + 10, which tan just bears. Gold loses 42% and the others 2%, which leaves
  // 2900, 1960 and 980, and room for 4160.
  expect Tissue { mix, heat: 80 }.after_week(10)
    == Tissue { mix: Mix { gold: 2900, tan: 1960 + 171 + 2, rust: 980 + 65 + 2 }, heat: 80 }

  // With no heat each loses 2%, which leaves room for 2160.
  expect Tissue { mix }.after_week(0).mix
    == Mix { gold: 4900 + 296 + 2, tan: 1960 + 88 + 2, rust: 980 + 33 + 2 }

  // No week takes more than 60%.
  expect Tissue { mix, heat: 400 }.after_week(50).mix == Mix { gold: 2000, tan: 800, rust: 400 }
}

test "a year sums up its 52 weeks" (start: Tissue, water: Water) {
  var weeks = List<Tissue>()
  for warmth in water { weeks.push((weeks.last() else start).after_week(warmth)) }

  warm_heats = List.filled_by(52, week => if water[week] > 0 { weeks[week].heat } else { 0 })
  year = start.after_year(water)
  expect year.tissue == weeks[51]
  expect year.food == weeks.sum(week => week.mix.food()) / 52
  expect year.weeks_bleached == weeks.count(week => week.mix.total() < 3500)
  expect year.peak_heat == warm_heats.max()
}
