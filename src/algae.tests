const golden = Tissue { mix: Mix { gold: 8500, tan: 500, rust: 300 } }
const rusty = Tissue { mix: Mix { gold: 300, tan: 500, rust: 8000 } }

// A cool year that ends with ten weeks at this warmth.
fn year_ending_in(warmth: Warmth) -> Water {
  var water: Water = [0; weeks_in_year]
  for week in 42..weeks_in_year { water[week] = warmth }
  water
}

expect Mix { gold: 3499, tan: 0, rust: 0 }.condition() == :bleached
expect Mix { gold: 1500, tan: 1000, rust: 1000 }.condition() == :pale
expect Mix { gold: 0, tan: 6999, rust: 0 }.condition() == :pale
expect Mix { gold: 0, tan: 0, rust: 7000 }.condition() == :healthy
expect Mix { gold: 10, tan: 40, rust: 40 }.dominant() == :tan

test "gold feeds a coral best in cool water" {
  cool = year_ending_in(0)
  expect golden.after_year(cool).food > rusty.after_year(cool).food + 30
}

test "the same water bleaches a gold coral and spares a rust one" {
  hot = year_ending_in(18)
  expect golden.after_year(hot).tissue.mix.condition() == :bleached
  expect rusty.after_year(hot).tissue.mix.condition() == :healthy
}

test "heat has to build up before it drives algae out" {
  expect golden.after_week(18).mix == golden.after_week(0).mix
  expect Tissue { ..golden, heat: 80 }.after_week(18).mix.condition() == :pale
}

test "heat fades in a cool year, and isn't counted again" {
  outcome = Tissue { ..rusty, heat: 400 }.after_year(year_ending_in(0))
  expect outcome.tissue.heat == 0 and outcome.peak_heat == 0
}

test "hardier algae fill a bleached coral, until cool years bring gold back" {
  cool = year_ending_in(0)
  var tissue = golden.after_year(year_ending_in(18)).tissue.after_year(cool).tissue
  expect tissue.mix.condition() == :healthy and tissue.mix.dominant() != :gold
  expect tissue.mix.food() < golden.mix.food()
  expect tissue.after_year(year_ending_in(18)).weeks_bleached == 0

  for _ in 0..8 { tissue = tissue.after_year(cool).tissue }
  expect tissue.mix.dominant() == :gold
}

test "even an empty coral takes up algae again" {
  empty = Tissue { mix: Mix { gold: 0, tan: 0, rust: 0 } }
  expect empty.after_year(year_ending_in(0)).tissue.mix.condition() == :healthy
}

test "a fresh coral feels the water's most heat" (warmth: Warmth) {
  expect most_heat(year_ending_in(warmth)) == golden.after_year(year_ending_in(warmth)).peak_heat
}
