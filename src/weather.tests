import ./algae { Tissue }

fn Summer.open_water(self, zone: Zone) -> Water { @water(Exposure { zone }) }

test "twenty summers grow warmer, and forecasts are close" (seed: u64) {
  var rng = random.new(seed)
  summers = draw_summers(edit rng, :ordinary)
  expect summers.map(summer => summer.number) == List.filled_by(20, index => index + 1)
  expect summers.all(summer => (summer.forecast - summer.peak).abs() <= 3)
  expect summers[..5].sum(summer => summer.peak) < summers[15..].sum(summer => summer.peak)
}

test "deeper water is never warmer, and only summer is warm at all" (summer: Summer) {
  for week in 0..weeks_in_year {
    expect summer.open_water(:slope)[week]
      <= summer.open_water(:crest)[week]
      <= summer.open_water(:flat)[week]
  }

  expect summer.open_water(:flat)[..40].all(warmth => warmth == 0)
  expect summer.open_water(:crest).max() == summer.peak
  expect summer.open_water(:flat).max() == summer.peak + 10
  expect summer.open_water(:slope).max() == max(summer.peak - 12, 0)
}

test "shaded water peaks 0.8 degrees cooler than its zone's, and never below zero" (
  summer: Summer,
  zone: Zone,
) {
  open = summer.open_water(zone)
  shaded = summer.water(Exposure { zone, is_shaded: true })
  expect shaded.max() == open.max().map(peak => max(peak - 8, 0))
  for week in 0..weeks_in_year { expect shaded[week] <= open[week] }
}

test "neither the first summer nor the last is a heatwave" (seed: u64) {
  var rng = random.new(seed)
  summers = draw_summers(edit rng, :ordinary)
  expect summers[1..5].any(summer => summer.peak >= summers[0].peak + 4)
  expect summers[15..19].any(summer => summer.peak >= summers[19].peak + 4)
}

test "over many games, the weather takes every value that it may, and no other" {
  var rng = random.new(1), heatwaves = Set<Int>(), swings = Set<Int>(), errors = Set<Int>()
  for _ in 0..200 {
    for summer in draw_summers(edit rng, :ordinary) {
      swing = summer.peak - (6 + summer.number * 2 / 5)
      if swing > 2 { heatwaves.add(summer.number) }
      swings.add(swing)
      errors.add(summer.forecast - summer.peak)
    }
  }

  expect heatwaves.keys().sorted() == [2, 3, 4, 6, 7, 8, 9, 11, 12, 13, 14, 16, 17, 18, 19]
  expect swings.keys().sorted() == [-3, -2, -1, 0, 1, 2, 8, 9, 10, 11, 12]
  expect errors.keys().sorted() == [-3, -2, -1, 0, 1, 2, 3]
}

// Help warns of a late ordinary summer and an early heatwave, so no other pair may mislead.
test "an ordinary summer is hotter than a heatwave only if it's late and the heatwave is early" (
  seed: u64,
  sea: Sea,
) {
  var rng = random.new(seed)
  summers = draw_summers(edit rng, sea)
  for heatwave in summers.filter(summer => summer.is_called_heatwave) {
    for ordinary in summers.filter(summer => not summer.is_called_heatwave) {
      if ordinary.peak > heatwave.peak { expect heatwave.number <= 5 and ordinary.number >= 16 }
    }
  }
}

// A player is shown heat and never a peak, so this is how wrong a forecast can look.
test "the heat that's forecast is within 1.6 degree-weeks of the real heat" {
  var worst = 0
  for peak in 0..=40 - forecast_error {
    real = Summer { number: 1, peak, forecast: peak, is_called_heatwave: false }
    told = Summer { ..real, peak: peak + forecast_error }
    for zone in Zone.all {
      for is_shaded in [false, true] {
        exposure = Exposure { zone, is_shaded }
        error = algae.most_heat(told.water(exposure)) - algae.most_heat(real.water(exposure))
        worst = max(worst, error)
      }
    }
  }

  expect worst == 16 and worst == forecast_heat_error
}

// The map warns only of white and pale coral, so this is what makes its two warnings enough.
test "coral that any summer leaves healthy doesn't starve without more warmth" (start: Tissue) {
  for peak in 0..=40 {
    summer = Summer { number: 1, peak, forecast: peak, is_called_heatwave: false }
    for zone in Zone.all {
      tissue = start.after_year(summer.open_water(zone)).tissue
      if tissue.mix.condition() is :healthy {
        expect tissue.after_year([0; weeks_in_year]).weeks_bleached == 0
      }
    }
  }
}
