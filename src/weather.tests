test "twenty summers grow warmer, and forecasts are close" (seed: u64) {
  var rng = random.new(seed)
  summers = draw_summers(edit rng)
  expect summers.map(summer => summer.number) == List.filled_by(20, index => index + 1)
  expect summers.all(summer => (summer.forecast - summer.peak).abs() <= 3)
  expect summers[..5].sum(summer => summer.peak) < summers[15..].sum(summer => summer.peak)
}

test "deeper water is never warmer, and only summer is warm at all" (summer: Summer) {
  for week in 0..weeks_in_year {
    expect summer.water(:slope)[week] <= summer.water(:crest)[week] <= summer.water(:flat)[week]
  }

  expect summer.water(:flat)[..40].all(warmth => warmth == 0)
  expect summer.water(:crest).max() == summer.peak
}

test "neither the first summer nor the last is a heatwave" (seed: u64) {
  var rng = random.new(seed)
  summers = draw_summers(edit rng)
  expect summers[1..5].any(summer => summer.peak >= summers[0].peak + 4)
  expect summers[15..19].any(summer => summer.peak >= summers[19].peak + 4)
}
