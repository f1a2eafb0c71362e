import ./reefs { Patch }

fn Game.first_place(self, matches: fn(Patch) -> Bool) -> Place {
  places.all().first_where(place => matches(@reef.at(place))) else panic("there's no such patch")
}

fn Game.clear_any(edit self) { @obey(:clear(@first_place(patch => patch is :seaweed))) }

test "the boat makes five dives, and the last fragment can still be planted" {
  var game = Game.new(1)
  for _ in 0..4 { game.clear_any() }
  game.obey(:cut(game.first_place(patch => patch is :coral(_)), 5))
  expect game.clear_any() fails :no_dives
  expect game.obey(:next) fails :fragments_waiting
  game.obey(:plant(game.first_place(patch => patch is :rock)))
  game.obey(:next)
  expect game.dives_left == 5
}

test "the game ends after twenty summers" {
  var game = Game.new(1)
  for number in 1..=20 {
    expect game.forecast()?.number == number
    game.obey(:next)
  }

  expect game.is_over() and game.forecast() is none
  expect game.obey(:next) fails :game_over
  expect game.clear_any() fails :game_over
}

test "the forecast doesn't give away the real peak" (seed: u64) {
  game = Game.new(seed)
  expect game.forecast()?.peak == game.summers[0].forecast
}

test "hot seas add 0.4 degrees to each heatwave and its forecast, and change nothing else" (
  seed: u64,
) {
  var ordinary = Game.new(seed), hot = Game.new(seed, :hot)
  expect hot.reef == ordinary.reef
  expect hot.summers == ordinary.summers.map(summer => {
    surge = if summer.is_called_heatwave { 4 } else { 0 }
    Summer { ..summer, peak: summer.peak + surge, forecast: summer.forecast + surge }
  })

  // Seaweed's dice stay in step, whichever colonies die.
  while not hot.is_over() {
    expect hot.rng.below(1 << 40) == ordinary.rng.below(1 << 40)
    hot.obey(:next)
    ordinary.obey(:next)
  }
}

test "a patch that no cloth covers ends the year just as it would have with none up" (
  seed: u64,
  sea: Sea,
) {
  var game = Game.new(seed, sea), rng = random.new(seed)
  while not game.is_over() {
    before = copy game.reef
    var open = copy game
    while game.cloths.size < sea.cloths {
      center = Place.from_index(rng.below(60))
      if not game.cloths.has(center) { game.obey(:shade(center)) }
    }

    expect game.reef == before
    cloths = copy game.cloths
    game.obey(:next)
    open.obey(:next)
    for place in places.all() {
      // Seaweed takes the same bare rock under a cloth too.
      if not place.is_shaded_by(cloths) or before.at(place) is not :coral(_) {
        expect game.reef.at(place) == open.reef.at(place)
      }
    }
  }
}
