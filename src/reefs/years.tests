import ../samples { at, mild, scorching, small_reef }

test "a heatwave kills the gold colony and spares the rust one, and seaweed takes the dead" {
  var reef = small_reef(), rng = random.new(1)
  reef.pass_year(scorching, edit rng, cloths: [])
  expect reef.at(at("A1")) is :coral(gold) and gold.tissue.mix.condition() == :bleached
  reef.pass_year(mild, edit rng, cloths: [])
  expect reef.at(at("A1")) is :seaweed
  expect reef.at(at("D1")) is :coral(rust) and rust.tissue.mix.condition() == :healthy
  expect reef.losses is [loss] and loss.colony.tag == 1 and loss.place == at("A1")
}

test "seaweed mostly spreads from seaweed, and never onto sand or a living colony" {
  var rng = random.new(1), beside = 0, apart = 0
  for _ in 0..1000 {
    var reef = small_reef()
    reef.pass_year(mild, edit rng, cloths: [])
    if reef.at(at("B1")) is :seaweed { beside += 1 }
    if reef.at(at("E1")) is :seaweed { apart += 1 }
    expect reef.at(at("C2")) is :sand
    expect reef.at(at("D1")) is :coral(colony) and colony.last_survey()?.seaweed_sides == 1
  }

  expect 120 <= beside <= 180 and 15 <= apart <= 45
}

test "a colony lives on at the smallest size" {
  var reef = small_reef(), rng = random.new(1)
  (size, growth) = each((2, 2), (3, 2))
  reef.cut(at("D1"), size, 1)
  reef.plant(at("B1"), 1)
  reef.pass_year(mild, edit rng, cloths: [])

  // It loses 3 to the seaweed at C1.
  expect reef.at(at("B1")).coral_size() == size + growth - 3 and reef.losses.is_empty()
}

fn year_under(cloths: [Place], summer: Summer) -> Reef {
  var reef = small_reef(), rng = random.new(1)
  reef.pass_year(summer, edit rng, cloths)
  reef
}

test "shade spares a colony some of a heatwave, and slows one that could bear it" {
  heatwave = Summer { ..scorching, peak: 12 }
  open = year_under([], heatwave)
  shaded = year_under([at("B2"), at("E2")], heatwave)
  expect shaded.at(at("A1")).coral_size() > open.at(at("A1")).coral_size()
  expect shaded.at(at("D1")).coral_size() < open.at(at("D1")).coral_size()
}

test "overlapping cloths do no more than one" {
  summer = each(mild, scorching)
  expect year_under([at("A1"), at("A2"), at("B1")], summer) == year_under([at("A1")], summer)
}
