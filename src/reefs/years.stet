// A year's passing: each colony grows, starves or dies, and seaweed spreads.
part of reefs

spec fn Reef.seaweed_on(self, column: Int, row: Int) -> Int {
  is_on_map = 0 <= column < 10 and 0 <= row < 6
  if is_on_map and @at(Place { column, row }) is :seaweed { 1 } else { 0 }
}

// How many patches of seaweed share an edge with a place. This doesn't call `neighbors`, so that it
// checks that too.
spec fn Reef.seaweed_beside(self, place: Place) -> Int {
  Place { column, row } = place
  @seaweed_on(column, row - 1)
    + @seaweed_on(column - 1, row)
    + @seaweed_on(column + 1, row)
    + @seaweed_on(column, row + 1)
}

fn Reef.seaweed_sides(self, place: Place) -> Size {
  claim result == @seaweed_beside(place)

  place.neighbors().count(neighbor => @at(neighbor) is :seaweed)
}

// The percent chance that seaweed takes a patch of bare rock in a year.
fn seaweed_chance(seaweed_sides: Size) -> Int { 3 + 12 * seaweed_sides }

// A year's dice: a number below 100 for each patch, whatever is on it or over it.
pub data Dice { rolls: [Int; patch_count], next_rng: random.Rng }

pub fn roll_dice(take rng: random.Rng) -> Dice {
  var rolls = [0; patch_count]
  for edit roll in rolls { roll = rng.below(100) }
  Dice { rolls, next_rng: rng }
}

// All that a year may do to a patch. A colony's algae follow from its own tissue and the water over
// it, whatever its size, its neighbors and the dice were. It's gone only if its size came to 0.
spec fn is_year_older(
  before: Patch,
  after: Patch,
  summer: Summer,
  exposure: Exposure,
  seaweed_sides: Size,
  roll: Int,
) -> Bool {
  match before {
    :sand | :seaweed => after == before
    :rock => if roll < seaweed_chance(seaweed_sides) { after is :seaweed } else { after is :rock }
    :coral(was) => {
      year = was.tissue.after_year(summer.water(exposure))
      size = colonies.size_after(was.size, year, exposure, seaweed_sides)
      if size == 0 { return after is :seaweed }
      after is :coral(now)
        and now.size == size
        and now.tissue == year.tissue
        and now.records_year(was, summer, exposure, seaweed_sides)
    }
  }
}

// If a colony has gone from this place, it's among the losses, with its last year on record.
spec fn is_remembered(
  before: Patch,
  after: Reef,
  place: Place,
  summer: Summer,
  exposure: Exposure,
  seaweed_sides: Size,
) -> Bool {
  if before is :coral(was) and after.at(place) is not :coral(_) {
    any loss in after.losses {
      loss.place == place and loss.colony.records_year(was, summer, exposure, seaweed_sides)
    }
  } else {
    true
  }
}

// Whether a place has gone through the year that ends with this summer.
pub spec fn year_passed_at(
  before: Reef,
  after: Reef,
  place: Place,
  summer: Summer,
  cloths: [Place],
  dice: Dice,
) -> Bool {
  roll = dice.rolls[place.index()]
  exposure = Exposure { zone: place.zone(), is_shaded: place.is_within_one_of(cloths) }
  seaweed_sides = before.seaweed_beside(place)
  is_year_older(before.at(place), after.at(place), summer, exposure, seaweed_sides, roll)
    and is_remembered(before.at(place), after, place, summer, exposure, seaweed_sides)
}

// Takes one patch through a year. `roll` is a random number below 100.
fn Reef.pass_year_at(
  edit self,
  place: Place,
  summer: Summer,
  exposure: Exposure,
  seaweed_sides: Size,
  roll: Int,
) {
  claim is_year_older((old self).at(place), @at(place), summer, exposure, seaweed_sides, roll)
  claim is_remembered((old self).at(place), self, place, summer, exposure, seaweed_sides)
  claim same_elsewhere(old self, self, place) and (old @losses).is_prefix_of(@losses)

  edit patch = @patches[place.index()]
  if edit patch is :coral(colony) {
    if not colony.live_through(summer, exposure, seaweed_sides) {
      @losses.push(Loss { colony, place })
      patch = :seaweed
    }
  } else if patch is :rock and roll < seaweed_chance(seaweed_sides) {
    patch = :seaweed
  }
}

// Takes the reef through the year that ends with this summer, under cloths with these centers.
pub fn Reef.pass_year(edit self, summer: Summer, edit rng: random.Rng, cloths: [Place]) {
  claim every place: Place {
    year_passed_at(old self, self, place, summer, cloths, roll_dice(old rng))
  }

  claim @tub == old @tub and rng == roll_dice(old rng).next_rng

  dice = roll_dice(rng)
  rng = dice.next_rng

  // Seaweed is counted first, so that what grows this year doesn't also spread this year.
  seaweed_sides = places.all().map(place => @seaweed_sides(place))
  for index in 0..patch_count {
    invariant every place: Place {
      if place.index() < index {
        year_passed_at(old self, self, place, summer, cloths, dice)
      } else {
        @at(place) == (old self).at(place)
      }
    }

    place = Place.from_index(index)
    exposure = Exposure { zone: place.zone(), is_shaded: place.is_shaded_by(cloths) }
    @pass_year_at(place, summer, exposure, seaweed_sides[index], dice.rolls[index])
  }
}
