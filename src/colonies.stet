// One coral: how it's cut, how it grows or starves, and what it has been through.
import ./algae { Heat, Mix, Outcome, Percent, Tissue, Weeks }
import ./places { Exposure, Place }
import ./weather { Summer }

// A size is the percent of one patch of rock that a colony covers.
pub const full_size = 100
pub type CoralSize = Int where 1 <= it <= full_size

// The food that a colony needs just to stay the same size.
const upkeep = 20

// A colony grows as if it were this much larger, so that a small one gets going.
const head_start = 25

// The food beyond its upkeep on which a colony would gain its whole size, and its head start, in a
// year of 100% light.
const food_to_double = 250

// What a colony loses in a year to each patch of seaweed beside it.
pub const seaweed_toll = 3

// The percent of a colony that starves in each week that it's bleached.
const weekly_starvation = 10

// How a colony stood at the end of a summer. A size of 0 means that it died.
pub data Survey {
  size: Int,
  growth: Int,
  mix: Mix,
  peak_heat: Heat,
  weeks_bleached: Weeks,
  seaweed_sides: Size,
  was_shaded: Bool = false,
}

pub type Event =
  | found(size: CoralSize, mix: Mix)
  | cut_from(parent: Int, size: CoralSize, mix: Mix)
  | gave(fragment: Int, size: CoralSize, left: CoralSize)
  | planted(Place)
  | dropped
  | surveyed(Survey)

pub data Entry { summer: Int, event: Event }

// A fragment is a colony too, from the moment that it's cut.
pub type Colony {
  pub readonly tag: Int,
  pub readonly size: CoralSize,
  pub readonly tissue: Tissue,
  pub readonly history: List<Entry>,
}

// A colony that was there before the team came.
pub fn Colony.wild(tag: Int, size: CoralSize, mix: Mix) -> Colony {
  first = Entry { summer: 0, event: :found(size, mix) }
  Colony { tag, size, tissue: Tissue { mix }, history: [first] }
}

pub fn Colony.record(edit self, summer: Int, event: Event) {
  @history.push(Entry { summer, event })
}

// This is the colony that it was, and its history has lost nothing and gained just this event.
pub spec fn Colony.records(self, was: Colony, summer: Int, event: Event) -> Bool {
  @tag == was.tag and @history == was.history + [Entry { summer, event }]
}

// Returns the fragment, which gets this tag.
pub fn Colony.cut(edit self, size: CoralSize, tag: Int, summer: Int) -> Colony {
  require size < @size
  claim result.size == size and @size == old @size - size

  // The fragment keeps its parent's recent heat too, so cutting can't cure a stressed coral.
  claim result.tissue == old @tissue and @tissue == old @tissue

  @size -= size
  @record(summer, :gave(tag, size, @size))
  first = Entry { summer, event: :cut_from(@tag, size, @tissue.mix) }
  Colony { tag, size, tissue: @tissue, history: [first] }
}

// A colony grows in proportion to its size, and a small one gets a head start.
pub fn size_after(size: CoralSize, year: Outcome, exposure: Exposure, seaweed_sides: Size) -> Int {
  // No colony outgrows its losses, however large and well fed it is.
  claim 0 <= result <= max(100 - 10 * year.weeks_bleached - 3 * seaweed_sides, 0)

  spare_food = year.food - upkeep
  growth = spare_food * exposure.light() * (size + head_start) / (100 * food_to_double)

  // Growth stops at the patch's edge before the losses, so that a full colony suffers them too.
  grown = min(size + growth, full_size)
  starved_percent = min(year.weeks_bleached * weekly_starvation, 100)
  max(grown * (100 - starved_percent) / 100 - seaweed_sides * seaweed_toll, 0)
}

// From the size that a colony would have reached, each white week takes 10%, and then each patch of
// seaweed takes 3.
claim every size: CoralSize, year: Outcome, exposure: Exposure, seaweed_sides: Size {
  unharmed = size_after(size, Outcome { ..year, weeks_bleached: 0 }, exposure, 0)
  starved = unharmed * max(100 - 10 * year.weeks_bleached, 0) / 100
  size_after(size, year, exposure, seaweed_sides) == max(starved - 3 * seaweed_sides, 0)
}

// More food never leaves a colony smaller.
claim every size: CoralSize, year: Outcome, exposure: Exposure, seaweed_sides: Size, more: Percent {
  if more >= year.food {
    size_after(size, Outcome { ..year, food: more }, exposure, seaweed_sides)
      >= size_after(size, year, exposure, seaweed_sides)
  }
}

// Food matters: 20 more of it always adds to an unharmed colony that has its upkeep and room to
// grow. In the dim light under shade, that takes 26.
claim every size: CoralSize, year: Outcome, exposure: Exposure, more: Percent {
  grown = size_after(size, year, exposure, 0)
  enough = if exposure.is_shaded { 26 } else { 20 }
  if year.weeks_bleached == 0 and year.food >= 20 and more >= year.food + enough and grown < 100 {
    size_after(size, Outcome { ..year, food: more }, exposure, 0) > grown
  }
}

// The history has gained a true record of the year, which the map's growth marks come from too.
pub spec fn Colony.records_year(
  self,
  was: Colony,
  summer: Summer,
  exposure: Exposure,
  seaweed_sides: Size,
) -> Bool {
  year = was.tissue.after_year(summer.water(exposure))
  size = size_after(was.size, year, exposure, seaweed_sides)
  @history.last()?.event is some(:surveyed(seen))
    and @records(was, summer.number, :surveyed(seen))
    and seen.size == size
    and seen.growth == size - was.size
    and seen.mix == year.tissue.mix
    and seen.peak_heat == year.peak_heat
    and seen.weeks_bleached == year.weeks_bleached
    and seen.seaweed_sides == seaweed_sides
    and seen.was_shaded == exposure.is_shaded
}

// Takes the colony through the year that ends with this summer. Returns false if it died.
pub fn Colony.live_through(
  edit self,
  summer: Summer,
  exposure: Exposure,
  seaweed_sides: Size,
) -> Bool {
  spec own_year = (old @tissue).after_year(summer.water(exposure))
  spec new_size = size_after(old @size, own_year, exposure, seaweed_sides)
  claim @tissue == own_year.tissue
  claim @tag == old @tag
  claim result == (new_size > 0)
  claim if result { @size == new_size }
  claim @records_year(old self, summer, exposure, seaweed_sides)

  // Only bleaching or seaweed can kill a colony, however small it is.
  claim if own_year.weeks_bleached == 0 and seaweed_sides == 0 { result }

  year = @tissue.after_year(summer.water(exposure))
  size = size_after(@size, year, exposure, seaweed_sides)
  @record(summer.number, :surveyed(Survey {
    size,
    growth: size - @size,
    mix: year.tissue.mix,
    peak_heat: year.peak_heat,
    weeks_bleached: year.weeks_bleached,
    seaweed_sides,
    was_shaded: exposure.is_shaded,
  }))

  @tissue = year.tissue
  if size == 0 { return false }
  @size = size
  true
}

// Returns none until the colony has seen a summer.
pub fn Colony.last_survey(self) -> Survey? {
  for entry in reverse @history {
    if entry.event is :surveyed(survey) { return survey }
  }

  none
}
