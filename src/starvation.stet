// Which pale coral the heat that's left from last summer will turn white, and so starve.
import ./algae
import ./places { Exposure, Place }
import ./reefs { Reef }
import ./weather { Summer, cool_weeks }

// Where the pale colonies are that will have a white week before next summer's warmth begins.
pub fn places_turning_white(reef: Reef) -> List<Place> {
  reef.places_in(:pale).filter(place => {
    reef.at(place) is :coral(colony) and colony.tissue.bleaches_within(cool_weeks)
  })
}

// Whatever the weather or shade, the warning names just the pale colonies that have a white week in
// the forty before summer, and the year then counts each of them as starved.
pub proof fn pale_warning_comes_true(reef: Reef, place: Place, summer: Summer, exposure: Exposure) {
  spec water = summer.water(exposure)
  spec is_named = places_turning_white(reef).has(place)
  claim is_named
    == (reef.at(place) is :coral(colony)
      and colony.tissue.mix.condition() is :pale
      and colony.tissue.has_white_week(water, 40))
  claim if is_named {
    reef.at(place) is :coral(colony) and colony.tissue.after_year(water).weeks_bleached > 0
  }

  if reef.at(place) is :coral(colony) { algae.cool_weeks_are_alike(colony.tissue, water, 40) }
}
