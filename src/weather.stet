// Summers, which grow warmer over the years and now and then bring a heatwave.
import random
import ./algae { Water, weeks_in_year }
import ./places { Zone }

pub const last_summer = 20

pub type SummerNumber = Int where 1 <= it <= last_summer

// The warmth of a summer's hottest week on the crest, in tenths of a degree.
pub type Peak = Int where 0 <= it <= 40

pub data Summer { number: SummerNumber, peak: Peak, forecast: Peak }

// How far a forecast can be from the real peak.
pub const forecast_error = 3

// The warmth of each week of summer, as a percent of the peak. The year ends with these weeks.
const summer_curve = [10, 25, 45, 65, 80, 92, 100, 100, 92, 80, 65, 45]

// One summer in each stretch of this many has a heatwave, so that no game is all luck. It's never
// the last of its stretch, so two never come in a row, and the final cover counts the coral that
// starves in the year after the last one.
const stretch = 5

// The player gets one ordinary summer to learn from.
const earliest_heatwave = 2

pub fn draw_summers(edit rng: random.Rng) -> List<Summer> {
  var summers = List<Summer>()
  for first in 1..=last_summer by stretch {
    heatwave = rng.between(max(first, earliest_heatwave), first + stretch - 2)
    for number in first..first + stretch {
      summers.push(draw_summer(number, number == heatwave, edit rng))
    }
  }

  summers
}

fn draw_summer(number: SummerNumber, has_heatwave: Bool, edit rng: random.Rng) -> Summer {
  usual = 6 + number * 2 / 5
  peak = usual + if has_heatwave { rng.between(8, 12) } else { rng.between(-3, 2) }
  Summer { number, peak, forecast: peak + rng.between(-forecast_error, forecast_error) }
}

// The water in a zone through the year that ends with this summer.
pub fn Summer.water(self, zone: Zone) -> Water {
  peak = max(@peak + zone.warmth, 0)
  var water: Water = [0; weeks_in_year]
  for week, percent in summer_curve {
    water[weeks_in_year - summer_curve.size + week] = peak * percent / 100
  }

  water
}
