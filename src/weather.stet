// Summers, which grow warmer over the years and now and then bring a heatwave.
import random
import ./algae { Water, weeks_in_year }
import ./places { Exposure, Zone }

pub const last_summer = 20

pub type SummerNumber = Int where 1 <= it <= last_summer

// The warmth of a summer's hottest week on the crest, in tenths of a degree.
pub type Peak = Int where 0 <= it <= 40

// The word heatwave is stored, since a forecast has to give it without knowing the real peak.
pub data Summer { number: SummerNumber, peak: Peak, forecast: Peak, is_called_heatwave: Bool }

// `surge` is added to each heatwave's peak, in tenths of a degree, and `cloths` is how many shade
// cloths the boat is given.
pub table Sea | surge: Int | cloths: Int {
  ordinary    | 0          | 1
  hot         | 4          | 3
}

// The warming trend, in tenths of a degree. The usual peak starts from `starting_peak` in the year
// before the game, and rises by `warming` in every `warming_years`.
const starting_peak = 6
const warming = 2
const warming_years = 5

// How far a summer's peak can be above what's usual for its year, in tenths of a degree.
table Swing | least: Int | most: Int {
  ordinary  | -3         | 2
  heatwave  | 8          | 12
}

// How far a forecast can be from the real peak.
pub const forecast_error = 3

// The most that this comes to in the heat that's shown. A test works it out from the water.
pub const forecast_heat_error = 16

// The warmth of each week of summer, as a percent of the peak. The year ends with these weeks.
const summer_curve = [10, 25, 45, 65, 80, 92, 100, 100, 92, 80, 65, 45]

// The weeks before summer, which have no warmth, whatever the weather or shade.
pub const cool_weeks = weeks_in_year - summer_curve.size

// One summer in each stretch of this many has a heatwave, so that no game is all luck. It's never
// the last of its stretch, so two never come in a row, and the final cover counts the coral that
// starves in the year after the last one.
const stretch = 5

// The player gets one ordinary summer to learn from.
const earliest_heatwave = 2

// A heatwave is told by its heat: more than 0.2 degrees above the warming trend. This has its own
// numbers, so that it checks the trend and the swings.
pub spec fn Summer.is_heatwave(self) -> Bool { @peak > 6 + @number * 2 / 5 + 2 }

spec fn Summer.is_well_forecast(self) -> Bool {
  -3 <= @forecast - @peak <= 3 and @is_called_heatwave == @is_heatwave()
}

// How many of the five summers from this index on are heatwaves.
spec fn heatwaves_from(summers: [Summer], start: Int) -> Int {
  if not 0 <= start <= summers.size - 5 { return 0 }
  summers[start..start + 5].count(summer => summer.is_heatwave())
}

// The rules for a whole game's weather.
pub spec fn is_fair(summers: [Summer]) -> Bool {
  summers.size == 20
    and every at, summer in summers { summer.number == at + 1 and summer.is_well_forecast() }
    and every part in 0..4 { heatwaves_from(summers, 5 * part) == 1 }
    and not summers[0].is_heatwave()
    and not summers[19].is_heatwave()
    and every at in 1..20 {
      not (summers[at - 1].is_heatwave() and summers[at].is_heatwave())
    }
}

// Both seas use the same dice, so a seed has the same weather in each but for the surge.
pub fn draw_summers(edit rng: random.Rng, sea: Sea) -> List<Summer> {
  claim is_fair(result)

  var summers = List<Summer>()
  for first in 1..=last_summer by stretch {
    invariant every part in 0..summers.size / 5 { heatwaves_from(summers, 5 * part) == 1 }

    summers += draw_stretch(first, sea, edit rng)
  }

  summers
}

// Whether a summer may stand as the one with this number.
spec fn Summer.suits(self, number: Int) -> Bool {
  must_be_ordinary = number == 1 or number % 5 == 0
  @number == number and @is_well_forecast() and not (must_be_ordinary and @is_heatwave())
}

fn draw_stretch(first: SummerNumber, sea: Sea, edit rng: random.Rng) -> List<Summer> {
  require first % stretch == 1
  claim result.size == 5 and result.count(summer => summer.is_heatwave()) == 1
  claim every at, summer in result { summer.suits(first + at) }

  heatwave = rng.between(max(first, earliest_heatwave), first + stretch - 2)
  var summers = List<Summer>()
  for number in first..first + stretch {
    invariant summers.size == number - first
    invariant summers.count(summer => summer.is_heatwave()) == if heatwave < number { 1 } else { 0 }

    summers.push(draw_summer(number, number == heatwave, sea, edit rng))
  }

  summers
}

fn draw_summer(number: SummerNumber, has_heatwave: Bool, sea: Sea, edit rng: random.Rng) -> Summer {
  claim result.number == number and result.is_heatwave() == has_heatwave
  claim result.is_well_forecast()

  usual = starting_peak + number * warming / warming_years
  swing: Swing = if has_heatwave { :heatwave } else { :ordinary }
  surge = if has_heatwave { sea.surge } else { 0 }
  peak = usual + rng.between(swing.least, swing.most) + surge
  forecast = peak + rng.between(-forecast_error, forecast_error)
  Summer { number, peak, forecast, is_called_heatwave: has_heatwave }
}

// The water over a patch through the year that ends with this summer.
pub fn Summer.water(self, exposure: Exposure) -> Water {
  // Shade takes 0.8 degrees off the summer's peak, down to zero.
  spec hottest = max(@peak + exposure.zone.warmth - if exposure.is_shaded { 8 } else { 0 }, 0)
  claim every week in 0..40 { result[week] == 0 }
  claim every week, percent in summer_curve { result[40 + week] == hottest * percent / 100 }

  peak = max(@peak + exposure.warmth(), 0)
  var water: Water = [0; weeks_in_year]
  for week, percent in summer_curve { water[cool_weeks + week] = peak * percent / 100 }

  water
}

// Shade never makes any week warmer.
claim every summer: Summer, zone: Zone {
  shaded = summer.water(Exposure { zone, is_shaded: true })
  open = summer.water(Exposure { zone })
  every week in 0..weeks_in_year { shaded[week] <= open[week] }
}
