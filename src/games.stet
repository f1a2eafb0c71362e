// A whole game: one boat, its dives, and twenty summers.
import random
import ./colonies { CoralSize }
import ./places { Place }
import ./reefs { Pieces, Reef }
import ./seabed
import ./weather { Sea, Summer, last_summer }

pub const dives_per_summer = 5

// The percent of the rock that coral has to cover at the end, for the reef to count as restored.
pub const goal_cover = 70

pub type Dives = Int where 0 <= it <= dives_per_summer
pub type SummerCount = Int where 0 <= it <= last_summer

pub type Order =
  | cut(Place, size: CoralSize)
  | split(Place, Pieces)
  | plant(Place)
  | clear(Place)
  | shade(Place)
  | unshade(Place)
  | drop
  | next

pub type Refusal =
  | game_over
  | no_dives
  | too_few_dives(needed: Dives, left: Dives)
  | fragments_waiting
  | already_rigged(Place)
  | no_cloth_left
  | not_rigged(Place)
  | reef(reefs.Refusal)

pub type Game {
  pub readonly reef: Reef,
  pub readonly sea: Sea,
  pub readonly cloths: List<Place> = [],  // The centers of those that are up, oldest first.
  pub readonly last_summer_had_shade: Bool = false,
  pub readonly summers_passed: SummerCount = 0,
  pub readonly dives_left: Dives = dives_per_summer,
  summers: List<Summer>,  // This is private, so that nothing can show the weather to come.
  rng: random.Rng,
} where summers.size == last_summer
  claim weather.is_fair(@summers)

  // No more cloths are up than the boat has, and no two have the same center.
  claim @cloths.size <= if @sea is :hot { 3 } else { 1 }
  claim every center: Place { @cloths.count(cloth => cloth == center) <= 1 }

pub fn Game.new(seed: u64, sea: Sea = :ordinary) -> Game {
  claim result.summers_passed == 0 and result.dives_left == 5
  claim result.sea == sea and result.cloths.is_empty()

  var rng = random.new(seed)
  reef = seabed.draw_reef(edit rng)
  summers = weather.draw_summers(edit rng, sea)
  Game { reef, sea, summers, rng }
}

pub fn Game.is_over(self) -> Bool { @summers_passed == last_summer }

pub fn Game.past_summers(self) -> [Summer] {
  claim result.size == @summers_passed and result.is_prefix_of(@summers)
  claim every summer in result { summer.is_called_heatwave == summer.is_heatwave() }

  @summers[..@summers_passed]
}

// The coming summer as it's forecast, or none when the game is over.
pub fn Game.forecast(self) -> Summer? {
  claim (result is none) == (@summers_passed == 20)
  claim if result is some(told) {
    told.number == @summers_passed + 1 and -3 <= told.peak - @summers[@summers_passed].peak <= 3
  }

  // The word heatwave goes by the real summer, however low or high its forecast is.
  claim if result is some(told) {
    told.is_called_heatwave == @summers[@summers_passed].is_heatwave()
  }

  summer = try @summers.get(@summers_passed)
  Summer { ..summer, peak: summer.forecast }
}

// Planting is part of the dive that cut the fragment, so nothing is ever stranded in the tub.
fn dives_for(order: Order) -> Dives {
  match order {
    :split(_, pieces) => pieces - 1
    :cut(_, _) | :clear(_) | :shade(_) => 1
    :plant(_) | :unshade(_) | :drop | :next => 0
  }
}

// The orders that the rules allow. A player is never stuck: the tub can always be emptied, and then
// the summer can pass.
spec fn Game.allows(self, order: Order) -> Bool {
  if @summers_passed == 20 { return false }
  match order {
    :cut(place, size) =>
      @dives_left > 0 and @reef.at(place) is :coral(parent) and size < parent.size
    :split(place, pieces) =>
      @dives_left >= pieces - 1 and @reef.at(place) is :coral(parent) and pieces <= parent.size
    :plant(place) => not @reef.tub.is_empty() and @reef.at(place) is :rock
    :clear(place) => @dives_left > 0 and @reef.at(place) is :seaweed
    :shade(place) => @dives_left > 0
      and not @cloths.has(place)
      and @cloths.size < if @sea is :hot { 3 } else { 1 }
    :unshade(place) => @cloths.has(place)
    :drop => not @reef.tub.is_empty()
    :next => @reef.tub.is_empty()
  }
}

// This is the only way to change a game.
pub fn Game.obey(edit self, order: Order) {
  claim succeeds == (old self).allows(order)
  claim if fails { identical(self, old self) }
  claim if succeeds {
    match order {
      :next => @summers_passed == old @summers_passed + 1 and @dives_left == 5
      :cut(_, _) | :clear(_) | :shade(_) => @dives_left == old @dives_left - 1
      :split(_, _) => old @dives_left - @dives_left == @reef.tub.size - (old @reef).tub.size
      :plant(_) | :unshade(_) | :drop => @dives_left == old @dives_left
    }
  }

  claim if order is not :next { @summers_passed == old @summers_passed }

  // Nothing that the player does changes the weather, past or to come.
  claim @summers == old @summers and @sea == old @sea

  // A cloth stays where it was rigged until it's taken in, or the summer ends.
  claim if succeeds {
    match order {
      :shade(place) => @cloths == old @cloths + [place]
      :unshade(place) => @cloths == (old @cloths).filter(center => center != place)
      :next => @cloths.is_empty() and @last_summer_had_shade == not (old @cloths).is_empty()
      :cut(_, _) | :split(_, _) | :plant(_) | :clear(_) | :drop => @cloths == old @cloths
    }
  }

  // The reef changes just as ordered, and histories date a dive by the summer that follows it. A
  // year's heat is that of the summer that's then reported.
  spec coming = old @summers_passed + 1
  claim if succeeds {
    match order {
      :cut(place, size) => reefs.was_cut(old @reef, @reef, place, size, coming, count: 1)
      :split(place, pieces) => reefs.was_split(old @reef, @reef, place, pieces, coming)
      :plant(place) => reefs.was_planted(old @reef, @reef, place, coming)
      :clear(place) => reefs.was_cleared(old @reef, @reef, place)
      :shade(_) | :unshade(_) => @reef == old @reef
      :drop => reefs.was_dropped(old @reef, @reef, coming)
      :next => @reef.tub.is_empty()
        and @past_summers().last() is some(reported)
        and every place: Place {
          reefs.year_passed_at(
            old @reef,
            @reef,
            place,
            reported,
            old @cloths,
            reefs.roll_dice(old @rng),
          )
        }
    }
  }

  // No tag is taken back, so none can be given out twice, and no lost colony is forgotten.
  claim @reef.last_tag >= old @reef.last_tag and (old @reef.losses).is_prefix_of(@reef.losses)

  // Divers never make coral, only lose it when told to, and never unseat a colony.
  claim if order is not :next | :drop { @reef.total_coral() == (old @reef).total_coral() }
  claim if order is not :next {
    every place: Place {
      if (old @reef).at(place) is :coral(was) {
        @reef.at(place) is :coral(now) and now.tag == was.tag
      }
    }
  }

  if @is_over() { fail Refusal.game_over }
  dives = dives_for(order)
  if dives > 0 and @dives_left == 0 { fail Refusal.no_dives }
  if dives > @dives_left { fail Refusal.too_few_dives(dives, @dives_left) }

  summer = @summers[@summers_passed]
  match order {
    :cut(place, size) => @reef.cut(place, size, summer.number)
    :split(place, pieces) => @reef.split(place, pieces, summer.number)
    :plant(place) => @reef.plant(place, summer.number)
    :clear(place) => @reef.clear(place)
    :shade(place) => @rig_cloth(place)
    :unshade(place) => @take_in_cloth(place)
    :drop => @reef.drop_fragment(summer.number)
    :next => @pass_summer(summer)
  } catch reefs.Refusal(reason) {
    fail Refusal.reef(reason)
  }

  @dives_left -= dives
}

fn Game.rig_cloth(edit self, place: Place) {
  if @cloths.has(place) { fail Refusal.already_rigged(place) }
  if @cloths.size == @sea.cloths { fail Refusal.no_cloth_left }
  @cloths.push(place)
}

fn Game.take_in_cloth(edit self, place: Place) {
  if not @cloths.has(place) { fail Refusal.not_rigged(place) }
  @cloths.retain(center => center != place)
}

fn Game.pass_summer(edit self, summer: Summer) {
  require not @is_over()

  if not @reef.tub.is_empty() { fail Refusal.fragments_waiting }
  @reef.pass_year(summer, edit @rng, @cloths)
  @last_summer_had_shade = not @cloths.is_empty()
  @cloths.clear()
  @summers_passed += 1
  @dives_left = dives_per_summer
}

// Nothing calls this. It's here for its claim, which proves that shade touches only shaded coral.
// It can't be a `proof fn`, since it has to edit two games in order to compare them.
//
// It passes the same year with the cloths that are up and with none. Every patch but shaded coral
// ends the year the same, down to its history and where the seaweed spreads.
pub fn shade_changes_nothing_else(game: Game, place: Place) -> Bool {
  require not game.is_over() and game.reef.tub.is_empty()
  require not place.is_shaded_by(game.cloths) or game.reef.at(place) is not :coral(_)
  claim succeeds and result

  var shaded = copy game, open = Game { ..game, cloths: [] }
  shaded.obey(:next)
  open.obey(:next)
  shaded.reef.at(place) == open.reef.at(place)
}
