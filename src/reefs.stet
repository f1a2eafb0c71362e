// The reef's patches and the boat's tub, the work that divers do on them, and a year's passing.
import random
import ./algae { Mix }
import ./colonies { Colony, CoralSize, Entry }
import ./places { Exposure, Place, patch_count }
import ./weather { Summer }

// A colony is stored in its patch, which has room for just one.
pub type Patch = sand | rock | seaweed | coral(Colony)

// A colony that's gone. One that was dropped from the tub has no place.
pub data Loss { colony: Colony, place: Place? }

pub type Reef {
  pub readonly patches: List<Patch>,
  pub readonly tub: List<Colony> = [],  // Fragments that wait to be planted, oldest first.
  pub readonly losses: List<Loss> = [],
  pub readonly last_tag: Int = 0,
} where patches.size == patch_count
  // Each tag that's been given out is on just one colony: on the rock, in the tub, or lost.
  claim every tag: Int { @holders(tag) == times_given(tag, @last_tag) }
  claim @last_tag >= 0

  // There's always some rock to measure cover by.
  claim @patches.count(patch => patch is not :sand) > 0

spec fn Reef.holders(self, tag: Int) -> Int {
  @patches.count(patch => patch.has_tag(tag))
    + @tub.count(fragment => fragment.tag == tag)
    + @losses.count(loss => loss.colony.tag == tag)
}

pub spec fn Patch.has_tag(self, tag: Int) -> Bool { self is :coral(colony) and colony.tag == tag }

spec fn times_given(tag: Int, last_tag: Int) -> Int {
  if 1 <= tag <= last_tag { 1 } else { 0 }
}

pub proof fn given_tags_are_held(reef: Reef, tag: Int) {
  spec is_held = reef.patches.any(patch => patch.has_tag(tag))
    or reef.tub.any(fragment => fragment.tag == tag)
    or reef.losses.any(loss => loss.colony.tag == tag)
  claim is_held == (1 <= tag <= reef.last_tag)

  prove reef.holders(tag) == times_given(tag, reef.last_tag)
}

pub const min_pieces = 2
pub const max_pieces = 6

// How many pieces a split makes, counting the one that stays on the rock.
pub type Pieces = Int where min_pieces <= it <= max_pieces

pub type Refusal =
  | no_coral(Place)
  | too_small(Place, size: CoralSize)
  | too_small_to_split(Place, size: CoralSize, pieces: Pieces)
  | occupied(Place)
  | overgrown(Place)
  | sandy(Place)
  | no_seaweed(Place)
  | empty_tub

// What a patch holds when the team arrives.
pub type Start = sand | rock | seaweed | coral(size: CoralSize, mix: Mix)

pub fn Reef.new(starts: [Start]) -> Reef {
  require starts.size == patch_count, starts.any(start => start is not :sand)

  var patches = List<Patch>(), last_tag = 0
  for index, start in starts {
    invariant patches.count(patch => patch is not :sand)
      == starts[..index].count(done => done is not :sand)

    if start is :coral(_, _) { last_tag += 1 }
    patches.push(match start {
      :sand => :sand
      :rock => :rock
      :seaweed => :seaweed
      :coral(size, mix) => :coral(Colony.wild(last_tag, size, mix))
    })
  }

  Reef { patches, last_tag }
}

pub fn Reef.at(self, place: Place) -> read Patch { @patches[place.index()] }

pub fn Patch.coral_size(self) -> Int {
  if self is :coral(colony) { colony.size } else { 0 }
}

// All the living coral, on the rock and in the tub.
pub spec fn Reef.total_coral(self) -> Int {
  @patches.sum(patch => patch.coral_size()) + @tub.sum(fragment => fragment.size)
}

spec fn same_elsewhere(before: Reef, after: Reef, place: Place) -> Bool {
  every other: Place {
    if other != place { after.at(other) == before.at(other) }
  }
}

// The tub has gained a fragment of this size with its parent's algae, and the parent has lost just
// that much. Both histories say so.
pub spec fn was_cut(before: Reef, after: Reef, place: Place, size: CoralSize, summer: Int) -> Bool {
  before.at(place) is :coral(parent)
    and after.at(place) is :coral(rest)
    and after.tub.last() is some(fragment)
    and after.tub == before.tub + [fragment]
    and fragment.size == size
    and rest.size == parent.size - fragment.size
    and fragment.tissue == parent.tissue
    and rest.tissue == parent.tissue
    and fragment.tag == before.last_tag + 1
    and rest.records(parent, summer, :gave(fragment.tag, size, rest.size))
    and fragment.history
      == [Entry { summer, event: :cut_from(parent.tag, size, parent.tissue.mix) }]
    and same_elsewhere(before, after, place)
}

// Cuts a fragment off the colony at a place, and puts it in the tub.
pub fn Reef.cut(edit self, place: Place, size: CoralSize, summer: Int) {
  claim succeeds == ((old self).at(place) is :coral(parent) and size < parent.size)
  claim if succeeds { was_cut(old self, self, place, size, summer) } else { self == old self }
  claim @total_coral() == (old self).total_coral()

  if edit @patches[place.index()] is :coral(parent) {
    if size >= parent.size { fail Refusal.too_small(place, parent.size) }
    @last_tag += 1
    @tub.push(parent.cut(size, @last_tag, summer))
  } else {
    fail Refusal.no_coral(place)
  }
}

// The tub has gained this many fragments of one size, behind those that it had. Each has its
// parent's algae and the next tag, and the parent has lost just what they hold. The histories show
// each as an ordinary cut.
pub spec fn were_cut(
  before: Reef,
  after: Reef,
  place: Place,
  count: Int,
  size: Int,
  summer: Int,
) -> Bool {
  before.at(place) is :coral(parent)
    and after.at(place) is :coral(rest)
    and rest.tag == parent.tag
    and rest.size == parent.size - count * size
    and rest.tissue == parent.tissue
    and parent.history.is_prefix_of(rest.history)
    and rest.history.size == parent.history.size + count
    and before.tub.is_prefix_of(after.tub)
    and after.tub.size == before.tub.size + count
    and after.last_tag == before.last_tag + count
    and same_elsewhere(before, after, place)
    and every index in 0..count {
      fragment = after.tub[before.tub.size + index]
      entry = rest.history[parent.history.size + index]
      fragment.size == size
        and fragment.tissue == parent.tissue
        and fragment.tag == before.last_tag + index + 1
        and fragment.history
          == [Entry { summer, event: :cut_from(parent.tag, fragment.size, parent.tissue.mix) }]
        and entry.summer == summer
        and entry.event is :gave(tag, given, left)
        and tag == fragment.tag
        and given == size
        and left == parent.size - (index + 1) * size
    }
}

pub spec fn was_split(
  before: Reef,
  after: Reef,
  place: Place,
  pieces: Pieces,
  summer: Int,
) -> Bool {
  before.at(place) is :coral(parent)
    and were_cut(before, after, place, pieces - 1, parent.size / pieces, summer)
}

// Splits the colony at a place into equal pieces, and puts all but one in the tub. The one that
// stays keeps any remainder, so that no coral is lost.
pub fn Reef.split(edit self, place: Place, pieces: Pieces, summer: Int) {
  claim succeeds == ((old self).at(place) is :coral(parent) and pieces <= parent.size)
  claim if succeeds { was_split(old self, self, place, pieces, summer) } else { self == old self }
  claim @total_coral() == (old self).total_coral()

  size = @at(place).coral_size()
  if size == 0 { fail Refusal.no_coral(place) }
  if size < pieces { fail Refusal.too_small_to_split(place, size, pieces) }

  fragment_size = size / pieces
  for done in 0..pieces - 1 {
    invariant were_cut(old self, self, place, done, fragment_size, summer)

    @cut(place, fragment_size, summer)
  }
}

// The tub's oldest fragment has moved to this place, with its size, its algae and its history.
pub spec fn was_planted(before: Reef, after: Reef, place: Place, summer: Int) -> Bool {
  before.tub.first() is some(fragment)
    and after.at(place) is :coral(planted)
    and planted.records(fragment, summer, :planted(place))
    and planted.size == fragment.size
    and planted.tissue == fragment.tissue
    and after.tub == before.tub[1..]
    and same_elsewhere(before, after, place)
}

// Plants the fragment that has been in the tub longest.
pub fn Reef.plant(edit self, place: Place, summer: Int) {
  claim succeeds == ((old self).at(place) is :rock and not (old @tub).is_empty())
  claim if succeeds { was_planted(old self, self, place, summer) } else { self == old self }
  claim @total_coral() == (old self).total_coral()

  if @tub.is_empty() { fail Refusal.empty_tub }
  match @at(place) {
    :sand => fail Refusal.sandy(place)
    :seaweed => fail Refusal.overgrown(place)
    :coral(_) => fail Refusal.occupied(place)
    :rock => {}
  }

  var fragment = @tub.remove(0)
  fragment.record(summer, :planted(place))
  @patches[place.index()] = :coral(fragment)
}

pub spec fn was_cleared(before: Reef, after: Reef, place: Place) -> Bool {
  after.at(place) is :rock and same_elsewhere(before, after, place) and after.tub == before.tub
}

pub fn Reef.clear(edit self, place: Place) {
  claim succeeds == ((old self).at(place) is :seaweed)
  claim if succeeds { was_cleared(old self, self, place) } else { self == old self }
  claim @total_coral() == (old self).total_coral()

  if @at(place) is not :seaweed { fail Refusal.no_seaweed(place) }
  @patches[place.index()] = :rock
}

pub spec fn was_dropped(before: Reef, after: Reef, summer: Int) -> Bool {
  before.tub.first() is some(fragment)
    and after.losses.last() is some(loss)
    and loss.colony.records(fragment, summer, :dropped)
    and loss.place is none
    and after.tub == before.tub[1..]
    and after.patches == before.patches
}

// Gives up the fragment that has been in the tub longest.
pub fn Reef.drop_fragment(edit self, summer: Int) {
  claim succeeds == not (old @tub).is_empty()
  claim if succeeds { was_dropped(old self, self, summer) } else { self == old self }

  if @tub.is_empty() { fail Refusal.empty_tub }
  var colony = @tub.remove(0)
  colony.record(summer, :dropped)
  @losses.push(Loss { colony, place: none })
}

spec fn Reef.seaweed_on(self, column: Int, row: Int) -> Int {
  is_on_map = 0 <= column < 10 and 0 <= row < 6
  if is_on_map and @at(Place { column, row }) is :seaweed { 1 } else { 0 }
}

// How many patches of seaweed share an edge with a place. This doesn't call `neighbors`, so that it
// checks that too.
spec fn Reef.seaweed_beside(self, place: Place) -> Int {
  Place { column, row } = place
  @seaweed_on(column, row - 1)
    + @seaweed_on(column - 1, row)
    + @seaweed_on(column + 1, row)
    + @seaweed_on(column, row + 1)
}

fn Reef.seaweed_sides(self, place: Place) -> Size {
  claim result == @seaweed_beside(place)

  place.neighbors().count(neighbor => @at(neighbor) is :seaweed)
}

// The percent chance that seaweed takes a patch of bare rock in a year.
fn seaweed_chance(seaweed_sides: Size) -> Int { 3 + 12 * seaweed_sides }

// A year's dice: a number below 100 for each patch, whatever is on it or over it.
pub data Dice { rolls: [Int; patch_count], next_rng: random.Rng }

pub fn roll_dice(take rng: random.Rng) -> Dice {
  var rolls = [0; patch_count]
  for edit roll in rolls { roll = rng.below(100) }
  Dice { rolls, next_rng: rng }
}

// All that a year may do to a patch. A colony's algae follow from its own tissue and the water over
// it, whatever its size, its neighbors and the dice were. It's gone only if its size came to 0.
spec fn is_year_older(
  before: Patch,
  after: Patch,
  summer: Summer,
  exposure: Exposure,
  seaweed_sides: Size,
  roll: Int,
) -> Bool {
  match before {
    :sand | :seaweed => after == before
    :rock => if roll < seaweed_chance(seaweed_sides) { after is :seaweed } else { after is :rock }
    :coral(was) => {
      year = was.tissue.after_year(summer.water(exposure))
      size = colonies.size_after(was.size, year, exposure, seaweed_sides)
      if size == 0 { return after is :seaweed }
      after is :coral(now)
        and now.size == size
        and now.tissue == year.tissue
        and now.records_year(was, summer, exposure, seaweed_sides)
    }
  }
}

// If a colony has gone from this place, it's among the losses, with its last year on record.
spec fn is_remembered(
  before: Patch,
  after: Reef,
  place: Place,
  summer: Summer,
  exposure: Exposure,
  seaweed_sides: Size,
) -> Bool {
  if before is :coral(was) and after.at(place) is not :coral(_) {
    any loss in after.losses {
      loss.place == place and loss.colony.records_year(was, summer, exposure, seaweed_sides)
    }
  } else {
    true
  }
}

// Whether a place has gone through the year that ends with this summer.
pub spec fn year_passed_at(
  before: Reef,
  after: Reef,
  place: Place,
  summer: Summer,
  cloths: [Place],
  dice: Dice,
) -> Bool {
  roll = dice.rolls[place.index()]
  exposure = Exposure { zone: place.zone(), is_shaded: place.is_within_one_of(cloths) }
  seaweed_sides = before.seaweed_beside(place)
  is_year_older(before.at(place), after.at(place), summer, exposure, seaweed_sides, roll)
    and is_remembered(before.at(place), after, place, summer, exposure, seaweed_sides)
}

// Takes one patch through a year. `roll` is a random number below 100.
fn Reef.pass_year_at(
  edit self,
  place: Place,
  summer: Summer,
  exposure: Exposure,
  seaweed_sides: Size,
  roll: Int,
) {
  claim is_year_older((old self).at(place), @at(place), summer, exposure, seaweed_sides, roll)
  claim is_remembered((old self).at(place), self, place, summer, exposure, seaweed_sides)
  claim same_elsewhere(old self, self, place) and (old @losses).is_prefix_of(@losses)

  edit patch = @patches[place.index()]
  if edit patch is :coral(colony) {
    if not colony.live_through(summer, exposure, seaweed_sides) {
      @losses.push(Loss { colony, place })
      patch = :seaweed
    }
  } else if patch is :rock and roll < seaweed_chance(seaweed_sides) {
    patch = :seaweed
  }
}

// Takes the reef through the year that ends with this summer, under cloths with these centers.
pub fn Reef.pass_year(edit self, summer: Summer, edit rng: random.Rng, cloths: [Place] = []) {
  claim every place: Place {
    year_passed_at(old self, self, place, summer, cloths, roll_dice(old rng))
  }

  claim @tub == old @tub and rng == roll_dice(old rng).next_rng

  dice = roll_dice(rng)
  rng = dice.next_rng

  // Seaweed is counted first, so that what grows this year doesn't also spread this year.
  seaweed_sides = places.all().map(place => @seaweed_sides(place))
  for index in 0..patch_count {
    invariant every place: Place {
      if place.index() < index {
        year_passed_at(old self, self, place, summer, cloths, dice)
      } else {
        @at(place) == (old self).at(place)
      }
    }

    place = Place.from_index(index)
    exposure = Exposure { zone: place.zone(), is_shaded: place.is_shaded_by(cloths) }
    @pass_year_at(place, summer, exposure, seaweed_sides[index], dice.rolls[index])
  }
}

// The percent of the reef's rock that's under living coral, rounded down.
pub fn Reef.cover(self) -> Int {
  @patches.sum(patch => patch.coral_size()) / @patches.count(patch => patch is not :sand)
}
