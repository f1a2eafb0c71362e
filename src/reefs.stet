// The reef's patches, the boat's tub and the colonies' tags. Only this module's two parts change a
// reef: one is the divers' work, and the other a year's passing.
part reefs/dives, reefs/years

import random
import ./algae { Condition, Mix }
import ./colonies { Colony, CoralSize, Entry }
import ./places { Exposure, Place, patch_count }
import ./weather { Summer }

// A colony is stored in its patch, which has room for just one.
pub type Patch = sand | rock | seaweed | coral(Colony)

// A colony that's gone. One that was dropped from the tub has no place.
pub data Loss { colony: Colony, place: Place? }

pub type Reef {
  pub readonly patches: List<Patch>,
  pub readonly tub: List<Colony> = [],  // Fragments that wait to be planted, oldest first.
  pub readonly losses: List<Loss> = [],
  pub readonly last_tag: Int = 0,
} where patches.size == patch_count
  // Each tag that's been given out is on just one colony: on the rock, in the tub, or lost.
  claim every tag: Int { @holders(tag) == times_given(tag, @last_tag) }
  claim @last_tag >= 0

  // There's always some rock to measure cover by.
  claim @patches.count(patch => patch is not :sand) > 0

spec fn Reef.holders(self, tag: Int) -> Int {
  @patches.count(patch => patch.has_tag(tag))
    + @tub.count(fragment => fragment.tag == tag)
    + @losses.count(loss => loss.colony.tag == tag)
}

pub spec fn Patch.has_tag(self, tag: Int) -> Bool { self is :coral(colony) and colony.tag == tag }

spec fn times_given(tag: Int, last_tag: Int) -> Int {
  if 1 <= tag <= last_tag { 1 } else { 0 }
}

pub proof fn given_tags_are_held(reef: Reef, tag: Int) {
  spec is_held = reef.patches.any(patch => patch.has_tag(tag))
    or reef.tub.any(fragment => fragment.tag == tag)
    or reef.losses.any(loss => loss.colony.tag == tag)
  claim is_held == (1 <= tag <= reef.last_tag)

  prove reef.holders(tag) == times_given(tag, reef.last_tag)
}

// What a patch holds when the team arrives.
pub type Start = sand | rock | seaweed | coral(size: CoralSize, mix: Mix)

pub fn Reef.new(starts: [Start]) -> Reef {
  require starts.size == patch_count, starts.any(start => start is not :sand)

  var patches = List<Patch>(), last_tag = 0
  for index, start in starts {
    invariant patches.count(patch => patch is not :sand)
      == starts[..index].count(done => done is not :sand)

    if start is :coral(_, _) { last_tag += 1 }
    patches.push(match start {
      :sand => :sand
      :rock => :rock
      :seaweed => :seaweed
      :coral(size, mix) => :coral(Colony.wild(last_tag, size, mix))
    })
  }

  Reef { patches, last_tag }
}

pub fn Reef.at(self, place: Place) -> read Patch { @patches[place.index()] }

// Where the colonies in this condition are, in the order of the list.
pub fn Reef.places_in(self, condition: Condition) -> List<Place> {
  places.all().filter(place => {
    @at(place) is :coral(colony) and colony.tissue.mix.condition() == condition
  })
}

pub fn Patch.coral_size(self) -> Int {
  if self is :coral(colony) { colony.size } else { 0 }
}

// The percent of the reef's rock that's under living coral, rounded down.
pub fn Reef.cover(self) -> Int {
  @patches.sum(patch => patch.coral_size()) / @patches.count(patch => patch is not :sand)
}

// All the living coral, on the rock and in the tub.
pub spec fn Reef.total_coral(self) -> Int {
  @patches.sum(patch => patch.coral_size()) + @tub.sum(fragment => fragment.size)
}

spec fn same_elsewhere(before: Reef, after: Reef, place: Place) -> Bool {
  every other: Place {
    if other != place { after.at(other) == before.at(other) }
  }
}
