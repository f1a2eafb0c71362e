// The damaged reef that a game begins with.
import random
import ./algae { Mix }
import ./places { Zone, patch_count }
import ./reefs { Reef, Start }

const sand_patches = 10
const seaweed_patches = 14

// Every game has the same survivors in different places. The big ones are the tempting parents,
// and the hardy ones are small.
table Survivor | zone: Zone | size: Int | gold: Int | tan: Int | rust: Int {
  deep_giant   | :slope     | 60        | 9200      | 60       | 20
  deep         | :slope     | 30        | 9000      | 200      | 50
  crest_gold   | :crest     | 45        | 8700      | 450      | 150
  crest_mixed  | :crest     | 25        | 5600      | 3300     | 300
  flat_tan     | :flat      | 20        | 900       | 7000     | 1100
  flat_rust    | :flat      | 14        | 100       | 700      | 8000
}

pub fn draw_reef(edit rng: random.Rng) -> Reef {
  var free = places.all(), starts = List.filled(patch_count, Start.rock)
  rng.shuffle(edit free)
  for survivor in Survivor.all {
    found = free.find_where(place => place.zone() == survivor.zone) else panic("a zone is full")
    mix = Mix { gold: survivor.gold, tan: survivor.tan, rust: survivor.rust }
    starts[free.remove(found).index()] = :coral(survivor.size, mix)
  }

  for place in free.first_items(sand_patches) { starts[place.index()] = :sand }
  for place in free.last_items(seaweed_patches) { starts[place.index()] = :seaweed }
  Reef.new(starts)
}
