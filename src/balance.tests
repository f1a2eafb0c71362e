// Whole games by scripted teams. They show what these teams reach on these seeds, and set no limit
// on what a better team could.
import ./algae { Kind }
import ./games { Game, goal_cover }
import ./places { Place, Zone }
import ./weather { Sea }

// Which colonies a team will cut. Of those, it takes the largest.
type Parents = only_gold | only_tan | only_rust | any_kind | own_zone | matching

// Whether a team will cut a colony of this kind for a site in this zone.
table wants(parents: Parents, zone: Zone, kind: Kind, grows_in_that_zone: Bool) -> Bool {
  :only_gold | _      | :gold | _    => true
  :only_tan  | _      | :tan  | _    => true
  :only_rust | _      | :rust | _    => true
  :any_kind  | _      | _     | _    => true
  :own_zone  | _      | _     | true => true
  :matching  | :flat  | :rust | _    => true
  :matching  | :crest | :tan  | _    => true
  :matching  | :slope | :gold | _    => true
  _          | _      | _     | _    => false
}

// How a team dives. It clears before it plants if a patch of seaweed touches `clears_at` colonies,
// and it cuts no parent that's smaller than `min_parent`.
table Team        | clears_at: Int | min_parent: Int {
  simple          | 1              | 18
  careful_halving | 2              | 4
  careful_tiny    | 2              | 4
}

fn Team.fragment_size(self, parent_size: Int) -> Int {
  match self {
    :simple => 10
    :careful_halving => parent_size / 2
    :careful_tiny => 3
  }
}

// Where a team would plant, best first. A simple team takes any bare rock in the map's order, and a
// careful one only the patch with the least seaweed beside it.
fn Team.sites(self, game: Game) -> List<Place> {
  rock = places.all().filter(place => game.reef.at(place) is :rock)
  if self is :simple { return rock }
  clearest = rock.min_by(place => seaweed_sides(game, place)) else return []
  [clearest]
}

// All that decides a game but its seed. A team that shades rigs its cloths before each heatwave.
data Setup { team: Team, parents: Parents, sea: Sea = :ordinary, shades: Bool = false }

data Seeds { first: Int, last: Int }

fn coral_sides(game: Game, place: Place) -> Int {
  place.neighbors().count(neighbor => game.reef.at(neighbor) is :coral(_))
}

fn seaweed_sides(game: Game, place: Place) -> Int {
  place.neighbors().count(neighbor => game.reef.at(neighbor) is :seaweed)
}

fn largest_parent(game: Game, setup: Setup, site: Place) -> Place? {
  candidates = places.all().filter(place => {
    game.reef.at(place) is :coral(colony)
      and colony.size >= setup.team.min_parent
      and wants(
        setup.parents,
        site.zone(),
        colony.tissue.mix.dominant(),
        place.zone() == site.zone(),
      )
  })

  candidates.max_by(place => game.reef.at(place).coral_size())
}

// Cuts a fragment for the first site that has a parent, and plants it. Returns false if none has.
fn plant_fragment(edit game: Game, setup: Setup) -> Bool {
  for site in setup.team.sites(game) {
    parent = largest_parent(game, setup, site) else continue
    game.obey(:cut(parent, setup.team.fragment_size(game.reef.at(parent).coral_size())))
    game.obey(:plant(site))
    return true
  }

  false
}

// Clears seaweed that crowds coral, or else plants, or else clears any. Returns false if there's
// nothing to do.
fn dive(edit game: Game, setup: Setup) -> Bool {
  seaweed = places.all().filter(place => game.reef.at(place) is :seaweed)
  worst = seaweed.max_by(place => coral_sides(game, place))
  is_crowded = worst is some(weed) and coral_sides(game, weed) >= setup.team.clears_at
  if not is_crowded and plant_fragment(edit game, setup) { return true }
  game.obey(:clear(worst else return false))
  true
}

// How much coral a cloth with this center would shade that isn't shaded yet.
fn newly_shaded(game: Game, center: Place) -> Int {
  covered = places.all()
    .filter(place => place.is_shaded_by([center]) and not place.is_shaded_by(game.cloths))
  covered.sum(place => game.reef.at(place).coral_size())
}

// Rigs each cloth where it adds the most. Of places that tie, it takes the first.
fn rig_cloths(edit game: Game) {
  for _ in 0..game.sea.cloths {
    best = places.all().max_by(center => (newly_shaded(game, center), -center.index())) else return
    if newly_shaded(game, best) == 0 { return }
    game.obey(:shade(best))
  }
}

fn final_cover(setup: Setup, seed: Int) -> Int {
  var game = Game.new(u64(seed), setup.sea)
  while game.forecast() is some(coming) {
    if setup.shades and coming.is_called_heatwave { rig_cloths(edit game) }
    while game.dives_left > 0 and dive(edit game, setup) {}
    game.obey(:next)
  }

  game.reef.cover()
}

fn covers(setup: Setup, seeds: Seeds) -> List<Int> {
  List.filled_by(seeds.last - seeds.first + 1, index => final_cover(setup, seeds.first + index))
}

fn wins(setup: Setup, seeds: Seeds) -> Int {
  covers(setup, seeds).count(cover => cover >= goal_cover)
}

test "a reef that's left alone stays ruined" {
  seed = each(0..=19)
  var game = Game.new(u64(seed))
  while not game.is_over() { game.obey(:next) }
  expect game.reef.cover() < 15
}

test "a simple team can win by matching algae to depth, and falls short with gold or rust" {
  seeds = Seeds { first: 0, last: 19 }
  matching = Setup { team: :simple, parents: :matching }
  one_kind = Setup { team: :simple, parents: each(:only_gold, :only_rust) }
  expect wins(matching, seeds) >= 5 and wins(one_kind, seeds) == 0
  expect covers(matching, seeds).sum() > covers(one_kind, seeds).sum() * 5 / 4
}

const table_seeds = Seeds { first: 0, last: 39 }

// A row of README.md's table: the wins in ordinary seas and then in hot, without shade and with it.
fn table_row(parents: Parents) -> List<Int> {
  Sea.all.flat_map(sea => [false, true].map(shades => {
    wins(Setup { team: :careful_halving, parents, sea, shades }, table_seeds)
  }))
}

test table_row {
  :matching  => [38, 38, 6, 21]
  :only_tan  => [12, 10, 0, 0]
  :only_rust => [1, 1, 0, 0]
  :any_kind  => [1, 2, 0, 2]
  :only_gold => [0, 0, 0, 0]
}

// Coral that thrives in a zone has the algae for it, so this is a fair way to win. README.md gives
// this figure too.
test "cutting within the site's own zone wins nearly as often as matching" {
  expect wins(Setup { team: :careful_halving, parents: :own_zone }, table_seeds) == 37
}

test "a careful team's wins with tiny fragments of rust" {
  expect wins(Setup { team: :careful_tiny, parents: :only_rust }, table_seeds) == 0
}

// Matching has to win over twice as often as each of the table's other rows.
fn expect_matching_to_lead(team: Team, seeds: Seeds, sea: Sea = :ordinary, shades: Bool = false) {
  matching = wins(Setup { team, parents: :matching, sea, shades }, seeds)
  for rival in [Parents.only_gold, :only_tan, :only_rust, :any_kind] {
    expect matching > 2 * wins(Setup { team, parents: rival, sea, shades }, seeds)
  }
}

// NOTES.md's rule on balance covers just the teams and seas in these two tests. README.md gives
// their seeds.
test "matching algae to depth wins over twice as often as any one kind, or not looking" {
  (team, seeds) = each(
    (Team.careful_halving, Seeds { first: 40, last: 79 }),
    (Team.careful_tiny, Seeds { first: 80, last: 119 }),
    (Team.simple, Seeds { first: 0, last: 19 }),
  )

  expect_matching_to_lead(team, seeds)
}

test "matching wins over twice as often on other seeds, with shade and in hot seas too" {
  (sea, shades) = each((Sea.ordinary, true), (Sea.hot, false), (Sea.hot, true))
  expect_matching_to_lead(:careful_halving, Seeds { first: 40, last: 79 }, sea, shades)
}
