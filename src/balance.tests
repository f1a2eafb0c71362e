// Whole games by scripted teams. They show what these teams reach on these seeds, and set no limit
// on what a better team could.
import ./algae { Kind }
import ./games { Game }
import ./places { Place, Zone }
import ./weather { Sea }

type Team = idle | only_gold | only_tan | only_rust | any_kind | own_zone | matching

// Whether a team will cut a colony of this kind for a site in this zone.
table wants(team: Team, zone: Zone, kind: Kind) -> Bool {
  :only_gold | _      | :gold => true
  :only_tan  | _      | :tan  => true
  :only_rust | _      | :rust => true
  :any_kind  | _      | _     => true
  :own_zone  | _      | _     => true
  :matching  | :flat  | :rust => true
  :matching  | :crest | :tan  => true
  :matching  | :slope | :gold => true
  _          | _      | _     => false
}

fn largest_parent(game: Game, team: Team, site: Place, min_size: Int) -> Place? {
  parents = places.all().filter(place => {
    game.reef.at(place) is :coral(colony)
      and colony.size >= min_size
      and wants(team, site.zone(), colony.tissue.mix.dominant())
      and (team is not :own_zone or place.zone() == site.zone())
  })

  parents.max_by(place => game.reef.at(place).coral_size())
}

fn coral_sides(game: Game, place: Place) -> Int {
  place.neighbors().count(neighbor => game.reef.at(neighbor) is :coral(_))
}

// Clears seaweed that touches coral, or else plants, or else clears any. Returns false if idle.
fn dive(edit game: Game, team: Team) -> Bool {
  seaweed = places.all().filter(place => game.reef.at(place) is :seaweed)
  worst = seaweed.max_by(place => coral_sides(game, place))
  if not (worst is some(weed) and coral_sides(game, weed) > 0) {
    for place in places.all() {
      if game.reef.at(place) is not :rock { continue }
      parent = largest_parent(game, team, place, min_size: 18) else continue
      game.obey(:cut(parent, 10))
      game.obey(:plant(place))
      return true
    }
  }

  game.obey(:clear(worst else return false))
  true
}

fn final_cover(team: Team, seed: u64) -> Int {
  var game = Game.new(seed)
  while not game.is_over() {
    while team is not :idle and game.dives_left > 0 and dive(edit game, team) {}
    game.obey(:next)
  }

  game.reef.cover()
}

fn covers(team: Team) -> List<Int> { List.filled_by(20, seed => final_cover(team, u64(seed))) }

test "a reef that's left alone stays ruined" { expect covers(:idle).all(cover => cover < 15) }

test "a simple team can win by matching algae to depth, and falls short with gold or rust" {
  matching = covers(:matching)
  one_kind = covers(each(:only_gold, :only_rust))
  expect matching.count(cover => cover >= games.goal_cover) >= 5
  expect one_kind.all(cover => cover < games.goal_cover)
  expect matching.sum() > one_kind.sum() * 5 / 4
}

fn seaweed_sides(game: Game, place: Place) -> Int {
  place.neighbors().count(neighbor => game.reef.at(neighbor) is :seaweed)
}

// A careful team plants away from seaweed, and clears first only where seaweed touches two
// colonies. `fragment_size` is given the parent's size. Returns false if idle.
fn careful_dive(edit game: Game, team: Team, fragment_size: fn(Int) -> Int) -> Bool {
  seaweed = places.all().filter(place => game.reef.at(place) is :seaweed)
  worst = seaweed.max_by(place => coral_sides(game, place))
  rock = places.all().filter(place => game.reef.at(place) is :rock)
  if not (worst is some(weed) and coral_sides(game, weed) >= 2)
      and rock.min_by(place => seaweed_sides(game, place)) is some(site)
      and largest_parent(game, team, site, min_size: 4) is some(parent) {
    game.obey(:cut(parent, fragment_size(game.reef.at(parent).coral_size())))
    game.obey(:plant(site))
    return true
  }

  game.obey(:clear(worst else return false))
  true
}

// How much coral a cloth with this center would shade that isn't shaded yet.
fn newly_shaded(game: Game, center: Place) -> Int {
  covered = places.all()
    .filter(place => place.is_shaded_by([center]) and not place.is_shaded_by(game.cloths))
  covered.sum(place => game.reef.at(place).coral_size())
}

// Rigs each cloth where it adds the most. Of places that tie, it takes the first.
fn rig_cloths(edit game: Game) {
  for _ in 0..game.sea.cloths {
    best = places.all().max_by(center => (newly_shaded(game, center), -center.index())) else return
    if newly_shaded(game, best) == 0 { return }
    game.obey(:shade(best))
  }
}

// The sea that a careful team plays in, and whether it rigs its cloths before each heatwave.
data Setup { sea: Sea = :ordinary, shades: Bool = false }

fn careful_cover(seed: u64, team: Team, fragment_size: fn(Int) -> Int, setup: Setup) -> Int {
  var game = Game.new(seed, setup.sea)
  while game.forecast() is some(coming) {
    if setup.shades and coming.is_called_heatwave { rig_cloths(edit game) }
    while game.dives_left > 0 and careful_dive(edit game, team, fragment_size) {}
    game.obey(:next)
  }

  game.reef.cover()
}

// How many of the forty games from this seed on a careful team wins.
fn careful_wins(
  team: Team,
  fragment_size: fn(Int) -> Int,
  first_seed: u64 = 0,
  setup: Setup = Setup {},
) -> Int {
  reached =
    List.filled_by(40, game => careful_cover(first_seed + u64(game), team, fragment_size, setup))
  reached.count(cover => cover >= games.goal_cover)
}

fn half(size: Int) -> Int { size / 2 }

// README.md reports the counts in these five tests.
test "a careful team's wins on the seeds 0 to 39" {
  expect careful_wins(:only_gold, half) == 0
  expect careful_wins(:only_tan, half) == 12
  expect careful_wins(:only_rust, half) == 1
  expect careful_wins(:any_kind, half) == 1
  expect careful_wins(:matching, half) == 38
}

// Coral that thrives in a zone has the algae for it, so this is a fair way to win.
test "cutting within the site's own zone wins nearly as often as matching" {
  expect careful_wins(:own_zone, half) == 37
}

fn wins_in(setup: Setup, team: Team) -> Int { careful_wins(team, half, setup: setup) }

test "a careful team's wins in hot seas, if it never shades" {
  hot = Setup { sea: :hot }
  expect wins_in(hot, :only_gold) == 0
  expect wins_in(hot, :only_tan) == 0
  expect wins_in(hot, :only_rust) == 0
  expect wins_in(hot, :any_kind) == 0
  expect wins_in(hot, :matching) == 6
}

test "a careful team's wins in hot seas, if it shades before each heatwave" {
  hot = Setup { sea: :hot, shades: true }
  expect wins_in(hot, :only_gold) == 0
  expect wins_in(hot, :only_tan) == 0
  expect wins_in(hot, :only_rust) == 0
  expect wins_in(hot, :any_kind) == 2
  expect wins_in(hot, :matching) == 21
}

test "a careful team's wins in ordinary seas, if it shades before each heatwave" {
  ordinary = Setup { shades: true }
  expect wins_in(ordinary, :only_gold) == 0
  expect wins_in(ordinary, :only_tan) == 10
  expect wins_in(ordinary, :only_rust) == 1
  expect wins_in(ordinary, :any_kind) == 2
  expect wins_in(ordinary, :matching) == 38
}

test "a careful team's wins with tiny fragments of rust" {
  expect careful_wins(:only_rust, _ => 3) == 0
}

// NOTES.md's rule on balance covers just the teams and seas in these two tests. README.md gives
// their seeds.
test "matching algae to depth wins over twice as often as any one kind, or not looking" {
  rival = each(Team.only_gold, Team.only_tan, Team.only_rust, Team.any_kind)
  expect careful_wins(:matching, half, 40) > 2 * careful_wins(rival, half, 40)
  expect careful_wins(:matching, _ => 3, 80) > 2 * careful_wins(rival, _ => 3, 80)
  expect covers(:matching).count(cover => cover >= games.goal_cover)
    > 2 * covers(rival).count(cover => cover >= games.goal_cover)
}

test "matching wins over twice as often on other seeds, with shade and in hot seas too" {
  setup = each(Setup { shades: true }, Setup { sea: :hot }, Setup { sea: :hot, shades: true })
  matching = careful_wins(:matching, half, 40, setup)
  for rival in [Team.only_gold, Team.only_tan, Team.only_rust, Team.any_kind] {
    expect matching > 2 * careful_wins(rival, half, 40, setup)
  }
}
