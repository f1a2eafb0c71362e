// Whole games by scripted teams. They show what these teams reach on these seeds, and set no limit
// on what a better team could.
import ./algae { Kind }
import ./games { Game }
import ./places { Place, Zone }

type Team = idle | only_gold | only_tan | only_rust | any_kind | matching

// Whether a team will cut a colony of this kind for a site in this zone.
table wants(team: Team, zone: Zone, kind: Kind) -> Bool {
  :only_gold | _      | :gold => true
  :only_tan  | _      | :tan  => true
  :only_rust | _      | :rust => true
  :any_kind  | _      | _     => true
  :matching  | :flat  | :rust => true
  :matching  | :crest | :tan  => true
  :matching  | :slope | :gold => true
  _          | _      | _     => false
}

fn largest_parent(game: Game, team: Team, site: Place, min_size: Int) -> Place? {
  parents = places.all().filter(place => {
    game.reef.at(place) is :coral(colony)
      and colony.size >= min_size
      and wants(team, site.zone(), colony.tissue.mix.dominant())
  })

  parents.max_by(place => game.reef.at(place).coral_size())
}

fn coral_sides(game: Game, place: Place) -> Int {
  place.neighbors().count(neighbor => game.reef.at(neighbor) is :coral(_))
}

// Clears seaweed that touches coral, or else plants, or else clears any. Returns false if idle.
fn dive(edit game: Game, team: Team) -> Bool {
  seaweed = places.all().filter(place => game.reef.at(place) is :seaweed)
  worst = seaweed.max_by(place => coral_sides(game, place))
  if not (worst is some(weed) and coral_sides(game, weed) > 0) {
    for place in places.all() {
      if game.reef.at(place) is not :rock { continue }
      parent = largest_parent(game, team, place, min_size: 18) else continue
      game.obey(:cut(parent, 10))
      game.obey(:plant(place))
      return true
    }
  }

  game.obey(:clear(worst else return false))
  true
}

fn final_cover(team: Team, seed: u64) -> Int {
  var game = Game.new(seed)
  while not game.is_over() {
    while team is not :idle and game.dives_left > 0 and dive(edit game, team) {}
    game.obey(:next)
  }

  game.reef.cover()
}

fn covers(team: Team) -> List<Int> { List.filled_by(20, seed => final_cover(team, u64(seed))) }

test "a reef that's left alone stays ruined" { expect covers(:idle).all(cover => cover < 15) }

test "a simple team can win by matching algae to depth, and falls short with one kind" {
  matching = covers(:matching)
  one_kind = covers(each(:only_gold, :only_rust))
  expect matching.count(cover => cover >= games.goal_cover) >= 5
  expect one_kind.all(cover => cover < games.goal_cover)
  expect matching.sum() > one_kind.sum() * 5 / 4
}

fn seaweed_sides(game: Game, place: Place) -> Int {
  place.neighbors().count(neighbor => game.reef.at(neighbor) is :seaweed)
}

// A careful team plants away from seaweed, and clears first only where seaweed touches two
// colonies. `fragment_size` is given the parent's size. Returns false if idle.
fn careful_dive(edit game: Game, team: Team, fragment_size: fn(Int) -> Int) -> Bool {
  seaweed = places.all().filter(place => game.reef.at(place) is :seaweed)
  worst = seaweed.max_by(place => coral_sides(game, place))
  rock = places.all().filter(place => game.reef.at(place) is :rock)
  if not (worst is some(weed) and coral_sides(game, weed) >= 2)
      and rock.min_by(place => seaweed_sides(game, place)) is some(site)
      and largest_parent(game, team, site, min_size: 4) is some(parent) {
    game.obey(:cut(parent, fragment_size(game.reef.at(parent).coral_size())))
    game.obey(:plant(site))
    return true
  }

  game.obey(:clear(worst else return false))
  true
}

fn careful_cover(seed: u64, team: Team, fragment_size: fn(Int) -> Int) -> Int {
  var game = Game.new(seed)
  while not game.is_over() {
    while game.dives_left > 0 and careful_dive(edit game, team, fragment_size) {}
    game.obey(:next)
  }

  game.reef.cover()
}

fn careful_wins(team: Team, fragment_size: fn(Int) -> Int) -> Int {
  reached = List.filled_by(40, seed => careful_cover(u64(seed), team, fragment_size))
  reached.count(cover => cover >= games.goal_cover)
}

fn half(size: Int) -> Int { size / 2 }

// This records the balance as it is. It isn't a rule of the game.
test "a careful team's wins on the seeds 0 to 39" {
  (team, wins) =
    each((Team.only_gold, 15), (Team.only_tan, 39), (Team.any_kind, 35), (Team.matching, 37))

  expect careful_wins(team, half) == wins
}

test "a careful team's wins with tiny fragments of rust" {
  expect careful_wins(:only_rust, _ => 3) == 9
}
