// Whole games by simple teams, to check that understanding the algae is what wins.
import ./algae { Kind }
import ./games { Game }
import ./places { Place, Zone }

type Team = idle | only_gold | only_rust | matching

// The algae that a team wants in a zone.
table wanted(team: Team, zone: Zone) -> Kind {
  :only_gold or :idle | _      => :gold
  :only_rust          | _      => :rust
  :matching           | :flat  => :rust
  :matching           | :crest => :tan
  :matching           | :slope => :gold
}

fn largest_parent(game: Game, kind: Kind) -> Place? {
  parents = places.all().filter(place => {
    game.reef.at(place) is :coral(colony)
      and colony.size >= 18
      and colony.tissue.mix.dominant() == kind
  })

  parents.max_by(place => game.reef.at(place).coral_size())
}

fn coral_sides(game: Game, place: Place) -> Int {
  place.neighbors().count(neighbor => game.reef.at(neighbor) is :coral(_))
}

// Clears seaweed that touches coral, or else plants, or else clears any. Returns false if idle.
fn dive(edit game: Game, team: Team) -> Bool {
  seaweed = places.all().filter(place => game.reef.at(place) is :seaweed)
  worst = seaweed.max_by(place => coral_sides(game, place))
  if not (worst is some(weed) and coral_sides(game, weed) > 0) {
    for place in places.all() {
      if game.reef.at(place) is not :rock { continue }
      parent = largest_parent(game, wanted(team, place.zone())) else continue
      game.obey(:cut(parent, 10))
      game.obey(:plant(place))
      return true
    }
  }

  game.obey(:clear(worst else return false))
  true
}

fn final_cover(team: Team, seed: u64) -> Int {
  var game = Game.new(seed)
  while not game.is_over() {
    while team is not :idle and game.dives_left > 0 and dive(edit game, team) {}
    game.obey(:next)
  }

  game.reef.cover()
}

fn covers(team: Team) -> List<Int> { List.filled_by(20, seed => final_cover(team, u64(seed))) }

test "a reef that's left alone stays ruined" { expect covers(:idle).all(cover => cover < 15) }

test "matching algae to depth can restore the reef, and one kind alone can't" {
  matching = covers(:matching)
  one_kind = covers(each(:only_gold, :only_rust))
  expect matching.count(cover => cover >= games.goal_cover) >= 5
  expect one_kind.all(cover => cover < games.goal_cover)
  expect matching.sum() > one_kind.sum() * 5 / 4
}
