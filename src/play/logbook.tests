// The histories and the list, as a game goes on and after it's over.
import random
import ../places { Place, patch_count }
import ./players { Player, planted_flat }
import ./reading { history_rows }

test "histories date each dive by the summer that follows it" {
  var player = Player()
  player.carry_out("clear b4 d4 c5 c3; n; cut c4 15; cut c4 5; plant d6; drop; n")
  expect player.enter("h 3; h 7; h 8").join("\n") == """
    Colony #3, at C4 on the crest
    Summer  Size  Heat  G%  T%  R%  Algae
         0    45        87   4   1  GGGGGGGGG.  found growing wild
         1    64   2.2  89   4   1  GGGGGGGGG.  healthy
         2    49                                15 cut off as #7
         2    44                                5 cut off as #8
         2    63   1.9  89   3   1  GGGGGGGGG.  healthy
    Colony #7, at D6 on the slope
    Summer  Size  Heat  G%  T%  R%  Algae
         2    15        89   4   1  GGGGGGGGG.  cut from #3
         2                                      planted at D6
         2    23   0.0  89   3   1  GGGGGGGGG.  healthy
    Colony #8, never planted
    Summer  Size  Heat  G%  T%  R%  Algae
         2     5        89   4   1  GGGGGGGGG.  cut from #3
         2                                      dropped overboard
    """
}

test "a history says that a colony recovered, while the list and the counts call it healthy" {
  var player = planted_flat(before_summer: 5)
  report = player.ask("next")
  list = player.ask("list")
  rows = history_rows(player.ask("history #7"))
  expect rows.last_items(4).map(row => (row.summer, row.size, row.notes)) == [
    (2, 18, "pale, starved 5 wk"),
    (3, 25, "healthy"),
    (4, 22, "bleached, starved 3 wk"),
    (5, 10, "recovered, starved 6 wk"),
  ]
  expect list.lines().any(row => row.starts_with("B1   #7") and row.ends_with("  healthy"))
  expect report.contains("Colonies: {list.count("healthy")} healthy,")
}

test "the row of a colony's death shows the heat that it met, shaded or not, and no algae" {
  var open = Player()
  open.pass_summers(5)
  expect open.ask("history #2").lines().last()
    == "     5     0   7.8                          died, starved 8 wk, seaweed -9"

  var shaded = Player(sea: :hot)
  shaded.pass_summers(4)
  shaded.carry_out("shade H2; next")
  expect shaded.ask("history #2").lines().last()
    == "     5     0   4.3                          died, starved 11 wk, seaweed -9, shaded"
}

test "a long history is printed whole" {
  var player = Player()
  for _ in 0..20 { player.carry_out("cut f6 1; drop; next") }

  // It has the day that it was found, and then each cut and summer.
  expect history_rows(player.ask("history #6")).map(row => row.summer)
    == List.filled_by(41, row => (row + 1) / 2)
}

test "the map and the list can still be read after the last summer" {
  var player = Player()
  player.pass_summers(19)
  last_report = player.ask("next")
  map = player.ask("map")
  expect map.contains("the boat comes home") and last_report.ends_with(map)
  expect player.ask("list").starts_with("At  Tag")
}

test "histories can still be read after the last summer" {
  var player = Player()
  player.pass_summers(20)
  expect player.ask("history 3").starts_with("Colony #3")
  expect player.ask("next").starts_with("The last summer is over")
}

test "through a whole game of random orders, every colony is in exactly one place" (seed: u64) {
  var player = Player(seed), rng = random.new(seed)
  while not player.game.is_over() {
    for _ in 0..30 {
      place = Place.from_index(rng.below(patch_count))
      lines = ["cut {place} {1 + rng.below(20)}", "plant {place}", "clear {place}"]
      player.attempt(lines[rng.below(3)])
    }

    player.empty_tub_and_pass_summer()
  }

  reef = player.game.reef
  var tags = reef.losses.map(loss => loss.colony.tag)
  for patch in reef.patches {
    if patch is :coral(colony) { tags.push(colony.tag) }
  }

  expect tags.sorted() == List.filled_by(reef.last_tag, index => index + 1)
  for tag in tags { expect player.ask("h {tag}").starts_with("Colony #{tag},") }
}
