// Splitting a colony into pieces.
import random
import ../places { Place, patch_count }
import ./players { Player, answers_to }
import ./reading { cells_at, history_rows }

test "a split is in the histories as ordinary cuts" {
  expect answers_to("split C4 3; history C4; history #8").join("\n") == """
    Split C4 into 3 pieces, leaving 15. 3 dives left. In the tub: #7 (gold 15), #8 (gold 15).
    Colony #3, at C4 on the crest
    Summer  Size  Heat  G%  T%  R%  Algae
         0    45        87   4   1  GGGGGGGGG.  found growing wild
         1    30                                15 cut off as #7
         1    15                                15 cut off as #8
    Colony #8, in the tub
    Summer  Size  Heat  G%  T%  R%  Algae
         1    15        87   4   1  GGGGGGGGG.  cut from #3
    """
}

test "a split makes two pieces unless it's told, and its fragment waits behind the others" {
  var player = Player()
  player.carry_out("cut F2 4")
  expect player.ask("split H2")
    == "Split H2 into 2 pieces, leaving 10. 3 dives left. In the tub: #7 (rust 4), #8 (tan 10)."
  player.carry_out("plant A1 E3")
  expect cells_at(player.ask("next"), ["A1", "H2", "E3"]) == ["R7+", "T13+", "T15+"]
}

test "a fragment can be split as soon as it's planted" {
  var player = Player()
  player.carry_out("cut C4 20; plant A1")
  expect player.ask("split A1 3")
    == "Split A1 into 3 pieces, leaving 8. 2 dives left. In the tub: #8 (gold 6), #9 (gold 6)."
  expect history_rows(player.ask("history A1")).map(row => (row.summer, row.size, row.notes)) == [
    (1, 20, "cut from #3"),
    (1, none, "planted at A1"),
    (1, 14, "6 cut off as #8"),
    (1, 8, "6 cut off as #9"),
  ]
  expect history_rows(player.ask("history #8")).first()?.notes == "cut from #7"
}

test "the piece that stays keeps the remainder of an uneven split" {
  expect answers_to("split C4")
    == ["Split C4 into 2 pieces, leaving 23. 4 dives left. In the tub: #7 (gold 22)."]
  expect answers_to("split F2 3")
    == ["Split F2 into 3 pieces, leaving 6. 3 dives left. In the tub: #7 (rust 4), #8 (rust 4)."]
}

test "six pieces take all of a summer's dives" {
  tub = "#7 (gold 10), #8 (gold 10), #9 (gold 10), #10 (gold 10), #11 (gold 10)"
  expect answers_to("split D5 6; split F6") == [
    "Split D5 into 6 pieces, leaving 10. 0 dives left. In the tub: {tub}.",
    "The boat has no dives left. Type next to let the summer pass.",
  ]
}

test "a split is refused for too few dives before it is for no coral" {
  var player = Player()
  player.carry_out("shade A1; clear D1")
  expect player.ask("split D5 5") == "That takes 4 dives, and the boat has 3."
  expect player.ask("split A1 5") == "That takes 4 dives, and the boat has 3."
  expect player.ask("split A1") == "There's no coral at A1."

  boat = "0 dives left. Cloths up: A1. In the tub: #7 (gold 15), #8 (gold 15), #9 (gold 15)."
  expect player.ask("split D5 4") == "Split D5 into 4 pieces, leaving 15. {boat}"
}

test "a colony can be split down to pieces of size 1, and no further" {
  var player = Player()
  player.carry_out("cut F2 11")
  expect player.ask("split F2 6") == "That takes 5 dives, and the boat has 4."
  expect player.ask("split F2 4") == "F2 is only size 3, too small for 4 pieces."

  boat = "2 dives left. In the tub: #7 (rust 11), #8 (rust 1), #9 (rust 1)."
  expect player.ask("split F2 3") == "Split F2 into 3 pieces, leaving 1. {boat}"
}

test "a mistyped split says how to mend it, and costs nothing" {
  (line, text) = each(
    (each("split C4 1", "split C4 half", "split C4 7; next"), "A split makes 2 to 6 pieces."),
    (each("split", "split C4 3 3"), "Type it like this: split C4, or split C4 3"),
    ("split K9 7", "A place is a column and a row of the map, from A1 to J6."),
  )

  var player = Player()
  expect player.ask(line) == text
  game = player.game
  expect (game.reef, game.summers_passed, game.dives_left) == (Player().game.reef, 0, 5)
}

test "a finished game is refused before anything else about a split" {
  var player = Player()
  player.pass_summers(20)
  expect player.ask("split A1 6").starts_with("The last summer is over")
}

test "through a whole game, a split does just what the same cuts would, or nothing" (seed: u64) {
  var splitter = Player(seed), cutter = Player(seed), rng = random.new(seed)
  while not splitter.game.is_over() {
    for _ in 0..30 {
      place = Place.from_index(rng.below(patch_count))
      pieces = 2 + rng.below(5)
      size = cutter.game.reef.at(place).coral_size()
      if pieces <= size and pieces - 1 <= cutter.game.dives_left {
        cutter.carry_out("cut {place} {size / pieces};".repeat(pieces - 1))
      }

      splitter.attempt("split {place} {pieces}")
      splitter.attempt("plant {place}")
      cutter.attempt("plant {place}")
      expect splitter.game.reef == cutter.game.reef
      expect splitter.game.dives_left == cutter.game.dives_left
    }

    splitter.empty_tub_and_pass_summer()
    cutter.empty_tub_and_pass_summer()
  }
}
