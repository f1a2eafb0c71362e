import tasks
import ./places { Place }
import ./samples { at }
import ./weather { Sea }

data Reply { texts: List<Text>, has_quit: Bool = false }

fn reply_to(edit game: Game, line: Str) -> Reply {
  var texts = List<Text>()
  is_playing = answer(edit game, line, text => texts.push(text))
  Reply { texts, has_quit: not is_playing }
}

// With seed 1, C4 has a gold colony of size 45, A1 and B1 are rock, D1 is seaweed and E1 is sand.
fn say(line: Str, sea: Sea = :ordinary, seed: u64 = 1) -> List<Text> {
  var game = Game.new(seed, sea)
  reply_to(edit game, line).texts
}

test "each order is confirmed" {
  expect say("cut c4 15; cut f2;; plant a1; drop; clear d1") == [
    "Cut 15 from C4, leaving 30. 4 dives left. In the tub: #7 (gold 15).",
    "Cut 10 from F2, leaving 4. 3 dives left. In the tub: #7 (gold 15), #8 (rust 10).",
    "Planted at A1. 3 dives left. In the tub: #8 (rust 10).",
    "Dropped a fragment. 3 dives left.",
    "Cleared D1. 2 dives left.",
  ]
}

test "README.md's first turn is obeyed from start to end" {
  texts = say("list; cut C4 15; plant D6; cut H2; plant E3; clear B4 D4 C5; next; history D6")
  expect texts.size == 10 and texts[9].starts_with("Colony #7, at D6 on the slope")
}

test "each refusal says why" {
  expect say("cut a1") == ["There's no coral at A1."]
  expect say("cut c4 45") == ["C4 is only size 45, and a cut has to leave some of it."]
  expect say("plant a1") == ["The tub is empty. Cut a fragment first."]
  expect say("clear c4") == ["There's no seaweed at C4."]
  expect say("history 7") == ["No colony has the tag #7."]
  expect say("cut c4; cut c4; plant a1 a1").last() == "A colony already grows at A1."
  expect say("cut c4; plant d1").last() == "Seaweed covers D1. Clear it first."
  expect say("cut c4; plant e1").last() == "E1 is sand, and coral needs rock."
  expect say("cut c4; next").last()
    == "Fragments can't last a year in the tub. Plant or drop them first."
  expect say("cut c4 1;".repeat(6))[5]
    == "The boat has no dives left. Type next to let the summer pass."
  expect say("history a1") == ["There's no coral at A1."]
}

test "each mistake says how to mend it" {
  expect say("swim") == ["That isn't a command. Type help for the list."]
  expect say("cut k1") == ["A place is a column and a row of the map, from A1 to J6."]
  expect say("cut c4 0") == ["A size is a whole number from 1 to 100."]
  expect say("history me") == ["Name a colony by its place, such as C4, or its tag, such as #3."]
  expect say("plant") == ["Type it like this: plant D2"]
}

test "a command that takes no more words says its full name if it gets some, and does nothing" {
  (word, name) = each(
    ("drop", "drop"),
    (each("next", "n"), "next"),
    (each("list", "l"), "list"),
    (each("map", "m"), "map"),
    (each("quit", "q", "exit"), "quit"),
  )

  var game = Game.new(1)
  _ = reply_to(edit game, "cut c4")
  before = copy game
  expect reply_to(edit game, "{word} {each("3", "it now")}; drop; next")
    == Reply { texts: ["Type it like this: {name}"] }
  expect (game.reef, game.summers_passed, game.dives_left) == (before.reef, 0, 4)
}

test "there are three ways to quit" {
  var game = Game.new(1)
  expect reply_to(edit game, each("quit", "q", "exit", "EXIT"))
    == Reply { texts: [], has_quit: true }
}

test "looking shows what was asked for, and changes nothing" {
  var game = Game.new(1)
  _ = reply_to(edit game, "n; cut c4")
  before = copy game
  for (line, shown) in [
    (each("list", "l"), histories.list(before.reef)),
    (each("map", "m"), reports.status(before)),
    (each("help", "?", "help cut"), help.instructions()),
    (each("history c4", "h #3"), histories.of_tag(before.reef, 3) else panic("#3 is at C4")),
  ] {
    expect reply_to(edit game, line) == Reply { texts: [shown] }
  }

  expect (game.reef, game.summers_passed, game.dives_left) == (before.reef, 1, 4)
}

test "a slip or a quit stops the rest of its line" {
  var game = Game.new(1)
  _ = reply_to(edit game, "{each("swim", "cut a1", "quit")}; next")
  expect game.summers_passed == 0
}

test "a history that finds nothing doesn't let a summer pass" {
  expect say("history a1; next") == ["There's no coral at A1."]
  expect say("history #7; next") == ["No colony has the tag #7."]
}

test "a line goes on just when its command found what it named" (seed: u64, place: Place) {
  start = Game.new(seed)
  patch = start.reef.at(place)
  tag = place.index() % 10
  for (command, is_there) in [
    ("cut {place} 1; drop", patch is :coral(_)),
    ("clear {place}", patch is :seaweed),
    ("history {place}", patch is :coral(_)),
    ("history #{tag}", 1 <= tag <= 6),
  ] {
    var game = copy start
    _ = reply_to(edit game, "{command}; next")
    expect game.summers_passed == if is_there { 1 } else { 0 }
  }
}

test "what came before a slip stays done, even within one command" {
  var game = Game.new(1), expected = Game.new(1)
  _ = reply_to(edit game, each("clear d1; swim; clear h1", "clear d1 a1 h1; next"))
  expected.obey(:clear(at("D1")))
  expect game.reef == expected.reef and game.dives_left == 4
}
