// How a typed line is answered. The tests in play/ type their way through each feature of the game.
import ./places { Place }
import ./play/players { Player, answers_to }
import ./samples { at }

test "each order is confirmed" {
  expect answers_to("cut c4 15; cut f2;; plant a1; drop; clear d1") == [
    "Cut 15 from C4, leaving 30. 4 dives left. In the tub: #7 (gold 15).",
    "Cut 10 from F2, leaving 4. 3 dives left. In the tub: #7 (gold 15), #8 (rust 10).",
    "Planted at A1. 3 dives left. In the tub: #8 (rust 10).",
    "Dropped a fragment. 3 dives left.",
    "Cleared D1. 2 dives left.",
  ]
}

test "README.md's first turn is obeyed from start to end, and prints the maps that it shows" {
  first_map = """
        A      B      C      D      E      F      G      H      I      J
    1   .      .      .     ~~~            .            ~~~     .      .     flat
    2   .      .      .      .      .     R14*    .     T20*    .      .     flat
    3  ~~~     .     ~~~     .      .      .      .      .     ~~~     .     crest
    4  ~~~    ~~~    G45*   ~~~                  G25*           .     ~~~    crest
    5   .      .     ~~~    G60*   ~~~    ~~~    ~~~            .     ~~~    slope
    6   .                    .      .     G30*                  .      .     slope
    """
  second_map = """
        A      B      C      D      E      F      G      H      I      J
    1   .      .      .     ~~~            .            ~~~     .      .     flat
    2   .      .      .      .      .     R18+    .     T13+   ~~~     .     flat
    3  ~~~     .     ~~~     .     T15+    .      .     ~~~    ~~~    ~~~    crest
    4  ~~~     .     G42++   .                   G34+          ~~~    ~~~    crest
    5   .      .      .     G75++  ~~~    ~~~    ~~~            .     ~~~    slope
    6   .                   G23+    .     G38+                  .      .     slope
    """

  var player = Player()
  expect player.ask("map").starts_with(first_map)
  answers = player.enter("list; cut C4 15; plant D6; cut H2; plant E3; clear B4 D4 C5")
  expect answers.size == 8
  expect player.ask("next").contains(second_map)
  expect player.ask("history D6").starts_with("Colony #7, at D6 on the slope")
}

// The answer that a new game's first line stops at.
fn last_answer(line: Str) -> Text { answers_to(line).last() else panic("there's no answer") }

test "each refusal says why" {
  expect answers_to("cut a1") == ["There's no coral at A1."]
  expect answers_to("cut c4 45") == ["C4 is only size 45, and a cut has to leave some of it."]
  expect answers_to("plant a1") == ["The tub is empty. Cut a fragment first."]
  expect answers_to("clear c4") == ["There's no seaweed at C4."]
  expect answers_to("history 7") == ["No colony has the tag #7."]
  expect answers_to("history a1") == ["There's no coral at A1."]
  expect last_answer("cut c4; cut c4; plant a1 a1") == "A colony already grows at A1."
  expect last_answer("cut c4; plant d1") == "Seaweed covers D1. Clear it first."
  expect last_answer("cut c4; plant e1") == "E1 is sand, and coral needs rock."
  expect last_answer("cut c4; next")
    == "Fragments can't last a year in the tub. Plant or drop them first."
}

test "an empty tub refuses a drop, and stops a planting and the rest of its line" {
  empty = "The tub is empty. Cut a fragment first."
  var player = Player()
  expect player.ask("drop") == empty
  expect player.enter("cut C4; plant A1 B1; next") == [
    "Cut 10 from C4, leaving 35. 4 dives left. In the tub: #7 (gold 10).",
    "Planted at A1. 4 dives left.",
    empty,
  ]
  expect player.game.summers_passed == 0
}

test "a sixth dive is refused" {
  var player = Player()
  player.carry_out("cut c4 1;".repeat(5))
  expect player.ask("cut c4 1") == "The boat has no dives left. Type next to let the summer pass."
}

test "each mistake says how to mend it" {
  expect answers_to("swim") == ["That isn't a command. Type help for the list."]
  expect answers_to("cut k1") == ["A place is a column and a row of the map, from A1 to J6."]
  expect answers_to("cut c4 0") == ["A size is a whole number from 1 to 100."]
  expect answers_to("history me")
    == ["Name a colony by its place, such as C4, or its tag, such as #3."]
  expect answers_to("plant") == ["Type it like this: plant D2"]
}

test "a cut's place is read before its size, and 100 is a size" {
  expect answers_to("cut K9 0") == ["A place is a column and a row of the map, from A1 to J6."]
  expect answers_to("cut C4 100") == ["C4 is only size 45, and a cut has to leave some of it."]
}

test "a command that takes no more words says its full name if it gets some, and does nothing" {
  (word, name) = each(
    ("drop", "drop"),
    (each("next", "n"), "next"),
    (each("list", "l"), "list"),
    (each("map", "m"), "map"),
    (each("quit", "q", "exit"), "quit"),
  )

  var player = Player()
  player.carry_out("cut c4")
  before = copy player.game
  expect player.ask("{word} {each("3", "it now")}; drop; next") == "Type it like this: {name}"
  expect not player.has_quit
  game = player.game
  expect (game.reef, game.summers_passed, game.dives_left) == (before.reef, 0, 4)
}

test "there are three ways to quit" {
  var player = Player()
  answers = player.enter(each("quit", "q", "exit", "EXIT"))
  expect answers.is_empty() and player.has_quit
}

test "looking shows what was asked for, and changes nothing" {
  var player = Player()
  player.carry_out("n; cut c4")
  before = copy player.game
  for (line, shown) in [
    (each("list", "l"), histories.list(before.reef)),
    (each("map", "m"), reports.status(before)),
    (each("help", "?", "help cut"), help.instructions()),
    (each("history c4", "h #3"), histories.of_tag(before.reef, 3) else panic("#3 is at C4")),
  ] {
    expect player.ask(line) == shown
    expect not player.has_quit
  }

  game = player.game
  expect (game.reef, game.summers_passed, game.dives_left) == (before.reef, 1, 4)
}

test "commands that share a line are answered as they would be one at a time" {
  dives = "shade a1; unshade a1; shade c4; cut c4; split d5; plant a1; drop; clear d1"
  line = "{dives}; map; {"next;".repeat(20)} map; list; history #3; help; next"
  var player = Player()
  expect answers_to(line) == line.split(';').map(command => player.ask(command))
}

test "a slip or a quit stops the rest of its line" {
  var player = Player()
  player.attempt("{each("swim", "cut a1", "quit")}; next")
  expect player.game.summers_passed == 0
}

test "a history that finds nothing doesn't let a summer pass" {
  expect answers_to("history a1; next") == ["There's no coral at A1."]
  expect answers_to("history #7; next") == ["No colony has the tag #7."]
}

test "a line goes on just when its command found what it named" (seed: u64, place: Place) {
  start = Player(seed)
  patch = start.game.reef.at(place)
  tag = place.index() % 10
  for (command, is_there) in [
    ("cut {place} 1; drop", patch is :coral(_)),
    ("clear {place}", patch is :seaweed),
    ("history {place}", patch is :coral(_)),
    ("history #{tag}", 1 <= tag <= 6),
  ] {
    var player = copy start
    player.attempt("{command}; next")
    expect player.game.summers_passed == if is_there { 1 } else { 0 }
  }
}

test "what came before a slip stays done, even within one command" {
  var player = Player(), expected = Game.new(1)
  player.attempt(each("clear d1; swim; clear h1", "clear d1 a1 h1; next"))
  expected.obey(:clear(at("D1")))
  expect player.game.reef == expected.reef and player.game.dives_left == 4
}
