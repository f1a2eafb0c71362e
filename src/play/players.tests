// The tests in this folder play the game as a person would, by typing lines and reading the
// answers. This file does the typing, and reading.tests picks the answers apart.
import ../games { Game }
import ../session
import ../weather { Sea }

pub data Player { game: Game, has_quit: Bool = false }

// With seed 1, C4 has a gold colony of size 45, A1 and B1 are rock, D1 is seaweed and E1 is sand.
pub fn Player.new(seed: u64 = 1, sea: Sea = :ordinary) -> Player {
  Player { game: Game.new(seed, sea) }
}

// Types a line, and returns all of its answers.
pub fn Player.enter(edit self, line: Str) -> List<Text> {
  var answers = List<Text>()
  @has_quit = not session.answer(edit @game, line, text => answers.push(text))
  answers
}

// The answers to the first line of a new game on seed 1.
pub fn answers_to(line: Str, sea: Sea = :ordinary) -> List<Text> {
  var player = Player(sea: sea)
  player.enter(line)
}

// Types a command that has just one answer, and returns it.
pub fn Player.ask(edit self, command: Str) -> Text {
  answers = @enter(command)
  expect answers.size == 1
  answers[0]
}

// Types a line that sets a scene, and fails the test if any of it can't be done.
pub fn Player.carry_out(edit self, line: Str) {
  // A slip stops the rest of its line, so only a line that has none reaches this quit.
  reached_the_end = not session.answer(edit @game, "{line}; quit", _ => {})
  expect reached_the_end
}

// Types a line that may be refused, and throws its answers away.
pub fn Player.attempt(edit self, line: Str) {
  _ = session.answer(edit @game, line, _ => {})
}

pub fn Player.pass_summers(edit self, count: Size) { @carry_out("next;".repeat(count)) }

pub fn Player.empty_tub_and_pass_summer(edit self) {
  @carry_out("{"drop;".repeat(@game.reef.tub.size)} next")
}

// Plays seed 1 as far as the dives before this summer, with a gold fragment planted at B1 and a
// rust one at A1. Summer 4 is the game's first heatwave.
pub fn planted_flat(before_summer: Int) -> Player {
  var player = Player()
  player.carry_out("cut C4 20; plant B1; cut F2 7; plant A1")
  player.pass_summers(before_summer - 1)
  player
}
