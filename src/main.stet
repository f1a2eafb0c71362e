// reef [--seed N] [--hot]
//
// Plays one game, reading a line at a time until the player quits or the input ends.
must only panic explicitly  // Games aren't saved, so a crash would lose one.

import cli
import io
import ./games { Game }
import ./help
import ./reports
import ./session
import ./weather { Sea }

// A fresh seed is below this, so that it's short enough to note down and play again.
const fresh_seeds = 1_000_000

// Bringing Back the Reef: restore a coral reef in twenty summers. Type help in the game.
data Options {
  seed: u64?,  // play the reef and the weather that this number stands for
  hot: Bool,   // play in hot seas, with worse heatwaves and more shade cloths
}

Options is cli.Cli

fn play(seed: u64, sea: Sea) {
  var game = Game.new(seed, sea), input = io.stdin()
  Console.print("{help.welcome(seed, sea)}\n\n{reports.status(game)}")
  while input.read_line() is some(line) {
    if not session.answer(edit game, line.utf8_lossy(), text => Console.print(text)) { return }
  }
}

fn main() -> u8 {
  options = cli.read<Options>("reef") catch e { return cli.report(e) }
  sea: Sea = if options.hot { :hot } else { :ordinary }
  play(options.seed else u64(Random.below(fresh_seeds)), sea) catch e {
    return io.report(2, "reef: {e}")
  }

  0
}
