// Turns each line that the player types into the game's answer. It uses no ports.
import ./colonies { full_size }
import ./commands { Command, Mistake }
import ./games { Game, Order, Refusal }
import ./help
import ./histories
import ./reefs { max_pieces, min_pieces }
import ./reports

type UnknownTag { tag: Int }

// A line's commands run in order. The first that can't be done stops the rest, so that a slip
// earlier in a line never lets a summer pass. Each answer goes to `say` as soon as it's made, since
// a line can ask for any number of them. Returns false if the player has quit.
pub fn answer(edit game: Game, line: Str, say: fn(Str)) -> Bool {
  for text in line.split(';') {
    if text.is_blank() { continue }
    is_playing = run(edit game, commands.parse(text), say) catch e {
      say(match e {
        Mistake(mistake) => mistake_text(mistake)
        Refusal(refusal) => refusal_text(refusal)
        UnknownTag { tag } => "No colony has the tag #{tag}."
      })

      break
    }

    if not is_playing { return false }
  }

  true
}

// Returns false if the player has quit.
fn run(edit game: Game, command: Command, say: fn(Str)) -> Bool {
  // Asking to see something fails just when it isn't there, and costs nothing either way.
  claim match command {
    :orders(_) => true  // `Game.obey` says when these fail.
    :history_at(place) => succeeds == ((old game).reef.at(place) is :coral(_))
    :history_of(tag) => succeeds == (1 <= tag <= (old game).reef.last_tag)
    :list | :map | :help | :quit => succeeds
  }

  claim if command is not :orders(_) { identical(game, old game) }

  match command {
    :orders(orders) => for order in orders {
      game.obey(order)
      say(confirmation(game, order))
    }
    :history_at(place) =>
      say(histories.of_place(game.reef, place) else fail Refusal.reef(:no_coral(place)))
    :history_of(tag) => say(histories.of_tag(game.reef, tag) else fail UnknownTag { tag })
    :list => say(histories.list(game.reef))
    :map => say(reports.status(game))
    :help => say(help.instructions())
    :quit => return false
  }

  true
}

// Describes an order that the game has just obeyed.
fn confirmation(game: Game, order: Order) -> Text {
  require order is not :next or game.summers_passed > 0

  boat = reports.boat(game)
  match order {
    :cut(place, size) =>
      "Cut {size} from {place}, leaving {game.reef.at(place).coral_size()}. {boat}"
    :split(place, pieces) =>
      "Split {place} into {pieces} pieces, leaving {game.reef.at(place).coral_size()}. {boat}"
    :plant(place) => "Planted at {place}. {boat}"
    :clear(place) => "Cleared {place}. {boat}"
    :shade(place) => "Shaded {place}. {boat}"
    :unshade(place) => "Took in the cloth at {place}. {boat}"
    :drop => "Dropped a fragment. {boat}"
    :next => "\n{reports.season(game)}"
  }
}

fn mistake_text(mistake: Mistake) -> Text {
  match mistake {
    :unknown_command => "That isn't a command. Type help for the list."
    :bad_place => "A place is a column and a row of the map, from A1 to J6."
    :bad_size => "A size is a whole number from 1 to {full_size}."
    :bad_pieces => "A split makes {min_pieces} to {max_pieces} pieces."
    :bad_colony => "Name a colony by its place, such as C4, or its tag, such as #3."
    :usage(example) => "Type it like this: {example}"
  }
}

fn refusal_text(refusal: Refusal) -> Text {
  match refusal {
    :game_over => "The last summer is over. You can still use map, list, history and quit."
    :no_dives => "The boat has no dives left. Type next to let the summer pass."
    :too_few_dives(needed, left) => "That takes {needed} dives, and the boat has {left}."
    :fragments_waiting => "Fragments can't last a year in the tub. Plant or drop them first."
    :already_rigged(place) => "A cloth is already centered on {place}."
    :no_cloth_left => "The boat has no cloth left. Take one in with unshade."
    :not_rigged(place) => "No cloth is centered on {place}."
    :reef(:no_coral(place)) => "There's no coral at {place}."
    :reef(:too_small(place, size)) =>
      "{place} is only size {size}, and a cut has to leave some of it."
    :reef(:too_small_to_split(place, size, pieces)) =>
      "{place} is only size {size}, too small for {pieces} pieces."
    :reef(:occupied(place)) => "A colony already grows at {place}."
    :reef(:overgrown(place)) => "Seaweed covers {place}. Clear it first."
    :reef(:sandy(place)) => "{place} is sand, and coral needs rock."
    :reef(:no_seaweed(place)) => "There's no seaweed at {place}."
    :reef(:empty_tub) => "The tub is empty. Cut a fragment first."
  }
}
