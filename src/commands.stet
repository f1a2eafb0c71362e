// Reads what the player types.
import ./colonies { CoralSize }
import ./games { Order }
import ./places { Place }
import ./reefs { Pieces }

pub const usual_fragment_size = 10
pub const usual_pieces = 2

pub type Command =
  | orders(List<Order>)
  | history_at(Place)
  | history_of(tag: Int)
  | list
  | map
  | help
  | quit

pub type Mistake =
  | unknown_command
  | bad_place
  | bad_size
  | bad_pieces
  | bad_colony
  | usage(example: Text)

fn parse_place(word: Str) -> Place { places.parse(word) else fail Mistake.bad_place }

fn parse_size(word: Str) -> CoralSize {
  number = word.to_int() else fail Mistake.bad_size
  CoralSize.of(number) else fail Mistake.bad_size
}

fn parse_pieces(word: Str) -> Pieces {
  number = word.to_int() else fail Mistake.bad_pieces
  Pieces.of(number) else fail Mistake.bad_pieces
}

fn parse_history(word: Str) -> Command {
  if places.parse(word) is some(place) { return :history_at(place) }
  :history_of(word.trim_prefix("#").to_int() else fail Mistake.bad_colony)
}

pub fn parse(text: Str) -> Command {
  lowered = text.lower_ascii()
  words = lowered.words().list()
  match words {
    ["cut", place] => :orders([:cut(parse_place(place), usual_fragment_size)])
    ["cut", place, size] => :orders([:cut(parse_place(place), parse_size(size))])
    ["cut", ..] => fail Mistake.usage("cut C4, or cut C4 15")
    ["split", place] => :orders([:split(parse_place(place), usual_pieces)])
    ["split", place, pieces] => :orders([:split(parse_place(place), parse_pieces(pieces))])
    ["split", ..] => fail Mistake.usage("split C4, or split C4 3")
    ["plant" | "p", _, ..] => :orders(words[1..].map(word => Order.plant(parse_place(word))))
    ["plant" | "p"] => fail Mistake.usage("plant D2")
    ["clear", _, ..] => :orders(words[1..].map(word => Order.clear(parse_place(word))))
    ["clear"] => fail Mistake.usage("clear D2")
    ["shade", _, ..] => :orders(words[1..].map(word => Order.shade(parse_place(word))))
    ["shade"] => fail Mistake.usage("shade C4")
    ["unshade", _, ..] => :orders(words[1..].map(word => Order.unshade(parse_place(word))))
    ["unshade"] => fail Mistake.usage("unshade C4")
    ["drop"] => :orders([:drop])
    ["drop", ..] => fail Mistake.usage("drop")
    ["next" | "n"] => :orders([:next])
    ["next" | "n", ..] => fail Mistake.usage("next")
    ["history" | "h", colony] => parse_history(colony)
    ["history" | "h", ..] => fail Mistake.usage("history C4, or history #3")
    ["list" | "l"] => :list
    ["list" | "l", ..] => fail Mistake.usage("list")
    ["map" | "m"] => :map
    ["map" | "m", ..] => fail Mistake.usage("map")
    ["help" | "?", ..] => :help
    ["quit" | "q" | "exit"] => :quit
    ["quit" | "q" | "exit", ..] => fail Mistake.usage("quit")
    else => fail Mistake.unknown_command
  }
}
