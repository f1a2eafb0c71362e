import ./samples { at }

expect parse("cut c4") == :orders([:cut(at("C4"), 10)])
expect parse("  CUT\tC4  25 ") == :orders([:cut(at("C4"), 25)])
expect parse("split c4") == :orders([:split(at("C4"), 2)])
expect parse("SPLIT C4 6") == :orders([:split(at("C4"), 6)])
expect parse("p a1 b2") == :orders([:plant(at("A1")), :plant(at("B2"))])
expect parse("clear j6") == :orders([:clear(at("J6"))])
expect parse("shade a1 b2") == :orders([:shade(at("A1")), :shade(at("B2"))])
expect parse("unshade a1 b2") == :orders([:unshade(at("A1")), :unshade(at("B2"))])
expect parse("history c4") == :history_at(at("C4"))
expect parse("h #12") == :history_of(12) and parse("h 12") == :history_of(12)

test "a size has to be a whole number that a coral could have" {
  size = each("0", "-5", "101", "2.5", "big", "99999999999999999999")
  expect parse("cut c4 {size}") fails :bad_size
}

test "a split makes a whole number of pieces, from 2 to 6" {
  pieces = each("1", "7", "0", "-3", "2.5", "half", "99999999999999999999")
  expect parse("split c4 {pieces}") fails :bad_pieces
}

test "one bad place refuses the whole command" {
  expect parse("{each("clear", "shade", "unshade")} a1 z9") fails :bad_place
}

test "other mistakes are told apart" {
  expect parse(
    each("cut", "cut a1 2 3", "plant", "clear", "shade", "unshade", "history")
  ) fails :usage(_)
  expect parse(each("", "swim", "swim 5")) fails :unknown_command
  expect parse("history z9") fails :bad_colony
}

test "no text makes the parser panic" (text: Text) {
  _ = parse(
    "{each("", "cut ", "cut a1 ", "split ", "split a1 ", "plant ", "history ")}{text}"
  ) catch _ {
    return
  }
}
