fn neighbor_names(name: Str) -> Text {
  place = parse(name) else panic("no such place")
  place.neighbors().map(neighbor => "{neighbor}").join(" ")
}

expect parse("c4") == Place { column: 2, row: 3 }
expect neighbor_names("C4") == "C3 B4 D4 C5"
expect neighbor_names("A1") == "B1 A2"
expect neighbor_names("J6") == "J5 I6"

test "a place is read back from its name, and has its own index" (place: Place) {
  expect parse("{place}") == place
  expect all()[place.index()] == place
}

test "names off the map are refused" {
  name = each("", "A", "7", "A0", "A7", "K1", "A-1", "A+1", "é1", "Aé", "A99999999999999999999")
  expect parse(name) is none
}
