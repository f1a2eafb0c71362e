fn neighbor_names(name: Str) -> Text {
  place = parse(name) else panic("no such place")
  place.neighbors().map(neighbor => "{neighbor}").join(" ")
}

expect parse("c4") == Place { column: 2, row: 3 }
expect neighbor_names("C4") == "C3 B4 D4 C5"
expect neighbor_names("A1") == "B1 A2"
expect neighbor_names("J6") == "J5 I6"

test "a place is read back from its name, and has its own index" (place: Place) {
  expect parse("{place}") == place
  expect all()[place.index()] == place
}

test "names off the map are refused" {
  name = each("", "A", "7", "A0", "A7", "K1", "A-1", "A+1", "é1", "Aé", "A99999999999999999999")
  expect parse(name) is none
}

expect Zone.all.map(zone => Exposure { zone, is_shaded: true }.light()) == [57, 50, 37]

fn shaded_names(centers: Str) -> Text {
  cloths = centers.words().map(name => parse(name) else panic("no such place"))
  all().filter(place => place.is_shaded_by(cloths)).map(place => "{place}").join(" ")
}

// A cloth stops at the map's edge, and doesn't wrap around to the next row.
test shaded_names {
  ""      => ""
  "C4"    => "B3 C3 D3 B4 C4 D4 B5 C5 D5"
  "A1"    => "A1 B1 A2 B2"
  "J3"    => "I2 J2 I3 J3 I4 J4"
  "J6 I6" => "H5 I5 J5 H6 I6 J6"
}
