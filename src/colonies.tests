import ./places { Zone }
import ./samples { golden, mild, rusty, scorching }

fn size_next_year(mix: Mix, summer: Summer, zone: Zone = :crest, seaweed_sides: Size = 0) -> Int {
  var colony = Colony.wild(1, 40, mix)
  expect colony.live_through(summer, Exposure { zone }, seaweed_sides)
  expect colony.last_survey()?.growth == colony.size - 40
  colony.size
}

test "a cut is in the history of both parent and fragment" {
  var parent = Colony.wild(1, 40, golden)
  fragment = parent.cut(15, 2, 3)
  expect (parent.size, fragment.size) == (25, 15)
  expect parent.history.last() == Entry { summer: 3, event: :gave(2, 15, 25) }
  expect fragment.history == [Entry { summer: 3, event: :cut_from(1, 15, golden) }]
  expect fragment.last_survey() is none
}

test "gold outgrows rust in a mild year, and rust outgrows gold in a hot one" {
  expect size_next_year(golden, mild) > size_next_year(rusty, mild) > 40
  expect size_next_year(golden, scorching) < 40 < size_next_year(rusty, scorching)
}

test "dim light and seaweed slow a colony down" {
  expect size_next_year(golden, mild, :slope) < size_next_year(golden, mild)
  expect size_next_year(golden, mild, seaweed_sides: 2) == size_next_year(golden, mild) - 6
}

test "a colony stops at the edge of its patch" {
  var colony = Colony.wild(1, 99, golden)
  expect colony.live_through(mild, Exposure { zone: :crest }, 0)
  expect colony.size == 100
}

test "seaweed smothers a small fragment" {
  var colony = Colony.wild(1, 2, rusty)
  expect not colony.live_through(mild, Exposure { zone: :crest }, 4)
  expect colony.last_survey() is some(last) and last.size == 0 and last.growth == -2
}

fn size_on(
  size: CoralSize,
  food: Percent,
  zone: Zone,
  white_weeks: Int,
  seaweed: Size,
  is_shaded: Bool = false,
) -> Int {
  year = Outcome { tissue: Tissue { mix: golden }, food, peak_heat: 0, weeks_bleached: white_weeks }
  size_after(size, year, Exposure { zone, is_shaded }, seaweed)
}

test "growth goes by spare food, light and size" {
  expect Zone.all.map(zone => size_on(25, 90, zone, 0, 0)) == [41, 39, 35]
  expect size_on(75, 70, :crest, 0, 0) == 95
  expect size_on(1, 90, :crest, 0, 0) == 8
  expect size_on(75, 20, :crest, 0, 0) == 75
  expect size_on(75, 0, :crest, 0, 0) == 67
}

test "shade halves the light that a colony grows on" {
  expect Zone.all.map(zone => size_on(25, 90, zone, 0, 0, is_shaded: true)) == [32, 32, 30]
}

test "a full colony can't outgrow starvation or seaweed" {
  expect size_on(100, 90, :flat, 1, 0) == 90
  expect size_on(100, 90, :flat, 0, 1) == 97
  expect size_on(100, 80, :flat, 3, 2) == 64
}

test "ten white weeks kill even a full colony" {
  expect size_on(100, 60, :flat, 9, 0) == 10
  expect size_on(100, 60, :flat, each(10, 15, 52), 0) == 0
}
