import ./samples { golden, mild, rusty, scorching }

fn size_next_year(mix: Mix, summer: Summer, zone: Zone = :crest, seaweed_sides: Size = 0) -> Int {
  var colony = Colony.wild(1, 40, mix)
  expect colony.live_through(summer, zone, seaweed_sides)
  expect colony.last_survey()?.growth == colony.size - 40
  colony.size
}

test "a cut is in the history of both parent and fragment" {
  var parent = Colony.wild(1, 40, golden)
  fragment = parent.cut(15, 2, 3)
  expect (parent.size, fragment.size) == (25, 15)
  expect parent.history.last() == Entry { summer: 3, event: :gave(2, 15, 25) }
  expect fragment.history == [Entry { summer: 3, event: :cut_from(1, 15, golden) }]
  expect fragment.last_survey() is none
}

test "gold outgrows rust in a mild year, and rust outgrows gold in a hot one" {
  expect size_next_year(golden, mild) > size_next_year(rusty, mild) > 40
  expect size_next_year(golden, scorching) < 40 < size_next_year(rusty, scorching)
}

test "dim light and seaweed slow a colony down" {
  expect size_next_year(golden, mild, :slope) < size_next_year(golden, mild)
  expect size_next_year(golden, mild, seaweed_sides: 2) == size_next_year(golden, mild) - 6
}

test "a colony stops at the edge of its patch" {
  var colony = Colony.wild(1, 99, golden)
  expect colony.live_through(mild, :crest, 0)
  expect colony.size == 100
}

test "seaweed smothers a small fragment" {
  var colony = Colony.wild(1, 2, rusty)
  expect not colony.live_through(mild, :crest, 4)
  expect colony.last_survey() is some(last) and last.size == 0 and last.growth == -2
}
