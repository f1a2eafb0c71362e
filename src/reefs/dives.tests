import ../samples { at, golden, rusty, scorching, small_reef }

test "fragments are planted in the order that they were cut, each with its parent's algae" {
  var reef = small_reef()
  reef.cut(at("A1"), 15, 1)
  reef.cut(at("D1"), 19, 1)
  reef.plant(at("E1"), 1)
  reef.plant(at("B1"), 1)
  expect reef.patches[..5].map(patch => patch.coral_size()) == [25, 19, 0, 1, 15]
  expect reef.at(at("E1")) is :coral(first) and first.tag == 3 and first.tissue.mix == golden
  expect reef.at(at("B1")) is :coral(second) and second.tag == 4 and second.tissue.mix == rusty
}

test "a cut has to leave some of a colony" {
  var reef = small_reef()
  expect reef.cut(at("A1"), each(40, 41), 1) fails :too_small(_, 40)
  expect reef.cut(at(each("B1", "C1", "J6")), 5, 1) fails :no_coral(_)
}

test "a split of any size loses no coral, or else is refused and changes nothing" {
  (size, pieces) = (each(1..=100), each(2..=6))
  before = Reef.new(List.filled(patch_count, Start.coral(size, golden)))
  var reef = copy before
  if size < pieces {
    expect reef.split(at("A1"), pieces, 1) fails :too_small_to_split(_, _, _)
    expect reef == before
    return
  }

  reef.split(at("A1"), pieces, 1)
  expect reef.tub.map(fragment => fragment.size) == List.filled(pieces - 1, size / pieces)
  expect reef.at(at("A1")).coral_size() + reef.tub.sum(fragment => fragment.size) == size
}

test "each piece of a stressed colony has its algae and recent heat, and a tag of its own" {
  var reef = small_reef(), rng = random.new(1)
  reef.pass_year(scorching, edit rng, cloths: [])
  :coral(parent) = copy reef.at(at("D1")) else panic("the rust colony died")
  expect parent.tissue.heat > 0 and parent.tissue.mix != rusty

  reef.split(at("D1"), 4, 2)
  expect reef.at(at("D1")) is :coral(rest) and rest.tag == 2 and rest.tissue == parent.tissue
  expect reef.tub.map(fragment => fragment.tag) == [3, 4, 5]
  expect reef.tub.all(fragment => fragment.tissue == parent.tissue)
}

test "a split needs coral" {
  var reef = small_reef()
  expect reef.split(at(each("B1", "C1", "J6")), 2, 1) fails :no_coral(_)
}

test "a fragment needs bare rock" {
  var reef = small_reef()
  expect reef.plant(at("B1"), 1) fails :empty_tub
  reef.cut(at("A1"), 5, 1)
  expect reef.plant(at("D1"), 1) fails :occupied(_)
  expect reef.plant(at("J6"), 1) fails :sandy(_)
  expect reef.plant(at("C1"), 1) fails :overgrown(_)
  reef.clear(at("C1"))
  reef.plant(at("C1"), 1)
  expect reef.clear(at("C1")) fails :no_seaweed(_)
}

test "a dropped fragment is remembered" {
  var reef = small_reef()
  reef.cut(at("A1"), 5, 1)
  reef.drop_fragment(1)
  expect reef.losses is [loss] and loss.colony.tag == 3 and loss.place is none
  expect reef.drop_fragment(1) fails :empty_tub
}
