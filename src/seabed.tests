import ./algae { Kind }

test "every reef starts equally damaged, with a colony of each color" (seed: u64) {
  var rng = random.new(seed)
  reef = draw_reef(edit rng)
  expect reef.patches.count(patch => patch is :sand) == 10
  expect reef.patches.count(patch => patch is :seaweed) == 14
  expect reef.patches.count(patch => patch is :coral(_)) == 6
  for kind in Kind.all {
    expect reef.patches.any(patch => patch is :coral(wild) and wild.tissue.mix.dominant() == kind)
  }
}
