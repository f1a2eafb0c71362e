test "the welcome and the instructions say what each kind feeds and bears" {
  text = each(welcome(1, :ordinary), instructions())
  expect text.lines().has("  gold  feeds 100, bears heat up to 4.0")
  expect text.lines().has("  tan   feeds  64, bears heat up to 8.0")
  expect text.lines().has("  rust  feeds  48, bears heat up to 15.0")
}

test "the instructions say how wrong a forecast can be" {
  text = instructions()
  expect text.contains("A forecast can be wrong, too high or too low, by up to 1.6 degree-weeks")
  expect text.contains("(0.3 degrees at summer's peak)")
}

test "the instructions say what a heatwave is" {
  expect instructions().contains("A heatwave is a summer well above what's usual for\n  its year")
}

test "the instructions explain the warning about pale coral" {
  expect instructions().contains(
    each(
      "Heat left from one summer can turn a pale coral white before the next begins.",
      "A line under the map names the pale coral that will starve this way.",
    )
  )
}

test "the instructions explain a split, its remainder and what it costs" {
  expect instructions().contains(
    each(
      "\nsplit C4 [N]",
      "2 to 6 equal pieces, 2 unless you say",
      "stays, with any remainder. The rest go in the tub. 1 dive each.",
    )
  )
}

expect welcome(1, :ordinary).contains("The boat has 1 shade cloth to")
expect welcome(1, :hot).contains("The boat has 3 shade cloths to")

test "the instructions explain shade, what it costs, and hot seas" {
  expect instructions().contains(
    each(
      "\nshade C4 ...",
      "\nunshade C4 ...",
      "0.8 degrees cooler, but corals get half the light",
      "The boat has 1 cloth. Start the game with --hot for hot seas, where it has 3",
      "each heatwave peaks 0.4 degrees higher",
    )
  )
}
