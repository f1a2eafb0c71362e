test "the welcome and the instructions say what each kind feeds and bears" {
  text = each(welcome(1, :ordinary), instructions())
  expect text.lines().has("  gold  feeds 100, bears heat up to 4.0")
  expect text.lines().has("  tan   feeds  64, bears heat up to 8.0")
  expect text.lines().has("  rust  feeds  48, bears heat up to 15.0")
}

test "the instructions say how wrong a forecast can be" {
  text = instructions()
  expect text.contains("A forecast can be wrong, too high or too low, by up to 1.6 degree-weeks")
  expect text.contains("(0.3 degrees at summer's peak)")
}
