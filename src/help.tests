test "the welcome and the instructions say what each kind feeds and bears" {
  text = each(welcome(1), instructions())
  expect text.lines().has("  gold  feeds 100, bears heat up to 4.0")
  expect text.lines().has("  tan   feeds  64, bears heat up to 8.0")
  expect text.lines().has("  rust  feeds  48, bears heat up to 15.0")
}
