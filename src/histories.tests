import random
import ./samples { at, golden, mild, scorching, small_reef }
import ./weather

expect mix_bar(Mix { gold: 5000, tan: 2000, rust: 1000 }) == "GGGGGTTR.."

test "a bar doesn't draw a tan coral as rust, or a trace of rust in place of more tan" {
  expect mix_bar(Mix { gold: 0, tan: 4400, rust: 4200 }) == "TTTTTRRRR."
  expect mix_bar(Mix { gold: 4000, tan: 400, rust: 150 }) == "GGGGT....."
}

test "every bar has the same width" (mix: Mix) { expect mix_bar(mix).size == 10 }

test "a bar is true to its mix" (mix: Mix) {
  bar = mix_bar(mix)
  drawn = [(mix.gold, bar.count("G")), (mix.tan, bar.count("T")), (mix.rust, bar.count("R"))]
  for (share, letters) in drawn {
    expect (1000 * letters - share).abs() < 1000
    expect drawn.all(
      ((other_share, other_letters)) => other_share <= share or other_letters >= letters
    )
  }

  expect drawn[Int(mix.dominant())].1 == drawn.map(((_, letters)) => letters).max()
  expect (1000 * bar.count(".") - (10_000 - mix.total())).abs() <= 500
}

test "even one white week is noted, and a colony that ends such a year healthy has recovered" {
  seen = Survey {
    size: 9,
    growth: -1,
    mix: golden,
    peak_heat: 0,
    weeks_bleached: 1,
    seaweed_sides: 0,
  }

  expect survey_notes(seen) == "recovered, starved 1 wk"
  expect survey_notes(Survey { ..seen, seaweed_sides: 2 }) == "recovered, starved 1 wk, seaweed -6"
  expect survey_notes(Survey { ..seen, seaweed_sides: 1, was_shaded: true })
    == "recovered, starved 1 wk, seaweed -3, shaded"
  expect survey_notes(Survey { ..seen, size: 0, was_shaded: true }) == "died, starved 1 wk, shaded"
  expect survey_notes(Survey { ..seen, weeks_bleached: 0 }) == "healthy"
  expect survey_notes(Survey { ..seen, size: 0 }) == "died, starved 1 wk"
  expect survey_notes(Survey { ..seen, mix: Mix { ..golden, gold: 6599 } }) == "pale, starved 1 wk"
  expect survey_notes(Survey { ..seen, mix: Mix { ..golden, gold: 0 } }) == "bleached, starved 1 wk"
}

test "a fragment's history runs from its cutting to its death" {
  var reef = small_reef(), rng = random.new(1)
  reef.cut(at("A1"), 10, 1)
  expect of_tag(reef, 3) is some(waiting) and waiting.starts_with("Colony #3, in the tub\n")
  reef.plant(at("B1"), 1)
  expect of_tag(reef, 3) == of_place(reef, at("B1"))
  expect of_tag(reef, 1) is some(parent) and parent.ends_with("10 cut off as #3")

  reef.pass_year(scorching, edit rng, cloths: [])
  reef.pass_year(weather.Summer { ..mild, number: 2 }, edit rng, cloths: [])
  expect of_tag(reef, 3) == """
    Colony #3, which died at B1
    Summer  Size  Heat  G%  T%  R%  Algae
         1    10        88   3   1  GGGGGGGGG.  cut from #1
         1                                      planted at B1
         1     4  15.5   0   0   1  ..........  bleached, starved 6 wk, seaweed -3
         2     0   4.3                          died, starved 26 wk, seaweed -3
    """
}

test "a dropped fragment has a history, and what never was has none" {
  var reef = small_reef()
  reef.cut(at("A1"), 10, 1)
  reef.drop_fragment(1)
  expect of_tag(reef, 3) is some(text) and text.ends_with("dropped overboard")
  expect of_tag(reef, each(0, 4)) is none and of_place(reef, at("B1")) is none
}

test "the list shows each living colony's mix" {
  expect list(small_reef()).lines() == [
    "At  Tag  Size  G%  T%  R%  Algae",
    "A1   #1    40  88   3   1  GGGGGGGGG.  healthy",
    "D1   #2    20   1   3  84  RRRRRRRRR.  healthy",
  ]
}

expect list(Reef.new(List.filled(60, reefs.Start.rock))) == "No coral lives on the reef."
