import ./samples { at, small_reef }

// Sand isn't counted: 60 of coral on five patches of rock.
expect small_reef().cover() == 12

test "white coral counts as cover, and a fragment in the tub doesn't" {
  var reef = Reef.new(List.filled(patch_count, Start.coral(70, Mix { gold: 0, tan: 0, rust: 0 })))
  expect reef.cover() == 70
  reef.cut(at("A1"), 1, 1)
  expect reef.cover() == 69
}
