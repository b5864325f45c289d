import ../testing/samples { banded, showing, with_markings }

expect variety_of(banded("")) == :snow
expect variety_of(banded("..#######")) == :red_cap
expect variety_of(banded("......####")) == :frost
expect variety_of(banded("....######")) == :sarasa
expect variety_of(banded("###....###")) == :two_step
expect variety_of(banded("##.....###")) == :frost
expect variety_of(banded("###....###....###")) == :stepping_stones
expect variety_of(showing(red: 225, white: 75)) == :sarasa
expect variety_of(showing(red: 228, white: 72)) == :ember
expect variety_of(showing(red: 285, white: 15)) == :scarlet

// These are shown in the bowl as 76% and 20% red, and the judges have to agree.
expect variety_of(showing(red: 227, white: 73)) == :ember

expect variety_of(Look { ..showing(), skin: showing(red: 59, white: 241).skin.reversed() })
  == :sarasa

test "red on opposite flanks is two markings, and a fleck is none" {
  var look = banded("")
  for row in 0..30 {
    look.skin[row * columns] = :red
    look.skin[row * columns + 9] = :red
  }

  look.skin[155] = :red
  expect variety_of(look) == :two_step
}

expect judge(banded("###....###")) == Card { variety: :two_step, size_points: 20, tail_points: 10 }
expect judge(Look { ..banded(".####"), length: 175, tail: 110 }).total() == 100
expect judge(Look { ..banded(""), length: 90, tail: 50 }).total() == 5

expect clear_variety(showing(red: 300)) == :scarlet
expect clear_variety(showing(red: 299)) is none
expect clear_variety(showing()) is none

test "red of seven patches is a fleck, and of eight is a marking" {
  (flecked, marked) = (with_markings([66, 10, 7, 6]), with_markings([66, 10, 8, 6]))
  expect flecked.percentages()[0] == (:red, 30)
  expect judge(flecked).variety == :two_step and judge(flecked).total() == 38
  expect judge(marked).variety == :stepping_stones and judge(marked).total() == 45
}
