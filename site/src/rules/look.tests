// A fish that is red from its nose, then white, and then bronze for whatever is left.
pub fn showing(red: Int = 0, white: Int = 0, length: Int = 50, tail: Int = 50) -> Look {
  skin = List.filled_by(patch_count, patch => {
    if patch < red { Shade.red } else if patch < red + white { Shade.white } else { Shade.bronze }
  })

  Look { skin, length, tail }
}

expect showing().percentages() == [(:red, 0), (:white, 0), (:bronze, 100)]
expect showing(red: 90, white: 30).percentages() == [(:red, 30), (:white, 10), (:bronze, 60)]
expect showing(red: 298, white: 1).percentages() == [(:red, 98), (:white, 1), (:bronze, 1)]

test "percentages add up, and are zero only for a shade that doesn't show" (red: u8, white: u8) {
  look = showing(red: red, white: white)
  expect look.percentages().sum(share => share.1) == 100
  for (shade, share) in look.percentages() { expect (share == 0) == (look.count(shade) == 0) }
}
