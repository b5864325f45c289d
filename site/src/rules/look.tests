import ../testing/samples { showing }

expect showing().percentages() == [(:red, 0), (:white, 0), (:bronze, 100)]
expect showing(red: 90, white: 30).percentages() == [(:red, 30), (:white, 10), (:bronze, 60)]
expect showing(red: 298, white: 1).percentages() == [(:red, 98), (:white, 1), (:bronze, 1)]

test "percentages add up, and are zero only for a shade that doesn't show" (red: u8, white: u8) {
  look = showing(red: red, white: white)
  expect look.percentages().sum(share => share.1) == 100
  for (shade, share) in look.percentages() { expect (share == 0) == (look.count(shade) == 0) }
}
