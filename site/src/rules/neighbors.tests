import ./look { showing }

const red = showing(red: 90, white: 10)
const white = showing(red: 10, white: 80)
const long_tailed = showing(tail: 70)
const big = showing(length: 70)

test "each neighbor takes the fish that suits their taste" {
  expect share_out([big, red, none, long_tailed, white], 10, 9)
    == [:bram, :akane, none, :pia, :whitlock]
}

test "the week's callers take turns until their turns are used up" {
  pail: List<Look?> = [showing(red: 5), showing(red: 40), showing(red: 30), showing(red: 20)]

  // Dr. Whitlock sees no white, and so goes by color, which leaves Mrs. Akane her third choice.
  expect share_out(pail, 2, 3) == [none, :akane, :whitlock, :akane]
}

test "between fish that look the same, the first is taken" {
  expect share_out([none, big, big, big], 1, 2) == [none, :bram, :pia, none]
}

expect share_out([], 1, 6) == []
expect share_out([none, none], 1, 6) == [none, none]
expect share_out([red], 1, 0) == [none]
