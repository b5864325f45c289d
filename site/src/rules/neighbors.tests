import ../testing/samples { showing }

const red = showing(red: 90, white: 10)
const white = showing(red: 10, white: 80)
const long_tailed = showing(tail: 70)
const big = showing(length: 70)

// Who takes each fish, when no wish is open.
fn takers(pail: List<Look?>, week: Week, limit: Size) -> List<Neighbor?> {
  share_out(pail, week, limit, 1, []).map(gift => gift?.taker)
}

test "each neighbor takes the fish that suits their taste" {
  expect takers([big, red, none, long_tailed, white], 10, 9)
    == [:bram, :akane, none, :pia, :whitlock]
}

test "the week's callers take turns until their turns are used up" {
  pail: List<Look?> = [showing(red: 5), showing(red: 40), showing(red: 30), showing(red: 20)]

  // Dr. Whitlock sees no white, and so goes by color, which leaves Mrs. Akane her third choice.
  expect takers(pail, 2, 3) == [none, :akane, :whitlock, :akane]
}

test "between fish that look the same, the first is taken" {
  expect takers([none, big, big, big], 1, 2) == [none, :bram, :pia, none]
}

expect takers([], 1, 6) == []
expect takers([none, none], 1, 6) == [none, none]
expect takers([red], 1, 0) == [none]

fn wishes_in(year: Year) -> Text { Neighbor.all.map(it => it.wish(year).label).join(", ") }

test "the wishes repeat every three summers" {
  for past in [0, 3, 300] {
    expect wishes_in(past + 1) == "Scarlet, Snow, Two-step, Ember"
    expect wishes_in(past + 2) == "Ember, Frost, Stepping stones, Snow"
    expect wishes_in(past + 3) == "Scarlet, Red cap, Frost, Scarlet"
  }
}

test "among fish that would grant a wish, taste decides, and then the first is taken" {
  (small, large) = (showing(red: 300, length: 90), showing(red: 291, white: 9, length: 100))
  expect share_out([small, large, large], 8, 1, 3, [:bram])
    == [none, Gift { taker: :bram, wish: :scarlet }, none]
}

test "a neighbor who isn't calling gets nothing, whatever they wish for" {
  expect share_out([showing(red: 300)], 8, 6, 1, [:akane]) == [Gift { taker: :whitlock }]
}
