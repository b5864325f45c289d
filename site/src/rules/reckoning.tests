import ../testing/samples { scored_summer }

test "a fish that was let go, and beats a keeper, is the one that got away" {
  reckoning = Reckoning(scored_summer(25).brood)
  expect reckoning.score() == 90 and reckoning.best_score() == 115
  expect reckoning.best_kept() == 5 and reckoning.got_away()?.id == 20
}

test "a fish that only ties with a keeper didn't get away" {
  reckoning = Reckoning(scored_summer(0).brood.reversed())
  expect reckoning.best_kept() == 6 and reckoning.got_away() is none
}
