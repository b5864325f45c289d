import ./genes { made_plain }
import ./summer { Summer, even_summer, ids, play_week, play_wishless_week, with_fish }

type SizePoints = Int where 0 <= it <= 30

// A finished summer that's easy to score. Fry 0 to 5 were kept, and Old Bram took Fry 20 in the
// first week. Every fish has 5 points for its pattern and none for its tail, and Fry 20 is the only
// red one. Fry 0 to 4 have 10 to 14 for size, Fry 20 has `lost_points`, and the rest have none.
// No wish was granted.
pub fn scored_summer(lost_points: SizePoints) -> Summer {
  var summer = even_summer()
  for _ in 1..10 { play_week(edit summer, [20]) }
  play_wishless_week(edit summer, ids(6, 40))
  for id in 0..40 {
    points = if id < 5 { 10 + id } else if id == 20 { lost_points } else { 0 }
    summer = with_fish(summer, id, fish => {
      fish.genes = made_plain(fish.genes, if id == 20 { :red } else { :white })
      fish.genes.tail = 50
      fish.length = 100 + 2 * points
    })
  }

  summer
}

test "a fish that was let go, and beats a keeper, is the one that got away" {
  reckoning = Reckoning(scored_summer(25).brood)
  expect reckoning.score() == 90 and reckoning.best_score() == 115
  expect reckoning.best_kept() == 5 and reckoning.got_away()?.id == 20
}

test "a fish that only ties with a keeper didn't get away" {
  reckoning = Reckoning(scored_summer(0).brood.reversed())
  expect reckoning.best_kept() == 6 and reckoning.got_away() is none
}
