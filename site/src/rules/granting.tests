// Summers in which wishes are granted, or nearly are.
import ../testing/samples {
  all_favors, ids, make_clear, nearly_clear, play_week, thinned_to, village_in, with_fish,
}
import ./fish { is_granted }
import ./judging { Variety }
import ./neighbors { Neighbor }
import ./summer { Summer }

// Who took each fish that left in the week just ended, and for what wish.
fn last_gifts(summer: Summer) -> List<Text> {
  summer.brood.filter(fish => fish.given_in == summer.week - 1).map(fish => {
    :neighbor(taker) = fish.pond else panic("it was given away")
    "{fish.id} to {taker.name} for {fish.granted_wish?.name else "a turn"}"
  })
}

fn granted(summer: Summer) -> List<Neighbor> {
  Neighbor.all.filter(neighbor => is_granted(summer.brood, neighbor))
}

test "the second caller's wish comes before the first caller's turn" {
  var summer = thinned_to(9, 8)
  make_clear(edit summer, 0, :ember, percent_red: 85)
  make_clear(edit summer, 1, :scarlet, length: 110, percent_red: 98)
  play_week(edit summer, [0, 1])
  expect last_gifts(summer) == ["0 to bram for ember", "1 to whitlock for a turn"]
  expect granted(summer) == [:bram] and all_favors(village_in(summer)) == [0, 0, 0, 1]
}

test "a fish that leaves with one patch of bronze grants nothing, then or later" {
  var summer = thinned_to(9, 7)
  for id in [0, 1] {
    make_clear(edit summer, id, :scarlet)
    summer = with_fish(summer, id, fish => fish.genes = nearly_clear(fish.genes, 7))
  }

  play_week(edit summer, [0, 1])
  expect last_gifts(summer) == ["0 to pia for a turn", "1 to akane for a turn"]
  for _ in 8..=10 { play_week(edit summer, [2]) }
  expect summer.is_over() and granted(summer) == []
}

test "a wish stays open if granting it would leave fewer than six" {
  var summer = thinned_to(7, 8)
  make_clear(edit summer, 0, :ember)
  make_clear(edit summer, 1, :snow)
  play_week(edit summer, [0, 1])
  expect last_gifts(summer) == ["1 to whitlock for snow"] and granted(summer) == [:whitlock]
}

test "a wish counts toward the week's six, and turns then start from the first caller" {
  var summer = thinned_to(20, 8)
  make_clear(edit summer, 9, :snow)
  play_week(edit summer, ids(0, 10))
  expect last_gifts(summer) == [
    "0 to whitlock for a turn", "1 to bram for a turn", "2 to whitlock for a turn",
    "3 to bram for a turn", "4 to whitlock for a turn", "9 to whitlock for snow",
  ]
}

test "the forecast leaves out the fish that will go for a wish" {
  var summer = thinned_to(7, 9)
  for id in 0..6 { make_clear(edit summer, id, :snow, length: 160) }
  make_clear(edit summer, 6, :ember, length: 80)
  summer.change_plans(:undecided, :offer)

  // Old Bram takes the little Ember in the first summer, and the biggest fish in the third.
  expect summer.crowding(:flakes, 1) == 100 and summer.crowding(:flakes, 3) == 87
}

// The third summer, ending with two Scarlets on offer. A third fish goes in week 7.
fn two_scarlets(early_gift: Variety) -> Summer {
  var summer = thinned_to(9, 7)
  make_clear(edit summer, 2, early_gift)
  for _ in 7..10 { play_week(edit summer, [2], year: 3) }
  make_clear(edit summer, 0, :scarlet, length: 130, percent_red: 100)
  make_clear(edit summer, 1, :scarlet, length: 120, percent_red: 97)
  play_week(edit summer, [0, 1], year: 3)
  summer
}

test "two neighbors with the same wish choose in calling order" {
  expect last_gifts(two_scarlets(:snow)) == ["0 to akane for scarlet", "1 to bram for scarlet"]
}

test "a wish that has been granted takes no second fish" {
  summer = two_scarlets(:scarlet)
  expect last_gifts(summer) == ["0 to bram for scarlet", "1 to whitlock for a turn"]
  expect all_favors(village_in(summer, 3)) == [1, 0, 0, 1]
}
