// Summers in which wishes are granted, or nearly are.
import ./calendar { Week, Year }
import ./fish { is_granted }
import ./genes { nearly_clear, with_pigment }
import ./judging { Variety, clear_variety }
import ./neighbors { Neighbor }
import ./pattern { Pattern }
import ./specimens { model_pattern }
import ./summer { FishId, Summer, even_summer, ids, play_week, with_fish }
import ./village { all_favors, village_in }

// It's this week, and Fry 0 onward are the `count` at home. All have bronze until the summer's end.
pub fn thinned_to(count: Int, week: Week) -> Summer {
  var summer = even_summer()
  slow = with_pigment(summer.brood[0].genes, 100, it => it.skin(10).has(:bronze))
  for id in 0..40 { summer = with_fish(summer, id, fish => fish.genes = slow) }
  for _ in 1..week { play_week(edit summer, ids(count, 40)) }
  expect summer.home_count() == count
  summer
}

// Makes a fish one of a variety, and clear by week 6. If `percent_red` is given, it's just so red.
pub fn make_clear(
  edit summer: Summer,
  id: FishId,
  variety: Variety,
  length: Int = 100,
  percent_red: Int? = none,
) {
  for spread in 0..30 {
    for seed in 3..20 {
      summer = with_fish(summer, id, fish => {
        model = model_pattern(if percent_red is none { variety } else { :ember })
        fish.genes.pattern = Pattern { ..model, spread: i8(spread), seed: u16(seed) }
        fish.genes.pace = 180
        fish.length = length
      })

      look = summer.brood[id].look(6)
      is_red_enough = percent_red is none or look.percentages()[0].1 == percent_red
      if clear_variety(look) == variety and is_red_enough { return }
    }
  }

  panic("no pattern suits")
}

// A finished summer, as if the first fish in each of these neighbors' ponds had granted their wish.
pub fn with_wishes(take summer: Summer, neighbors: [Neighbor], year: Year = 1) -> Summer {
  for neighbor in neighbors {
    id = summer.brood.find_where(it => it.pond == :neighbor(neighbor)) else panic("it has fish")
    summer = with_fish(summer, id, fish => {
      fish.genes.pattern = model_pattern(neighbor.wish(year))
      fish.granted_wish = neighbor.wish(year)
    })
  }

  summer
}

// Who took each fish that left in the week just ended, and for what wish.
fn last_gifts(summer: Summer) -> List<Text> {
  summer.brood.filter(fish => fish.given_in == summer.week - 1).map(fish => {
    :neighbor(taker) = fish.pond else panic("it was given away")
    "{fish.id} to {taker.name} for {fish.granted_wish?.name else "a turn"}"
  })
}

fn granted(summer: Summer) -> List<Neighbor> {
  Neighbor.all.filter(neighbor => is_granted(summer.brood, neighbor))
}

test "the second caller's wish comes before the first caller's turn" {
  var summer = thinned_to(9, 8)
  make_clear(edit summer, 0, :ember, percent_red: 85)
  make_clear(edit summer, 1, :scarlet, length: 110, percent_red: 98)
  play_week(edit summer, [0, 1])
  expect last_gifts(summer) == ["0 to bram for ember", "1 to whitlock for a turn"]
  expect granted(summer) == [:bram] and all_favors(village_in(summer)) == [0, 0, 0, 1]
}

test "a fish that leaves with one patch of bronze grants nothing, then or later" {
  var summer = thinned_to(9, 7)
  for id in [0, 1] {
    make_clear(edit summer, id, :scarlet)
    summer = with_fish(summer, id, fish => fish.genes = nearly_clear(fish.genes, 7))
  }

  play_week(edit summer, [0, 1])
  expect last_gifts(summer) == ["0 to pia for a turn", "1 to akane for a turn"]
  for _ in 8..=10 { play_week(edit summer, [2]) }
  expect summer.is_over() and granted(summer) == []
}

test "a wish stays open if granting it would leave fewer than six" {
  var summer = thinned_to(7, 8)
  make_clear(edit summer, 0, :ember)
  make_clear(edit summer, 1, :snow)
  play_week(edit summer, [0, 1])
  expect last_gifts(summer) == ["1 to whitlock for snow"] and granted(summer) == [:whitlock]
}

test "a wish counts toward the week's six, and turns then start from the first caller" {
  var summer = thinned_to(20, 8)
  make_clear(edit summer, 9, :snow)
  play_week(edit summer, ids(0, 10))
  expect last_gifts(summer) == [
    "0 to whitlock for a turn", "1 to bram for a turn", "2 to whitlock for a turn",
    "3 to bram for a turn", "4 to whitlock for a turn", "9 to whitlock for snow",
  ]
}

test "the forecast leaves out the fish that will go for a wish" {
  var summer = thinned_to(7, 9)
  for id in 0..6 { make_clear(edit summer, id, :snow, length: 160) }
  make_clear(edit summer, 6, :ember, length: 80)
  summer.change_plans(:undecided, :offer)

  // Old Bram takes the little Ember in the first summer, and the biggest fish in the third.
  expect summer.crowding(:flakes, 1) == 100 and summer.crowding(:flakes, 3) == 87
}

// The third summer, ending with two Scarlets on offer. A third fish goes in week 7.
fn two_scarlets(early_gift: Variety) -> Summer {
  var summer = thinned_to(9, 7)
  make_clear(edit summer, 2, early_gift)
  for _ in 7..10 { play_week(edit summer, [2], year: 3) }
  make_clear(edit summer, 0, :scarlet, length: 130, percent_red: 100)
  make_clear(edit summer, 1, :scarlet, length: 120, percent_red: 97)
  play_week(edit summer, [0, 1], year: 3)
  summer
}

test "two neighbors with the same wish choose in calling order" {
  expect last_gifts(two_scarlets(:snow)) == ["0 to akane for scarlet", "1 to bram for scarlet"]
}

test "a wish that has been granted takes no second fish" {
  summer = two_scarlets(:scarlet)
  expect last_gifts(summer) == ["0 to bram for scarlet", "1 to whitlock for a turn"]
  expect all_favors(village_in(summer, 3)) == [1, 0, 0, 1]
}
