import ./fish { fish_in }
import ./reckoning { scored_summer }
import ./summer { even_summer, ids, with_fish }

pub fn village_in(summer: Summer) -> Village { Village { ..Village(1), summer } }

test "only two different grown fish of the keeper's own can spawn" {
  var young = village_in(even_summer()), grown = village_in(scored_summer(0))
  expect young.spawn(0, 1, 9) fails Refusal.too_young
  expect grown.spawn(0, 20, 9) fails Refusal.given_away
  expect grown.spawn(3, 3, 9) fails Refusal.no_mate
  grown.spawn(3, 4, 9)
  expect grown.year() == 2 and grown.summer.week == 1
  expect fish_in(grown.earlier_broods[0], :millpond).map(fish => fish.id) == ids(0, 6)
  expect json.decode<Village>(json.encode(grown)) == grown
}

test "the young take their pace from both of the chosen parents" {
  summer = with_fish(scored_summer(0), 2, fish => fish.genes.pace = 180)
  var village = village_in(with_fish(summer, 5, fish => fish.genes.pace = 130))
  village.spawn(2, 5, each(0..5))
  expect 147 <= village.summer.brood.sum(fish => fish.genes.pace) / 40 <= 163
}
