import random
import ../testing/samples { ids, play_week, some_summer }
import ./fish { fish_in }
import ./look { patch_count }

// Only this module can set a summer's fields, so testing/samples.tests makes its own by this.
pub fn summer_of(take brood: List<Fish>, week: Week, take meals: List<Food>) -> Summer {
  Summer { brood, week, meals }
}

test "forty fish hatch, each with a name of its own" (seed: u8) {
  expect Set.of(some_summer(seed).brood.map(fish => fish.name)).size == 40
}

test "the fish are fed once a week, and a treat runs out after three" {
  var summer = some_summer(1)
  for _ in 0..3 {
    expect summer.end_week(1) fails Refusal.not_fed
    summer.feed(:bloodworms)
    expect summer.feed(:flakes) fails Refusal.already_fed
    summer.end_week(1)
  }

  expect summer.feed(:bloodworms) fails Refusal.out_of_food
}

test "six fish can go in the bowl each week, and a second look is free" {
  var summer = some_summer(1)
  for id in 0..6 { summer.inspect(id) }
  expect summer.inspect(6) fails Refusal.bowl_is_spent
  summer.inspect(2)
  seen = summer.brood[2].look(1)
  play_week(edit summer, [])
  expect summer.inspections_left() == 6
  expect summer.brood[2].remembered_look() == seen and summer.brood[6].remembered_look() is none
}

test "the neighbors take six a week, and the other offers lapse" {
  var summer = some_summer(1)
  summer.set_plan(30, :keep)
  play_week(edit summer, ids(0, 10))
  expect summer.home_count() == 34 and summer.offered_count() == 0
  expect summer.brood[30].plan == :keep
  gone = fish_in(summer.brood, :neighbor(:pia))
  expect gone.size == 3 and gone.all(fish => fish.given_in == 1)
  expect summer.inspect(gone[0].id) fails Refusal.given_away
  expect summer.set_plan(gone[0].id, :keep) fails Refusal.given_away
}

test "the summer can't end with seven fish kept" {
  var summer = some_summer(2)
  for _ in 1..10 { play_week(edit summer, []) }
  expect play_week(edit summer, ids(7, 40)) fails Refusal.too_many_kept
  summer.set_plan(6, :offer)
  summer.end_week(1)
  expect fish_in(summer.brood, :home).map(fish => fish.id) == ids(0, 6)
  expect summer.feed(:duckweed) fails Refusal.summer_is_over
}

test "crowding stunts the fish at home, and not those that were given away" {
  var crowded = some_summer(3), thinned = some_summer(3)
  fry = copy crowded.brood[39]
  for week in 1..=10 {
    play_week(edit crowded, ids(if week < 10 { 39 } else { 6 }, 40))
    play_week(edit thinned, ids(6, 40))
  }

  for id in 0..6 {
    expect crowded.brood[id].length + 30 < thinned.brood[id].length
  }

  expect crowded.brood[39].length == fry.length + 10 * fry.genes.vigor
}

test "the neighbors choose the same fish when the hidden colors are changed" {
  seed = each(0..8)
  var summer = some_summer(seed), rng = random.new(seed + 100)
  play_week(edit summer, [])
  var repainted = copy summer, changed = 0
  for id, fish in summer.brood {
    (today, adult) = (fish.genes.skin(2), fish.genes.skin(11))
    others = List.filled_by(8, _ => Genes { ..fish.genes, pattern: Pattern.wild(edit rng) })
    twin = others.first_where(it => it.skin(2) == today and it.skin(11) != adult) else continue
    repainted.brood[id].genes = twin
    changed += 1
  }

  play_week(edit summer, ids(0, 40))
  play_week(edit repainted, ids(0, 40))
  expect changed >= 15
  expect repainted.brood.map(fish => fish.pond) == summer.brood.map(fish => fish.pond)
}

test "whatever is offered, the ponds share the forty fish, and no patch changes color" (
  seed: u8,
  offers: [List<FishId>; 9],
) {
  var summer = some_summer(seed), skins = List<List<look.Skin>>()
  for offered in offers {
    skins.push(summer.brood[..4].map(fish => fish.look(summer.week).skin))
    play_week(edit summer, offered)
  }

  play_week(edit summer, ids(0, 40))

  ponds = [Pond.home] + Neighbor.all.map(neighbor => Pond.neighbor(neighbor))
  expect ponds.flat_map(pond => fish_in(summer.brood, pond)).map(fish => fish.id).sorted()
    == ids(0, 40)
  for id in 0..4 {
    adult = summer.brood[id].look(summer.week).skin
    for week in skins {
      for patch in 0..patch_count {
        expect week[id][patch] == :bronze or week[id][patch] == adult[patch]
      }
    }
  }
}
