import ../testing/samples {
  Save, all_favors, breed, edited_save, even_summer, ids, play_week, scored_summer, two_kites,
  village_in, village_of, with_fish, with_wishes,
}
import ./fish { Inspection, fish_in }
import ./growth { Food }

// Only this module can set a village's fields, so testing/samples.tests makes its own by this.
pub fn with_summer(take village: Village, take summer: Summer) -> Village {
  Village { ..village, summer }
}

test "in any new game there's room in the first week, and its callers take three each" (seed: u32) {
  var summer = Village(seed).summer
  expect summer.crowding(:flakes, 1) <= 100
  summer.set_plan(0, :keep)
  play_week(edit summer, ids(1, 40))
  for caller in [Neighbor.bram, Neighbor.pia] {
    expect fish_in(summer.brood, :neighbor(caller)).size == 3
  }
}

test "with no favors, only two different grown fish of the keeper's own can spawn" {
  var young = village_in(even_summer()), grown = village_in(scored_summer(0))
  expect breed(edit young, 0, 1, 9) fails Refusal.too_young
  expect breed(edit grown, 0, 20, 9) fails Refusal.no_favor
  expect breed(edit grown, 3, 3, 9) fails Refusal.no_mate
  breed(edit grown, 3, 4, 9)
  expect grown.year() == 2 and grown.summer.week == 1
  expect fish_in(grown.earlier_broods[0], :millpond).map(fish => fish.id) == ids(0, 6)
  expect json.decode<Village>(json.encode(grown)) == grown
}

test "the young take their pace from both of the chosen parents" {
  summer = with_fish(scored_summer(0), 2, fish => fish.genes.pace = 180)
  var village = village_in(with_fish(summer, 5, fish => fish.genes.pace = 130))
  breed(edit village, 2, 5, each(0..5))
  expect 147 <= village.summer.brood.sum(fish => fish.genes.pace) / 40 <= 163
}

const her_kite = Pick { year: 1, id: 11 }
const my_kite = Pick { year: 2, id: 2 }

test "a borrowed parent spends a favor, and stays in its pond" {
  var village = two_kites()
  before = copy village
  (mother, father) = each((her_kite, my_kite), (my_kite, her_kite))
  village.spawn(mother, father, 9)
  expect all_favors(before) == [0, 0, 1, 0] and all_favors(village) == [0, 0, 0, 0]
  expect village.earlier_broods[0] == before.earlier_broods[0]
  expect fish_in(village.earlier_broods[1], :millpond).map(fish => fish.id) == ids(0, 6)
  lent = if mother == her_kite { village.mother } else { village.father }
  expect lent == Parent { name: "Kite", genes: before.earlier_broods[0][11].genes, lender: :pia }
  expect json.decode<Village>(json.encode(village)) == village
}

test "nothing hatches from two borrowed fish, the millpond, or a neighbor who owes nothing" {
  var village = village_of([1, 2].map(year => with_wishes(scored_summer(0), [:pia, :bram], year)))
  (brams, akanes) = (Pick { year: 2, id: 20 }, Pick { year: 1, id: 6 })
  expect village.spawn(her_kite, brams, 9) fails Refusal.none_of_yours
  expect village.spawn(her_kite, Pick { year: 2, id: 11 }, 9) fails Refusal.none_of_yours
  expect village.spawn(her_kite, Pick { year: 1, id: 2 }, 9) fails Refusal.none_of_yours
  expect village.spawn(my_kite, Pick { year: 1, id: 2 }, 9) fails Refusal.no_favor
  expect village.spawn(akanes, my_kite, 9) fails Refusal.no_favor
  expect village.spawn(my_kite, Pick { year: 3, id: 11 }, 9) fails Refusal.no_mate
  expect all_favors(village) == [0, 0, 2, 2]
  village.spawn(my_kite, brams, 9)
  expect all_favors(village) == [0, 0, 2, 1]
}

fn is_believed(change: fn(edit Save)) -> Bool {
  json.try_decode<Village>(edited_save(change)) is not none
}

test "a saved game needs a meal for each week that's over, from tins that the keeper had" {
  for count in [0, 3, 4, 5, 6] {
    expect is_believed(it => it.summer.meals = List.filled(count, Food.flakes)) == (4 <= count <= 5)
  }

  expect is_believed(it => it.summer.meals = [:duckweed, :duckweed, :duckweed, :flakes])
  expect not is_believed(it => it.summer.meals = List.filled(4, Food.duckweed))
}

test "a saved fish can't be shorter than a fry, or longer than it has had time to grow" {
  length = each(-50, 0, 42, 43, 119, 120, 90_000_000_000)
  expect is_believed(it => it.summer.brood[20].length = length) == (43 <= length <= 119)
  expect is_believed(it => it.earlier_broods[0][20].length = length) == (43 <= length <= 120)
}

// No Genes can hold a figure that's out of range, so this edits the text of the first fish.
fn is_believed_with(gene: Str, figure: Int) -> Bool {
  (before, after) = edited_save(_ => {}).cut_text("\"{gene}\":")
  rest = (after else panic("each fish has that gene")).bytes
  end = rest.skip(0, ascii_set("0123456789"))
  json.try_decode<Village>("{before}\"{gene}\":{figure}{rest[end..].utf8_lossy()}") is not none
}

test "a saved fish's tail is from 50 to 110, and its vigor from 8 to 11" {
  for tail in [49, 50, 110, 111] { expect is_believed_with("tail", tail) == (50 <= tail <= 110) }

  for vigor in [7, 8, 11, 12] {
    expect is_believed_with("vigor", vigor) == (8 <= vigor <= 11)
  }
}

test "a saved fish is at home, or went in an earlier week to a neighbor who called then" {
  expect not is_believed(it => it.summer.brood[20].pond = :millpond)
  expect not is_believed(it => it.summer.brood[20].pond = :neighbor(:pia))
  expect not is_believed(it => it.summer.brood[20].given_in = 1)
  expect not is_believed(it => it.summer.brood[6].plan = :offer)

  // Mrs. Akane calls in weeks 2, 3 and 6, and six fish have already left in week 2.
  for week in 1..=6 {
    is_accepted = is_believed(it => {
      it.summer.brood[20].pond = :neighbor(:akane)
      it.summer.brood[20].given_in = week
    })

    expect is_accepted == (week == 3)
  }
}

fn is_sketch_believed(id: Int, week: Int, length: Int) -> Bool {
  is_believed(it => it.summer.brood[id].inspection = Inspection { week, length })
}

test is_sketch_believed {
  20, 4, 50             => true
  20, 6, 50             => false  // This would show colors that are still hidden.
  20, 1, 50             => false  // It would be that week's seventh.
  6, 3, 50              => false  // The fish had left.
  20, 5, 50             => false  // The fish is longer than that this week.
  20, 4, 90_000_000_000 => false
}

test "no saved brood, of this summer or an earlier one, has a fish twice or a fish missing" {
  expect is_believed(_ => {})
  expect not is_believed(it => it.summer.brood[21].name = copy it.summer.brood[20].name)
  expect not is_believed(it => it.summer.brood.truncate(39))
  expect not is_believed(it => it.earlier_broods[0][7].id = 6)
  expect not is_believed(it => it.earlier_broods[0].truncate(39))
  expect not is_believed(it => it.earlier_broods[0][0].pond = :home)
  expect not is_believed(it => {
    it.earlier_broods[0][20].pond = :millpond
    it.earlier_broods[0][20].given_in = none
  })
}

test "a saved brood's parents are two of last summer's six" {
  expect not is_believed(it => it.mother.name = "Fry 20")
  expect not is_believed(it => it.father.genes.tail = 110)
  expect not is_believed(it => it.father = copy it.mother)
}

test "in a saved brood, only a neighbor's fish has granted a wish, and only one of theirs" {
  expect is_believed(it => it.summer.brood[6].granted_wish = :ember)
  expect not is_believed(it => it.summer.brood[20].granted_wish = :ember)
  expect not is_believed(it => {
    for id in 6..9 { it.summer.brood[id].granted_wish = :ember }
  })
}

test "in a saved game, each loan has a wish behind it, and a lent parent has a loan" {
  expect not is_believed(it => it.lenders = [:bram])
  expect not is_believed(it => it.mother.lender = :bram)
  expect is_believed(it => {
    it.earlier_broods[0][20].granted_wish = :ember
    it.lenders = [:bram]
    it.mother = as_parent(it.earlier_broods[0][20])
  })
}
