// The fish and the games that tests start from. In order, there are looks, genes, ways to play a
// week, summers, villages and saved texts.
import json { Json }
import random
import ../rules/calendar { Week, Year }
import ../rules/fish { Fish }
import ../rules/genes { Genes, Pace }
import ../rules/growth { Food }
import ../rules/hatching { Seeds }
import ../rules/judging { Variety, clear_variety }
import ../rules/look { Look, Shade, columns, patch_count }
import ../rules/neighbors { Neighbor, share_out }
import ../rules/pattern { Pattern }
import ../rules/specimens { model_pattern }
import ../rules/summer { FishId, Summer, summer_of }
import ../rules/village { Parent, Pick, Village, with_summer }

// A fish that is red from its nose, then white, and then bronze for whatever is left.
pub fn showing(red: Int = 0, white: Int = 0, length: Int = 50, tail: Int = 50) -> Look {
  skin = List.filled_by(patch_count, patch => {
    if patch < red { Shade.red } else if patch < red + white { Shade.white } else { Shade.bronze }
  })

  Look { skin, length, tail }
}

// A white fish, with a red band across each row that's marked with a #.
pub fn banded(marks: Str) -> Look {
  skin = List.filled_by(patch_count, patch => {
    if marks.bytes.get(patch / columns) == '#' { Shade.red } else { Shade.white }
  })

  Look { skin, length: 140, tail: 80 }
}

// A white fish with separate red markings of these sizes, each filled in row by row from the nose.
pub fn with_markings(sizes: [Int]) -> Look {
  var look = Look { ..banded(""), length: 100, tail: 50 }
  var row = 0
  for size in sizes {
    for patch in 0..size { look.skin[row * columns + patch] = :red }
    row += size.ceil_div(columns) + 1
  }

  look
}

pub fn some_genes(seed: Int) -> Genes {
  var rng = random.new(seed), color_rng = random.stream(seed, 1)
  (mother, father) = (Genes.wild(edit rng), Genes.wild(edit rng))
  Genes.cross(mother, father, edit rng, edit color_rng)
}

pub fn bronze_patches(genes: Genes, week: Week) -> Int {
  genes.skin(week).count(shade => shade == :bronze)
}

// Genes for a fish that will be all red, or else all white.
pub fn made_plain(genes: Genes, color: Shade) -> Genes {
  Genes {
    ..genes,
    pattern: Pattern { ..genes.pattern, spread: if color == :red { 100 } else { -100 } },
  }
}

// The first of the ways that pigment can lie which suits a test, on a fish with this pace.
pub fn with_pigment(genes: Genes, pace: Pace, suits: fn(Genes) -> Bool) -> Genes {
  for seed in 0..2000 {
    tried = Genes { ..genes, pace, pigment_seed: u16(seed) }
    if suits(tried) { return tried }
  }

  panic("no pigment suits")
}

// A red fish that loses over 1% of its skin's bronze every week, so that no two weeks read the
// same.
pub fn ever_changing(genes: Genes) -> Genes {
  with_pigment(made_plain(genes, :red), 100, it => {
    every week in 1..11 { bronze_patches(it, week) > bronze_patches(it, week + 1) + 3 }
  })
}

// A fish that has just one patch of bronze left in this week.
pub fn nearly_clear(genes: Genes, week: Week) -> Genes {
  with_pigment(genes, 140, it => bronze_patches(it, week) == 1)
}

pub fn ids(from: Int, to: Int) -> List<Int> { List.filled_by(to - from, i => from + i) }

// Feeds flakes, offers those of these fish that are still at home, and ends the week.
pub fn play_week(edit summer: Summer, offered: [Int], year: Year = 1) {
  feed_and_offer(edit summer, offered)
  summer.end_week(year)
}

// The same, as a week went before the neighbors had wishes.
pub fn play_wishless_week(edit summer: Summer, offered: [Int]) {
  feed_and_offer(edit summer, offered)
  week = summer.week
  pail = summer.brood.map(fish => if fish.is_offered() { some(fish.look(week)) } else { none })
  gifts = share_out(pail, week, summer.most_gifts(), 1, [])
  brood = summer.brood.map(fish => fish.a_week_later(gifts[fish.id], week, 100))
  summer = summer_of(brood, week + 1, summer.meals)
}

fn feed_and_offer(edit summer: Summer, offered: [Int]) {
  summer.feed(:flakes)
  for id in offered {
    if summer.brood[id].is_home() { summer.set_plan(id, :offer) }
  }
}

pub fn some_summer(seed: Int) -> Summer {
  var rng = random.new(seed)
  (mother, father) = (Genes.wild(edit rng), Genes.wild(edit rng))
  Summer.hatch(mother, father, Seeds(seed))
}

// A brood that's easy to do sums on. Each fish is 50 mm long, and grows 10 mm in a week.
pub fn even_summer() -> Summer {
  brood = some_summer(1).brood.map(fish => {
    Fish { ..fish, name: "Fry {fish.id}", length: 50, genes: Genes { ..fish.genes, vigor: 10 } }
  })

  summer_of(brood, 1, [])
}

pub fn with_fish(summer: Summer, id: FishId, change: fn(edit Fish)) -> Summer {
  var brood = summer.brood
  change(edit brood[id])
  summer_of(brood, summer.week, summer.meals)
}

// It's week 10, and only Fry 0 to 5 are left.
pub fn down_to_six() -> Summer {
  var summer = even_summer()
  for _ in 1..10 { play_week(edit summer, ids(6, 40)) }
  summer
}

// It's this week, and Fry 0 onward are the `count` at home. All have bronze until the summer's end.
pub fn thinned_to(count: Int, week: Week) -> Summer {
  var summer = even_summer()
  slow = with_pigment(summer.brood[0].genes, 100, it => it.skin(10).has(:bronze))
  for id in 0..40 { summer = with_fish(summer, id, fish => fish.genes = slow) }
  for _ in 1..week { play_week(edit summer, ids(count, 40)) }
  expect summer.home_count() == count
  summer
}

// Makes a fish one of a variety, and clear by week 6. If `percent_red` is given, it's just so red.
pub fn make_clear(
  edit summer: Summer,
  id: FishId,
  variety: Variety,
  length: Int = 100,
  percent_red: Int? = none,
) {
  for spread in 0..30 {
    for seed in 3..20 {
      summer = with_fish(summer, id, fish => {
        model = model_pattern(if percent_red is none { variety } else { :ember })
        fish.genes.pattern = Pattern { ..model, spread: i8(spread), seed: u16(seed) }
        fish.genes.pace = 180
        fish.length = length
      })

      look = summer.brood[id].look(6)
      is_red_enough = percent_red is none or look.percentages()[0].1 == percent_red
      if clear_variety(look) == variety and is_red_enough { return }
    }
  }

  panic("no pattern suits")
}

type SizePoints = Int where 0 <= it <= 30

// A finished summer that's easy to score. Fry 0 to 5 were kept, and Old Bram took Fry 20 in the
// first week. Every fish has 5 points for its pattern and none for its tail, and Fry 20 is the only
// red one. Fry 0 to 4 have 10 to 14 for size, Fry 20 has `lost_points`, and the rest have none.
// No wish was granted.
pub fn scored_summer(lost_points: SizePoints) -> Summer {
  var summer = even_summer()
  for _ in 1..10 { play_week(edit summer, [20]) }
  play_wishless_week(edit summer, ids(6, 40))
  for id in 0..40 {
    points = if id < 5 { 10 + id } else if id == 20 { lost_points } else { 0 }
    summer = with_fish(summer, id, fish => {
      fish.genes = made_plain(fish.genes, if id == 20 { :red } else { :white })
      fish.genes.tail = 50
      fish.length = 100 + 2 * points
    })
  }

  summer
}

// A finished summer, as if the first fish in each of these neighbors' ponds had granted their wish.
pub fn with_wishes(take summer: Summer, neighbors: [Neighbor], year: Year = 1) -> Summer {
  for neighbor in neighbors {
    id = summer.brood.find_where(it => it.pond == :neighbor(neighbor)) else panic("it has fish")
    summer = with_fish(summer, id, fish => {
      fish.genes.pattern = model_pattern(neighbor.wish(year))
      fish.granted_wish = neighbor.wish(year)
    })
  }

  summer
}

// No wish was granted in the summers before this one.
pub fn village_in(summer: Summer, year: Year = 1) -> Village {
  village_of(List.filled_by(year - 1, _ => scored_summer(0)) + [summer])
}

// All but the last of these summers are over, and kept their first two fish.
pub fn village_of(summers: [Summer]) -> Village {
  var village = Village(1)
  for past, summer in summers {
    if past > 0 { breed(edit village, 0, 1, 9) }
    village = with_summer(village, summer)
  }

  village
}

// Spawns two fish of this summer's brood.
pub fn breed(edit village: Village, mother: FishId, father: FishId, seed: Int) {
  year = village.year()
  village.spawn(Pick { year, id: mother }, Pick { year, id: father }, seed)
}

// These are Mrs. Akane's, Dr. Whitlock's, Little Pia's and Old Bram's.
pub fn all_favors(village: Village) -> List<Int> { Neighbor.all.map(it => village.favors(it)) }

// It's the end of summer 2. Little Pia owes a favor from summer 1, when she took a Kite. One of the
// keeper's six is a Kite too.
pub fn two_kites() -> Village {
  first = with_fish(with_wishes(scored_summer(0), [:pia]), 11, fish => fish.name = "Kite")
  village_of([first, with_fish(scored_summer(0), 2, fish => fish.name = "Kite")])
}

// A saved game with none of the rules, as someone might edit it by hand.
pub data Save {
  summer: SavedSummer,
  mother: Parent,
  father: Parent,
  earlier_broods: List<List<Fish>>,
  lenders: List<Neighbor>,
}

pub data SavedSummer { brood: List<Fish>, week: Int, meals: List<Food> }
pub Save is Json

// It's week 5 of the second summer. Fish 0 to 5 were sketched in week 1, and 6 to 11 left in
// week 2.
pub fn edited_save(change: fn(edit Save)) -> Text {
  var village = village_in(scored_summer(0))
  breed(edit village, 3, 4, 9)
  var summer = village.summer
  for id in 0..6 { summer.inspect(id) }
  for week in 1..5 {
    play_week(edit summer, ids(6, if week == 2 { 12 } else { 6 }))
  }

  var save = json.decode<Save>(json.encode(with_summer(village, summer)))
  change(edit save)
  json.encode(save)
}
