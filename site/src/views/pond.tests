import test_tabs { BrowserTab, TestColor, css, wait }
import ../rules/fish { Plan }
import ../rules/genes { Genes }
import ../rules/look { Shade }
import ../rules/summer { Summer }
import ../testing/keeper { click_each, open_game, pass_week, shade_of }
import ../testing/samples {
  down_to_six, even_summer, ids, made_plain, play_week, scored_summer, some_genes, with_fish,
  with_pigment,
}

with test_tabs

// The last week, with six fish left. Fry 4 is red, and the others are white.
fn one_red_fish() -> Summer {
  var summer = down_to_six()
  for id in 0..6 {
    color = if id == 4 { Shade.red } else { Shade.white }
    summer = with_fish(summer, id, fish => fish.genes = made_plain(fish.genes, color))
  }

  summer
}

fn find_red(tab: BrowserTab) -> (F64, F64) {
  for y in 60..400 by 20 {
    for x in 60..820 by 24 {
      color = tab.color_at(css(".pond"), F64(x), F64(y))
      if color.r > 190 and shade_of(color.r, color.g, color.b) == :red { return (F64(x), F64(y)) }
    }
  }

  panic("no red fish is drawn")
}

test "pointing at the one red fish finds its card, and a click lifts it into the bowl" {
  set_time_limit(120s)
  tab = open_game(one_red_fish())
  wait(1s)
  (x, y) = find_red(tab)
  tab.point_at(css(".pond"), x, y)
  expect tab.texts(css(".noticed .name")) == ["Fry 4"]
  tab.pointer_down()
  tab.pointer_up()
  expect tab.texts(css("dialog h2")) == ["Fry 4"]
}

test "in a crowd, a click marks the fish that's named, even if its card has the focus" {
  set_time_limit(180s)
  has_focus = each(false, true)
  tab = open_game(even_summer())
  tab.click("Offer")
  var clicks = 0
  for i in 0..12 {
    tab.point_at(css(".pond"), F64(300 + i % 4 * 90), F64(150 + i / 4 * 70))
    [name] = tab.texts(css(".noticed .name")) else continue
    if has_focus { tab.focus(name) }
    wait(2s)
    tab.pointer_down()
    tab.pointer_up()
    expect tab.texts(css(".plan-offer .name")) == [name]
    tab.click("Take offers back")
    clicks += 1
  }

  expect clicks >= 5
}

// A mark is beside the head, within this many pixels of the red on the body.
const mark_reach = 80

// Returns the first mark that's drawn near a point. A keeper's is gold, and an offer's is sky blue.
fn mark_near(tab: BrowserTab, x: F64, y: F64) -> Plan {
  for down in -mark_reach..mark_reach by 3 {
    for across in -mark_reach..mark_reach by 3 {
      (left, top) = ((x + F64(across)).clamp(0.0, 870.0), (y + F64(down)).clamp(0.0, 440.0))
      color = tab.color_at(css(".pond"), left, top)
      if (color.r, color.g, color.b) == (242, 196, 100) { return :keep }
      if (color.r, color.g, color.b) == (143, 208, 240) { return :offer }
    }
  }

  :undecided
}

test "a fish wears its mark in the pond" {
  set_time_limit(180s)
  plan = each(Plan.keep, Plan.offer)
  tab = open_game(with_fish(one_red_fish(), 4, fish => fish.plan = plan))
  wait(1s)
  (x, y) = find_red(tab)
  expect mark_near(tab, x, y) == plan
}

test "a click on the bank spends no look" {
  set_time_limit(120s)
  tab = open_game(even_summer())
  tab.point_at(css(".pond"), 12.0, 12.0)
  tab.pointer_down()
  tab.pointer_up()
  expect tab.is_visible("6 looks in the bowl left")
}

// The shades at some points in the open water, away from the lilies and the stones.
fn sample_shades(tab: BrowserTab) -> List<Shade> {
  var shades = List<Shade>()
  for y in 140..320 by 12 {
    for x in 220..660 by 16 {
      color = tab.color_at(css(".pond"), F64(x), F64(y))
      if shade_of(color.r, color.g, color.b) is some(shade) { shades.push(shade) }
    }
  }

  shades
}

test "fish that will be red swim as bronze at first, and turn as the weeks pass" {
  set_time_limit(180s)
  var summer = even_summer()
  for id in 0..40 {
    summer = with_fish(summer, id, fish => fish.genes = made_plain(fish.genes, :red))

    // A fish with a quicker pace or thinner pigment may rightly show a fleck in the first week.
    summer =
      with_fish(summer, id, fish => fish.genes = Genes { ..fish.genes, pace: 100, pigment_seed: 1 })
    expect summer.brood[id].look(1).count(:red) == 0
  }

  tab = open_game(summer)
  early = sample_shades(tab)
  expect early.count(shade => shade == :bronze) > 10 and not early.has(:red)
  for _ in 1..6 { pass_week(tab) }
  wait(1s)
  expect sample_shades(tab).count(shade => shade == :red) > 10
}

test "the red fish that was let go swims, full grown, in Old Bram's pond" {
  set_time_limit(120s)
  tab = open_game(scored_summer(25))
  tab.click("Old Bram (9)")
  wait(1s)
  (x, y) = find_red(tab)
  tab.point_at(css(".pond"), x, y)
  expect tab.texts(css(".noticed .name")) == ["Fry 20"]
}

fn open_water(tab: BrowserTab) -> List<TestColor> {
  wait(1s)
  List.filled_by(
    1100,
    i => tab.color_at(css(".pond"), F64(160 + i % 50 * 11), F64(100 + i / 50 * 11)),
  )
}

// The pixels at 1,100 points in the open water, once every fish has been given these genes.
fn pixels_with(take summer: Summer, genes: Genes) -> List<TestColor> {
  for id in 0..40 { summer = with_fish(summer, id, fish => fish.genes = genes) }
  tab = open_game(summer)
  pixels = open_water(tab)
  tab.close()
  pixels
}

fn differing_pixels(summer: Summer, one: Genes, other: Genes) -> Int {
  (first, second) = (pixels_with(summer, one), pixels_with(summer, other))
  ids(0, first.size).count(i => first[i] != second[i])
}

test "the pond shows a color in the very week that it's uncovered, and not a week sooner" {
  set_time_limit(180s)
  red = with_pigment(made_plain(some_genes(1), :red), 180, it => {
    not it.skin(1).has(:red) and it.skin(2).count(shade => shade == :red) > 40
  })

  var summer = even_summer()
  expect differing_pixels(summer, red, made_plain(red, :white)) == 0
  play_week(edit summer, [])
  expect differing_pixels(summer, red, made_plain(red, :white)) > 10
}

test "at summer's end the slowest fish swims as clear of bronze as the quickest" {
  set_time_limit(180s)
  slow = with_pigment(some_genes(1), 100, it => it.skin(10).count(shade => shade == :bronze) > 50)
  expect differing_pixels(scored_summer(0), slow, Genes { ..slow, pace: 180 }) == 0
}

fn has_bloodworms(tab: BrowserTab) -> Bool {
  open_water(tab).any(color => (color.r, color.g, color.b) == (240, 102, 122))
}

test "a meal that's undone leaves the water, and one that isn't stays to be eaten" {
  set_time_limit(180s)
  tab = open_game(even_summer())
  tab.click("Feed bloodworms")
  expect has_bloodworms(tab)
  tab.click("Undo")
  expect not has_bloodworms(tab)
  click_each(tab, ["Feed bloodworms", "End the week"])
  expect has_bloodworms(tab)
}
