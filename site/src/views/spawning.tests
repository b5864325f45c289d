import test_tabs { css, role }
import ../testing/keeper { click_each, open_game, saved_summer, shade_on }
import ../testing/samples { made_plain, scored_summer, with_fish, with_pigment }

with test_tabs

test "the last two fish chosen are next summer's parents, and last year's ponds can be revisited" {
  set_time_limit(120s)
  tab = open_game(
    with_fish(scored_summer(25), 5, fish => fish.genes = made_plain(fish.genes, :red))
  )
  for id in [0, 1, 1] { tab.click("Breed Fry {id}") }
  expect tab.is_disabled("Hatch forty more")
  for id in [2, 5] { tab.click("Breed Fry {id}") }
  tab.click("Hatch forty more")
  expect tab.is_visible("Week 1 of 10") and tab.is_visible(role(:img, "A pond with 40 goldfish"))
  expect tab.has_text(css(".news"), "moved to the millpond")
  expect tab.texts(css(".parents span")) == ["Fry 2", "Fry 5"]
  expect shade_on(tab, css(".parents > :first-child canvas"), 0.36, 0.5) == :white
  expect shade_on(tab, css(".parents > :last-child canvas"), 0.36, 0.5) == :red

  tab.type("Which summer", "Summer 1")
  expect tab.is_visible("The millpond (6)") and tab.is_visible("90 points for your six")
  tab.click("Back to this summer")
  expect tab.texts(css(".roster .name")) == saved_summer(tab).brood.map(fish => fish.name)
}

test "a candidate's card says how it was judged, and when its bronze had gone" {
  set_time_limit(120s)
  summer = with_fish(scored_summer(0), 0, fish => fish.genes.pace = 180)

  // This fish has cleared a depth of 1,260 by the fifth week, and some of its pigment is deeper.
  expect summer.brood[0].look(5).count(:bronze) > 0
  expect open_game(summer).texts(css(".pairing small"))[..4]
    == ["Snow", "15 points", "120 mm, tail 50%", "Clear by week 6"]
}

test "with no favors there's nothing to borrow, and a slow fish is clear by autumn" {
  set_time_limit(120s)
  tab = open_game(with_fish(scored_summer(0), 0, fish => {
    fish.genes = with_pigment(fish.genes, 100, it => it.skin(10).has(:bronze))
  }))

  expect tab.is_visible("Nobody owes you a favor, so there's no fish to borrow.")
  expect not tab.is_visible("Borrow a parent")
  expect tab.texts(css("[aria-label='Breed Fry 0'] small")).last() == "Clear by autumn"
  click_each(tab, ["Breed Fry 0", "Breed Fry 1", "Hatch forty more"])
  expect tab.texts(css(".parents > :first-child")) == ["Fry 0 Clear by autumn"]
}
