import test_tabs { css, role }
import ../keeper { open_game, saved_summer }
import ../rules/reckoning { scored_summer }

with test_tabs

test "the last two fish chosen are next summer's parents, and last year's ponds can be revisited" {
  set_time_limit(120s)
  tab = open_game(scored_summer(25))
  for id in [0, 1, 1] { tab.click("Breed Fry {id}") }
  expect tab.is_disabled("Hatch forty more")
  for id in [2, 5] { tab.click("Breed Fry {id}") }
  tab.click("Hatch forty more")
  expect tab.is_visible("Week 1 of 10") and tab.is_visible(role(:img, "A pond with 40 goldfish"))
  expect tab.texts(css(".parents span")) == ["Fry 2", "Fry 5"]

  tab.type("Which summer", "Summer 1")
  expect tab.is_visible("The millpond (6)") and tab.is_visible("90 points for your six")
  tab.click("Back to this summer")
  expect tab.texts(css(".roster .name")) == saved_summer(tab).brood.map(fish => fish.name)
}
