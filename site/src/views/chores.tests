import test_tabs { css }
import ../testing/keeper { open_game, pass_week }
import ../testing/samples { even_summer }

with test_tabs

test "a week can't end until the fish are fed, and they're fed only once" {
  set_time_limit(120s)
  tab = open_game(even_summer())
  expect tab.is_disabled("End the week") and tab.is_visible("Feed the fish first.")
  tab.double_click("Feed bloodworms")
  expect tab.is_disabled("Feed flakes")
  expect tab.texts(css(".tins")) == ["Plenty", "2 left", "3 left"]
  tab.double_click("End the week")
  expect tab.is_visible("Week 2 of 10") and tab.is_enabled("Feed flakes")
}

test "the forecast follows the size of the fish, and their food" {
  set_time_limit(120s)
  tab = open_game(even_summer())

  // Forty fish of 50 mm need 100,000 of the pond's 153,600.
  expect tab.texts(css(".forecast dd")) == ["65% full", "100%"]
  pass_week(tab)
  pass_week(tab)
  expect tab.texts(css(".forecast dd")) == ["127% full", "62%"]
  expect tab.texts(css(".yield")) == ["62% growth", "55% growth", "80% growth"]
  tab.click("Feed duckweed")
  expect tab.texts(css(".forecast dd")) == ["89% full", "80%"]
}
