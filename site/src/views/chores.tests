import test_tabs { BrowserTab, css }
import ../rules/neighbors { Neighbor }
import ../testing/keeper { click_each, open_game, open_page, pass_week, saved_summer }
import ../testing/samples { even_summer }

with test_tabs

test "a week can't end until the fish are fed, and they're fed only once" {
  set_time_limit(120s)
  tab = open_game(even_summer())
  expect tab.is_disabled("End the week") and tab.is_visible("Feed the fish first.")
  tab.double_click("Feed bloodworms")
  expect tab.is_disabled("Feed flakes")
  expect tab.texts(css(".tins")) == ["Plenty", "2 left", "3 left"]
  tab.double_click("End the week")
  expect tab.is_visible("Week 2 of 10") and tab.is_enabled("Feed flakes")
}

test "the forecast follows the size of the fish, and their food" {
  set_time_limit(120s)
  tab = open_game(even_summer())

  // Forty fish of 50 mm need 100,000 of the pond's 153,600.
  expect tab.texts(css(".forecast dd")) == ["65% full", "100%"]
  pass_week(tab)
  pass_week(tab)
  expect tab.texts(css(".forecast dd")) == ["127% full", "62%"]
  expect tab.texts(css(".yield")) == ["62% growth", "55% growth", "80% growth"]
  tab.click("Feed duckweed")
  expect tab.texts(css(".forecast dd")) == ["89% full", "80%"]
}

// How full the pond will be, and the advice below the button.
fn outlook(tab: BrowserTab) -> List<Text> {
  tab.texts(css(".forecast div:first-child dd, .advice"))
}

test "the advice turns to a warning when the pond is over full, and back on a leaner meal" {
  set_time_limit(120s)
  tab = open_game(even_summer())
  pass_week(tab)
  tab.click("Feed flakes")
  expect outlook(tab) == ["93% full", "There's room for them all to grow."]
  click_each(tab, ["End the week", "Feed flakes"])
  expect outlook(tab) == ["127% full", "Growth lost to crowding is never made up."]
  click_each(tab, ["Undo", "Feed duckweed"])
  expect outlook(tab) == ["89% full", "There's room for them all to grow."]
}

fn names_with(tab: BrowserTab, neighbor: Neighbor) -> List<Text> {
  saved_summer(tab).brood.filter(fish => fish.owner() == neighbor).map(fish => fish.name)
}

test "six weeks of offering them all leave six, and then nobody takes a fish" {
  set_time_limit(180s)
  tab = open_page()
  tab.click("Offer all but keepers")
  pass_week(tab)
  (brams, pias) = (names_with(tab, :bram), names_with(tab, :pia))
  expect brams.size == 3 and pias.size == 3
  expect tab.texts(css(".news p")) == [
    "Old Bram took {brams[0]}, {brams[1]} and {brams[2]}.",
    "Little Pia took {pias[0]}, {pias[1]} and {pias[2]}.",
    "You have 34 left.",
  ]
  expect tab.is_visible("Offer all but keepers") and tab.is_visible("Take offers back")
  for _ in 2..=6 {
    tab.click("Offer all but keepers")
    pass_week(tab)
  }

  expect tab.is_visible("You have 6 left.")
  expect tab.is_visible("You're down to your six. Now there's only feeding and waiting.")
  expect not tab.is_visible("Offer all but keepers") and not tab.is_visible("Take offers back")
  click_each(tab, ["Offer", css(".roster li:first-child button")])
  expect tab.count(css(".plan-offer")) == 1
  pass_week(tab)
  expect tab.texts(css(".news p")) == ["Nobody took a fish last week.", "You have 6 left."]
  expect tab.count(css(".plan-offer")) == 0
}
