import json
import test_tabs { css, role }
import ./testing/keeper {
  click_each, marked, new_tab, open_game, open_page, open_saved, open_village, pass_week,
  saved_summer,
}
import ./testing/samples {
  down_to_six, even_summer, ids, make_clear, play_wishless_week, scored_summer, thinned_to,
  two_kites, village_in,
}

with test_tabs

test "a first visit hatches forty fish, and a reload finds the same ones" {
  set_time_limit(120s)
  tab = open_page()
  expect tab.is_visible(role(:img, "A pond with 40 goldfish"))
  names = tab.texts(css(".roster .name"))
  tab.reload()
  expect names.size == 40 and tab.texts(css(".roster .name")) == names

  pass_week(tab)
  brood = saved_summer(tab).brood
  tab.reload()
  tab.click("Feed flakes")
  expect tab.is_visible("Week 2 of 10") and saved_summer(tab).brood == brood
}

test "the first week goes as README.md shows it" {
  set_time_limit(120s)
  tab = open_page()
  click_each(tab, [css(".roster li:first-child button"), "Keep it"])
  expect tab.is_visible("5 looks in the bowl left") and tab.count(css(".plan-keep canvas")) == 1
  starred = marked(tab)
  tab.click("Feed flakes")
  expect tab.is_visible("There's room for them all to grow.")
  tab.click("Offer all but keepers")
  expect tab.is_visible("39 on offer. They'll pick the 6 they like best.")
  tab.click("End the week")
  expect tab.is_visible("You have 34 left.") and tab.is_visible("Week 2 of 10")
  expect marked(tab) == starred
}

test "a second tab finds the same forty, before any move is made" {
  set_time_limit(120s)
  (first, second) = (open_page(), open_page())
  names = saved_summer(first).brood.map(fish => fish.name)
  for tab in [first, second] { expect tab.texts(css(".roster .name")) == names }
}

test "a first visit can be played in a browser that has no room to save it" {
  set_time_limit(120s)
  tab = new_tab()
  tab.set_storage_full(true)
  tab.visit("/")
  names = tab.texts(css(".roster .name"))
  pass_week(tab)
  expect tab.is_visible("Week 2 of 10") and tab.texts(css(".roster .name")) == names
}

test "starting over asks first" {
  set_time_limit(120s)
  tab = open_game(even_summer())
  pass_week(tab)
  tab.click("Start over")
  tab.press("escape")
  expect tab.is_visible("Week 2 of 10") and tab.is_visible("Fry 0")
  tab.click("Start over")
  tab.click("Empty the ponds")
  expect tab.is_visible("Week 1 of 10") and not tab.is_visible("Fry 0")
}

test "the first pick after starting over lifts a fish into the bowl" {
  set_time_limit(120s)
  tab = open_game(even_summer())
  tab.click("Offer")
  tab.click("Start over")
  tab.click("Empty the ponds")
  tab.click(css(".roster li:first-child button"))
  expect saved_summer(tab).offered_count() == 0 and tab.count(css(".bowl")) == 1
}

test "however a new brood comes, the page is just as a reload would leave it" {
  set_time_limit(180s)
  tab = open_game(down_to_six())
  last_steps = ["Fry 2", "Keep it", "Offer", "Feed flakes", "End the summer", "Old Bram (9)"]
  ways: List<List<Text>> = [
    ["Breed Fry 0", "Breed Fry 1", "Hatch forty more"],
    ["Start over", "Empty the ponds"],
  ]
  click_each(tab, last_steps)
  click_each(tab, ways[each(0..ways.size)])

  screen = tab.screen()
  tab.reload()
  expect tab.is_visible("Week 1 of 10") and tab.screen() == screen
}

test "a game from before there were wishes carries on, with none granted" {
  set_time_limit(120s)
  var summer = thinned_to(10, 7)
  for id in 0..4 { make_clear(edit summer, id, :ember) }
  summer.inspect(2)
  summer.set_plan(2, :keep)
  for _ in 7..9 { play_wishless_week(edit summer, [0, 1]) }
  summer.set_plan(4, :offer)
  expect summer.brood[1].pond == :neighbor(:akane)
  old_save = json.encode(village_in(summer, 2)).replace(`,"lenders":[]`, "")
  expect not old_save.contains("lender") and not old_save.contains("wish")

  tab = open_saved(old_save)
  expect tab.is_visible("Week 9 of 10") and saved_summer(tab) == summer
  expect tab.texts(css(".roster .name")) == ids(2, 10).map(id => "Fry {id}")
  expect tab.texts(css(".plan-keep, .plan-offer")) == ["★ wk 7 Fry 2 Ember", "➜ ? Fry 4"]
  expect tab.texts(css(".wishes div")) == [
    "Mrs. Akane: Ember Open · Calls in week 10 · Owes no favors",
    "Dr. Whitlock: Frost Open · Calls in week 10 · Owes no favors",
    "Little Pia: Stepping stones Open · Calls this week · Owes no favors",
    "Old Bram: Snow Open · Calls this week · Owes no favors",
  ]
  tab.click("Record")
  expect tab.texts(css(".record tbody tr")) == ["1 90 0 Best 90"]
  tab.click("Close")

  // Her wish can still be granted.
  pass_week(tab)
  click_each(tab, ["Offer", "Fry 3", "Feed flakes", "End the summer"])
  expect tab.is_visible("Fry 3 granted Mrs. Akane's wish for an Ember.")
}

test "on both screens, giving a card the focus rings the same fish as pointing at it" {
  set_time_limit(120s)
  tab = open_game(each(even_summer(), scored_summer(25)))
  for place in 1..=6 {
    card = css("main li:nth-child({place}) button")
    tab.hover(card)
    ringed = tab.texts(css(".noticed .name"))
    tab.hover(css("h1"))
    expect ringed.size == 1 and tab.count(css(".noticed")) == 0
    tab.focus(card)
    expect tab.texts(css(".noticed .name")) == ringed
  }
}

test "both screens fit a phone" {
  set_time_limit(120s)
  tab = open_game(each(even_summer(), scored_summer(25)))
  tab.resize(360, 740)
  expect not tab.overflows_horizontally(css("html"))
}

test "a whole summer, played on a phone, ends at the top with the six that were marked to keep" {
  set_time_limit(180s)
  tab = open_game(even_summer())
  tab.resize(390, 800)
  keepers = [3, 11, 19, 27, 35, 39].map(id => "Fry {id}")
  tab.click("Keep")
  click_each(tab, keepers)
  for week in 1..10 {
    if week <= 6 { tab.click("Offer all but keepers") }
    pass_week(tab)
    expect tab.is_visible("You have {max(6, 40 - 6 * week)} left.")
  }

  tab.click("Feed bloodworms")
  tab.click("End the summer")
  expect tab.texts(css(".grown .name")).sorted() == keepers.sorted()
  expect tab.bounding_box(css("h1")).y >= 0.0
}

test "clicking about at random breaks nothing" {
  set_time_limit(180s)
  open_game(each(even_summer(), scored_summer(25))).run_random_steps(25)
}

test "clicking about at random, with a fish to borrow, breaks nothing" {
  set_time_limit(180s)
  tab = open_village(two_kites())
  tab.click("Borrow a parent")
  tab.run_random_steps(25)
}
