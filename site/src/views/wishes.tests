import test_tabs { css }
import ../testing/keeper { open_game, open_village, pass_week }
import ../testing/samples {
  even_summer, make_clear, scored_summer, thinned_to, village_in, village_of, with_wishes,
}
import ./portrait { describe }

with test_tabs

test "a new game shows four open wishes, each with its picture and the next call" {
  set_time_limit(120s)
  tab = open_game(even_summer())
  expect tab.texts(css(".wishes div")) == [
    "Mrs. Akane: Scarlet Open · Calls in week 2 · Owes no favors",
    "Dr. Whitlock: Snow Open · Calls in week 2 · Owes no favors",
    "Little Pia: Two-step Open · Calls this week · Owes no favors",
    "Old Bram: Ember Open · Calls this week · Owes no favors",
  ]
  for place, variety in [Variety.scarlet, Variety.snow, Variety.two_step, Variety.ember] {
    picture = css(".wishes li:nth-child({place + 1}) canvas")
    expect tab.name_of(picture) == describe(specimen(variety))
  }
}

test "the forecast expects this summer's wish, and the news says which fish granted it" {
  set_time_limit(120s)
  var summer = thinned_to(7, 9)
  for id in 0..6 { make_clear(edit summer, id, :ember, length: 160) }
  make_clear(edit summer, 6, :snow, length: 80)
  tab = open_village(village_in(summer, 2))
  expect tab.texts(css(".callers li")) == [
    "Old Bram wants a clear Snow first, then the biggest fish.",
    "Little Pia wants clear Stepping stones first, then the longest tail.",
  ]
  tab.click("Offer all but keepers")
  expect tab.texts(css(".forecast dd"))[0] == "100% full"
  expect tab.texts(css(".yield"))[1] == "89% growth"
  pass_week(tab)
  expect tab.texts(css(".news p"))
    == ["Old Bram took Fry 6.", "Fry 6 granted Old Bram's wish for a Snow.", "You have 6 left."]
  expect tab.texts(css(".wishes div"))[2..] == [
    "Little Pia: Stepping stones Open · Calls this week · Owes no favors",
    "Old Bram: Snow Granted · Calls this week · Owes 1 favor",
  ]
}

test "the first summer's wishes are open again in the fourth, and its favors have kept" {
  set_time_limit(120s)
  tab = open_village(village_of([
    with_wishes(scored_summer(0), Neighbor.all),
    scored_summer(0),
    with_wishes(scored_summer(0), [:pia], year: 3),
    even_summer(),
  ]))
  expect tab.texts(css(".wishes div")) == [
    "Mrs. Akane: Scarlet Open · Calls in week 2 · Owes 1 favor",
    "Dr. Whitlock: Snow Open · Calls in week 2 · Owes 1 favor",
    "Little Pia: Two-step Open · Calls this week · Owes 2 favors",
    "Old Bram: Ember Open · Calls this week · Owes 1 favor",
  ]
}

test "a caller's wish is named before their taste, until it's granted" {
  set_time_limit(120s)
  var summer = thinned_to(10, 8)
  make_clear(edit summer, 0, :ember)
  summer.set_plan(0, :offer)
  tab = open_game(summer)
  expect tab.texts(css(".callers li")) == [
    "Dr. Whitlock wants a clear Snow first, then the most white showing.",
    "Old Bram wants a clear Ember first, then the biggest fish.",
  ]
  pass_week(tab)
  expect tab.texts(css(".callers li")) == [
    "Old Bram wants the biggest fish.",
    "Little Pia wants a clear Two-step first, then the longest tail.",
  ]
}
