import test_tabs { css }
import ../testing/keeper {
  click_each, is_in_view, marked, open_game, open_village, press_each, saved_summer,
}
import ../testing/samples { even_summer, scored_summer, thinned_to, village_in }

with test_tabs

test "U does nothing while any dialog is open, wherever the focus has gone" {
  set_time_limit(180s)
  var summer = even_summer()
  for id in 0..6 { summer.inspect(id) }
  tab = open_game(summer)
  tab.click("Feed flakes")
  for opener in ["Guide", "Record", "Start over", "Fry 0"] {
    click_each(tab, ["Fry 6", opener])
    tab.press("u")

    // The refusal's toast can still take the focus, and loses it on being dismissed.
    tab.press_in("Dismiss", "u")
    tab.click("Dismiss")
    tab.press("u")
    expect saved_summer(tab).meal() == :flakes
    tab.press("escape")
  }

  tab.press("u")
  expect saved_summer(tab).meal() is none
}

test "U undoes nothing unseen, and only one move when it's held down" {
  set_time_limit(120s)
  tab = open_village(village_in(even_summer(), 2))
  tab.resize(390, 740)
  click_each(tab, ["Feed flakes", "Offer all but keepers"])
  tab.type("Which summer", "Summer 1")
  tab.press_in("Back to this summer", "u")
  tab.click("Back to this summer")
  expect tab.count(css(".plan-offer")) == 40

  tab.focus("End the week")
  expect not is_in_view(tab, css("#undo-note"), 740)
  tab.key_down("u")
  tab.key_repeat("u")
  tab.key_up("u")
  expect is_in_view(tab, css("#undo-note"), 740)
  expect marked(tab).is_empty() and tab.is_enabled("End the week")
}

test "the keys work after coming back to this summer by the menu, whose arrows still work too" {
  set_time_limit(120s)
  tab = open_village(village_in(even_summer(), 2))
  tab.click("Feed bloodworms")
  tab.type("Which summer", "Summer 1")
  tab.press_in("Which summer", "u")
  expect saved_summer(tab).meal() == :bloodworms
  tab.type("Which summer", "Summer 2")
  expect tab.is_focused("Which summer")
  tab.press("u")
  expect tab.texts(css(".tins")) == ["Plenty", "3 left", "3 left"]
  tab.press("k")
  tab.click("Fry 4")
  expect marked(tab) == ["★ ? Fry 4"] and tab.is_visible("6 looks in the bowl left")

  tab.press_in("Which summer", "up")
  expect tab.is_visible("Back to this summer")
  tab.press("down")
  expect tab.is_visible("Week 1 of 10") and tab.is_focused("Which summer")
}

test "every key works wherever Tab can put the focus" {
  set_time_limit(180s)
  var summer = thinned_to(7, 7)
  for id in 0..6 { summer.inspect(id) }
  tab = open_village(village_in(summer, 2))

  // A refusal's toast and the notice of a failed save each have a button too.
  tab.click("Fry 6")
  tab.set_storage_full(true)
  click_each(tab, ["Feed bloodworms", "Keep"])
  for _ in 0..30 { tab.click("Fry 0") }
  expect tab.count("Dismiss") == 2

  var deaf = List<Text>()
  tab.focus("Which summer")
  for _ in 0..tab.count(css("button:enabled, select")) {
    (place, marks) = (tab.name_of(css(":focus")), marked(tab))
    taken_up = ["o", "i", "k"].flat_map(key => {
      tab.press(key)
      tab.texts(css(".segmented [aria-pressed=true]"))
    })

    tab.press("u")
    if taken_up != ["Offer", "Inspect", "Keep"] or marked(tab) == marks { deaf.push(place) }
    tab.press("tab")
  }

  expect deaf == []
}

test "the keys work on the notice of a failed save, and leave the browser's own shortcuts alone" {
  set_time_limit(120s)
  tab = open_game(even_summer())
  tab.set_storage_full(true)
  tab.click("Feed bloodworms")
  tab.press_in("Dismiss", "k")
  press_each(tab, ["ctrl+u", "alt+u", "meta+u", "ctrl+o"])
  expect tab.attribute("Keep", "aria-pressed") == "true" and tab.is_enabled("End the week")
  tab.press("u")
  expect tab.is_visible("Undid feeding bloodworms.")
}

test "each key is heard just once after a new brood has come" {
  set_time_limit(120s)
  tab = open_game(scored_summer(0))
  click_each(tab, ["Breed Fry 0", "Breed Fry 1", "Hatch forty more", "Feed flakes"])
  tab.press("k")
  tab.press_in(css(".roster li:first-child button"), "enter")
  expect tab.count(css(".plan-keep")) == 1
  tab.press("u")
  expect marked(tab).is_empty() and saved_summer(tab).meal() == :flakes
}

test "on an earlier summer's tour the keys switch tools, except in the menu" {
  set_time_limit(120s)
  tab = open_village(village_in(even_summer(), 2))
  tab.type("Which summer", "Summer 1")
  tab.press_in("Back to this summer", "k")
  tab.press_in("Which summer", "o")
  tab.click("Back to this summer")
  expect tab.texts(css(".segmented [aria-pressed=true]")) == ["Keep"]
}
