import test_tabs { BrowserTab, css }
import ../testing/keeper {
  click_each, is_in_view, open_game, open_page, open_village, pass_week, press_each, save_unheard,
  saved_summer,
}
import ../testing/samples { even_summer, thinned_to, village_in }

with test_tabs

fn marked(tab: BrowserTab) -> List<Text> { tab.texts(css(".plan-keep, .plan-offer")) }

test "an undone meal goes back in its tin, and the fish grow on the one that takes its place" {
  set_time_limit(120s)
  var summer = even_summer()
  tab = open_game(summer)
  screen = tab.screen()
  tab.press("u")
  expect tab.is_disabled("Undo") and tab.screen() == screen
  expect tab.is_visible("No meal or mark to undo since hatching or reloading.")
  tab.click("Feed bloodworms")
  expect tab.texts(css(".tins")) == ["Plenty", "2 left", "3 left"]
  expect not tab.is_visible("No meal or mark to undo since hatching or reloading.")
  tab.click("Undo")
  expect tab.is_visible("Undid feeding bloodworms.") and tab.is_disabled("Undo")
  expect tab.texts(css(".tins")) == ["Plenty", "3 left", "3 left"]
  expect tab.is_disabled("End the week") and tab.is_visible("Feed the fish first.")

  click_each(tab, ["Feed duckweed", "End the week"])
  summer.feed(:duckweed)
  summer.end_week(1)
  expect saved_summer(tab) == summer and tab.texts(css(".tins")) == ["Plenty", "3 left", "2 left"]
}

test "a keeper that was offered by mistake gets its star back, and the tool stays in hand" {
  set_time_limit(120s)
  tab = open_game(even_summer())
  click_each(tab, ["Keep", "Fry 4", "Offer", "Fry 4", "Undo"])
  expect marked(tab) == ["★ ? Fry 4"] and tab.is_visible("Undid offering Fry 4.")
  expect tab.attribute("Offer", "aria-pressed") == "true"
  tab.click("Undo")
  expect marked(tab).is_empty() and tab.is_visible("Undid keeping Fry 4.")
  click_each(tab, ["Fry 5", "Fry 5", "Undo"])
  expect marked(tab) == ["➜ ? Fry 5"] and tab.is_visible("Undid unmarking Fry 5.")
}

test "offering all the rest is one move to undo, and so is taking the offers back" {
  set_time_limit(120s)
  tab = open_game(even_summer())
  click_each(tab, ["Keep", "Fry 0", "Fry 1", "Offer", "Fry 2", "Fry 3", "Fry 4"])
  marks = marked(tab)
  tab.click("Offer all but keepers")
  expect tab.count(css(".plan-offer")) == 38 and tab.texts(css(".forecast dd"))[0] == "55% full"
  tab.click("Undo")
  expect marked(tab) == marks and tab.texts(css(".forecast dd")) == ["60% full", "100%"]
  expect tab.is_visible("Undid “Offer all but keepers”.")
  tab.click("Take offers back")
  expect tab.count(css(".plan-offer")) == 0
  tab.press("u")
  expect marked(tab) == marks and tab.is_visible("Undid “Take offers back”.")
}

test "U does nothing in the bowl, and Undo leaves the look spent and its sketch on the card" {
  set_time_limit(120s)
  tab = open_game(even_summer())
  click_each(tab, ["Feed flakes", "Fry 4"])
  tab.press("u")
  expect saved_summer(tab).meal() == :flakes
  click_each(tab, ["Keep it", "Undo"])
  expect marked(tab).is_empty() and tab.is_enabled("End the week")
  tab.click("Undo")
  expect tab.is_visible("Undid feeding flakes.") and tab.is_disabled("End the week")
  expect tab.texts(css(".sketched")) == ["wk 1"] and tab.is_visible("5 looks in the bowl left")
}

test "Undo passes over looks, a refusal, and a click that changed nothing" {
  set_time_limit(180s)
  tab = open_game(even_summer())
  click_each(tab, ["Keep", "Fry 0", "Inspect", "Fry 0", "Keep it"])
  for id in 1..6 {
    tab.click("Fry {id}")
    tab.click("Put it back")
  }

  tab.click("Fry 6")
  expect tab.is_visible("That's all the netting they can stand this week.")
  tab.click("Undo")
  expect marked(tab).is_empty() and tab.is_disabled("Undo")
  expect tab.is_visible("0 looks in the bowl left")
}

test "a reload keeps what was undone, and leaves nothing to undo" {
  set_time_limit(120s)
  tab = open_game(even_summer())
  click_each(tab, ["Offer", "Fry 4", "Feed bloodworms", "Undo"])
  tab.reload()
  expect marked(tab) == ["➜ ? Fry 4"] and tab.is_visible("Feed the fish first.")
  expect tab.texts(css(".tins")) == ["Plenty", "3 left", "3 left"] and tab.is_disabled("Undo")
}

test "Undo is beside the tools at any width, and the cards stay put as it comes and goes" {
  set_time_limit(180s)
  tab = open_game(even_summer())
  tab.click("Keep")
  for width in [320, 375, 768, 932, 1280] {
    tab.resize(width, 740)
    (offer, undo) = (tab.bounding_box("Offer"), tab.bounding_box("Undo"))
    expect undo.x > offer.x and undo.y < offer.y + offer.height
    expect not tab.overflows_horizontally(css("html"))
    height = tab.bounding_box(css(".toolbar")).height
    tab.click("Fry 0")
    expect tab.bounding_box(css(".toolbar")).height == height
    tab.click("Undo")
  }
}

test "Undo stops at the end of a week and at starting over, and says so" {
  set_time_limit(120s)
  tab = open_game(even_summer())
  click_each(tab, ["Keep", "Fry 4"])
  pass_week(tab)
  summer = saved_summer(tab)
  tab.press("u")
  expect tab.is_disabled("Undo") and saved_summer(tab) == summer
  expect tab.texts(css("#undo-note")) == ["No meal or mark to undo. Last week is final."]

  click_each(tab, ["Fry 4", "Fry 5", "Undo", "Start over", "Empty the ponds"])
  expect tab.is_disabled("Undo")
  expect tab.texts(css("#undo-note")) == ["No meal or mark to undo since hatching or reloading."]
}

test "of two tabs, only the one that played last can undo, and only its own moves" {
  set_time_limit(120s)
  first = open_game(even_summer())
  click_each(first, ["Keep", "Fry 4"])
  second = open_page()
  expect first.is_enabled("Undo") and second.is_disabled("Undo")
  second.click("Feed bloodworms")
  expect first.is_disabled("Undo")
  expect first.is_visible("No meal or mark to undo since another tab played.")
  second.click("Undo")
  for tab in [first, second] {
    expect tab.is_disabled("Undo")
      and tab.is_enabled("Feed flakes")
      and marked(tab) == ["★ ? Fry 4"]
  }
}

test "a tab that has fallen behind can't undo another tab's marks, however often it tries" {
  set_time_limit(120s)
  tab = open_game(even_summer())
  tab.click("Feed flakes")
  var summer = saved_summer(tab)
  summer.set_plan(4, :keep)
  save_unheard(tab, summer)
  tab.click(each("Undo", "Offer all but keepers"))
  expect tab.is_visible("The game had moved on in another tab. Here it is as it stands.")
  tab.press("u")
  expect saved_summer(tab) == summer and tab.is_disabled("Undo")
  expect tab.texts(css("#undo-note")) == ["No meal or mark to undo since another tab played."]
}

test "Undo works in a browser that has no room to save" {
  set_time_limit(120s)
  tab = open_game(even_summer())
  tab.set_storage_full(true)
  click_each(tab, ["Feed flakes", "Keep", "Fry 4", "Undo"])
  expect marked(tab).is_empty() and tab.is_enabled("End the week")
  tab.click("Undo")
  expect tab.is_visible("Undid feeding flakes.") and tab.is_disabled("End the week")
}

test "U does nothing while any dialog is open, wherever the focus has gone" {
  set_time_limit(180s)
  var summer = even_summer()
  for id in 0..6 { summer.inspect(id) }
  tab = open_game(summer)
  tab.click("Feed flakes")
  for opener in ["Guide", "Record", "Start over", "Fry 0"] {
    click_each(tab, ["Fry 6", opener])
    tab.press("u")

    // The refusal's toast can still take the focus, and loses it on being dismissed.
    tab.press_in("Dismiss", "u")
    tab.click("Dismiss")
    tab.press("u")
    expect saved_summer(tab).meal() == :flakes
    tab.press("escape")
  }

  tab.press("u")
  expect saved_summer(tab).meal() is none
}

test "U undoes nothing unseen, and only one move when it's held down" {
  set_time_limit(120s)
  tab = open_village(village_in(even_summer(), 2))
  tab.resize(390, 740)
  click_each(tab, ["Feed flakes", "Offer all but keepers"])
  tab.type("Which summer", "Summer 1")
  tab.press_in("Back to this summer", "u")
  tab.click("Back to this summer")
  expect tab.count(css(".plan-offer")) == 40

  tab.focus("End the week")
  expect not is_in_view(tab, css("#undo-note"), 740)
  tab.key_down("u")
  tab.key_repeat("u")
  tab.key_up("u")
  expect is_in_view(tab, css("#undo-note"), 740)
  expect marked(tab).is_empty() and tab.is_enabled("End the week")
}

test "the keys work after coming back to this summer by the menu, whose arrows still work too" {
  set_time_limit(120s)
  tab = open_village(village_in(even_summer(), 2))
  tab.click("Feed bloodworms")
  tab.type("Which summer", "Summer 1")
  tab.press_in("Which summer", "u")
  expect saved_summer(tab).meal() == :bloodworms
  tab.type("Which summer", "Summer 2")
  expect tab.is_focused("Which summer")
  tab.press("u")
  expect tab.texts(css(".tins")) == ["Plenty", "3 left", "3 left"]
  tab.press("k")
  tab.click("Fry 4")
  expect marked(tab) == ["★ ? Fry 4"] and tab.is_visible("6 looks in the bowl left")

  tab.press_in("Which summer", "up")
  expect tab.is_visible("Back to this summer")
  tab.press("down")
  expect tab.is_visible("Week 1 of 10") and tab.is_focused("Which summer")
}

test "every key works wherever Tab can put the focus" {
  set_time_limit(180s)
  var summer = thinned_to(7, 7)
  for id in 0..6 { summer.inspect(id) }
  tab = open_village(village_in(summer, 2))

  // A refusal's toast and the notice of a failed save each have a button too.
  tab.click("Fry 6")
  tab.set_storage_full(true)
  click_each(tab, ["Feed bloodworms", "Keep"])
  for _ in 0..30 { tab.click("Fry 0") }
  expect tab.count("Dismiss") == 2

  var deaf = List<Text>()
  tab.focus("Which summer")
  for _ in 0..tab.count(css("button:enabled, select")) {
    (place, marks) = (tab.name_of(css(":focus")), marked(tab))
    taken_up = ["o", "i", "k"].flat_map(key => {
      tab.press(key)
      tab.texts(css(".segmented [aria-pressed=true]"))
    })

    tab.press("u")
    if taken_up != ["Offer", "Inspect", "Keep"] or marked(tab) == marks { deaf.push(place) }
    tab.press("tab")
  }

  expect deaf == []
}

test "the keys work on the notice of a failed save, and leave the browser's own shortcuts alone" {
  set_time_limit(120s)
  tab = open_game(even_summer())
  tab.set_storage_full(true)
  tab.click("Feed bloodworms")
  tab.press_in("Dismiss", "k")
  press_each(tab, ["ctrl+u", "alt+u", "meta+u", "ctrl+o"])
  expect tab.attribute("Keep", "aria-pressed") == "true" and tab.is_enabled("End the week")
  tab.press("u")
  expect tab.is_visible("Undid feeding bloodworms.")
}
