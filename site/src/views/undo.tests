import test_tabs { css }
import ../testing/keeper {
  click_each, marked, open_game, open_page, pass_week, save_unheard, saved_summer,
}
import ../testing/samples { even_summer }

with test_tabs

test "an undone meal goes back in its tin, and the fish grow on the one that takes its place" {
  set_time_limit(120s)
  var summer = even_summer()
  tab = open_game(summer)
  screen = tab.screen()
  tab.press("u")
  expect tab.is_disabled("Undo") and tab.screen() == screen
  expect tab.is_visible("No meal or mark to undo since hatching or reloading.")
  tab.click("Feed bloodworms")
  expect tab.texts(css(".tins")) == ["Plenty", "2 left", "3 left"]
  expect not tab.is_visible("No meal or mark to undo since hatching or reloading.")
  tab.click("Undo")
  expect tab.is_visible("Undid feeding bloodworms.") and tab.is_disabled("Undo")
  expect tab.texts(css(".tins")) == ["Plenty", "3 left", "3 left"]
  expect tab.is_disabled("End the week") and tab.is_visible("Feed the fish first.")

  click_each(tab, ["Feed duckweed", "End the week"])
  summer.feed(:duckweed)
  summer.end_week(1)
  expect saved_summer(tab) == summer and tab.texts(css(".tins")) == ["Plenty", "3 left", "2 left"]
}

test "a keeper that was offered by mistake gets its star back, and the tool stays in hand" {
  set_time_limit(120s)
  tab = open_game(even_summer())
  click_each(tab, ["Keep", "Fry 4", "Offer", "Fry 4", "Undo"])
  expect marked(tab) == ["★ ? Fry 4"] and tab.is_visible("Undid offering Fry 4.")
  expect tab.attribute("Offer", "aria-pressed") == "true"
  tab.click("Undo")
  expect marked(tab).is_empty() and tab.is_visible("Undid keeping Fry 4.")
  click_each(tab, ["Fry 5", "Fry 5", "Undo"])
  expect marked(tab) == ["➜ ? Fry 5"] and tab.is_visible("Undid unmarking Fry 5.")
}

test "offering all the rest is one move to undo, and so is taking the offers back" {
  set_time_limit(120s)
  tab = open_game(even_summer())
  click_each(tab, ["Keep", "Fry 0", "Fry 1", "Offer", "Fry 2", "Fry 3", "Fry 4"])
  marks = marked(tab)
  tab.click("Offer all but keepers")
  expect tab.count(css(".plan-offer")) == 38 and tab.texts(css(".forecast dd"))[0] == "55% full"
  tab.click("Undo")
  expect marked(tab) == marks and tab.texts(css(".forecast dd")) == ["60% full", "100%"]
  expect tab.is_visible("Undid “Offer all but keepers”.")
  tab.click("Take offers back")
  expect tab.count(css(".plan-offer")) == 0
  tab.press("u")
  expect marked(tab) == marks and tab.is_visible("Undid “Take offers back”.")
}

test "U does nothing in the bowl, and Undo leaves the look spent and its sketch on the card" {
  set_time_limit(120s)
  tab = open_game(even_summer())
  click_each(tab, ["Feed flakes", "Fry 4"])
  tab.press("u")
  expect saved_summer(tab).meal() == :flakes
  click_each(tab, ["Keep it", "Undo"])
  expect marked(tab).is_empty() and tab.is_enabled("End the week")
  tab.click("Undo")
  expect tab.is_visible("Undid feeding flakes.") and tab.is_disabled("End the week")
  expect tab.texts(css(".sketched")) == ["wk 1"] and tab.is_visible("5 looks in the bowl left")
}

test "Undo passes over looks, a refusal, and a click that changed nothing" {
  set_time_limit(180s)
  tab = open_game(even_summer())
  click_each(tab, ["Keep", "Fry 0", "Inspect", "Fry 0", "Keep it"])
  for id in 1..6 {
    tab.click("Fry {id}")
    tab.click("Put it back")
  }

  tab.click("Fry 6")
  expect tab.is_visible("That's all the netting they can stand this week.")
  tab.click("Undo")
  expect marked(tab).is_empty() and tab.is_disabled("Undo")
  expect tab.is_visible("0 looks in the bowl left")
}

test "a reload keeps what was undone, and leaves nothing to undo" {
  set_time_limit(120s)
  tab = open_game(even_summer())
  click_each(tab, ["Offer", "Fry 4", "Feed bloodworms", "Undo"])
  tab.reload()
  expect marked(tab) == ["➜ ? Fry 4"] and tab.is_visible("Feed the fish first.")
  expect tab.texts(css(".tins")) == ["Plenty", "3 left", "3 left"] and tab.is_disabled("Undo")
}

test "Undo is beside the tools at any width, and the cards stay put as it comes and goes" {
  set_time_limit(180s)
  tab = open_game(even_summer())
  tab.click("Keep")
  for width in [320, 375, 768, 932, 1280] {
    tab.resize(width, 740)
    (offer, undo) = (tab.bounding_box("Offer"), tab.bounding_box("Undo"))
    expect undo.x > offer.x and undo.y < offer.y + offer.height
    expect not tab.overflows_horizontally(css("html"))
    height = tab.bounding_box(css(".toolbar")).height
    tab.click("Fry 0")
    expect tab.bounding_box(css(".toolbar")).height == height
    tab.click("Undo")
  }
}

test "Undo stops at the end of a week and at starting over, and says so" {
  set_time_limit(120s)
  tab = open_game(even_summer())
  click_each(tab, ["Keep", "Fry 4"])
  pass_week(tab)
  summer = saved_summer(tab)
  tab.press("u")
  expect tab.is_disabled("Undo") and saved_summer(tab) == summer
  expect tab.texts(css("#undo-note")) == ["No meal or mark to undo. Last week is final."]

  click_each(tab, ["Fry 4", "Fry 5", "Undo", "Start over", "Empty the ponds"])
  expect tab.is_disabled("Undo")
  expect tab.texts(css("#undo-note")) == ["No meal or mark to undo since hatching or reloading."]
}

test "of two tabs, only the one that played last can undo, and only its own moves" {
  set_time_limit(120s)
  first = open_game(even_summer())
  click_each(first, ["Keep", "Fry 4"])
  second = open_page()
  expect first.is_enabled("Undo") and second.is_disabled("Undo")
  second.click("Feed bloodworms")
  expect first.is_disabled("Undo")
  expect first.is_visible("No meal or mark to undo since another tab played.")
  second.click("Undo")
  for tab in [first, second] {
    expect tab.is_disabled("Undo")
      and tab.is_enabled("Feed flakes")
      and marked(tab) == ["★ ? Fry 4"]
  }
}

test "a tab that has fallen behind can't undo another tab's marks, however often it tries" {
  set_time_limit(120s)
  tab = open_game(even_summer())
  tab.click("Feed flakes")
  var summer = saved_summer(tab)
  summer.set_plan(4, :keep)
  save_unheard(tab, summer)
  tab.click(each("Undo", "Offer all but keepers"))
  expect tab.is_visible("The game had moved on in another tab. Here it is as it stands.")
  tab.press("u")
  expect saved_summer(tab) == summer and tab.is_disabled("Undo")
  expect tab.texts(css("#undo-note")) == ["No meal or mark to undo since another tab played."]
}

test "Undo works in a browser that has no room to save" {
  set_time_limit(120s)
  tab = open_game(even_summer())
  tab.set_storage_full(true)
  click_each(tab, ["Feed flakes", "Keep", "Fry 4", "Undo"])
  expect marked(tab).is_empty() and tab.is_enabled("End the week")
  tab.click("Undo")
  expect tab.is_visible("Undid feeding flakes.") and tab.is_disabled("End the week")
}
