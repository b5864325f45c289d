import json
import test_tabs { BrowserTab, css, role, wait }
import ../rules/village { Village }
import ../testing/keeper {
  click_each, is_in_view, open_game, open_village, press_each, saved_village,
}
import ../testing/samples { all_favors, scored_summer, two_kites, with_wishes }

with test_tabs

const her_fish = "Breed Fry 13, Little Pia's, of summer 2"
const price = "Hatching spends one of Little Pia's favors."

fn chosen_names(tab: BrowserTab) -> List<Text> {
  tab.texts(css(".pairing [aria-pressed=true] span"))
}

test "Little Pia lends her Kite to pair with mine, and only hatching spends her favor" {
  set_time_limit(180s)
  tab = open_village(two_kites())
  for is_hatching in [false, true] {
    expect tab.texts(css(".wishes div")) == [
      "Mrs. Akane: Scarlet Owes no favors",
      "Dr. Whitlock: Red cap Owes no favors",
      "Little Pia: Frost Owes 1 favor",
      "Old Bram: Scarlet Owes no favors",
    ]
    tab.click("Borrow a parent")
    expect tab.texts(css(".borrowing [role=tab]")) == ["Little Pia"]
    tab.type("Hatched in", "Summer 1")
    tab.click("Breed Kite, Little Pia's, of summer 1")
    tab.click("Breed Kite")
    expect tab.texts(css(".pairing button:last-child small"))[..3]
      == ["Two-step", "38 points", "100 mm, tail 50%"]
    expect tab.is_visible(price)
    if is_hatching { tab.click("Hatch forty more") } else { tab.reload() }
  }

  names = tab.texts(css(".roster .name"))
  tab.reload()
  expect names.size == 40 and tab.texts(css(".roster .name")) == names
  expect tab.texts(css(".parents span, .parents .lender")) == ["Kite", "Lent by Little Pia", "Kite"]
  expect tab.texts(css(".wishes small"))[2] == "Open · Calls this week · Owes no favors"
  tab.type("Which summer", "Summer 2")
  expect tab.is_visible("The millpond (6)") and tab.texts(css(".grown .name")).has("Kite")
  tab.type("Which summer", "Summer 1")
  tab.click("Little Pia (8)")
  expect tab.texts(css(".grown .name")).has("Kite")
}

test "by keyboard and on a phone, a second borrowed fish takes the place of the first" {
  set_time_limit(180s)
  tab = open_game(with_wishes(scored_summer(25), [:akane, :whitlock, :pia, :bram]))
  tab.resize(320, 740)
  tab.press_in("Breed Fry 0", "enter")
  tab.press_in("Borrow a parent", "enter")
  expect not tab.overflows_horizontally(css(".borrowing"))
  press_each(tab, ["tab", "right", "tab", "tab", "enter"])
  expect chosen_names(tab) == ["Fry 0", "Fry 10"]

  expect tab.is_focused("Borrow a parent")
  press_each(tab, ["enter", "tab", "end", "tab", "tab", "enter"])
  expect chosen_names(tab) == ["Fry 0", "Fry 7"]
  expect not tab.overflows_horizontally(css("html"))
  press_each(tab, ["tab", "enter"])
  expect all_favors(saved_village(tab)) == [1, 1, 1, 0]
}

test "a borrowed fish that's picked again keeps its card, and costs no favor" {
  set_time_limit(120s)
  tab = open_village(two_kites())
  click_each(tab, ["Breed Kite", "Borrow a parent", her_fish])
  expect tab.is_visible(price) and tab.is_enabled("Hatch forty more")
  wait(1s)
  tab.click(her_fish)
  expect tab.is_visible(her_fish) and chosen_names(tab) == ["Kite"]
  expect not tab.is_visible(price) and tab.is_disabled("Hatch forty more")
  click_each(tab, ["Breed Fry 0", "Hatch forty more"])
  expect tab.texts(css(".parents span, .parents .lender")) == ["Kite", "Fry 0"]
  expect tab.texts(css(".wishes small"))[2] == "Open · Calls this week · Owes 1 favor"
}

test "visiting an earlier summer forgets the chosen parents, and costs no favor" {
  set_time_limit(120s)
  tab = open_village(two_kites())
  click_each(tab, ["Breed Kite", "Borrow a parent", her_fish])
  expect chosen_names(tab) == ["Kite", "Fry 13"]
  tab.type("Which summer", "Summer 1")
  tab.type("Which summer", "Summer 2")
  expect chosen_names(tab).is_empty() and not tab.is_visible(her_fish)
  expect tab.texts(css(".wishes small"))[2] == "Owes 1 favor"
}

test "two tabs can't spend one favor twice" {
  set_time_limit(180s)
  var village = two_kites()
  tab = open_village(village)
  click_each(tab, ["Breed Kite", "Borrow a parent", her_fish])

  village.spawn(Pick { year: 1, id: 11 }, Pick { year: 2, id: 0 }, 9)
  tab.store(:local, "comets", json.encode(village), is_heard: false)
  tab.click("Hatch forty more")
  expect tab.is_visible("The game had moved on in another tab. Here it is as it stands.")
  expect saved_village(tab) == village and tab.is_visible("Week 1 of 10")
}

test "a tab that's choosing a fish to borrow follows another that starts over" {
  set_time_limit(120s)
  tab = open_village(two_kites())
  click_each(tab, ["Breed Kite", "Borrow a parent"])
  tab.store(:local, "comets", json.encode(Village(5)))
  expect tab.is_visible("Week 1 of 10") and tab.count(role(:dialog)) == 0
}

test "picking a fish to borrow brings its card and the button that hatches into view" {
  set_time_limit(180s)
  tab = open_village(two_kites())
  for (width, height) in [(1280, 720), (390, 740), (320, 568), (740, 360), (900, 600)] {
    tab.resize(width, height)
    click_each(tab, ["Borrow a parent", her_fish])
    expect is_in_view(tab, her_fish, height) and is_in_view(tab, "Hatch forty more", height)
    tab.reload()
  }
}
