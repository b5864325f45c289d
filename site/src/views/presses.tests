import test_tabs { BoundingBox, BrowserTab, css, wait }
import ../rules/village { Village }
import ../scene/point { Point }
import ../testing/keeper { click_each, open_game, open_village, pass_week, saved_village, tap_each }
import ../testing/samples { down_to_six, even_summer, scored_summer, two_kites, village_in }

with test_tabs

fn top_layer(tab: BrowserTab) -> Str {
  if tab.count(css("dialog")) > 0 { "dialog" } else { "html" }
}

// Puts a finger on a point of the window, whatever is there.
fn touch(tab: BrowserTab, at: Point) {
  layer = css(top_layer(tab))
  box = tab.bounding_box(layer)
  tab.finger_down(layer, at.x - box.x, at.y - box.y)
}

fn tap_at(tab: BrowserTab, at: Point) {
  touch(tab, at)
  tab.finger_up()
}

fn foot_of(box: BoundingBox) -> Point { Point(box.x + box.width / 2.0, box.y + box.height - 12.0) }

// Scrolls until the target ends this far down the window.
fn scroll_until(tab: BrowserTab, target: Str, bottom: Int) {
  tab.hover(target)
  box = tab.bounding_box(target)
  tab.scroll_by(target, 0.0, box.y + box.height - F64(bottom))
}

// What a press can spend for good.
data Spent { looks: Int, favors: Int, broods: Int }

fn spent(tab: BrowserTab) -> Spent {
  village = saved_village(tab)
  Spent {
    looks: village.summer.brood.count(fish => fish.inspection is not none),
    favors: village.lenders.size,
    broods: village.year(),
  }
}

// A screen of the game, the taps that lead there, and what's then scrolled to the window's foot.
data Scene { is_over: Bool = false, steps: List<Text>, lowest: Text? = none }

fn on_a_phone(village: Village, scene: Scene) -> BrowserTab {
  tab = open_village(village)
  tab.resize(390, 740)
  tap_each(tab, scene.steps)
  if scene.lowest is some(target) { scroll_until(tab, target, 730) }
  wait(1s)
  tab
}

const last_card = css(".borrowing .pairing button:last-child")

test "a slow second tap on a fish to borrow doesn't hatch the brood" {
  set_time_limit(120s)
  (width, height) = each((390, 740), (375, 667))
  tab = open_village(two_kites())
  tab.resize(width, height)
  tap_each(tab, ["Breed Kite", "Borrow a parent"])
  tab.hover(last_card)
  spot = foot_of(tab.bounding_box(last_card))
  tap_at(tab, spot)
  wait(600ms)
  hatch = tab.bounding_box("Hatch forty more")
  expect hatch.y < spot.y < hatch.y + hatch.height
  tap_at(tab, spot)
  expect saved_village(tab).year() == 2 and tab.is_visible("Summer's end")
  expect tab.count(css(".pairing [aria-pressed=true]")) == 2
  expect tab.texts(css(".wishes small"))[2] == "Owes 1 favor"

  wait(2s)
  tap_at(tab, spot)
  expect tab.is_visible("Week 1 of 10") and saved_village(tab).favors(:pia) == 0
}

test "a slow second tap on the button that ends a week, or hatches, spends no look" {
  set_time_limit(120s)
  is_hatching = each(false, true)
  tab = open_game(if is_hatching { scored_summer(25) } else { even_summer() })
  tab.resize(390, 740)
  steps: List<Text> = if is_hatching { ["Breed Fry 0", "Breed Fry 1"] } else { ["Feed flakes"] }
  tap_each(tab, steps)
  button = if is_hatching { "Hatch forty more" } else { "End the week" }
  scroll_until(tab, button, 730)
  spot = foot_of(tab.bounding_box(button))
  tap_at(tab, spot)
  wait(600ms)
  tap_at(tab, spot)
  expect tab.count(css(".bowl")) == 0 and tab.is_visible("6 looks in the bowl left")
  expect tab.is_visible(if is_hatching { "Week 1 of 10" } else { "Week 2 of 10" })

  // There was a card under the finger.
  wait(400ms)
  tap_at(tab, spot)
  expect tab.count(css(".bowl")) == 1
}

test "for a second after borrowing, ending a week or a summer, or hatching, a press there does nothing" {
  set_time_limit(180s)
  (village, scene) = each(
    (village_in(even_summer()), Scene { steps: ["Keep", "Feed flakes"], lowest: "End the week" }),
    (village_in(down_to_six()), Scene { steps: ["Feed flakes"], lowest: "End the summer" }),
    (two_kites(), Scene { steps: ["Breed Fry 0", "Breed Fry 1"], lowest: "Hatch forty more" }),
    (two_kites(), Scene { steps: ["Breed Fry 0", "Borrow a parent"], lowest: last_card }),
  )

  tab = on_a_phone(village, scene)
  spot = foot_of(tab.bounding_box(scene.lowest else panic("each scene has one")))
  tap_at(tab, spot)
  wait(600ms)
  screen = tab.screen()
  tap_at(tab, Point(spot.x + 15.0, spot.y - 15.0))

  // A press elsewhere doesn't cut the second short, nor does a finger that lingers outlast it.
  tap_at(tab, Point(20.0, 20.0))
  wait(390ms)
  touch(tab, spot)
  wait(100ms)
  tab.finger_up()
  expect tab.screen() == screen
  tap_at(tab, spot)
  expect tab.screen() != screen
}

test "a pick elsewhere works at once after ending a week, and so do keys" {
  set_time_limit(120s)
  tab = on_a_phone(village_in(even_summer()), Scene {
    steps: ["Feed flakes"],
    lowest: "End the week",
  })

  spot = foot_of(tab.bounding_box("End the week"))
  tap_at(tab, spot)
  wait(200ms)
  if each(false, true) {
    tab.press_in("Fry 7", "enter")
  } else {
    tap_at(tab, Point(spot.x - 50.0, spot.y))
  }

  expect tab.count(css(".bowl")) == 1 and spent(tab).looks == 1
  tab.press("escape")
  expect tab.is_visible("5 looks in the bowl left")
}

test "a week that's ended by a key leaves no place where a press is ignored" {
  set_time_limit(120s)
  tab = open_game(even_summer())
  for _ in 0..2 {
    tab.click("Feed flakes")
    tab.press_in("End the week", "enter")
  }

  pass_week(tab)
  expect tab.is_visible("Week 4 of 10")
}

test "two picks of one card still mark it and unmark it" {
  set_time_limit(120s)
  tab = open_game(even_summer())
  click_each(tab, ["Keep", "Fry 4"])
  expect tab.texts(css(".plan-keep .name")) == ["Fry 4"]
  wait(600ms)
  tab.click("Fry 4")
  expect tab.count(css(".plan-keep")) == 0
}

test "a second tap where a dialog was spends no look, but may still mark a fish" {
  set_time_limit(120s)
  tab = on_a_phone(village_in(even_summer()), Scene { steps: ["Fry 2"] })
  spot = foot_of(tab.bounding_box("Put it back"))
  tap_at(tab, spot)
  wait(600ms)
  tap_at(tab, spot)
  expect spent(tab).looks == 1 and tab.count(css(".bowl")) == 0
  tab.press("k")
  tap_at(tab, spot)
  expect tab.count(css(".plan-keep")) == 1
}

test "a choice in the menu's list may have been anywhere, so no tap spends a look for a second" {
  set_time_limit(120s)
  tab = open_village(village_in(even_summer(), 2))
  tab.type("Which summer", "Summer 1")
  tab.click("Which summer")
  tab.type("Which summer", "Summer 2")
  wait(600ms)
  tab.click("Fry 2")
  expect spent(tab).looks == 0
  wait(400ms)
  tab.click("Fry 2")
  expect spent(tab).looks == 1
}

const scenes: List<Scene> = [
  Scene { steps: ["Feed flakes"], lowest: "End the week" },
  Scene { steps: ["Fry 2"] },
  Scene { steps: ["Guide"] },
  Scene { steps: ["Record"] },
  Scene { steps: ["Start over"] },
  Scene { is_over: true, steps: ["Breed Fry 0", "Breed Fry 1"], lowest: "Hatch forty more" },
  Scene { is_over: true, steps: ["Breed Fry 0", "Borrow a parent"], lowest: last_card },
]

// The foot of each button in the window, with only the last of each list of fish, and a place
// that's outside any dialog.
fn spots_on(tab: BrowserTab) -> List<Point> {
  others =
    ".roster li:not(:last-child) *, .grown li:not(:last-child) *, .pairing > :not(:last-child)"
  buttons = tab.bounding_boxes(css("{top_layer(tab)} button:enabled:not({others})"))
  buttons.map(foot_of).filter(spot => 0.0 < spot.y < 740.0) + [Point(40.0, 735.0)]
}

test "on every screen, whatever is tapped, a second tap there spends nothing more" {
  set_time_limit(300s)
  scene = scenes[each(0..scenes.size)]
  village = if scene.is_over { two_kites() } else { village_in(even_summer(), 2) }
  var tab = on_a_phone(village, scene)
  start = (tab.screen(), tab.bounding_box(css("html")))
  for spot in spots_on(tab) {
    if (tab.screen(), tab.bounding_box(css("html"))) != start {
      tab.close()
      tab = on_a_phone(village, scene)
    }

    tap_at(tab, spot)
    once = spent(tab)
    wait(900ms)
    tap_at(tab, spot)
    expect spent(tab) == once
    wait(1s)
  }
}
