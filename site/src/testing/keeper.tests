// What a keeper does with the page, and how a test reads it back.
import json
import test_tabs { BrowserTab, css, open_blank_tab, wait }
import ../rules/look { Shade }
import ../rules/summer { Summer }
import ../rules/village { Village }
import ./samples { village_in }

// A tab that's yet to visit the page. Every frame of a wait has to be drawn, so it has few.
pub fn new_tab() -> BrowserTab {
  tab = open_blank_tab()
  tab.set_frame_rate(2)
  tab
}

// Opens the page on whatever is saved, if anything is.
pub fn open_page() -> BrowserTab {
  tab = new_tab()
  tab.visit("/")
  tab
}

pub fn open_game(summer: Summer) -> BrowserTab { open_village(village_in(summer)) }

pub fn open_village(village: Village) -> BrowserTab {
  tab = open_saved(json.encode(village))

  // If the page didn't believe this summer, the test would go on with some other fish.
  expect saved_summer(tab) == village.summer
  tab
}

pub fn open_saved(text: Str) -> BrowserTab {
  tab = new_tab()
  tab.store(:local, "comets", text)
  tab.visit("/")
  tab
}

pub fn click_each(tab: BrowserTab, targets: [Str]) {
  for target in targets { tab.click(target) }
}

pub fn tap_each(tab: BrowserTab, targets: [Str]) {
  for target in targets { tab.tap(target) }
}

pub fn press_each(tab: BrowserTab, keys: [Str]) {
  for key in keys { tab.press(key) }
}

// It waits until the place that was pressed takes presses again.
pub fn pass_week(tab: BrowserTab) {
  tab.click("Feed flakes")
  tab.click("End the week")
  wait(1s)
}

// Another tab saves this summer, while this one is frozen and doesn't hear of it.
pub fn save_unheard(tab: BrowserTab, summer: Summer) {
  tab.store(:local, "comets", json.encode(village_in(summer)), is_heard: false)
}

pub fn saved_summer(tab: BrowserTab) -> Summer { saved_village(tab).summer }

pub fn saved_village(tab: BrowserTab) -> Village {
  json.decode<Village>(tab.stored(:local, "comets") else panic("nothing is saved"))
}

// Names a pixel's color as a person would. Water has no shade.
pub fn shade_of(red: Int, green: Int, blue: Int) -> Shade? {
  // A white fin is a touch greener than it is red, but far lighter than any water.
  if red > 230 and green > 230 and blue > 230 { return :white }
  if red <= green { return none }
  if blue > 130 { :white } else if red > 2 * green { :red } else { :bronze }
}

// The shade that a canvas shows at a point, which is given in fractions of its width and height.
pub fn shade_on(tab: BrowserTab, canvas: Str, x: F64, y: F64) -> Shade? {
  box = tab.bounding_box(canvas)
  color = tab.color_at(canvas, x * box.width, y * box.height)
  shade_of(color.r, color.g, color.b)
}

// Whether all of something is in a window of this height, and not under a phone's pinned pond.
pub fn is_in_view(tab: BrowserTab, target: Str, height: Int) -> Bool {
  (box, pond) = (tab.bounding_box(target), tab.bounding_box(css(".pond")))
  top = if box.x < pond.x + pond.width { max(0.0, pond.y + pond.height) } else { 0.0 }

  // The page scrolls by whole pixels.
  box.y.ceil() >= top and (box.y + box.height).floor() <= F64(height)
}

// The text of each card that has a mark.
pub fn marked(tab: BrowserTab) -> List<Text> { tab.texts(css(".plan-keep, .plan-offer")) }
