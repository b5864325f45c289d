// What the page tests share.
import json
import test_tabs { BrowserTab, css, open_blank_tab, wait }
import ./rules/look { Shade }
import ./rules/summer { Summer }
import ./rules/village { Village }
import ./scene/skin { shade_of }
import ./testing/samples { village_in }

pub fn open_game(summer: Summer) -> BrowserTab { open_village(village_in(summer)) }

pub fn open_village(village: Village) -> BrowserTab {
  tab = open_saved(json.encode(village))

  // If the page didn't believe this summer, the test would go on with some other fish.
  expect saved_summer(tab) == village.summer
  tab
}

pub fn open_saved(text: Str) -> BrowserTab {
  tab = open_blank_tab()
  tab.set_frame_rate(2)
  tab.store(:local, "comets", text)
  tab.visit("/")
  tab
}

// Another tab saves this summer, while this one is frozen and doesn't hear of it.
pub fn save_unheard(tab: BrowserTab, summer: Summer) {
  tab.store(:local, "comets", json.encode(village_in(summer)), is_heard: false)
}

pub fn saved_summer(tab: BrowserTab) -> Summer { saved_village(tab).summer }

pub fn saved_village(tab: BrowserTab) -> Village {
  json.decode<Village>(tab.stored(:local, "comets") else panic("nothing is saved"))
}

// The shade that a canvas shows at a point, which is given in fractions of its width and height.
pub fn shade_on(tab: BrowserTab, canvas: Str, x: F64, y: F64) -> Shade? {
  box = tab.bounding_box(canvas)
  color = tab.color_at(canvas, x * box.width, y * box.height)
  shade_of(color.r, color.g, color.b)
}

// It waits until the place that was pressed takes presses again.
pub fn pass_week(tab: BrowserTab) {
  tab.click("Feed flakes")
  tab.click("End the week")
  wait(1s)
}

// Whether all of something is in a window of this height, and not under a phone's pinned pond.
pub fn is_in_view(tab: BrowserTab, target: Str, height: Int) -> Bool {
  (box, pond) = (tab.bounding_box(target), tab.bounding_box(css(".pond")))
  top = if box.x < pond.x + pond.width { max(0.0, pond.y + pond.height) } else { 0.0 }

  // The page scrolls by whole pixels.
  box.y.ceil() >= top and (box.y + box.height).floor() <= F64(height)
}
