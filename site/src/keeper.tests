// What the page tests share.
import json
import test_tabs { BrowserTab, open_blank_tab }
import ./rules/summer { Summer }

pub fn open_game(summer: Summer) -> BrowserTab {
  tab = open_blank_tab()
  tab.set_frame_rate(2)
  tab.store(:local, "comets", json.encode(summer))
  tab.visit("/")
  tab
}

pub fn saved_summer(tab: BrowserTab) -> Summer {
  json.decode<Summer>(tab.stored(:local, "comets") else panic("nothing is saved"))
}

pub fn pass_week(tab: BrowserTab) {
  tab.click("Feed flakes")
  tab.click("End the week")
}
