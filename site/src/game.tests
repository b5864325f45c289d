import test_tabs { BrowserTab, css, open_blank_tab }
import ./keeper { open_saved, pass_week }

with test_tabs

fn says(tab: BrowserTab, words: Str) -> Bool { tab.has_text(css("body"), words) }

fn expect_a_week_to_last(tab: BrowserTab) {
  pass_week(tab)
  tab.reload()
  expect tab.is_visible("Week 2 of 10")
}

test "a damaged save with no room for a copy stays until Start over, and then saving works" {
  set_time_limit(180s)
  text = "x".repeat(3_000_000)
  tab = open_saved(text)
  expect not says(tab, "has been set aside")
  expect says(tab, "no room to set it aside. Start over will discard it.")
  pass_week(tab)
  for step in ["Start over", "Cancel"] { tab.click(step) }
  expect tab.stored(:local, "comets") == text

  for step in ["Start over", "Empty the ponds"] { tab.click(step) }
  screen = tab.screen()
  tab.reload()
  expect tab.screen() == screen and not says(tab, "no room")
  expect_a_week_to_last(tab)
}

test "a damaged save with room for a copy is set aside whole" {
  set_time_limit(180s)
  text = "x".repeat(2_000_000)
  tab = open_saved(text)
  expect says(tab, "has been set aside") and not says(tab, "no room")
  expect_a_week_to_last(tab)
  expect tab.stored(:local, "comets.unread") == text
}

test "a short damaged save isn't said to be set aside in storage that takes no more writes" {
  set_time_limit(120s)
  tab = open_blank_tab()
  tab.set_frame_rate(2)
  tab.store(:local, "comets", "short")
  tab.set_storage_full(true)
  tab.visit("/")
  expect not says(tab, "has been set aside") and says(tab, "no room")
  expect tab.stored(:local, "comets") == "short"
}
