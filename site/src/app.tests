import test_tabs { open_tab, role }
import ./keeper { pass_week, saved_summer }

with test_tabs

test "a first visit hatches forty fish, and a reload finds the same ones" {
  tab = open_tab("/")
  tab.set_frame_rate(2)
  expect tab.is_visible(role(:img, "A pond with 40 goldfish"))
  pass_week(tab)
  brood = saved_summer(tab).brood
  tab.reload()
  tab.click("Feed flakes")
  expect tab.is_visible("Week 2 of 10") and saved_summer(tab).brood == brood
}
