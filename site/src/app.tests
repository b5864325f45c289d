import test_tabs { open_tab, role }

test "forty fish swim in the pond" with test_tabs {
  expect open_tab("/").is_visible(role(:img, "A pond with 40 goldfish"))
}
