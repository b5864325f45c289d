import test_tabs { css, open_tab }

test "eight fish are drawn at four ages each" with test_tabs {
  expect open_tab("/").count(css(".portrait")) == 32
}
