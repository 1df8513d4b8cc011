import test_tabs { css, open_tab }

test "the map has a house for everyone" with test_tabs {
  expect open_tab("/").count(css(".plot")) == 40
}
