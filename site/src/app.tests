import test_tabs { css, open_tab }

test "the room is drawn with its furniture" with test_tabs {
  expect open_tab("/").count(css(".piece")) == 7
}
