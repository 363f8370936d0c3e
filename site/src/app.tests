import test_tabs { css, open_tab }

test "the room is drawn with its furniture" with test_tabs {
  expect open_tab("/").count(css(".piece")) == 7
}

test "each guest has an arrow" with test_tabs {
  tab = open_tab("/")
  expect tab.count(css(".figure")) == 3 and tab.count(css(".shuffle")) == 3
}
