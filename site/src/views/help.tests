import test_tabs { css, open_tab }

test "the help has the rules and the keys, and Escape closes it" with test_tabs {
  tab = open_tab("/")
  tab.click("How to play")
  tab.click("Keys")
  expect tab.count(css("dialog figure")) == 3 and tab.is_visible("Wave left")
  tab.press("escape")
  expect tab.count(css("dialog")) == 0
}
