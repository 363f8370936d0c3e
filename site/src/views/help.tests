import test_tabs { css, open_tab }

test "the help has the rules and the keys, and Escape closes it" with test_tabs {
  tab = open_tab("/")
  tab.click("How to play")
  tab.click("Keys")
  expect tab.count(css("dialog figure")) == 5 and tab.is_visible("Wave left")
  expect tab.texts(css(".newcomers strong")) == ["The waiter", "Nosy guests"]
  expect tab.count(css("dialog .tray")) == 1 and tab.count(css("dialog .opera-glasses")) == 2
  expect tab.has_text(css("dialog"), "Send one home lets you practice")
  tab.press("escape")
  expect tab.count(css("dialog")) == 0
}
