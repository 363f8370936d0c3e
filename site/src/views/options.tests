import test_tabs { open_tab, wait }
import ../helpers/picture { remark }

test "the options outlast a reload, and the pause is as long as was asked" with test_tabs {
  (pause, after_five_seconds) =
    each(("Unbearable", "…"), ("Brief", "Clive blames an old cricket injury."))
  tab = open_tab("/")
  tab.click("Options")
  expect tab.is_checked("Sound")
  tab.type("The pause", pause)
  tab.click("Sound")
  tab.reload()
  tab.press("right")
  tab.press("w")
  wait(5s)
  expect remark(tab) == after_five_seconds
  tab.click("Options")
  expect not tab.is_checked("Sound")
}
