import test_tabs { css, open_tab }
import ../helpers/picture { remark, square_of, square_under }
import ../helpers/player { click_each, follow_hint, open_quietly, press_each }

with test_tabs

test "a hint marks where to stand, until you wave" {
  tab = open_tab("/")
  tab.click("Hint")
  expect remark(tab) == "Stand on the footprints at B4, and wave at Clive."
  expect tab.attribute(css(".footprints"), "transform") == "translate(150 352)"
  expect tab.attribute(css(".footprints"), "opacity") == "1"
  press_each(tab, "up down right")
  expect tab.count(css(".footprints")) == 1
  press_each(tab, "w")
  expect tab.count(css(".footprints")) == 0
}

test "a hint rings the guest and shows no footprints, if you're in the right place already" {
  tab = open_quietly("/?room=1")
  press_each(tab, "right h")
  expect remark(tab) == "Wave at Clive, from where you are."
  expect square_under(tab, ".pointer") == (1, 2) and square_of(tab, "clive") == (1, 2)
  expect tab.attribute(css(".footprints"), "opacity") == "0"
}

test "doing as the hints say gets you out" {
  tab = open_quietly("/?room=6")
  for _ in 0..5 { follow_hint(tab) }

  tab.press("h")
  expect remark(tab) == "Click the door, or step up from the doormat."
}

test "a hint admits to a dead end" {
  // The guest on D3 shuffles into the only gangway.
  tab = open_tab("/?room=2")
  click_each(tab, "D4 D3")
  tab.click("Hint")
  expect remark(tab).starts_with("There's no way out from here")
}
