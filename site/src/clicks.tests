// Clicks on points of the picture, as a mouse does. That takes Chromium, which knows what's there.
import test_tabs { BrowserTab, css, wait }
import ./helpers { click_each, is_pink, open_quietly, press_each, remark, square_of }

with test_tabs

// Heads would otherwise sway between measuring and clicking.
fn open_still(address: Str) -> BrowserTab {
  tab = open_quietly(address)
  tab.set_reduced_motion(true)
  tab
}

// The point is in the picture's units. A square is 100 by 94, and A1's far left corner is (0, 0).
fn click_at(tab: BrowserTab, x: F64, y: F64) {
  tab.point_at(css(".board"), x, y)
  tab.pointer_down()
  tab.pointer_up()
  wait(10s)
}

test "a click on your own hat or eyes does nothing, and one on the face behind waves" {
  set_time_limit(120s)
  tab = open_still("/?room=13&without=bernie")
  click_each(tab, "C5")
  for (x, y) in [(248.0, 349.0), (240.0, 373.0)] {
    click_at(tab, x, y)
    expect square_of(tab, "you") == (2, 4) and tab.is_visible("4 turns")
    expect square_of(tab, "oona") == (2, 3) and remark(tab) == "Oona is looking right at you."
  }

  click_at(tab, 250.0, 280.0)
  expect tab.has_text(css(".cornered"), "Oona: ") and tab.is_visible("5 turns")
}

test "a click on a plume waves at its owner, and one on the floor beside it walks" {
  set_time_limit(120s)
  tab = open_still("/?room=15")
  click_each(tab, "C1")
  click_at(tab, 221.0, 156.0)
  expect square_of(tab, "you") == (2, 0) and tab.is_visible("4 turns")
  expect tab.has_text(css(".cornered"), "Maureen: ")
  press_each(tab, "z")
  click_at(tab, 208.0, 102.0)
  expect square_of(tab, "you") == (2, 1) and tab.is_visible("4 turns")
}

test "a click on a guest doesn't fool the one who's standing between you" {
  tab = open_quietly("/?room=13")
  click_each(tab, "C5 C3")
  expect not is_pink(tab, "oona") and tab.is_visible("4 turns")
  expect remark(tab) == "Oona is in the way, and would think that you meant them."
}
