// Most of these are played in the first room, where the door is above the third column.
//
//     plant .       .  .      lamp
//     .     Maureen .  .      .       Maureen faces left,
//     .     Clive   .  Priya  .       Clive faces down, and Priya faces right.
//     you   .       .  .      .
import test_tabs { BrowserTab, css, open_tab, wait }
import ./helpers/picture { arrows, is_pink, remark, square_of }
import ./helpers/player { open_quietly, press_each }

with test_tabs

test "the first room is drawn as it's planned" {
  tab = open_tab("/")
  expect ["you", "maureen", "clive", "priya"].map(who => square_of(tab, who))
    == [(0, 3), (1, 1), (1, 2), (3, 2)]
  expect tab.attribute(css("[data-person=maureen] .figure"), "data-facing") == "west"
  expect arrows(tab) == ["north", "east", "north"]
  expect tab.count(css(".piece")) == 2
}

test "a fooled guest waves, pauses, looks behind, flushes and then shuffles" {
  tab = open_tab("/")
  press_each(tab, "right")
  expect remark(tab) == "Clive is looking right at you." and tab.count(css(".eye-contact")) == 1
  tab.press("w")
  wait(500ms)
  expect tab.count(css("[data-person=clive] .arm.waving")) == 1
  wait(2s)
  expect remark(tab) == "…" and tab.count(css("[data-person=clive] .arm.stuck")) == 1
  wait(400ms)
  expect tab.attribute(css("[data-person=clive] .figure"), "data-gaze") == "north"
  expect not is_pink(tab, "clive")
  wait(650ms)
  expect is_pink(tab, "clive") and square_of(tab, "clive") == (1, 2)
  wait(650ms)
  expect is_pink(tab, "clive") and square_of(tab, "clive") == (2, 2)
}

test "a blocked guest shows where they'll go instead, and where they'd rather" {
  tab = open_tab("/?room=12")
  expect arrows(tab)[..3] == ["west", "nowhere", "north"]
  expect tab.attribute(css("[data-guest='0'] .blocked"), "data-way") == "east"

  // An arrow is drawn pointing up, and then turned clockwise.
  expect tab.attribute(css("[data-guest='0'] .shuffle"), "transform")
    == "translate(-34 0) rotate(270)"
}

test "random clicks don't break the page" {
  set_time_limit(120s)
  open_quietly("/?room=5").run_random_steps(80)
}

fn middle_x(tab: BrowserTab, selector: Str) -> F64 {
  box = tab.bounding_box(css(selector))
  box.x + box.width / 2.0
}

test "noses and beams point the way that a guest faces" {
  tab = open_tab("/")
  maureen = middle_x(tab, "[data-square=B2] rect")
  expect middle_x(tab, "[data-person=maureen] .nose") < maureen
  expect middle_x(tab, "[data-beam='0']") < maureen

  priya = middle_x(tab, "[data-square=D3] rect")
  expect middle_x(tab, "[data-person=priya] .nose") > priya
  expect middle_x(tab, "[data-beam='2']") > priya
}
