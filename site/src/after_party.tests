// The waiter and the nosy guests, as the page shows them. story/evening.stet has the rooms' plans.
import test_tabs { BrowserTab, css, wait }
import ./helpers/picture { arrows, label_of, remark, square_of, waiter_shown }
import ./helpers/player { click_door, click_each, leave_after, open_quietly, press_each }

with test_tabs

test "the waiter walks on after each shuffle, and is enough to fool a guest" {
  tab = open_quietly("/?room=13")
  expect tab.is_visible("3 witnesses to go") and waiter_shown(tab) == "B2 east"
  click_each(tab, "C1 C3")
  expect label_of(tab, "D3").starts_with("D3: Bernie, pink") and waiter_shown(tab) == "C2 east"
  click_each(tab, "C5 C4")
  expect label_of(tab, "D4").starts_with("D4: Oona, pink") and waiter_shown(tab) == "D2 east"
  click_each(tab, "A4 B4")
  expect label_of(tab, "B5").starts_with("B5: Keith, pink") and waiter_shown(tab) == "E2 east"
  expect remark(tab) == "The waiter glides right. That's everyone. Head for the door."
  click_door(tab)
  expect tab.texts(css(".ending p")) == ["Out in 25 turns. Everybody waved exactly once."]
  tab.click("Next room")
  expect tab.is_visible("Room 14 of 18")
}

test "standing in the waiter's way turns him round, and hints and undo allow for that" {
  tab = open_quietly("/?room=13")
  click_each(tab, "C2 C3")
  expect square_of(tab, "bernie") == (3, 2) and waiter_shown(tab) == "B2 west"
  tab.click("Hint")
  expect remark(tab).starts_with("There's no way out from here")
  press_each(tab, "z")
  expect waiter_shown(tab) == "B2 east" and label_of(tab, "B2") == "B2: the waiter, heading right"
  expect label_of(tab, "C3") == "C3: Bernie, faces up, shuffles right"
  tab.click("Hint")
  expect remark(tab) == "Stand on the footprints at C1, and wave at Bernie."
}

test "a wave at the waiter takes a turn, and a bump takes none" {
  tab = open_quietly("/?room=13")
  click_each(tab, "B2")
  expect remark(tab) == "The waiter isn't in your row or column."
  click_each(tab, "C1 C3 {each("C4", "C2")}")
  expect remark(tab) == "The waiter ignores you. Nobody has ever caught his eye."
  expect tab.is_visible("6 turns") and tab.count(css(".ending")) == 0
  expect ["bernie", "keith", "oona"].map(who => square_of(tab, who)) == [(3, 2), (1, 3), (2, 3)]
  press_each(tab, "down")
  expect tab.is_visible("6 turns") and square_of(tab, "you") == (2, 0)
  expect waiter_shown(tab) == "C2 east"
}

test "once every guest is pink, the waiter changes places with you and keeps his heading" {
  tab = open_quietly("/?room=13")
  click_each(tab, "C1 C3 C5 C4 A4 B4")
  press_each(tab, "up up right right right right")
  expect square_of(tab, "you") == (4, 1) and tab.is_visible("24 turns")
  expect waiter_shown(tab) == "D2 east"
}

// The way that the nosy guest in room 15 is drawn facing, and the way of their arrow.
fn nosy_shown(tab: BrowserTab) -> Text {
  gaze = tab.attribute(css("[data-person=maureen] .figure"), "data-gaze") else "missing"
  "{gaze}/{arrows(tab)[1]}"
}

test "a nosy guest turns to stare, arrow and all, and can then be fooled from that side" {
  tab = open_quietly("/?room=15")
  expect tab.count(css(".actor .opera-glasses")) == 1
  expect tab.count(css("[data-person=maureen] .opera-glasses")) == 1
  click_each(tab, "F4 E4")
  expect square_of(tab, "priya") == (4, 2) and nosy_shown(tab) == "east/south"
  expect remark(tab) == "Maureen turns to stare at Priya."
  expect label_of(tab, "C3") == "C3: Maureen, nosy, faces right, shuffles down"
  press_each(tab, "z")
  expect nosy_shown(tab) == "north/east"
  leave_after(tab, "E4 D3 C3 A4 B4 A3 B3")
  expect tab.texts(css(".ending p")) == ["Out in 26 turns. Everybody waved exactly once."]
}

test "the waiter stays put until the shuffle has been shown" {
  tab = open_quietly("/?room=13")
  click_each(tab, "C1")
  tab.press("s")
  wait(4500ms)
  expect square_of(tab, "bernie") == (3, 2) and waiter_shown(tab) == "B2 east"
  wait(1s)
  expect waiter_shown(tab) == "C2 east" and remark(tab) == "The waiter glides right."
}
