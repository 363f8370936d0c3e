// app.tests has a plan of the room.
import test_tabs { css, open_tab }
import ../helpers/picture { remark, square_of, square_under }
import ../helpers/player { click_door, click_each, press_each }

with test_tabs

test "a click on the floor walks there, and one undo takes back the whole walk" {
  tab = open_tab("/")
  click_each(tab, "E3")
  expect square_of(tab, "you") == (4, 2)
  press_each(tab, "z")
  expect square_of(tab, "you") == (0, 3)
}

test "a click that can't be obeyed says why" {
  tab = open_tab("/")
  click_each(tab, "B2")
  expect remark(tab) == "Maureen isn't in your row or column."
  click_each(tab, "A1")
  expect remark(tab) == "You can't get there from here." and square_of(tab, "you") == (0, 3)
  click_door(tab)
  expect remark(tab) == "You can't leave yet. Not with 3 witnesses."
}

test "the door opens once everyone is pink" {
  set_time_limit(120s)
  tab = open_tab("/")
  click_each(tab, "B4 B3 E3 D3 A2")
  expect tab.count(css(".leaf.open")) == 0
  click_each(tab, "B2")
  expect tab.count(css(".leaf.open")) == 1
  click_door(tab)
  expect remark(tab) == "You slip out into the night."
}

test "a guest has a ring on the square where they'd land, unless they're wedged in" {
  // In this room, the guest on C2 would shuffle to B2.
  tab = open_tab("/?room=12")
  expect tab.attribute(css("[data-square=C2] .landing"), "visibility") is none
  expect square_under(tab, "[data-square=C2] .landing") == (1, 1)
  expect tab.attribute(css("[data-square=D2] .landing"), "visibility") == "hidden"
}

test "once everyone is pink you can step past a guest, and undo puts you both back" {
  tab = open_tab("/")
  click_each(tab, "B4 B3 E3 D3 A2 B2 B2")
  press_each(tab, "up")
  expect square_of(tab, "you") == (1, 0) and square_of(tab, "maureen") == (1, 1)
  expect remark(tab) == "Everyone is pink, and will let you past. Head for the door."
  press_each(tab, "z")
  expect square_of(tab, "you") == (1, 1) and square_of(tab, "maureen") == (1, 0)
}
