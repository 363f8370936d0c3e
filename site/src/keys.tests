// app.tests has a plan of the room.
import test_tabs { wait }
import ./helpers/picture { remark, square_of }
import ./helpers/player { click_each, open_quietly, press_each }

with test_tabs

test "a step into the wall takes no turn, and Ctrl+Z undoes one that does" {
  tab = open_quietly("/?room=1")
  press_each(tab, "left")
  expect remark(tab) == "“Sorry. Sorry.” There's no way through." and tab.is_visible("0 turns")
  press_each(tab, "right")
  expect square_of(tab, "you") == (1, 3) and tab.is_visible("1 turn")
  press_each(tab, "ctrl+z")
  expect square_of(tab, "you") == (0, 3) and tab.is_visible("0 turns")
}

test "a key that's held down doesn't wave again, but a fresh press does" {
  tab = open_quietly("/?room=1")

  // Only a key that's down can repeat, so W goes down first, and its wave is taken back.
  tab.key_down("w")
  tab.click("Undo")
  click_each(tab, "B4 B3")
  tab.key_repeat("w")
  wait(10s)
  expect remark(tab) == "Clive blames an old cricket injury." and tab.is_visible("2 turns")
  tab.key_up("w")
  press_each(tab, "w")
  expect remark(tab) == "Maureen isn't facing you, and misses it." and tab.is_visible("3 turns")
}
