// What the browser remembers of the rooms that you've finished.
import test_tabs { css, wait }
import ./helpers/picture { square_of }
import ./helpers/player { leave_after, open_quietly }

with test_tabs

test "undoing your way back in through the door leaves the result saved" {
  tab = open_quietly("/?room=1")
  leave_after(tab, "B4 B3 E3 D3 A2 B2")
  expect tab.texts(css(".ending p")) == ["Out in 19 turns. Everybody waved exactly once."]
  expect tab.count(css(".ending .star")) == 1

  tab.click("Undo")
  wait(10s)
  expect square_of(tab, "you") == (0, 1) and tab.is_visible("15 turns")
  tab.click("Rooms")
  expect tab.texts(css(".rooms li:first-child :is(strong, small)")) == ["The Hall", "19 turns"]
  expect tab.count(css(".rooms li:first-child .star")) == 1
}
