// app.tests has a plan of the room.
import test_tabs { css, open_tab }
import ../helpers/picture { remark, square_of }
import ../helpers/player { click_door, click_each, open_quietly, play, press_each, starred_results }
import ../story/evening

with test_tabs

test "a guest with nobody behind them comes to chat, and only undo gets you away" {
  tab = open_tab("/")
  press_each(tab, "up up d down")
  expect tab.texts(css(".ending p")) == ["Maureen: “Now, have I told you about my other hip?”"]
  expect square_of(tab, "you") == (0, 1) and tab.is_visible("3 turns")
  tab.click("Take it back")
  press_each(tab, "down")
  expect tab.count(css(".ending")) == 0
  expect square_of(tab, "you") == (0, 2) and square_of(tab, "maureen") == (1, 1)
}

test "the witnesses are counted down, and the turns are counted up" {
  tab = open_tab("/")
  expect tab.is_visible("3 witnesses to go") and tab.is_disabled("Undo")
  click_each(tab, "B4 B3 E3 D3")
  expect tab.is_visible("1 witness to go") and tab.is_visible("7 turns")
  expect tab.texts(css(".roster .pink")) == ["Clive", "Priya"]

  // It's seven steps round to Maureen, a wave, three steps to the mat, and one out of the door.
  click_each(tab, "A2 B2 C1")
  press_each(tab, "up")
  expect tab.texts(css(".ending p")) == ["Out in 19 turns. Everybody waved exactly once."]
}

test "you can leave once everyone is pink, even if they've shuffled across the way to the door" {
  tab = open_quietly("/?room=7")
  click_each(tab, "B5 B3 E2 C2 E3 D3 D5 D4 A4 C4 A2 B2")
  expect remark(tab).ends_with("That's everyone. Head for the door.")
  click_door(tab)
  expect remark(tab) == "You slip out into the night."
  expect tab.has_text(css(".ending"), "Everybody waved exactly once.")
}

test "Next room goes back to a skipped room only after the last" {
  set_time_limit(120s)
  (room, next) = each((12, 13), (18, 3))
  tab = open_quietly("/?room={room}", results: starred_results([(1, 101), (2, 102), (13, 113)]))
  play(tab, evening.chapters[room - 1].puzzle().solution)
  tab.click("Next room")
  expect tab.is_visible("Room {next} of 18")
}
