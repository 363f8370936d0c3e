import test_tabs { BrowserTab, css, open_tab, wait }
import ../helpers/picture { arrows, is_pink, remark, square_of }
import ../helpers/player { choose_room, open_quietly, play, press_each }
import ../rules/grid { Direction }
import ../rules/party { Move }
import ../story/cast

with test_tabs

fn wave_and_check_arrows(tab: BrowserTab, wave: Move, people: [cast.Person]) {
  promised = arrows(tab)
  before = people.map(who => (square_of(tab, who.name), is_pink(tab, who.name)))
  play(tab, [wave])
  for i, who in people {
    (some((x, y)), was_pink) = before[i] else panic("{who.name} isn't drawn")
    way = if is_pink(tab, who.name) == was_pink { none } else { Direction.from_name(promised[i]) }
    expect square_of(tab, who.name) == (x + (way?.dx else 0), y + (way?.dy else 0))
  }
}

test "the whole evening can be played, and every guest goes where their arrow pointed" {
  set_time_limit(600s)
  tab = open_quietly("/")
  for n, chapter in evening.chapters {
    expect not tab.is_visible("That's the whole party. Nobody will ever speak of it again.")
    if n > 0 { tab.click("Next room") }
    expect tab.texts(css("hgroup h2")) == [chapter.title]
    people = cast.guests(chapter.start)
    for move in chapter.puzzle().solution {
      if move is :wave(_) { wave_and_check_arrows(tab, move, people) } else { play(tab, [move]) }
    }
  }

  expect tab.is_visible("That's the whole party. Nobody will ever speak of it again.")
  tab.click("Rooms")
  expect tab.count(css(".rooms .star")) == 18
}

test "leaving in the middle of a pause leaves it behind, and Back returns" {
  tab = open_tab("/?room=1")
  tab.press("right")
  tab.press("w")
  choose_room(tab, "The Buffet")
  wait(10s)
  expect tab.is_visible("Room 3 of 18") and tab.count(css("dialog")) == 0
  expect remark(tab) == "Everybody saw." and tab.is_disabled("Undo")
  tab.back()
  expect tab.is_visible("Room 1 of 18")
}

test "choosing the room that you're in starts it over, which can be undone" {
  tab = open_quietly("/?room=1")
  press_each(tab, "right w")
  choose_room(tab, "The Hall")
  expect tab.is_visible("0 turns")
  press_each(tab, "z")
  expect tab.is_visible("2 turns") and is_pink(tab, "clive")
}

test "opening a room in another tab leaves this one's game alone" {
  tab = open_quietly("/?room=1")
  press_each(tab, "right w")
  tab.click("Rooms")

  // Meta opens a tab only on a Mac. The test's browser would follow the link by itself.
  tab.key_down(each("ctrl", "shift"))
  tab.click(css(".rooms a", showing: "The Buffet"))
  expect tab.address() == "/?room=1" and is_pink(tab, "clive")
}
