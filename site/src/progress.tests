// What the browser remembers of the rooms that you've finished.
import test_tabs { css, wait }
import ./helpers/picture { square_of }
import ./helpers/player {
  leave_after, open_quietly, play, press_each, starred_results, through_the_hall,
}

with test_tabs

test "the best result is kept, and the next visit starts in the next room" {
  set_time_limit(120s)
  tab = open_quietly("/")
  for detour in ["s s", "", "s"] {
    press_each(tab, "{detour} {through_the_hall}")
    tab.click("Play again")
  }

  tab.reload()
  expect tab.is_visible("Room 2 of 18")
  tab.click("Rooms")
  expect tab.texts(css(".rooms small"))[..2] == ["19 turns", "4 guests"]
}

test "someone who finished the first twelve rooms comes back to the thirteenth" {
  tab = open_quietly("/", results: starred_results(List.filled_by(12, i => (i + 1, 101 + i))))
  expect tab.is_visible("Room 13 of 18")
  play(tab, evening.chapters[12].puzzle().solution)
  tab.reload()
  tab.click("Rooms")
  expect tab.texts(css(".rooms small"))
    == List.filled_by(12, i => "{101 + i} turns")
      + ["25 turns", "5 guests", "4 guests", "6 guests", "7 guests", "10 guests"]
  expect tab.count(css(".rooms .star")) == 13
}

test "fooling someone twice costs the star, and a slower game with a star replaces that result" {
  set_time_limit(120s)

  // A guest who is wedged in doesn't move, so the same wave fools them again.
  puzzle = evening.chapters[5].puzzle()
  moves = puzzle.solution
  places =
    List.filled_by(moves.size + 1, n => puzzle.start.after(moves[..n]).guests.map(it => it.at))
  is_wedged = List.filled_by(moves.size, n => moves[n] is :wave(_) and places[n] == places[n + 1])
  wedged = is_wedged.find(true) else panic("nobody is wedged in")

  tab = open_quietly("/?room=6")
  play(tab, moves[..wedged + 1] + moves[wedged..])
  expect tab.has_text(css(".ending"), "Somebody had to wave twice") and tab.count(css(".star")) == 0
  tab.click("Rooms")
  expect tab.texts(css(".rooms small"))[5] == "{moves.size + 1} turns"
    and tab.count(css(".star")) == 0
  tab.click(css(".rooms a", showing: "The Pantry"))
  press_each(tab, "s s s")
  play(tab, moves)
  tab.click("Rooms")
  expect tab.texts(css(".rooms small"))[5] == "{moves.size + 3} turns"
    and tab.count(css(".rooms .star")) == 1
}

test "undoing your way back in through the door leaves the result saved" {
  tab = open_quietly("/?room=1")
  leave_after(tab, "B4 B3 E3 D3 A2 B2")
  expect tab.texts(css(".ending p")) == ["Out in 19 turns. Everybody waved exactly once."]
  expect tab.count(css(".ending .star")) == 1

  tab.click("Undo")
  wait(10s)
  expect square_of(tab, "you") == (0, 1) and tab.is_visible("15 turns")
  tab.click("Rooms")
  expect tab.texts(css(".rooms li:first-child :is(strong, small)")) == ["The Hall", "19 turns"]
  expect tab.count(css(".rooms li:first-child .star")) == 1
}
