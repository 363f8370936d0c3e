import ../rules/plan
import ./narrator

// You fool the guest above you, and wave to your right before any of that has been shown.
fn hasty_wave(text: Str) -> List<News> {
  shown = plan.party(text)
  expect shown.reaction(shown.you, :north) is :fooled(_)
  reasons_to_hold_back(shown, shown.after([:wave(:north)]), :east)
}

test "a hasty wave waits for a stare, whatever it would have done" {
  expect hasty_wave("^> . .\nv> . .\nyou {each("<v? ^>", "<v? .", "v>? .")}") == [:guest_turned(2)]
}

test "a hasty wave waits for an arrow that the shuffle or the waiter is about to turn" {
  expect hasty_wave("^> . .\nv> . .\nyou {each("<^ ^>", "<^ .", ">^ .")}") == [:arrow_turned(2)]
  expect hasty_wave("^> . Wv .\nv> . . .\nyou . <^ ^>") == [:arrow_turned(2)]
  expect hasty_wave("^> . . .\nv> . W^ .\nyou . <^ ^>") == [:arrow_turned(2)]
}

test "a hasty wave waits if the waiter is about to leave from behind a guest, or from in front" {
  expect hasty_wave("^> . . . .\nv> . . . .\nyou . {each("<v . W^", "W^ <v .", "W^ <v ^>")}")
    == [:waiter_moved]
}

test "a hasty wave waits for the waiter to turn round, but only if it would fool someone" {
  expect hasty_wave("^> . . W^\nv> . . .\nyou . <v ^>") == [:waiter_turned(:south)]
  expect hasty_wave("^> . . W^\nv> . . .\nyou . {each("<v .", ">v ^>", ". .")}").is_empty()
}

test "if an arrow and the waiter are both about to turn, the remark tells of both" {
  room = "^> . W^\nv> . .\nyou <^ ^>"
  frame = Frame.still(plan.party(room), :east, :hesitate(hasty_wave(room)))
  expect narrator.comment(frame)
    == "Priya's arrow has changed. The waiter has turned round, and is heading down. Wave again if you mean it."
}

test "any other hasty wave goes ahead" {
  expect hasty_wave("^> . . .\nv> . . Wv\nyou . {each("<v", "<v?", ".")} .").is_empty()
  expect hasty_wave("^> . .\nv> . .\nyou . W^").is_empty()
}

// The response to a click, while the picture is up to date.
fn click(text: Str, x: Int, y: Int) -> Response {
  party = plan.party(text)
  to_click(Frame.still(party, :south, :rest), party, Square(x, y))
}

test "a click walks, waves, is refused or does nothing, by who's on the square" {
  room = "you <v <v\n. ^> cat"
  expect click(room, 0, 0) == :ignore
  expect click(room, 0, 1) == :play([:step(:south)])
  expect click(room, 1, 0) == :play([:wave(:east)])
  expect click(room, 2, 0) == :refuse(:in_the_way(cast.guest(plan.party(room), 0)))
  expect click(room, 1, 1) == :refuse(:out_of_line(cast.guest(plan.party(room), 2)))
  expect click(room, 2, 1) == :refuse(:out_of_reach)
}

test "a click past the waiter, or past a guest who's facing away, is still a wave" {
  expect click("you {each("W^", ">v")} <v", 2, 0) == :play([:wave(:east)])
}

test "a click is ignored or held back as a key would be, before it can be refused" {
  // Fooling the guest above you turns the arrow of the one on B3, who's in front of the one on C3.
  before = plan.party("^> . .\nv> . .\nyou <^ ^>")
  party = before.after([:wave(:north)])
  expect to_click(Frame.still(before, :north, :wave), party, Square(2, 2))
    == :hold_back(:east, [:arrow_turned(2)])
  expect to_click(Frame.still(party, :east, :hesitate([:arrow_turned(2)])), party, Square(2, 2))
    == :ignore
  expect to_click(Frame.still(party, :east, :rest), party, Square(2, 2)) is :refuse(:in_the_way(_))
}
