import ./plan { party }

fn wave_east(text: Str) -> Reaction { party(text).reaction(party(text).you, :east) }

fn played(text: Str, move: Move) -> Party { party(text).after([move]) }

test "a guest who faces you is fooled by anyone behind them, however far off or hidden" {
  expect wave_east("you <^ ^>") == :fooled(0)
  expect wave_east("you . <^ . . >v*") == :fooled(0)
  expect wave_east("you <^ plant ^>") == :fooled(0)
}

test "a pink guest falls for it again" { expect wave_east("you <^* ^>") == :fooled(0) }

test "a guest with nobody behind them comes over, and that's the end" {
  expect wave_east("you <^ cat") == :chats(0)
  expect wave_east(">^ you <^") == :chats(1)
  var cornered = played("you <^ .\n. . ^>", :wave(:east))
  expect cornered.status == :cornered(0)
  expect not cornered.play(:step(:south))
}

test "a guest who faces another way misses the wave, and hides whoever is behind" {
  expect wave_east("you {each(">^", "^>", "v<")} <^ <^") == :looks_elsewhere(0)
  expect wave_east("you >^") == :looks_elsewhere(0)
}

test "you can wave over low furniture, but not through tall furniture" {
  expect wave_east("you {each("cake", "punch", "cat", "music")} <^ <^") == :fooled(0)
  expect wave_east("you {each("plant", "lamp", "books")} <^ <^") == :nobody_there
}

test "a fooled guest takes the side that they favor, or else the other, or else stays" {
  expect played(". . .\nyou <^ <^\n. . .", :wave(:east)) == party(". <^* .\nyou . <^\n. . .")
  expect played(". cat .\nyou <^ <^\n. . .", :wave(:east)).guests[0].at == Square(1, 2)
  expect played("you <^ <^\n. ^> .", :wave(:east)) == party("you <^* <^\n. ^> .")
}

test "walls, guests and furniture stop a step" {
  var boxed_in = party("you <^\ncake .")
  expect not boxed_in.play(:step(each(Direction.all)))
  expect played("you . <^", :step(:east)).you == Square(1, 0)
}

test "you leave by the door, once everyone is pink" {
  expect played("you <^* <^*", :step(:north)).status == :gone
  expect played("you <^* <^", :step(:north)).status == :mingling
  expect played(". you <^*", :step(:north)).status == :mingling
}

test "a guest changes places with you once everyone is pink, and not before" {
  expect played("you <^* <v*", :step(:east)) == party("<^* you <v*")
  expect played("you <^* <v", :step(:east)) == party("you <^* <v")
  expect played("you cat <v*", :step(:east)) == party("you cat <v*")
}

test "the waiter counts as someone behind, and blocks a view, a step and a shuffle" {
  expect wave_east("you <^ lamp W^") == :fooled(0)
  expect wave_east("you W< <^ <^") == :waiter_ignores
  expect wave_east("you lamp W<") == :nobody_there
  expect played("you W> <^", :step(:east)) == party("you W> <^")
  expect played(". W> .\nyou <^ <^\n. . .", :wave(:east)).guests[0].at == Square(1, 2)
}

test "a wave that fools nobody leaves the waiter as he was" {
  text = each("you . W<", "you >^ W> .", "you <^\nW> .", "you .\nW> .")
  expect played(text, :wave(:east)).waiter == party(text).waiter
}

test "the waiter goes one square when a guest is fooled, even a pink one" {
  expect played("you {each("<^", "<^*")} W> . .", :wave(:east)) == party("you <^* . W> .")
}

test "a wall, furniture, a guest or you turn the waiter round" {
  expect played("you <^ W>", :wave(:east)) == party("you <^* W<")
  obstacle = each("cat", "lamp", "^>")
  expect played("you <^ . W> {obstacle}", :wave(:east)) == party("you <^* . W< {obstacle}")
  expect played(". W> you <^ <^", :wave(:east)) == party(". W< you <^* <^")

  // He's on the doormat, and the door has just opened.
  expect played("W^ >^ you", :wave(:west)) == party("Wv >^* you")
}

test "the waiter moves after the shuffle" {
  expect played(". . .\nyou <^ W<", :wave(:east)) == party(". <^* .\nyou W< .")
  expect played("W> . .\nyou <^ <^", :wave(:east)) == party("W< <^* .\nyou . <^")
}

test "a guest gets a square that the waiter was heading for too" {
  start = party("lamp . you . .\n. . . Wv .\n. . ^> . .\n. <v v< . .\n. . . . .", door: 3)
  after = start.after([:wave(:south)])
  expect start.shuffle(start.guests[0]) == :east and after.guests[0].at.label() == "D3"
  expect after.waiter == Waiter { at: Square(3, 1), heading: :north }
}

test "the waiter is no witness, and keeps his heading as he lets you past" {
  expect played("you Wv <^*", :step(:east)) == party("Wv you <^*")
  expect played("you Wv <^*", :step(:north)).status == :gone
}

// The guest on B2 is fooled, and shuffles up to B1. This is the way that the one on D1 then faces.
fn onlooker(guest: Str, between: Str = ".", below: Str = ".") -> Direction {
  after = played(". . {between} {guest}\nyou <^ {below} ^>", :wave(:east))
  after.guests[after.guest_at(Square(3, 0)) else panic("they've moved")].facing
}

test "a nosy guest turns to whoever is fooled, whichever way they faced, and even if they're pink" {
  expect onlooker(each("^>?", ">v?", "v<?", "<^?", "^>?*")) == :west
  expect onlooker("^>") == :north
}

test "a nosy guest sees over low furniture, but not past anything tall or anybody" {
  expect onlooker("^>?", between: "cake") == :west
  expect onlooker("^>?", between: each("books", "^>", "^>?", "W^")) == :north
  expect played("^>? you <^ <^", :wave(:east)) == party("^>? you <^* <^")
}

test "a nosy guest looks once the shuffle and the waiter's move are over" {
  expect onlooker("^>?", below: "W^") == :north
  expect onlooker("^>?", between: "Wv") == :west
  expect played(". . .\nyou <^ ^>?", :wave(:east)) == party(". <^* .\nyou . ^>?")
}

test "a cake doesn't block a stare, but a bookcase does, and so does the waiter where he ends up" {
  (d2, d3, facing) = each(
    (".", "cake", Direction.east),
    (".", "books", Direction.north),
    ("Wv", ".", Direction.north),
    (".", "W^", Direction.east),
  )
  start = party("""
    lamp . . . . .
    . . . {d2} . .
    . <^ ^>? {d3} . .
    . <^ . . >^ you
    . . . . . .
    """)
  expect start.after([:wave(:west)]).guests[1].facing == facing
}

test "every nosy guest in sight turns, and keeps their hand, but the fooled one doesn't" {
  expect played(". ^>? .\nyou <^? ^<?\n. >^? .", :wave(:east))
    == party(". v<? .\nyou <^?* <v?\n. ^<? .")
}

test "a pink guest who is fooled again is stared at, but a missed wave turns nobody" {
  expect played("you <^* ^>?", :wave(:east)) == party("you <^* <^?")
  expect played("you >^ ^>?", :wave(:east)) == party("you >^ ^>?")
}

test "a plan with a mistake in it is refused" {
  expect plan.parse(each("", ". <^", "you <>", "you sofa", "you W< W>", "you .\n.")) is none
}
