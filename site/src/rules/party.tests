import ./plan { party }

fn wave_east(text: Str) -> Reaction { party(text).reaction(party(text).you, :east) }

fn played(text: Str, move: Move) -> Party { party(text).after([move]) }

test "a guest who faces you is fooled by anyone behind them, however far off or hidden" {
  expect wave_east("you <^ ^>") == :fooled(0)
  expect wave_east("you . <^ . . >v*") == :fooled(0)
  expect wave_east("you <^ plant ^>") == :fooled(0)
}

test "a pink guest falls for it again" { expect wave_east("you <^* ^>") == :fooled(0) }

test "a guest with nobody behind them comes over, and that's the end" {
  expect wave_east("you <^ cat") == :chats(0)
  expect wave_east(">^ you <^") == :chats(1)
  var cornered = played("you <^ .\n. . ^>", :wave(:east))
  expect cornered.status == :cornered(0)
  expect not cornered.play(:step(:south))
}

test "a guest who faces another way misses the wave, and hides whoever is behind" {
  expect wave_east("you {each(">^", "^>", "v<")} <^ <^") == :looks_elsewhere(0)
  expect wave_east("you >^") == :looks_elsewhere(0)
}

test "you can wave over low furniture, but not through tall furniture" {
  expect wave_east("you {each("cake", "punch", "cat", "music")} <^ <^") == :fooled(0)
  expect wave_east("you {each("plant", "lamp", "books")} <^ <^") == :nobody_there
}

test "a fooled guest takes the side that they favor, or else the other, or else stays" {
  expect played(". . .\nyou <^ <^\n. . .", :wave(:east)) == party(". <^* .\nyou . <^\n. . .")
  expect played(". cat .\nyou <^ <^\n. . .", :wave(:east)).guests[0].at == Square(1, 2)
  expect played("you <^ <^\n. ^> .", :wave(:east)) == party("you <^* <^\n. ^> .")
}

test "walls, guests and furniture stop a step" {
  var boxed_in = party("you <^\ncake .")
  expect not boxed_in.play(:step(each(Direction.all)))
  expect played("you . <^", :step(:east)).you == Square(1, 0)
}

test "you leave by the door, once everyone is pink" {
  expect played("you <^* <^*", :step(:north)).status == :gone
  expect played("you <^* <^", :step(:north)).status == :mingling
  expect played(". you <^*", :step(:north)).status == :mingling
}

test "a guest changes places with you once everyone is pink, and not before" {
  expect played("you <^* <v*", :step(:east)) == party("<^* you <v*")
  expect played("you <^* <v", :step(:east)) == party("you <^* <v")
  expect played("you cat <v*", :step(:east)) == party("you cat <v*")
}

test "a plan with a mistake in it is refused" {
  expect plan.parse(each("", ". <^", "you <>", "you sofa", "you .\n.")) is none
}
