import ./hint { Hint }
import ./plan { party }
import ./puzzle { Puzzle }

test "the way out has the walk, the wave and the door" {
  found = prospects(party("you . .\n. <v <^*\n. . ."))
  expect found.way_out == some([:step(:south), :wave(:east), :step(:north), :step(:north)])
  expect found.luck == 1.0
}

test "two guests who need each other can't both be fooled" {
  expect prospects(party("you . . .\n. <v >^ .\n. . . .")) == Prospects {}
}

test "luck is the chance that a random order works" {
  expect prospects(party("you . . .\n. <v . .\n. . . .\n. ^>* . .")).luck == 0.0
  expect prospects(party("you . . .\n. <v ^> .\n. . . .\n. . ^>* .")).luck == 1.0
  expect prospects(party("you . . . .\n. <v . <v ^>*\n. . . . .")).luck == 1.0
  expect prospects(party("you . . . .\n. . . . .\n^>* . <v >v .\n. . . . .")).luck == 0.5
}

test "you squeeze past a guest who ends up on the doormat, which doesn't count as luck" {
  found = prospects(party("you . .\n. <^ <^*", door: 1))
  expect found.way_out
    == some([:step(:south), :wave(:east), :step(:north), :step(:east), :step(:north)])
  expect found.luck == 0.0
}

test "it's no way out if furniture cuts off the door" {
  expect prospects(party("you cat .\n<^* cake .", door: 2)).way_out is none
}

test "a puzzle is refused if its solution stops short, or has a wave too many" {
  start = party("you <v <^*\n. . .")
  expect Puzzle.of(start, [:wave(:east), :step(:north)]) is not none
  expect Puzzle.of(start, [:wave(:east)]) is none
  expect Puzzle.of(start, [:wave(:east), :wave(:south), :step(:north)]) is none
}

test "the way out passes the nearest place, to stand in the waiter's way or out of it" {
  // The guest on A3 needs the waiter to stay behind them.
  keep_him = party("W> . .\n. you .\nv> ^> .\n. . cat\n. ^>* .")
  expect Hint(keep_him) == :fool(1, Square(1, 0))

  // The guest on B4 needs him to come across.
  fetch_him = party(". . .\nW> you .\n. ^> .\n. v< .\n. . .")
  expect Hint(fetch_him) == :fool(0, Square(1, 0))
}

test "a search for a way to fool everyone keeps to the parties that are allowed" {
  // Standing on C1 keeps the waiter where he is, and anywhere else lets him walk.
  start = party(". W> . you <^ ^>*")
  column = each(1, 2)
  expect can_fool_all(start, it => it.waiter?.at == Square(column, 0))
  expect not can_fool_all(start, it => it.waiter?.at == Square(0, 0))
}
