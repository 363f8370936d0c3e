import ./plan

fn steps(text: Str, x: Int, y: Int) -> List<Move>? {
  Reach(plan.party(text)).steps_to(Square(x, y))
}

test "a walk takes the shortest way round" {
  expect steps("you cat .\n. . .\n. . .", 2, 0)
    == some([:step(:south), :step(:east), :step(:east), :step(:north)])
  expect steps("you .", 0, 0) == some([])
}

test "there's no way to a square that's taken, cut off or outside" {
  expect steps("you <^ .", each(-1, 1, 2, 3), 0) is none
}
