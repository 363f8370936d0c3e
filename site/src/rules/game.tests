import ./plan

fn game(text: Str) -> Game { Game(plan.puzzle(text)) }

test "undo goes back through every position, and then stops" (walks: List<List<Move>>) {
  var visit = game("you . . .\n. <v ^> .\n. . . .\n. . ^>* .")
  var positions = List<Position>()
  for moves in walks {
    before = copy visit.now
    has_changed = if moves.is_empty() { visit.restart() } else { visit.play(moves) }
    expect has_changed == (visit.now != before)
    if has_changed { positions.push(before) }
  }

  for position in reverse positions { expect visit.undo() and visit.now == position }

  expect not visit.can_undo() and not visit.undo()
}

test "a bump takes no turn, and a wave at nobody takes one" {
  var visit = game("you <v <^*\n. . .")
  expect not visit.play([:step(:east)]) and not visit.can_undo()
  expect visit.play([:wave(:south)]) and visit.now.turns == 1
}

test "fooling a pink guest counts as a repeat" {
  var visit = game("you <v <^*")
  _ = visit.play([:wave(:east)])
  expect visit.now.repeats == 0
  _ = visit.play([:wave(:east)])
  expect visit.now.repeats == 1
}

test "a run of moves carries on past a bump, and stops counting once you're finished" {
  var visit = game("you <v <^*\n. . .")
  expect visit.play([:step(:west), :wave(:east), :step(:east), :wave(:east), :step(:west)])
  expect visit.now.party.status == :cornered(1)
  expect (visit.now.turns, visit.now.repeats, visit.now.heading) == (3, 0, Direction.east)
}
