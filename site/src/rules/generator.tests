fn check_room(seed: Str, crowd: Crowd) {
  puzzle = generate(seed, crowd)

  // The spare room has only three guests, so this also shows that it wasn't needed.
  expect puzzle.start.witness_count() == crowd.guests
  expect puzzle.start.after(puzzle.solution).status == :gone
}

test "any text is a seed" (seed: Text) {
  set_time_limit(120s)
  check_room(seed, :cosy)
}

test "larger rooms have all of their guests, and a way out" {
  set_time_limit(120s)
  check_room("party {each(0..25)}", each(Crowd.lively, Crowd.heaving))
}

test "a seed always makes the same room, and another seed makes another" {
  expect generate("trifle", :lively) == generate("trifle", :lively)
  expect generate("trifle", :lively) != generate("quiche", :lively)
}
