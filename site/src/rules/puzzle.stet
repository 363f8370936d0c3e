// A room that's ready to play. The page only plays Puzzles, and each one carries its own solution.
import ./party { Move, Party }
import ./solver

pub type Puzzle { pub readonly start: Party, pub readonly solution: List<Move> }
  // The solution gets you out of the door, with one wave for each guest who isn't pink yet.
  claim @start.status == :mingling and @start.after(@solution).status == :gone
  claim @solution.count(move => move is :wave(_)) == @start.guests.count(guest => not guest.is_pink)

// The solver isn't proved, so whatever it proposes is played through here.
pub fn Puzzle.of(start: Party, solution: List<Move>) -> Puzzle? {
  claim if result is some(puzzle) { puzzle.start == start and puzzle.solution == solution }
  claim (result is not none)
    == (start.status == :mingling
      and start.after(solution).status == :gone
      and solution.count(move => move is :wave(_))
        == start.guests.count(guest => not guest.is_pink))

  if start.status != :mingling or start.after(solution).status != :gone { return none }
  if wave_count(solution) != start.witness_count() { return none }
  Puzzle { start, solution }
}

pub fn Puzzle.solved(start: Party) -> Puzzle? {
  claim if result is some(puzzle) { puzzle.start == start }

  Puzzle.of(start, try solver.prospects(start).way_out)
}

// This is none if the others would be left with no way out.
pub fn Puzzle.without(self, index: Int) -> Puzzle? {
  require @start.absentee_index is none and 0 <= index < @start.guests.size

  claim if result is some(puzzle) { puzzle.start == @start.without(index) }

  Puzzle.solved(@start.without(index))
}

fn wave_count(moves: [Move]) -> Int { moves.count(move => move is :wave(_)) }
