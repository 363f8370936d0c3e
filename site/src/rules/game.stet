// One visit to a room, with its score and its undo history.
import ./brief
import ./grid { Direction }
import ./party { Move, Party }
import ./puzzle { Puzzle }

// All that undo puts back. `heading` is the way that you last stepped or waved, and `repeats`
// counts the times that a pink guest was fooled again.
pub data Position { party: Party, heading: Direction = :south, turns: Int = 0, repeats: Int = 0 }

fn Position.play(edit self, move: Move) {
  claim @party == (old @party).after_one(move)
  claim if brief.takes_turn(old @party, move) {
    @turns == old @turns + 1 and (move == :step(@heading) or move == :wave(@heading))
  } else {
    self == old self
  }

  claim @repeats == old @repeats + if brief.fools_again(old @party, move) { 1 } else { 0 }

  is_repeat = move is :wave(direction)
    and @party.reaction(@party.you, direction) is :fooled(i)
    and @party.guests[i].is_pink
  if not @party.play(move) { return }
  @heading = match move {
    :step(way) | :wave(way) => way
  }

  @turns += 1
  if is_repeat { @repeats += 1 }
}

// `history` has the positions that undo goes back through, oldest first.
pub type Game { pub readonly puzzle: Puzzle, pub readonly now: Position, history: List<Position> }
  // However badly it's gone, enough undoing gets you back to the start, which can be solved.
  claim (@history.first() else @now) == opening(@puzzle)
  claim every method { @puzzle == old @puzzle }

fn opening(puzzle: Puzzle) -> Position {
  claim result.party == puzzle.start and result.turns == 0 and result.repeats == 0

  Position { party: puzzle.start }
}

pub fn Game.new(puzzle: Puzzle) -> Game {
  claim result.puzzle == puzzle and result.history.is_empty()

  Game { puzzle, now: opening(puzzle), history: [] }
}

// Plays the moves as one thing to undo, so that a walk across the room is taken back all at once.
// Returns false if none of them could be made.
pub fn Game.play(edit self, moves: [Move]) -> Bool {
  claim @now.party == (old @now.party).after(moves)
  claim @now.turns == old @now.turns + brief.turns(old @now.party, moves)
  claim @now.repeats == old @now.repeats + brief.repeats(old @now.party, moves)
  claim result == (brief.turns(old @now.party, moves) > 0)
  claim if result { @history == old @history + [old @now] } else { identical(self, old self) }

  var next = copy @now
  for n, move in moves {
    invariant next.party == brief.played(@now.party, moves[..n])
    invariant next.turns == @now.turns + brief.turns(@now.party, moves[..n])
    invariant next.repeats == @now.repeats + brief.repeats(@now.party, moves[..n])
    invariant next.turns > @now.turns or next == @now

    next.play(move)
  }

  @go_to(next)
}

// Starting over can be undone too. Returns false if you were at the start already.
pub fn Game.restart(edit self) -> Bool {
  claim @now == opening(@puzzle) and result == (@now != old @now)
  claim if result { @history == old @history + [old @now] } else { identical(self, old self) }

  @go_to(opening(@puzzle))
}

fn Game.go_to(edit self, take next: Position) -> Bool {
  if next == @now { return false }
  @history.push(replace(edit @now, next))
  true
}

pub fn Game.can_undo(self) -> Bool {
  claim result == (@history.size > 0)

  not @history.is_empty()
}

pub fn Game.undo(edit self) -> Bool {
  claim result == old @can_undo()
  claim if result { @history + [@now] == old @history } else { identical(self, old self) }

  @now = @history.pop() else return false
  true
}

pub type Change = play(List<Move>) | restart

// After any run of moves and fresh starts, one undo for each that did something puts back the whole
// game. A claim can't call a method that edits, so this function exists only to be proved.
pub fn undo_takes_back(before: Game, changes: [Change]) -> Bool {
  claim result

  var game = copy before, made = 0
  for change in changes {
    // Each change that does something adds one position to the history, and each undo takes one
    // off.
    invariant is_ahead(game, before, made)

    has_changed = match change {
      :play(moves) => game.play(moves)
      :restart => game.restart()
    }

    if has_changed { made += 1 }
  }

  for undone in 0..made {
    invariant is_ahead(game, before, made - undone)

    if not game.undo() { return false }
  }

  game == before
}

spec fn is_ahead(game: Game, earlier: Game, steps: Int) -> Bool {
  depth = earlier.history.size
  steps >= 0
    and game.puzzle == earlier.puzzle
    and game.history.size == depth + steps
    and game.history[..depth] == earlier.history
    and (game.history.get(depth) else game.now) == earlier.now
}
