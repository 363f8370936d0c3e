// One visit to a room, with its score and its undo history.
import extra/undo
import ./brief
import ./grid { Direction }
import ./party { Move, Party }
import ./puzzle { Puzzle }

// All that undo puts back. `heading` is the way that you last stepped or waved, and `repeats`
// counts the times that a pink guest was fooled again.
pub data Position { party: Party, heading: Direction = :south, turns: Int = 0, repeats: Int = 0 }

fn Position.play(edit self, move: Move) {
  claim @party == (old @party).after_one(move)
  claim if brief.takes_turn(old @party, move) {
    @turns == old @turns + 1 and (move == :step(@heading) or move == :wave(@heading))
  } else {
    self == old self
  }

  claim @repeats == old @repeats + if brief.fools_again(old @party, move) { 1 } else { 0 }

  is_repeat = move is :wave(direction)
    and @party.reaction(@party.you, direction) is :fooled(i)
    and @party.guests[i].is_pink
  if not @party.play(move) { return }
  @heading = match move {
    :step(way) | :wave(way) => way
  }

  @turns += 1
  if is_repeat { @repeats += 1 }
}

pub type Game {
  pub readonly puzzle: Puzzle,
  pub readonly now: Position,
  history: undo.History<Position>,
}
  claim @history.max_steps > 0

pub fn Game.new(puzzle: Puzzle) -> Game {
  Game {
    puzzle,
    now: Position { party: puzzle.start },
    history: undo.History<Position>.new(max_steps: 1_000_000),
  }
}

// Plays the moves as one thing to undo, so that a walk across the room is taken back all at once.
// Returns false if none of them could be made.
pub fn Game.play(edit self, moves: [Move]) -> Bool {
  claim @now.party == (old @now.party).after(moves)
  claim @now.turns == old @now.turns + brief.turns(old @now.party, moves)
  claim @now.repeats == old @now.repeats + brief.repeats(old @now.party, moves)
  claim result == (brief.turns(old @now.party, moves) > 0)

  var next = copy @now
  for n, move in moves {
    invariant next.party == brief.played(@now.party, moves[..n])
    invariant next.turns == @now.turns + brief.turns(@now.party, moves[..n])
    invariant next.repeats == @now.repeats + brief.repeats(@now.party, moves[..n])
    invariant next.turns > @now.turns or next == @now

    next.play(move)
  }

  @go_to(next)
}

// Starting over can be undone too. Returns false if you were at the start already.
pub fn Game.restart(edit self) -> Bool { @go_to(Position { party: @puzzle.start }) }

fn Game.go_to(edit self, take next: Position) -> Bool {
  if next == @now { return false }
  @history.record(replace(edit @now, next))
  true
}

pub fn Game.can_undo(self) -> Bool { @history.can_undo() }
pub fn Game.undo(edit self) -> Bool { @history.undo(edit @now) }

// A claim can't call a method that edits, so this function exists only to be proved.
pub fn undo_takes_back(take game: Game, moves: [Move]) -> Bool {
  claim result

  before = copy game.now
  if game.play(moves) and not game.undo() { return false }
  game.now == before
}
