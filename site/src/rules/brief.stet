// The words of SPEC.md and README.md, as definitions for the prover. They measure lines by
// arithmetic, where the game compares rows and columns, so that one slip can't change both.
import ./grid { Direction, Square }
import ./party { Guest, Move, Party, Waiter }

// How many squares ahead `to` is. That's negative if it's behind, and 0 if it's off the line.
pub spec fn distance(from: Square, direction: Direction, to: Square) -> Int {
  (x, y) = (to.x - from.x, to.y - from.y)
  (along, across) = match direction {
    :north => (-y, x)
    :east => (x, y)
    :south => (y, x)
    :west => (-x, y)
  }

  if across == 0 { along } else { 0 }
}

pub spec fn faces(guest: Guest, you: Square) -> Bool { distance(guest.at, guest.facing, you) > 0 }

pub spec fn is_seen(party: Party, you: Square, direction: Direction, at: Square) -> Bool {
  gap = distance(you, direction, at)
  gap > 0
    and every other in party.guests { not (0 < distance(you, direction, other.at) < gap) }
    and not (party.waiter is some(waiter) and 0 < distance(you, direction, waiter.at) < gap)
    and every piece in party.room.furniture {
      not (piece.kind.is_tall and 0 < distance(you, direction, piece.at) < gap)
    }
}

pub spec fn has_someone_behind(party: Party, guest: Guest) -> Bool {
  any other in party.guests { distance(guest.at, guest.facing, other.at) < 0 }
    or (party.waiter is some(waiter) and distance(guest.at, guest.facing, waiter.at) < 0)
}

// Whether this guest falls for a wave in this direction, from where you stand.
pub spec fn is_fooled(party: Party, direction: Direction, guest: Guest) -> Bool {
  faces(guest, party.you)
    and is_seen(party, party.you, direction, guest.at)
    and has_someone_behind(party, guest)
}

// Whether the next square this way is inside the walls, with no furniture or guest on it.
spec fn is_open(party: Party, from: Square, direction: Direction) -> Bool {
  (x, y) = match direction {
    :north => (from.x, from.y - 1)
    :east => (from.x + 1, from.y)
    :south => (from.x, from.y + 1)
    :west => (from.x - 1, from.y)
  }

  0 <= x < party.room.width
    and 0 <= y < party.room.height
    and every piece in party.room.furniture { distance(from, direction, piece.at) != 1 }
    and every guest in party.guests { distance(from, direction, guest.at) != 1 }
}

pub spec fn has_room(party: Party, from: Square, direction: Direction) -> Bool {
  is_open(party, from, direction)
    and not (party.waiter is some(waiter) and distance(from, direction, waiter.at) == 1)
}

// The waiter goes one square the way he's heading, or else turns right round. In this party, the
// guest has already shuffled.
pub spec fn is_pace(party: Party, before: Waiter, after: Waiter) -> Bool {
  (at, heading) = (before.at, before.heading)
  if is_open(party, at, heading) and distance(at, heading, party.you) != 1 {
    distance(at, heading, after.at) == 1 and after.heading == heading
  } else {
    after.at == at and after.heading.dx == -heading.dx and after.heading.dy == -heading.dy
  }
}

// A nosy guest turns to face the square `at` if they can see it, and changes in no other way. In
// this party, the shuffle and the waiter's move are over.
pub spec fn is_stare(party: Party, before: Guest, after: Guest, at: Square) -> Bool {
  after == Guest { ..before, facing: after.facing }
    and if any way: Direction { has_view(party, before.at, way, at) } {
      faces(after, at)
    } else {
      after.facing == before.facing
    }
}

spec fn has_view(party: Party, from: Square, way: Direction, at: Square) -> Bool {
  is_seen(party, from, way, at)
    and not (0 < distance(from, way, party.you) < distance(from, way, at))
}

// "Once everyone is pink, you can leave", so whoever is in your way then changes places with you.
pub spec fn lets_you_past(party: Party, direction: Direction, at: Square) -> Bool {
  party.status == :mingling
    and distance(party.you, direction, at) == 1
    and every other in party.guests { other.is_pink }
}

pub spec fn can_step(party: Party, direction: Direction) -> Bool {
  has_room(party, party.you, direction)
    or any guest in party.guests { lets_you_past(party, direction, guest.at) }
    or (party.waiter is some(waiter) and lets_you_past(party, direction, waiter.at))
}

// Whether `way` is on the hand that this guest favors.
pub spec fn favors(guest: Guest, way: Direction) -> Bool {
  clockwise = if guest.favors == :right { (guest.facing, way) } else { (way, guest.facing) }
  clockwise is (:north, :east) | (:east, :south) | (:south, :west) | (:west, :north)
}

// Every wave takes a turn, and so does a step that gets you somewhere, until the game is over.
pub spec fn takes_turn(party: Party, move: Move) -> Bool {
  party.status == :mingling and match move {
    :wave(_) => true
    :step(direction) => can_step(party, direction) or party.after_one(move).status == :gone
  }
}

pub spec fn fools_again(party: Party, move: Move) -> Bool {
  :wave(direction) = move else return false
  party.status == :mingling
    and any guest in party.guests { guest.is_pink and is_fooled(party, direction, guest) }
}

// The party after each of these moves has been tried, in order.
pub spec fn played(start: Party, moves: [Move]) -> Party {
  last = moves.last() else return start
  played(start, moves[..moves.size - 1]).after_one(last)
}

// How many of these moves take a turn.
pub spec fn turns(start: Party, moves: [Move]) -> Int {
  range_list(0, moves.size).count(n => takes_turn(played(start, moves[..n]), moves[n]))
}

// How many of these moves fool someone who's pink already.
pub spec fn repeats(start: Party, moves: [Move]) -> Int {
  range_list(0, moves.size).count(n => fools_again(played(start, moves[..n]), moves[n]))
}
