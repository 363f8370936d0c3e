// The words of SPEC.md, as definitions for the prover. They measure lines by arithmetic, where the
// game compares rows and columns, so that one slip can't change both.
import ./grid { Direction, Square }
import ./party { Guest, Party }

// How many squares ahead `to` is. That's negative if it's behind, and 0 if it's off the line.
pub spec fn distance(from: Square, direction: Direction, to: Square) -> Int {
  (x, y) = (to.x - from.x, to.y - from.y)
  (along, across) = match direction {
    :north => (-y, x)
    :east => (x, y)
    :south => (y, x)
    :west => (-x, y)
  }

  if across == 0 { along } else { 0 }
}

pub spec fn faces(guest: Guest, you: Square) -> Bool { distance(guest.at, guest.facing, you) > 0 }

pub spec fn is_seen(party: Party, you: Square, direction: Direction, guest: Guest) -> Bool {
  gap = distance(you, direction, guest.at)
  gap > 0
    and every other in party.guests { not (0 < distance(you, direction, other.at) < gap) }
    and every piece in party.room.furniture {
      not (piece.kind.is_tall and 0 < distance(you, direction, piece.at) < gap)
    }
}

pub spec fn has_someone_behind(party: Party, guest: Guest) -> Bool {
  any other in party.guests { distance(guest.at, guest.facing, other.at) < 0 }
}

// Whether the next square this way is inside the walls, with no furniture or guest on it.
pub spec fn has_room(party: Party, from: Square, direction: Direction) -> Bool {
  (x, y) = match direction {
    :north => (from.x, from.y - 1)
    :east => (from.x + 1, from.y)
    :south => (from.x, from.y + 1)
    :west => (from.x - 1, from.y)
  }

  0 <= x < party.room.width
    and 0 <= y < party.room.height
    and every piece in party.room.furniture { distance(from, direction, piece.at) != 1 }
    and every guest in party.guests { distance(from, direction, guest.at) != 1 }
}

// Whether `way` is on the hand that this guest favors.
pub spec fn favors(guest: Guest, way: Direction) -> Bool {
  clockwise = if guest.favors == :right { (guest.facing, way) } else { (way, guest.facing) }
  clockwise is (:north, :east) | (:east, :south) | (:south, :west) | (:west, :north)
}
