// Searches for a way out in which nobody has to wave twice.
import ./grid { Direction, Square }
import ./party { Guest, Move, Party, Waiter }
import ./walk { Reach }

// `luck` is the chance that fooling whoever can be fooled, in a random order, turns everyone pink
// and leaves a clear way to the door. The generator chooses by it, so a change moves seeds' rooms.
pub data Prospects { way_out: List<Move>? = none, luck: F64 = 0.0 }

type Layout = (Square, List<Guest>, Waiter?)
type Known = Map<Layout, Prospects>

fn layout(party: Party) -> Layout { (party.you, copy party.guests, party.waiter) }

pub fn prospects(party: Party) -> Prospects {
  if party.status != :mingling { return Prospects {} }
  var known: Known = Map()
  explore(party, edit known)
}

// Each level of the search turns one more guest pink, so it goes no deeper than the guest list.
fn explore(party: Party, edit known: Known) -> Prospects {
  if party.is_all_pink() { return head_for_door(party) }
  position = layout(party)
  if known.get(position) is some(found) { return found }

  options = tricks(party)
  var best = Prospects {}
  for moves in options {
    rest = explore(party.after(moves), edit known)
    best.luck += rest.luck / F64(options.size)
    way_on = rest.way_out else continue
    if best.way_out is some(way) and way.size <= moves.size + way_on.size { continue }
    best.way_out = moves + way_on
  }

  known[position] = best
  best
}

// Whether one wave each can turn everyone pink, with the party `is_allowed` after each of them.
pub fn can_fool_all(start: Party, is_allowed: fn(Party) -> Bool) -> Bool {
  var seen = Set<Layout>(), waiting: List<Party> = [start]
  while waiting.pop() is some(party) {
    if party.is_all_pink() { return true }
    for moves in tricks(party) {
      next = party.after(moves)
      if is_allowed(next) and seen.add(layout(next)) { waiting.push(next) }
    }
  }

  false
}

fn head_for_door(party: Party) -> Prospects {
  steps = Reach(party).steps_to(party.room.doormat()) else return Prospects {}
  is_clear = Reach(party, may_squeeze: false).squares().has(party.room.doormat())
  Prospects { way_out: steps + [Move.step(:north)], luck: if is_clear { 1.0 } else { 0.0 } }
}

// For each witness who can be fooled next, the steps to a place to do it from, and then the wave.
// Places that touch are as good as each other. Those on either side of some low furniture aren't,
// since the guest's shuffle could cut one off from the other. Nor is one in the waiter's way.
fn tricks(party: Party) -> List<List<Move>> {
  reach = Reach(party)
  squares = reach.squares()
  var found = List<List<Move>>()
  for i, guest in party.guests {
    if guest.is_pink { continue }
    toward = guest.facing.opposite()
    places = squares.filter(
      at => at.leads_to(guest.at, toward) and party.reaction(at, toward) == :fooled(i)
    )
    for n, place in places {
      if places[..n].any(nearer => are_alike(party, nearer, place)) { continue }
      steps = reach.steps_to(place) else panic("the place came from this reach")
      found.push(steps + [Move.wave(toward)])
    }
  }

  found
}

fn are_alike(party: Party, a: Square, b: Square) -> Bool {
  if party.waiter is some(waiter) and [a, b].has(waiter.ahead()) { return false }
  Direction.all.any(direction => a.next(direction) == b)
}
