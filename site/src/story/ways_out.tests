// Searches whole rooms, by trying every order of one wave each. These are a second opinion on the
// solver and on the code that plans a walk, so the searches must use neither.
import ../rules/generator { Crowd }
import ../rules/grid { Direction, Square }
import ../rules/party { Guest, Party, Waiter }
import ../rules/plan
import ../rules/room { Piece }
import ./evening { chapters }
import ./invitation { Invitation, any_room }

// The party as you first reach each square, and as you leave.
fn wanderings(start: Party) -> List<Party> {
  var found: List<Party> = [start], done = 0
  while done < found.size {
    for direction in Direction.all {
      next = found[done].after_one(:step(direction))
      if not found.any(it => it.you == next.you and it.status == next.status) { found.push(next) }
    }

    done += 1
  }

  found
}

// Fools a guest as if the waiter couldn't move. He's headed at whatever will stop him, and a cake
// is put there for the moment if nothing would.
fn wave_past_statue(party: Party, direction: Direction) -> Party {
  waiter = party.waiter else panic("this room has no waiter")
  landings = party.after_one(:wave(direction)).guests.map(guest => guest.at)
  for heading in Direction.all {
    var room = copy party.room
    if not landings.has(waiter.at.next(heading)) and party.you != waiter.at.next(heading) {
      room.furniture.push(Piece { kind: :cake, at: waiter.at.next(heading) })
    }

    stopped = Party.of(room, party.you, party.guests, Waiter { ..waiter, heading }) else continue
    guests = stopped.after_one(:wave(direction)).guests
    return Party.of(party.room, party.you, guests, waiter) else panic("his square was taken")
  }

  panic("only the fooled guest's square can't take a cake")
}

// Every position that you can be in as the last witness turns pink, with one wave for each.
fn triumphs(start: Party, is_waiter_still: Bool = false) -> List<Party> {
  var seen = Set<(Square, List<Guest>, Waiter?)>()
  var waiting: List<Party> = [start]
  var found = List<Party>()
  while waiting.pop() is some(party) {
    if not seen.add((party.you, party.guests, party.waiter)) { continue }
    if party.is_all_pink() { found.push(party) }
    for placed in wanderings(party) {
      for direction in Direction.all {
        next = placed.after_one(:wave(direction))
        if next.witness_count() == party.witness_count() { continue }
        waiting.push(if is_waiter_still { wave_past_statue(placed, direction) } else { next })
      }
    }
  }

  found
}

fn check_leaving(chosen: Invitation) {
  endings = triumphs(chosen.venue().puzzle.start)
  expect not endings.is_empty()
  expect endings.count(party => wanderings(party).any(it => it.status == :gone)) == endings.size
}

test "in whatever order you turn everyone pink, you can then leave" {
  set_time_limit(120s)
  check_leaving(:room(each(1..=chapters.size)))
}

test "you can leave a seed's room in the same way" {
  set_time_limit(120s)
  check_leaving(:gatecrash("olive {each(0..10)}", each(Crowd.all)))
}

test "a guest can go home exactly when one wave each would still do, and you can then leave" {
  set_time_limit(300s)
  full = any_room().venue().puzzle
  for index in 0..full.start.guests.size {
    endings = triumphs(full.start.without(index))
    expect (full.without(index) is none) == endings.is_empty()
    expect endings.all(party => wanderings(party).any(it => it.status == :gone))
  }
}

test "no room with a waiter could earn its star if he stood still" {
  set_time_limit(120s)
  expect triumphs(chapters[each(13, 14, 17, 18) - 1].start, is_waiter_still: true).is_empty()
  expect not triumphs(plan.party("you <^ . Wv\n. . . ."), is_waiter_still: true).is_empty()
}

test "no room with nosy guests could earn its star if they never turned" {
  set_time_limit(120s)
  start = chapters[each(15..=18) - 1].start
  guests = start.guests.map(guest => Guest { ..guest, is_nosy: false })
  incurious = Party.of(start.room, start.you, guests, start.waiter) else panic("nobody has moved")
  expect triumphs(incurious).is_empty()
}
