// Makes a room from a seed. It starts where the game ends, with everyone pink, and takes their
// shuffles back one at a time. It drafts several rooms in that way, and keeps the hardest.
// Seeds are shared as links, so a seed has to go on making the same room.
import fnv
import random
import ./grid { Direction, Hand, Square }
import ./party { Guest, Party, Waiter }
import ./plan
import ./puzzle { Puzzle }
import ./room { Furniture, Piece, Room }
import ./solver
import ./walk { Reach }

pub table Crowd | label: Str | guests: Int | width: Int | height: Int | pieces: Int {
  cosy          | "Cosy"     | 4           | 5          | 4           | 2
  lively        | "Lively"   | 6           | 6          | 5           | 4
  heaving       | "Heaving"  | 8           | 7          | 5           | 5
  late          | "Late"     | 6           | 6          | 5           | 3
}

const max_drafts = 1000
const rooms_to_compare = 8
const castings_to_try = 30

const spare_late_room = """
  .     .     .     .     .     .
  books .     <^    .     ^>    .
  .     ^>    W>    .     >^    .
  .     v<    v<?   .     .     plant
  .     you   .     .     .     punch
  """

// This stands in if every draft fails.
fn spare_room(crowd: Crowd) -> Puzzle {
  if crowd == :late { return plan.puzzle(spare_late_room, door: 1) }
  plan.puzzle(". . . .\n. <^ . .\n. v> >^ .\nyou . . .", door: 2)
}

pub fn generate(seed: Str, crowd: Crowd) -> Puzzle {
  var rng = random.new(fnv.hash_64(seed))
  var hardest = spare_room(crowd), least_luck = 2.0, compared = 0
  for _ in 0..max_drafts {
    party = draft(edit rng, crowd) else continue
    prospects = solver.prospects(party)
    if prospects.luck == 0.0 { continue }
    way_out = prospects.way_out else panic("a room with any luck has a way out")
    if prospects.luck < least_luck and Puzzle.of(party, way_out) is some(puzzle) {
      (hardest, least_luck) = (puzzle, prospects.luck)
    }

    compared += 1
    if compared == rooms_to_compare { break }
  }

  hardest
}

fn draft(edit rng: random.Rng, crowd: Crowd) -> Party? {
  room = furnish(edit rng, crowd)
  var places = room.squares().filter(at => is_good_place(room, at))
  var party = try invite(try Party.of(room, room.doormat(), []), try pick(edit rng, places))
  for _ in 0..crowd.guests {
    if take_back_a_wave(edit rng, party) is some(earlier) {
      party = earlier
    } else {
      if party.guests.size == crowd.guests { return none }
      rng.shuffle(edit places)
      party = try take_back_with_newcomer(edit rng, party, places)
    }
  }

  you = try pick(edit rng, Reach(party).squares().filter(at => places.has(at)))
  start = try Party.of(room, you, party.guests)
  if crowd == :late { stay_late(edit rng, start, places) } else { start }
}

// Adds a waiter and makes one or two guests nosy, at random, until the room has a way out. There
// must be none on which he never moves or they never turn, so it doesn't matter which the hints
// give.
fn stay_late(edit rng: random.Rng, party: Party, places: [Square]) -> Party? {
  for _ in 0..castings_to_try {
    var guests = copy party.guests
    for _ in 0..2 {
      edit guest = guests[rng.below(party.guests.size)]
      guest.is_nosy = true
      if rng.below(2) == 0 { guest.facing = Direction.all[rng.below(4)] }
    }

    waiter = Waiter { at: try pick(edit rng, places), heading: Direction.all[rng.below(4)] }
    late = Party.of(party.room, party.you, guests, waiter) else continue
    if solver.can_fool_all(late, _ => true)
        and not solver.can_fool_all(late, it => it.waiter?.at == waiter.at)
        and not solver.can_fool_all(late, it => facings(it) == facings(late)) {
      return late
    }
  }

  none
}

fn facings(party: Party) -> List<Direction> { party.guests.map(guest => guest.facing) }

// Stet promises that `below`, `sample` and `shuffle` stay the same between releases, and makes no
// such promise for `Rng.choice`.
fn pick(edit rng: random.Rng, squares: [Square]) -> Square? {
  if squares.is_empty() { none } else { squares[rng.below(squares.size)] }
}

fn invite(party: Party, at: Square) -> Party? {
  newcomer = Guest { at, facing: :south, favors: :left, is_pink: true }
  Party.of(party.room, party.you, copy party.guests + [newcomer])
}

// Guests who are scattered at random seldom line up, so each is added only where they'll be of use.
// A newcomer may be in the way of a wave that was taken back before, which the solver then finds.
fn take_back_with_newcomer(edit rng: random.Rng, party: Party, places: [Square]) -> Party? {
  for at in places {
    larger = invite(party, at) else continue
    if take_back_a_wave(edit rng, larger) is some(earlier) { return earlier }
  }

  none
}

// A party from which a walk and a wave could have led to this one.
fn take_back_a_wave(edit rng: random.Rng, party: Party) -> Party? {
  var options = shuffles_to_take_back(party)
  if options.is_empty() { return none }

  places = Reach(party, may_squeeze: false).squares()
  rng.shuffle(edit options)
  for (i, guest) in options {
    var guests = copy party.guests
    guests[i] = guest
    for you in places.filter(at => guest.at.leads_to(at, guest.facing)) {
      earlier = Party.of(party.room, you, guests) else continue
      if earlier.reaction(you, guest.facing.opposite()) == :fooled(i) { return earlier }
    }
  }

  none
}

fn furnish(edit rng: random.Rng, crowd: Crowd) -> Room {
  var room = Room {
    width: crowd.width,
    height: crowd.height,
    door: rng.below(crowd.width),
    furniture: [],
  }

  places = rng.sample(room.squares().filter(at => at.x != room.door or at.y > 1), crowd.pieces)
  for i, kind in rng.sample(Furniture.all, crowd.pieces) {
    room.furniture.push(Piece { kind, at: places[i] })
  }

  room
}

// Nobody starts on the doormat, or half hidden behind something tall.
fn is_good_place(room: Room, at: Square) -> Bool {
  room.is_floor(at)
    and at != room.doormat()
    and not room.furniture.any(piece => piece.kind.is_tall and piece.at == at.next(:south))
}

// Each way that a pink guest could have been standing, just before they were fooled.
fn shuffles_to_take_back(party: Party) -> List<(Int, Guest)> {
  var found = List<(Int, Guest)>()
  for i, guest in party.guests {
    if not guest.is_pink { continue }
    for facing in Direction.all {
      for favors in Hand.all {
        earlier = Guest { at: guest.at.next(facing.turned(favors).opposite()), facing, favors }
        if not party.guests.any(other => other.at.leads_to(earlier.at, facing)) { continue }
        if party.is_vacant(earlier.at) and is_good_place(party.room, earlier.at) {
          found.push((i, earlier))
        }
      }
    }
  }

  found
}
