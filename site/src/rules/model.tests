// Plays generated parties beside a slow model, which looks along a line one square at a time.
import random
import ./grid { Direction, Hand, Square }
import ./hint { Hint }
import ./party { Guest, Move, Party, Status, Waiter }
import ./room { Furniture, Piece, Room }
import ./walk { Reach }

const width = 4
const height = 3

type Model {
  you: Square,
  guests: List<Guest>,
  waiter: Waiter?,
  furniture: List<Piece>,
  status: Status,
}

table offset(direction: Direction) -> (Int, Int) {
  :north => (0, -1)
  :east  => (1, 0)
  :south => (0, 1)
  :west  => (-1, 0)
}

fn Model.is_empty(self, at: Square) -> Bool {
  taken = @guests.map(guest => guest.at) + @furniture.map(piece => piece.at) + [@you]
  0 <= at.x < width and 0 <= at.y < height and not taken.has(at) and @waiter?.at != at
}

fn Model.is_tall(self, at: Square) -> Bool { @furniture.any(it => it.at == at and it.kind.is_tall) }

fn Model.step(edit self, direction: Direction) {
  (dx, dy) = offset(direction)
  to = Square(@you.x + dx, @you.y + dy)
  if @is_empty(to) {
    @you = to
  } else if @witnesses() == 0 and @guests.find_where(guest => guest.at == to) is some(i) {
    (@guests[i].at, @you) = (@you, to)
  } else if @witnesses() == 0 and @waiter is some(waiter) and waiter.at == to {
    (@waiter, @you) = (Waiter { at: @you, heading: waiter.heading }, to)
  }

  if to == Square(1, -1) and @guests.all(guest => guest.is_pink) { @status = :gone }
}

fn Model.wave(edit self, direction: Direction) {
  (dx, dy) = offset(direction)

  // The waiter has no place in the guest list, so he's a none.
  var in_line = List<Int?>()
  for n in 1..=width {
    at = Square(@you.x + n * dx, @you.y + n * dy)
    if in_line.is_empty() and @is_tall(at) { return }
    if @guests.find_where(guest => guest.at == at) is some(i) { in_line.push(i) }
    if @waiter?.at == at { in_line.push(none) }
  }

  [some(nearest), ..] = in_line else return
  if offset(@guests[nearest].facing) != (-dx, -dy) { return }
  if in_line.size == 1 {
    @status = :cornered(nearest)
    return
  }

  at = @guests[nearest].at
  sign = if @guests[nearest].favors == :right { 1 } else { -1 }
  sides = [sign, -sign].map(n => Square(at.x + n * dy, at.y - n * dx))
  @guests[nearest].at = sides.first_where(side => @is_empty(side)) else at
  @guests[nearest].is_pink = true
  @serve()
  for way in Direction.all { @catch_eye(@guests[nearest].at, way) }
}

// Goes out from the fooled guest to the first person, who turns this way if they're nosy.
fn Model.catch_eye(edit self, from: Square, way: Direction) {
  (dx, dy) = offset(way)
  for n in 1..=width {
    at = Square(from.x - n * dx, from.y - n * dy)
    if at == @you or @waiter?.at == at or @is_tall(at) { return }
    i = @guests.find_where(guest => guest.at == at) else continue
    if @guests[i].is_nosy { @guests[i].facing = way }
    return
  }
}

fn Model.serve(edit self) {
  Waiter { at, heading } = @waiter else return
  (dx, dy) = offset(heading)
  to = Square(at.x + dx, at.y + dy)
  back =
    Direction.all.first_where(way => offset(way) == (-dx, -dy)) else panic("it has no opposite")
  @waiter = if @is_empty(to) { Waiter { at: to, heading } } else { Waiter { at, heading: back } }
}

fn Model.party(self) -> Party {
  room = Room { width, height, door: 1, furniture: @furniture }
  Party.of(room, @you, @guests, @waiter) else panic("the squares are all different")
}

fn crowded_model(edit rng: random.Rng, guest_count: Int = 5) -> Model {
  squares = rng.sample(Room { width, height, door: 1, furniture: [] }.squares(), 4 + guest_count)
  Model {
    you: squares[0],
    furniture: squares[1..3].map(at => Piece {
      kind: Furniture.all[rng.below(Furniture.all.size)],
      at,
    }),
    waiter: if rng.chance(0.5) {
      Waiter { at: squares[3], heading: Direction.all[rng.below(4)] }
    } else {
      none
    },
    guests: squares[4..].map(at => Guest {
      at,
      facing: Direction.all[rng.below(4)],
      favors: Hand.all[rng.below(2)],
      is_pink: rng.chance(0.7),
      is_nosy: rng.chance(0.4),
    }),
    status: :mingling,
  }
}

test "the rules agree with the model" (seed: u32) {
  var rng = random.new(seed)
  var model = crowded_model(edit rng)
  var party = model.party()
  for _ in 0..60 {
    direction = Direction.all[rng.below(4)]
    is_wave = rng.chance(0.5)
    _ = party.play(if is_wave { Move.wave(direction) } else { Move.step(direction) })
    if model.status == :mingling {
      if is_wave { model.wave(direction) } else { model.step(direction) }
    }

    expect (party.you, party.guests, party.status) == (model.you, model.guests, model.status)
    expect party.waiter == model.waiter
  }
}

fn Model.witnesses(self) -> Int { @guests.count(guest => not guest.is_pink) }

// Once everyone is pink, it makes no difference to a step where they stand.
fn Model.is_like(self, other: Model) -> Bool {
  (@you, @status) == (other.you, other.status)
    and ((@guests, @waiter) == (other.guests, other.waiter)
      or @witnesses() + other.witnesses() == 0)
}

// Everything that can come of this position with no wave wasted, and the fewest moves to each.
fn Model.futures(self) -> List<(Model, Int)> {
  var found: List<(Model, Int)> = [(copy self, 0)], done = 0
  while done < found.size {
    (model, moves) = copy found[done]
    done += 1
    for direction in Direction.all {
      var stepped = copy model, waved = copy model
      stepped.step(direction)
      waved.wave(direction)
      for next in [
        stepped,
        if waved.witnesses() < model.witnesses() { waved } else { copy model },
      ] {
        if not found.any(it => it.0.is_like(next)) { found.push((next, moves + 1)) }
      }
    }
  }

  found
}

fn Model.has_way_out(self) -> Bool { @futures().any(it => it.0.status == :gone) }

test "a walk reaches every square that steps can, by the shortest way" (seed: u32) {
  var rng = random.new(seed)
  model = crowded_model(edit rng, guest_count: rng.below(4))
  party = model.party()
  walks = model.futures().filter(it => it.0.witnesses() == model.witnesses())
  for goal in party.room.squares() {
    steps = Reach(party).steps_to(goal)
    expect steps?.size == walks.first_where(it => it.0.you == goal).map(it => it.1)
    if steps is some(moves) {
      var walked = copy model
      for move in moves {
        :step(direction) = move else panic("a walk has a wave in it")
        walked.step(direction)
      }

      expect walked.you == goal and party.after(moves) == walked.party()
    }
  }
}

test "a hint gives up only if there's no way out, and otherwise leads toward one" {
  set_time_limit(120s)
  var rng = random.new(1), tricks = 0
  for _ in 0..100_000 {
    model = crowded_model(edit rng, guest_count: 3 + rng.below(3))
    match Hint(model.party()) {
      :dead_end => expect not model.has_way_out()
      :leave => expect model.witnesses() == 0 and model.has_way_out()
      :fool(guest, from) => {
        var next = Model { ..model, you: from }
        expect model.futures().any(it => it.0 == next)
        next.wave(model.guests[guest].facing.opposite())
        expect next.guests[guest].is_pink and not model.guests[guest].is_pink
        expect next.has_way_out()
        tricks += 1
      }
    }
  }

  // Few random rooms can be solved, which is why this takes so many.
  expect tricks >= 500
}
