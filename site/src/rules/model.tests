// Plays generated parties beside a slow model, which looks along a line one square at a time.
import random
import ./grid { Direction, Hand, Square }
import ./party { Guest, Move, Party, Status }
import ./room { Furniture, Piece, Room }

const width = 4
const height = 3

type Model { you: Square, guests: List<Guest>, furniture: List<Piece>, status: Status }

table offset(direction: Direction) -> (Int, Int) {
  :north => (0, -1)
  :east  => (1, 0)
  :south => (0, 1)
  :west  => (-1, 0)
}

fn Model.is_empty(self, at: Square) -> Bool {
  taken = @guests.map(guest => guest.at) + @furniture.map(piece => piece.at) + [@you]
  0 <= at.x < width and 0 <= at.y < height and not taken.has(at)
}

fn Model.step(edit self, direction: Direction) {
  (dx, dy) = offset(direction)
  to = Square(@you.x + dx, @you.y + dy)
  if @is_empty(to) { @you = to }
  if to == Square(1, -1) and @guests.all(guest => guest.is_pink) { @status = :gone }
}

fn Model.wave(edit self, direction: Direction) {
  (dx, dy) = offset(direction)
  var in_line = List<Int>()
  for n in 1..=width {
    at = Square(@you.x + n * dx, @you.y + n * dy)
    if in_line.is_empty() and @furniture.any(it => it.at == at and it.kind.is_tall) { return }
    if @guests.find_where(guest => guest.at == at) is some(i) { in_line.push(i) }
  }

  nearest = in_line.first() else return
  if offset(@guests[nearest].facing) != (-dx, -dy) { return }
  if in_line.size == 1 {
    @status = :cornered(nearest)
    return
  }

  at = @guests[nearest].at
  sign = if @guests[nearest].favors == :right { 1 } else { -1 }
  sides = [sign, -sign].map(n => Square(at.x + n * dy, at.y - n * dx))
  @guests[nearest].at = sides.first_where(side => @is_empty(side)) else at
  @guests[nearest].is_pink = true
}

fn crowded_model(edit rng: random.Rng) -> Model {
  squares = rng.sample(Room { width, height, door: 1, furniture: [] }.squares(), 8)
  Model {
    you: squares[0],
    furniture: squares[1..3].map(at => Piece {
      kind: Furniture.all[rng.below(Furniture.all.size)],
      at,
    }),
    guests: squares[3..].map(at => Guest {
      at,
      facing: Direction.all[rng.below(4)],
      favors: Hand.all[rng.below(2)],
      is_pink: rng.chance(0.7),
    }),
    status: :mingling,
  }
}

test "the rules agree with the model" (seed: u32) {
  var rng = random.new(seed)
  var model = crowded_model(edit rng)
  room = Room { width, height, door: 1, furniture: model.furniture }
  var party = Party.of(room, model.you, model.guests) else panic("the squares are all different")
  for _ in 0..60 {
    direction = Direction.all[rng.below(4)]
    is_wave = rng.chance(0.5)
    _ = party.play(if is_wave { Move.wave(direction) } else { Move.step(direction) })
    if model.status == :mingling {
      if is_wave { model.wave(direction) } else { model.step(direction) }
    }

    expect (party.you, party.guests, party.status) == (model.you, model.guests, model.status)
  }
}
