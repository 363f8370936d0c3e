// Finds the way across a room.
import ./grid { Direction, Square }
import ./party { Move, Party }

// Each square that you can walk to, nearest first, with the last step of the shortest way there.
pub type Reach { last_steps: Map<Square, Direction?> }

// Without `may_squeeze`, it goes round people even once they'd let you past.
pub fn Reach.new(party: Party, may_squeeze: Bool = true) -> Reach {
  var last_steps = Map<Square, Direction?>()
  var frontier = Deque<Square>()
  last_steps[party.you] = none
  frontier.push_back(party.you)
  while frontier.pop_front() is some(square) {
    for direction in Direction.all {
      next = square.next(direction)
      if last_steps.has(next) { continue }
      is_open = if may_squeeze { party.is_passable(next) } else { party.is_vacant(next) }
      if not is_open { continue }
      last_steps[next] = direction
      frontier.push_back(next)
    }
  }

  Reach { last_steps }
}

pub fn Reach.squares(self) -> List<Square> { @last_steps.keys() }

pub fn Reach.steps_to(self, goal: Square) -> List<Move>? {
  var steps = List<Move>(), square = goal
  while (try @last_steps.get(square)) is some(direction) {
    steps.push(:step(direction))
    square = square.next(direction.opposite())
  }

  steps.reversed()
}
