// What comes of a wave or a click. The picture that the player was aiming at may be behind the
// game, so `shown` is what's showing, and `party` is how things really stand. A key that's held
// down sends only its first wave here.
import ../rules/brief
import ../rules/grid { Direction, Square }
import ../rules/party { Move, Party, Reaction }
import ../rules/walk { Reach }
import ./cast { Person }
import ./film { Frame, News }

// Only `play` can take a turn. To `hold_back` a wave is to show the news in its place, and to
// `refuse` a click is only to say why.
pub type Response = play(List<Move>) | hold_back(Direction, List<News>) | refuse(Refusal) | ignore

pub type Refusal = out_of_reach | out_of_line(Person) | in_the_way(Person)

pub fn to_wave(shown: Frame, party: Party, direction: Direction) -> Response {
  // A double click would otherwise wave at the person behind, which is usually the end of you, or
  // go ahead with a wave that has just been held back.
  is_still_waving = shown.beat is :hesitate(_) | :wave | :reply(_, _) and shown.heading == direction
  if is_still_waving or party.status != :mingling { return :ignore }

  reasons = reasons_to_hold_back(shown.party, party, direction)
  if reasons.is_empty() { :play([:wave(direction)]) } else { :hold_back(direction, reasons) }
}

// A click on the floor walks there. A click on someone waves at them, unless a nearer guest would
// answer. It goes by who's on that square in the picture.
pub fn to_click(shown: Frame, party: Party, square: Square) -> Response {
  if square == shown.party.you { return :ignore }
  clicked = cast.standing_on(shown.party, square) else return walk_to(party, square)
  direction = party.you.direction_to(square) else return :refuse(:out_of_line(clicked))
  response = to_wave(shown, party, direction)
  watcher = party.watcher(direction).map(i => cast.guest(party, i))
  if response is :play(_) and watcher is some(other) and other != clicked {
    return :refuse(:in_the_way(other))
  }

  response
}

pub fn to_door(party: Party) -> Response {
  walk_to(party, party.room.doormat(), and_then: [:step(:north)])
}

fn walk_to(party: Party, goal: Square, and_then: List<Move> = []) -> Response {
  steps = Reach(party).steps_to(goal) else return :refuse(:out_of_reach)
  :play(steps + and_then)
}

// A wave is held back if it would be affected by something that hasn't been shown yet.
fn reasons_to_hold_back(shown: Party, party: Party, direction: Direction) -> List<News> {
  (expected, actual) = (shown.reaction(party.you, direction), party.reaction(party.you, direction))
  var reasons = List<News>()

  // Once the waiter has gone, a wave at him could reach a guest, and one that relied on him could
  // finish you.
  is_trap = actual is :chats(_) or (actual is :fooled(_) and expected == :waiter_ignores)
  if (unseen_turn(shown, party, actual) else unseen_turn(shown, party, expected)) is some(turn) {
    reasons.push(turn)
  } else if is_trap and actual != expected and party.waiter != shown.waiter {
    reasons.push(:waiter_moved)
  }

  // Fooling anyone sets the waiter off, wherever he is.
  if actual is :fooled(_)
      and party.waiter is some(waiter)
      and waiter.heading != shown.waiter?.heading {
    reasons.push(:waiter_turned(waiter.heading))
  }

  reasons
}

// This is none unless the wave reaches a guest who has turned, or whose arrow has.
fn unseen_turn(shown: Party, party: Party, reaction: Reaction) -> News? {
  if reaction is :fooled(i) | :chats(i) | :looks_elsewhere(i) {
    (seen, now) = (shown.guests[i], party.guests[i])
    if now.facing != seen.facing { return :guest_turned(i) }
    if party.shuffle(now) != shown.shuffle(seen) { return :arrow_turned(i) }
  }

  none
}

// However far behind the picture is, a wave that isn't held back never sends the waiter any way but
// the one that's showing.
pub proof fn waiter_walks_as_shown(shown: Party, party: Party, direction: Direction) {
  require shown.guests.size == party.guests.size

  spec after = party.after_one(:wave(direction))
  claim if reasons_to_hold_back(shown, party, direction).is_empty()
      and (shown.waiter, party.waiter, after.waiter) is (some(seen), some(was), some(now)) {
    now.at == was.at or brief.distance(was.at, seen.heading, now.at) == 1
  }
}
