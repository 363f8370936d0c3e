// Works out where everyone stands in a frame, and how.
import ../rules/grid { Square }
import ../rules/party { Party, Waiter }
import ../story/cast { Person }
import ../story/film { Act, Frame }
import ../story/pose { Arm, Mood, Pose }
import ./layout

pub type Motion =
  | standing
  | hopping
  | sidling
  | bumping
  | squashing
  | advancing
  | leaving
  | gliding
  | swiveling

// The motion is between `at` and `other_end`, which is measured from it.
pub data Actor {
  person: Person,
  square: Square,
  pose: Pose,
  at: (Int, Int),
  other_end: (Int, Int),
  motion: Motion,
}

pub fn everyone(frame: Frame) -> List<Actor> {
  var actors = List.filled_by(frame.party.guests.size, i => guest(frame, i))
  if (frame.party.waiter, frame.earlier.waiter) is (some(now), some(earlier)) {
    actors.push(waiter(frame, now, earlier))
  }

  actors + [you(frame)]
}

fn you(frame: Frame) -> Actor {
  party = frame.party
  at = layout.ground(party.you)
  motion: Motion = match frame.beat {
    _ if party.status == :gone => :leaving
    :step => :hopping
    :bump => :bumping
    :squash => :squashing
    else => :standing
  }

  other_square = if motion is :bumping | :leaving {
    party.you.next(frame.heading)
  } else {
    frame.earlier.you
  }

  (mood, arm) = your_manner(frame)
  Actor {
    person: :you,
    square: party.you,
    pose: Pose { facing: frame.heading, mood, arm },
    at,
    other_end: offset(at, layout.ground(other_square)),
    motion,
  }
}

fn your_manner(frame: Frame) -> (Mood, Arm) {
  match frame.beat {
    _ if frame.party.status is :cornered(_) => (:frozen, :wilting)
    :wave | :reply(_, :greeting | :pause) => (:delighted, :waving)
    _ if frame.party.is_all_pink() => (:delighted, :down)
    :reply(_, _) | :serve | :stare(_) => (:calm, :down)
    else => (:shifty, :down)
  }
}

fn waiter(frame: Frame, now: Waiter, earlier: Waiter) -> Actor {
  at = layout.ground(now.at)
  motion: Motion = match frame.beat {
    :squash => :squashing
    :step if now.at != earlier.at => :hopping
    :serve => if now.at == earlier.at { :swiveling } else { :gliding }
    else => :standing
  }

  Actor {
    person: :waiter,
    square: now.at,
    pose: Pose { facing: now.heading, mood: :aloof },
    at,
    other_end: offset(at, layout.ground(earlier.at)),
    motion,
  }
}

fn guest(frame: Frame, index: Int) -> Actor {
  at = place(frame.party, index)
  motion: Motion = match frame.beat {
    :squash => :squashing
    :step if at != place(frame.earlier, index) => :hopping
    :reply(i, :shuffle) if i == index => :sidling
    :stare(_) if frame.is_turning(index) => :swiveling
    :approach if frame.party.status == :cornered(index) => :advancing
    else => :standing
  }

  Actor {
    person: cast.guest(frame.party, index),
    square: frame.party.guests[index].at,
    pose: guest_pose(frame, index),
    at,
    other_end: offset(at, place(frame.earlier, index)),
    motion,
  }
}

fn guest_pose(frame: Frame, index: Int) -> Pose {
  at_ease = Pose.at_ease(frame.party.guests[index])
  if frame.party.status == :cornered(index) { return Pose { ..at_ease, mood: :talking } }
  if frame.is_turning(index) { return Pose { ..at_ease, mood: :puzzled } }
  if frame.beat is :reply(i, act) and i == index {
    (mood, arm) = manner(act)
    return Pose {
      ..at_ease,
      mood,
      arm,
      looks_behind: act == :glance,
      is_pink: at_ease.is_pink or act == :blush,
    }
  }

  at_ease
}

table manner(act: Act) -> (Mood, Arm) {
  :greeting => (:delighted, :waving)
  :pause    => (:frozen, :stuck)
  :glance   => (:puzzled, :stuck)
  :blush    => (:mortified, :wilting)
  :shuffle  => (:mortified, :down)
}

// A guest who has come over to chat stands much too close, and a little to one side.
fn place(party: Party, index: Int) -> (Int, Int) {
  if party.status != :cornered(index) { return layout.ground(party.guests[index].at) }
  (x, y) = layout.ground(party.you)
  facing = party.guests[index].facing
  (x - facing.dx * 72 + facing.dy.abs() * 34, y - facing.dy * 46)
}

fn offset(from: (Int, Int), to: (Int, Int)) -> (Int, Int) { (to.0 - from.0, to.1 - from.1) }
