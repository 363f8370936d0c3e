// The rules settle a move at once. This spins it out into frames, for the page to show in turn.
import json { Json }
import ../rules/grid { Direction }
import ../rules/party { Move, Party }

pub table Pause | label: Str   | length: Duration {
  brief         | "Brief"      | 400ms
  awful         | "Awful"      | 1500ms
  unbearable    | "Unbearable" | 5s
}

Pause is Json

// What a fooled guest goes through, in order.
pub type Act = greeting | pause | glance | blush | shuffle

// Something that has happened, but hasn't been shown yet.
pub type News = guest_turned(Int) | arrow_turned(Int) | waiter_moved | waiter_turned(Direction)

// You `hesitate` in place of a wave that was aimed at an out-of-date picture. After a reply, the
// waiter may `serve` by walking or turning round, and nosy guests may `stare` at the guest.
pub type Beat =
  | rest
  | step
  | bump
  | squash
  | hesitate(List<News>)
  | wave
  | reply(guest: Int, act: Act)
  | serve
  | stare(guest: Int)
  | approach

// Everyone moves from where they were `earlier`. `heading` is the way that you face. A frame
// `has_sequel` if it's a shuffle or the waiter's move, and the same wave has more to show.
pub data Frame {
  party: Party,
  earlier: Party,
  heading: Direction,
  beat: Beat,
  has_sequel: Bool = false,
}

pub fn Frame.still(party: Party, heading: Direction, beat: Beat) -> Frame {
  Frame { party, earlier: party, heading, beat }
}

// Whether this guest is turning to stare.
pub fn Frame.is_turning(self, guest: Int) -> Bool {
  @beat is :stare(_) and @party.guests[guest].facing != @earlier.guests[guest].facing
}

pub fn Frame.length(self, pause: Pause) -> Duration {
  // This leaves time to read the remark, before the sequel's replaces it.
  if @has_sequel { return 1300ms }
  match @beat {
    :rest => 0ms
    :step | :bump => 140ms
    :squash | :wave => 450ms
    :reply(_, :pause) => pause.length
    :hesitate(_) | :reply(_, _) | :serve | :stare(_) => 650ms
    :approach => 1400ms
  }
}

pub fn shoot(start: Party, moves: [Move]) -> List<Frame> {
  var frames = List<Frame>(), party = copy start
  for move in moves {
    after = party.after([move])
    match move {
      :step(heading) => frames.push(Frame {
        party: after,
        earlier: party,
        heading,
        beat: if after == party { :bump } else { :step },
      })
      :wave(heading) => frames.append(shoot_wave(party, after, heading))
    }

    party = after
  }

  frames
}

fn shoot_wave(before: Party, after: Party, heading: Direction) -> List<Frame> {
  beats: List<Beat> = match before.reaction(before.you, heading) {
    :fooled(i) => return shoot_fooling(before, after, heading, i)
    :chats(i) => [:wave, :reply(i, :greeting), :approach]
    :looks_elsewhere(_) | :waiter_ignores | :nobody_there => [:wave]
  }

  var frames = beats.map(beat => Frame.still(before, heading, beat))
  frames[beats.size - 1].party = after
  frames
}

fn shoot_fooling(before: Party, after: Party, heading: Direction, guest: Int) -> List<Frame> {
  (shuffled, served) = before.stages(guest)
  beats = [Beat.wave] + Act.all.map(act => Beat.reply(guest, act))
  var frames = beats.map(beat => Frame.still(before, heading, beat))
  frames[beats.size - 1].party = shuffled
  for sequel in [
    Frame { party: served, earlier: shuffled, heading, beat: :serve },
    Frame { party: after, earlier: served, heading, beat: :stare(guest) },
  ] {
    if sequel.party == sequel.earlier { continue }
    frames[frames.size - 1].has_sequel = true
    frames.push(sequel)
  }

  frames
}
