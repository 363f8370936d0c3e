// The rules settle a move at once. This spins it out into frames, for the page to show in turn.
import json { Json }
import ../rules/grid { Direction }
import ../rules/party { Move, Party }

pub table Pause | label: Str   | length: Duration {
  brief         | "Brief"      | 400ms
  awful         | "Awful"      | 1500ms
  unbearable    | "Unbearable" | 5s
}

Pause is Json

// What a fooled guest goes through, in order.
pub type Act = greeting | pause | glance | blush | shuffle

// You `hesitate` in place of a wave at a guest whose arrow has only just turned.
pub type Beat =
  | rest
  | step
  | bump
  | squash
  | hesitate(guest: Int)
  | wave
  | reply(guest: Int, act: Act)
  | approach

// Everyone moves from where they were `earlier`. `heading` is the way that you face.
pub data Frame { party: Party, earlier: Party, heading: Direction, beat: Beat }

pub fn Frame.still(party: Party, heading: Direction, beat: Beat) -> Frame {
  Frame { party, earlier: party, heading, beat }
}

pub fn Beat.length(self, pause: Pause) -> Duration {
  match self {
    :rest => 0ms
    :step | :bump => 140ms
    :squash | :wave => 450ms
    :reply(_, :pause) => pause.length
    :hesitate(_) | :reply(_, _) => 650ms
    :approach => 1400ms
  }
}

pub fn shoot(start: Party, moves: [Move]) -> List<Frame> {
  var frames = List<Frame>(), party = copy start
  for move in moves {
    after = party.after([move])
    match move {
      :step(heading) => frames.push(Frame {
        party: after,
        earlier: party,
        heading,
        beat: if after == party { :bump } else { :step },
      })
      :wave(heading) => frames.append(shoot_wave(party, after, heading))
    }

    party = after
  }

  frames
}

fn shoot_wave(before: Party, after: Party, heading: Direction) -> List<Frame> {
  beats: List<Beat> = match before.reaction(before.you, heading) {
    :fooled(i) => [Beat.wave] + Act.all.map(act => Beat.reply(i, act))
    :chats(i) => [:wave, :reply(i, :greeting), :approach]
    :looks_elsewhere(_) | :waiter_ignores | :nobody_there => [:wave]
  }

  var frames = beats.map(beat => Frame.still(before, heading, beat))
  frames[beats.size - 1].party = after
  frames
}
