// What to do next.
import ./grid { Square }
import ./party { Party }
import ./solver

// From a dead end there may still be a way out, but only by fooling someone a second time.
pub type Hint = fool(guest: Int, from: Square) | leave | dead_end

pub fn Hint.new(party: Party) -> Hint {
  moves = solver.prospects(party).way_out else return :dead_end
  for n, move in moves {
    :wave(direction) = move else continue
    from = party.after(moves[..n]).you
    :fooled(guest) = party.reaction(from, direction) else panic("the solver wasted a wave")
    return :fool(guest, from)
  }

  :leave
}
