// Reads a party from a floor plan, which has a line for each row and a word for each square:
//
//     .      an empty square
//     you    where you start
//     cake   a piece of furniture, by its name
//     <^     a guest, who faces the way of the first arrow and favors the way of the second
//     <^*    the same guest, already pink
//     <^?    a nosy guest, or <^?* if they're pink too
//     W>     the waiter, who is heading the way of the arrow
import ./grid { Direction, Hand, Square }
import ./party { Guest, Party, Waiter }
import ./puzzle { Puzzle }
import ./room { Furniture, Piece, Room }

pub fn parse(plan: Str, door: Int = 0) -> Party? {
  rows = plan.lines().map(line => line.words().list())
  width = (try rows.first()).size
  if rows.any(row => row.size != width) { return none }

  var room = Room { width, height: rows.size, door, furniture: [] }
  var guests = List<Guest>()
  var you: Square? = none
  var waiter: Waiter? = none
  for at in room.squares() {
    word = rows[at.y][at.x]
    if word == "you" {
      you = at
    } else if Furniture.from_name(word) is some(kind) {
      room.furniture.push(Piece { kind, at })
    } else if word.bytes is ['W', heading] and waiter is none {
      waiter = Waiter { at, heading: try arrow(heading) }
    } else if word != "." {
      guests.push(try parse_guest(word, at))
    }
  }

  Party.of(room, try you, guests, waiter)
}

fn parse_guest(word: Str, at: Square) -> Guest? {
  sort = word.strip_suffix("*") else word
  [first, second] = (sort.strip_suffix("?") else sort).bytes else return none
  (facing, favored) = (try arrow(first), try arrow(second))
  favors = try Hand.all.first_where(hand => facing.turned(hand) == favored)
  Guest { at, facing, favors, is_pink: word.ends_with("*"), is_nosy: sort.ends_with("?") }
}

table arrow(symbol: u8) -> Direction? {
  '^'  => :north
  '>'  => :east
  'v'  => :south
  '<'  => :west
  else => none
}

// These two are for plans that are written in the source, where a mistake is a bug.
pub fn party(plan: Str, door: Int = 0) -> Party {
  parse(plan, door) else panic("this floor plan has a mistake in it")
}

pub fn puzzle(plan: Str, door: Int = 0) -> Puzzle {
  Puzzle.solved(party(plan, door)) else panic("this room has no way out")
}
