// The marks that explain a room. A gaze, a shuffle and a heading are drawn around someone who is on
// (0, 0).
import ../rules/grid { Direction, Square }
import ../rules/party { Guest, Party }
import ./clay { Ball, Coil, Lump }
import ./layout

const arrow = "M-5 13q5 3 10 0v-11h7q2-1 0-4l-10-13q-2-2-4 0l-10 13q-2 3 0 4h7z"
const tile = "M-13 13v-19l11-11q2-2 4 0l11 11v19q0 2-2 2h-22q-2 0-2-2z"

fn degrees(direction: Direction) -> Int { Int(direction) * 90 }

pub view Gaze(facing: Direction) {
  <g transform="translate(0 -22) rotate({degrees(facing)})">
    <path d="M-10-8L-36-118H36L10-8z" fill="url(#gaze)"/>
  </g>
}

pub view ShuffleMark(party: Party, guest: Guest) {
  shuffle = party.shuffle(guest)

  // A guest would rather go the dotted way, and will as soon as whoever is there has moved.
  favored = guest.facing.turned(guest.favors)

  if shuffle != favored and party.room.is_floor(guest.at.next(favored)) {
    <path class="blocked" data-way={favored.name} d={arrow} transform={beside(guest, favored)}/>
  }

  if shuffle is some(way) {
    <g class="shuffle" data-way={way.name} transform={beside(guest, way)}>
      <path class="edge" d={arrow}/>
      <Lump d={arrow} color="#ee3f86"/>
    </g>
  } else {
    <g class="shuffle" data-way="nowhere" transform="translate(0 -20)">
      <circle class="edge" r="10"/>
      <Ball x={0} y={0} rx={10} ry={10} color="#ee3f86"/>
      <Coil d="M-4-4l8 8m0-8l-8 8" width={3.0} color="#fff"/>
    </g>
  }
}

// An arrow up or down goes at the guest's back, where it doesn't cover their face.
fn beside(guest: Guest, way: Direction) -> Text {
  (x, y) = if way.dx != 0 { (way.dx * 34, 0) } else { (guest.facing.dx * -35, way.dy * 16 - 16) }
  "translate({x} {y}) rotate({degrees(way)})"
}

// Two white chevrons on a black tile, which is nothing like a guest's arrow. It's on the side that
// the waiter is heading for, or else on the other side from his tray.
pub view HeadingMark(way: Direction) {
  (x, y) = if way.dx != 0 { (way.dx * 31, -6) } else { (34, way.dy * 14 - 20) }

  <g class="heading" data-way={way.name} transform="translate({x} {y}) rotate({degrees(way)})">
    <path class="edge" d={tile}/>
    <Lump d={tile} color="#1c1922"/>
    <Coil d="M-7-2l7-7l7 7M-7 9l7-7l7 7" width={3.6} color="#fff"/>
  </g>
}

pub view Footprints(at: Square, is_covered: Bool) {
  <g class="footprints" transform={layout.stand_on(at)} opacity={if is_covered { 0 } else { 1 }}>
    for x in [-12, 12] {
      <Ball x={x} y={-34} rx={9} ry={13} color="#3fae5a"/>
      <Ball x={x * 5 / 6} y={-13} rx={7} ry={6} color="#3fae5a"/>
    }
  </g>
}

pub view Pointer(at: Square) {
  <circle class="pointer" cy="-68" r="42" transform={layout.stand_on(at)}/>
}
