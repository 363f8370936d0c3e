// Small pictures for the list of rooms.
import ../rules/party { Party }
import ../story/cast
import ./clay { Ball, Lump, Slab, Thumbprint }

pub view Miniature(party: Party, paint: Literal, is_pink: Bool) {
  (width, depth) = (party.room.width * 20, party.room.height * 18)

  <svg viewBox="{width / 2 - 76} {depth / 2 - 78} 152 138" aria-hidden="true">
    <Slab x={0} y={-4} width={width} height={depth + 4} color="#dcc59b"/>
    <Slab x={0} y={-22} width={width} height={20} color={paint}/>
    for i, piece in party.room.furniture key i {
      <Slab x={piece.at.x * 20 + 4} y={piece.at.y * 18 + 3} width={12} height={10} color="#a9713f"/>
    }
    for i, guest in party.guests key i {
      color: Literal = if is_pink { "#f0609b" } else { cast.guest(party, i).top }
      <Ball x={guest.at.x * 20 + 10} y={guest.at.y * 18 + 8} rx={7} ry={7} color={color}/>
      for x in [6, 14] if guest.is_nosy {
        <Ball x={guest.at.x * 20 + x} y={guest.at.y * 18 + 7} rx={4} ry={4} color="#ffe36b"/>
      }
    }
    if party.waiter is some(waiter) {
      (x, y) = (waiter.at.x * 20 + 10, waiter.at.y * 18 + 8)
      <Ball x={x} y={y} rx={7} ry={7} color={cast.Person.waiter.top}/>
      <Ball x={x} y={y - 6} rx={9} ry={3} color="#e4ecf2"/>
    }
  </svg>
}

pub view Star() {
  <svg class="star" viewBox="-26 -26 52 52" role="img" aria-label="Gold star">
    <Lump
      d="M-3-21q3-5 6 0l5 11l12 2q5 2 2 6l-9 8l2 12q0 6-5 4l-10-6l-11 6q-5 1-4-4l2-12l-9-9q-3-4 2-5l12-2z"
      color="#f7c531"
    />
    <Thumbprint x={0} y={1} tilt={20}/>
  </svg>
}
