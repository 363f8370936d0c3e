// The picture of the room. Three things in it take clicks: the door, each square and each person.
import ../art/layout
import ../art/marks
import ../art/scene { Backdrop, Furnishing, Overlay, Performer }
import ../art/staging { Actor }
import ../rules/grid { Square }
import ../rules/party { Party }
import ../session
import ../story/film { Frame }
import ../story/narrator

// The squares and the door go under the people, so that a click lands on whoever is in front there.
// It passes through the rest of the foreground.
pub view Board() {
  party = session.frame.party

  <svg
    class="board"
    viewBox={layout.view_box(party.room)}
    style.min-height="{layout.least_height(party.room)}px"
    role="group"
    aria-label="The room"
  >
    <g aria-hidden="true"><Backdrop party={party} paint={session.venue.paint}/></g>
    if party.status == :mingling {
      <DoorTarget doormat={party.room.doormat()}/>
      for square in party.room.squares() key (square.x, square.y) {
        <SquareTarget party={party} square={square}/>
      }
    }
    <g
      class="foreground"
      aria-hidden="true"
      style.--mingling={
        if session.frame.beat is :reply(_, :pause | :glance) { "paused" } else { "running" }
      }
    >
      <Occupants frame={session.frame}/>
      if session.hint is some(:fool(guest, from)) {
        <marks.Pointer at={party.guests[guest].at}/>
        <marks.Footprints at={from} is_covered={from == party.you}/>
      }
      <Overlay frame={session.frame}/>
    </g>
  </svg>
}

// Rows are drawn from the back, so that nearer things cover farther ones.
view Occupants(frame: Frame) {
  room = frame.party.room
  actors = staging.everyone(frame).sorted_by(actor => actor.at.1)

  for row in 0..room.height {
    for piece in room.furniture if piece.at.y == row key piece.at.x { <Furnishing piece={piece}/> }
    for actor in actors if actor.at.1 / layout.square_depth == row key actor.person {
      <PersonTarget party={frame.party} actor={actor}/>
    }
  }
}

view DoorTarget(doormat: Square) {
  <g
    class="target"
    role="button"
    aria-label="The door"
    tabindex="-1"
    on.click={session.leave()}
    on.keydown.enter={session.leave()}
  >
    <rect class="tile" x={layout.left(doormat) + 4} y="-130" width="92" height="130" rx="10"/>
  </g>
}

// The arrow keys already reach every square, so Tab skips these. Each owns whoever is standing on
// it, so that a screen reader names the square when they're touched.
view SquareTarget(party: Party, square: Square) {
  <g
    class="target"
    data-square={square.label()}
    role="button"
    aria-label={narrator.describe(party, square)}
    aria-owns="on-{square.label()}"
    tabindex="-1"
    on.click={session.choose(square)}
    on.keydown.enter={session.choose(square)}
  >
    <Tile square={square}/>
    <LandingRing party={party} square={square}/>
  </g>
}

// Only the figure takes clicks. Pointing at it doesn't point at the square underneath, so it has a
// tile and a ring of its own to light up. If that tile took clicks, it would take them from anyone
// who's drawn earlier and leans into the square.
view PersonTarget(party: Party, actor: Actor) {
  <g
    id="on-{actor.square.label()}"
    class.target={party.status == :mingling}
    role="presentation"
    on.click={session.choose(actor.square)}
  >
    <Tile square={actor.square} only_lights_up={true}/>
    <LandingRing party={party} square={actor.square}/>
    <Performer actor={actor}/>
  </g>
}

view Tile(square: Square, only_lights_up: Bool = false) {
  <rect
    class="tile"
    class.only-lights-up={only_lights_up}
    x={layout.left(square)}
    y={layout.top(square)}
    width={layout.square_width}
    height={layout.square_depth}
    rx="10"
  />
}

// Where the guest on this square, if there is one, would land.
view LandingRing(party: Party, square: Square) {
  if party.guest_at(square) is some(i) {
    <ellipse
      class="landing only-lights-up"
      visibility={if not session.is_settled or party.shuffle(party.guests[i]) is none { "hidden" }}
      cy="-28"
      rx="28"
      ry="12"
      transform={layout.stand_on(party.landing(party.guests[i]))}
    />
  }
}
