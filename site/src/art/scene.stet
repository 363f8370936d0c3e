// The parts of the picture of one frame, which views/board.stet stacks up.
import ../rules/grid { Direction }
import ../rules/party { Party }
import ../rules/room { Piece }
import ../story/film { Frame }
import ./figure { Figure }
import ./furniture
import ./layout
import ./marks
import ./scenery
import ./staging { Actor }

// All that's behind or under the people and the furniture.
pub view Backdrop(party: Party, paint: Literal) {
  live room = party.room

  <scenery.Walls room={@room} paint={paint}/>
  <scenery.Floor room={@room}/>
  <g transform="translate({layout.ground(@room.doormat()).0} 0)">
    <scenery.Door is_open={party.is_all_pink()}/>
  </g>
  if party.status == :mingling { <Sightlines party={party}/> }
}

// All that's over the people and the furniture. Nothing may cover the arrows.
pub view Overlay(frame: Frame) {
  party = frame.party

  for i, guest in party.guests key i {
    if party.status != :mingling { continue }
    <g class="marks" data-guest={i} transform={layout.stand_on(guest.at)}>
      <marks.ShuffleMark party={party} guest={guest}/>
    </g>
  }
  if party.waiter is some(waiter) {
    <g class="route" transform={layout.stand_on(waiter.at)}>
      <marks.HeadingMark way={waiter.heading}/>
    </g>
  }
  if frame.beat is :reply(i, :pause | :glance | :blush) { <Spotlight party={party} guest={i}/> }
}

// The inner <svg> cuts these off at the edge of the floor.
view Sightlines(party: Party) {
  <svg width={layout.floor_width(party.room)} height={layout.floor_depth(party.room)}>
    for i, guest in party.guests key i {
      <g
        data-beam={i}
        transform={layout.stand_on(guest.at)}
        opacity={if guest.is_pink { 0.35 } else { 1.0 }}
      >
        <marks.Gaze facing={guest.facing}/>
      </g>
    }
    (x, y) = layout.ground(party.you)
    for direction in Direction.all {
      watcher = party.watcher(direction) else continue
      (far_x, far_y) = layout.ground(party.guests[watcher].at)
      <path class="eye-contact" d="M{x} {y - 22}L{far_x} {far_y - 22}"/>
    }
  </svg>
}

pub view Furnishing(piece: Piece) {
  <g class="piece" transform={layout.stand_on(piece.at)}><furniture.Model kind={piece.kind}/></g>
}

pub view Performer(actor: Actor) {
  <g class="actor" data-person={actor.person.name} transform="translate({actor.at.0} {actor.at.1})">
    // The key starts the motion again at each new square.
    <g
      key={actor.at}
      class={actor.motion.name}
      style.--x="{actor.other_end.0}px"
      style.--y="{actor.other_end.1}px"
    >
      if actor.person == :you { <ellipse class="halo" rx="37" ry="15"/> }
      <Figure person={actor.person} pose={actor.pose}/>
      if actor.person == :you { <text class="tag" y="24">"you"</text> }
      if actor.pose.mood == :talking {
        for i in 0..3 {
          <text class="tag chatter" x={i * 26 - 26} y="-104" style.animation-delay="{i * 500}ms">
            "blah"
          </text>
        }
      }
    </g>
  </g>
}

view Spotlight(party: Party, guest: Int) {
  (x, y) = layout.ground(party.guests[guest].at)

  <radialGradient id="spotlight" gradientUnits="userSpaceOnUse" cx={x} cy={y - 60} r="190">
    <stop offset="0.45" stop-color="#2e1d2c" stop-opacity="0"/>
    <stop offset="1" stop-color="#2e1d2c" stop-opacity="0.55"/>
  </radialGradient>
  <rect
    class="spotlight"
    x="-17"
    y={-layout.wall_height - 1}
    width={layout.floor_width(party.room) + 34}
    height={layout.floor_depth(party.room) + layout.wall_height + 34}
    rx="10"
    fill="url(#spotlight)"
  />
}
