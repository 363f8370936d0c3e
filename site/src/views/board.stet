// The picture of the room, in which each person, each square and the door can be clicked.
import ../art/layout
import ../art/marks
import ../art/scene { Backdrop, Foreground, Performer }
import ../rules/grid { Square }
import ../rules/party { Party }
import ../session
import ../story/narrator

// The squares and the door go under the people, so that a click lands on whoever is in front there.
pub view Board() {
  party = session.frame.party

  <svg
    class="board"
    viewBox={layout.view_box(party.room)}
    style.min-height="{layout.least_height(party.room)}px"
    role="group"
    aria-label="The room"
  >
    <g aria-hidden="true"><Backdrop party={party} paint={session.venue.paint}/></g>
    if party.status == :mingling {
      <g
        class="target"
        role="button"
        aria-label="The door"
        tabindex="-1"
        on.click={session.leave()}
        on.keydown.enter={session.leave()}
      >
        <rect x={layout.left(party.room.doormat()) + 4} y="-130" width="92" height="130" rx="10"/>
      </g>
      for square in party.room.squares() key (square.x, square.y) {
        <Target party={party} square={square}/>
      }
    }
    <g class="foreground" aria-hidden="true">
      <Foreground frame={session.frame}>
        view person(actor) {
          <g
            id="on-{actor.square.label()}"
            class.target={party.status == :mingling}
            role="presentation"
            on.click={session.choose(actor.square)}
          >
            <Highlight party={party} square={actor.square}/>
            <Performer actor={actor}/>
          </g>
        }
        if session.hint is some(:fool(guest, from)) {
          <marks.Pointer at={party.guests[guest].at}/>
          <marks.Footprints at={from} is_covered={from == party.you}/>
        }
      </Foreground>
    </g>
  </svg>
}

// The arrow keys already reach every square, so Tab skips these. Each owns whoever is standing on
// it, so that a screen reader names the square when they're touched.
view Target(party: Party, square: Square) {
  <g
    class="target"
    data-square={square.label()}
    role="button"
    aria-label={narrator.describe(party, square)}
    aria-owns="on-{square.label()}"
    tabindex="-1"
    on.click={session.choose(square)}
    on.keydown.enter={session.choose(square)}
  >
    <Highlight party={party} square={square}/>
  </g>
}

// These show while the pointer is on the square, or on whoever is standing there.
view Highlight(party: Party, square: Square) {
  <rect
    x={layout.left(square)}
    y={layout.top(square)}
    width={layout.square_width}
    height={layout.square_depth}
    rx="10"
  />
  if party.guest_at(square) is some(i) {
    <ellipse
      class="landing"
      visibility={if not session.is_settled or party.shuffle(party.guests[i]) is none { "hidden" }}
      cy="-28"
      rx="28"
      ry="12"
      transform={layout.stand_on(party.landing(party.guests[i]))}
    />
  }
}
