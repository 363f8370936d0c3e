// The picture of the room, with something to click on over each square.
import ../art/layout
import ../art/marks
import ../art/scene { Scene }
import ../rules/grid { Square }
import ../rules/party { Party }
import ../session
import ../story/cast
import ../story/narrator

pub view Board() {
  party = session.frame.party

  <svg class="board" viewBox={layout.view_box(party.room)} role="group" aria-label="The room">
    <g aria-hidden="true">
      <Scene frame={session.frame} paint={session.venue.paint}>
        if session.hint is some(:fool(guest, from)) {
          <marks.Pointer at={party.guests[guest].at}/>
          <marks.Footprints at={from} is_covered={from == party.you}/>
        }
      </Scene>
    </g>
    if party.status == :mingling {
      <g
        class="target"
        role="button"
        aria-label="The door"
        tabindex="-1"
        on.click={session.leave()}
        on.keydown.enter={session.leave()}
      >
        <rect x={layout.left(party.room.doormat()) + 4} y="-130" width="92" height="130" rx="10"/>
      </g>
      for square in party.room.squares() key (square.x, square.y) {
        <Target party={party} square={square}/>
      }
    }
  </svg>
}

// The arrow keys already reach every square, so Tab skips these.
view Target(party: Party, square: Square) {
  <g
    class="target"
    data-square={square.label()}
    role="button"
    aria-label={narrator.describe(party, square)}
    tabindex="-1"
    on.click={session.choose(square)}
    on.keydown.enter={session.choose(square)}
  >
    <rect
      x={layout.left(square)}
      y={layout.top(square)}
      width={layout.square_width}
      height={layout.square_depth}
      rx="10"
    />
    if cast.standing_on(party, square) is not none {
      // A head overlaps the square behind, and a click there is meant for its owner.
      <circle cy="-68" r="28" transform={layout.stand_on(square)}/>
    }
    if party.guest_at(square) is some(i) {
      <ellipse
        class="landing"
        visibility={
          if not session.is_settled or party.shuffle(party.guests[i]) is none { "hidden" }
        }
        cy="-28"
        rx="28"
        ry="12"
        transform={layout.stand_on(party.landing(party.guests[i]))}
      />
    }
  </g>
}
