import ./art/clay
import ./art/furniture
import ./art/figure
import ./art/marks
import ./story/cast
import ./story/pose { Pose }
import ./art/layout
import ./art/scenery
import ./rules/plan
import ./rules/puzzle { Puzzle }

const hall: Puzzle = plan.puzzle(
  "plant . . . books lamp\n. <^ . . . cake\n. v> . >^ . punch\nyou . . . cat music",
  door: 2,
)

view Page() {
  room = hall.start.room

  <main>
    <clay.Lighting/>
    <svg class="board" viewBox={layout.view_box(room)} role="img" aria-label="The room">
      <scenery.Walls room={room} paint="#3f8f8a"/>
      <scenery.Floor room={room}/>
      <g transform="translate({layout.ground(room.doormat()).0} 0)">
        <scenery.Door is_open={false}/>
      </g>
      for i, piece in room.furniture key i {
        <g class="piece" transform={layout.stand_on(piece.at)}>
          <furniture.Model kind={piece.kind}/>
        </g>
      }
      for i, guest in hall.start.guests key i {
        <g transform={layout.stand_on(guest.at)}>
          <marks.Gaze facing={guest.facing}/>
          <figure.Figure person={cast.guest(room, i)} pose={Pose { facing: guest.facing }}/>
          <marks.ShuffleMark party={hall.start} guest={guest}/>
        </g>
      }
    </svg>
  </main>
}
