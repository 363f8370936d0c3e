import ./art/clay
import ./art/layout
import ./art/scene { Scene }
import ./keys
import ./session

view Page() {
  <main on.keydown={keys.press(event)}>
    <clay.Lighting/>
    <svg
      class="board"
      viewBox={layout.view_box(session.frame.party.room)}
      role="img"
      aria-label="The room"
    >
      <Scene frame={session.frame} paint={session.chapter.paint}/>
    </svg>
    <p class="remark" role="status">{session.remark}</p>
  </main>
}
