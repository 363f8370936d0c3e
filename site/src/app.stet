import ./art/clay
import ./views/board { Board }
import ./keys
import ./session

view Page() {
  <main on.keydown={keys.press(event)}>
    <clay.Lighting/>
    <Board/>
    <p class="remark" role="status">{session.remark}</p>
  </main>
}
