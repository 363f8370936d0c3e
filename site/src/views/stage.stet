// The room, its commentary, and the buttons for playing it.
import icons { Icon }
import ../session
import ./board { Board }
import ./ending { Ending }

pub view Stage() {
  turns = session.game.now.turns

  <section class="stage">
    <div class="set"><Board key={session.visit}/><Ending/></div>
    <p class="remark" role="status">{session.remark}</p>
    <div class="controls">
      <button disabled={not session.game.can_undo()} on.click={session.undo()}>
        <Icon name={icons.undo_2}/>"Undo"
      </button>
      <button disabled={turns == 0} on.click={session.restart()}>
        <Icon name={icons.rotate_ccw}/>"Start over"
      </button>
      <button
        disabled={session.game.now.party.status != :mingling}
        on.click={session.ask_for_hint()}
      >
        <Icon name={icons.lightbulb}/>"Hint"
      </button>
      <span class="turns">{turns.with_noun("turn", "turns")}</span>
    </div>
  </section>
}
