// The cards that end a visit, one way or the other.
import ../art/miniature { Star }
import ../progress
import ../rules/generator { Crowd }
import ../session
import ../story/cast { Person }
import ../story/invitation { Invitation, random_seed }
import ../story/narrator
import ../visit { Visit }

pub view Ending() {
  if not session.is_settled { return }

  party = session.game.now.party

  match party.status {
    :mingling => {}
    :cornered(i) => <Cornered by={cast.guest(party, i)}/>
    :gone => if session.visit.absentee is none { <Escaped/> } else { <Practiced/> }
  }
}

view Cornered(by: Person) {
  <section class="ending cornered slab">
    <div>
      <h2>"You're finished."</h2>
      <p>"{by.called}: “{narrator.small_talk(by)}”"</p>
    </div>
    <button class="primary" autofocus on.click={session.undo()}>"Take it back"</button>
  </section>
}

view Escaped() {
  now = session.game.now

  <section class="ending escaped slab">
    if now.repeats == 0 { <Star/> }
    <h2>"You've lived it down."</h2>
    <p>
      "Out in {now.turns} turns. "
      if now.repeats == 0 {
        "Everybody waved exactly once."
      } else {
        "Somebody had to wave twice, though. It can be done with one wave each."
      }
    </p>
    if next_room() is none and session.visit.invitation is :room(_) {
      <p>"That's the whole party. Nobody will ever speak of it again."</p>
    }
    <footer>
      <button on.click={session.restart()}>"Play again"</button>
      if next_room() is some(next) {
        <button class="primary" autofocus on.click={session.accept(Visit(next))}>
          "Next room"
        </button>
      } else {
        <button class="primary" autofocus on.click={gatecrash_another()}>"Another party"</button>
      }
    </footer>
  </section>
}

view Practiced() {
  <section class="ending escaped slab">
    <h2>"That was only practice."</h2>
    <p>"Out in {session.game.now.turns} turns. It earns no star, and no result is saved."</p>
    <footer>
      <button on.click={session.restart()}>"Play again"</button>
      <button class="primary" autofocus on.click={session.accept(Visit(session.visit.invitation))}>
        "Now with everyone"
      </button>
    </footer>
  </section>
}

// After the last room come any that were skipped.
fn next_room() -> Invitation? {
  :room(number) = session.visit.invitation else return none
  Invitation.to_room(number + 1) else Invitation.room(try progress.first_unfinished_room())
}

fn gatecrash_another() {
  crowd = if session.visit.invitation is :gatecrash(_, same) { same } else { Crowd.heaving }
  session.accept(Visit(:gatecrash(random_seed(), crowd)))
}
