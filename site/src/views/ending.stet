// The cards that end a visit, one way or the other.
import ../session
import ../story/cast { Person }
import ../story/narrator

pub view Ending() {
  if not session.is_settled { return }

  party = session.game.now.party

  match party.status {
    :mingling => {}
    :cornered(i) => <Cornered by={cast.guest(party.room, i)}/>
    :gone => <Escaped/>
  }
}

view Cornered(by: Person) {
  <section class="ending cornered slab">
    <div>
      <h2>"You're finished."</h2>
      <p>"{by.called}: “{narrator.small_talk(by)}”"</p>
    </div>
    <button class="primary" autofocus on.click={session.undo()}>"Take it back"</button>
  </section>
}

view Escaped() {
  now = session.game.now

  <section class="ending escaped slab">
    <h2>"You've lived it down."</h2>
    <p>
      "Out in {now.turns} turns. "
      if now.repeats == 0 {
        "Everybody waved exactly once."
      } else {
        "Somebody had to wave twice, though. It can be done with one wave each."
      }
    </p>
    <footer><button on.click={session.restart()}>"Play again"</button></footer>
  </section>
}
